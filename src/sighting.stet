// Where the species was seen.
import ./facts { Refusal }

// The Earth is taken to be a sphere with its real area.
pub const earth_radius_km = 6371.0072

// A millionth of a degree is about 11 cm.
pub type Degrees = Decimal(6)
pub type Latitude = Degrees where -90 <= it <= 90
pub type Longitude = Degrees where -180 <= it <= 180

pub data Sighting { latitude: Latitude, longitude: Longitude }

pub fn to_radians(degrees: Degrees) -> F64 { (F64(degrees.units) / 1e6).to_radians() }

pub fn Sighting.text(self) -> Text {
  "{@latitude.text().without_trailing_zeros()}, {@longitude.text().without_trailing_zeros()}"
}

// Reads a line of exactly two columns, the latitude and the longitude.
pub fn Sighting.parse(line: Str) -> Sighting {
  if may_have_decimal_comma(line) {
    fail Refusal {
      message: "Use a decimal point, or a space after the comma. This could be one coordinate.",
    }
  }

  numbers = columns(line).map(column => parse_degrees(column.trim_chars(" ")))
  [some(north), some(east)] = numbers else fail Refusal {
    message: "Write latitude, longitude in decimal degrees, as in -18.93, 48.41.",
  }

  latitude = Latitude.of(north)
    else fail Refusal { message: "The latitude comes first, and is -90 to 90." }
  longitude = Longitude.of(east) else fail Refusal { message: "A longitude is -180 to 180." }
  Sighting { latitude, longitude }
}

// Nothing can tell the latitude -18,93 from a pair of whole degrees.
fn may_have_decimal_comma(line: Str) -> Bool {
  (whole, some(fraction)) = line.trim_chars(" ").cut(',') else return false
  is_digits(whole.strip_prefix("-") else whole.trim_prefix("+")) and is_digits(fraction)
}

fn is_digits(text: Str) -> Bool {
  not text.is_empty() and text.bytes.all(byte => byte.is_digit())
}

// A blank column is kept. Passing it over would take another column for the missing coordinate.
fn columns(line: Str) -> List<Str> {
  separated = line.split_in(ascii_set(",;\t"))
  if separated.size > 1 { separated } else { line.split(' ').filter(word => not word.is_empty()) }
}

// Maps often give more decimals than are kept, so this rounds.
fn parse_degrees(word: Str) -> Degrees? { Degrees.from_float(try word.to_float(), :half_even) }

// Why a list was refused. `line` is the one at fault, counting from 0.
pub data BadLine { line: Size, message: Text }

// Reads a sighting from each line that isn't blank. One bad line refuses them all, and is named
// unless it's the only line.
pub fn parse_lines(text: Str) -> List<Sighting> {
  var found = List<Sighting>()
  for at, line in text.lines() {
    if line.is_blank() { continue }
    found.push(Sighting.parse(line) catch refusal {
      if not text.has('\n') { fail refusal }
      fail BadLine { line: at, message: "Line {at + 1}: {refusal.message}" }
    })
  }

  found
}
