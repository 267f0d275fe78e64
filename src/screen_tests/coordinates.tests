// Which lines are read as a sighting, whether they're typed, edited, pasted or in a file.
import json
import /src/facts { Estimate }
import /src/file_format
import /src/helpers { clear_line, pasted, three_places }
import ./session { after_typing, screen, sighting_texts, with_three_sightings }

test "a pasted record whose latitude is missing is refused, and adds nothing" {
  places = three_places.join("\r")
  (app, text) = after_typing(["s", pasted("{places}\r7,,48.41")])
  expect app.assessment.sightings.is_empty() and text.contains("Line 4: Write latitude, longitude")
  expect screen(["s", pasted(places)]).contains("in 3 squares (12 km²), range 181 km²")
}

test "one coordinate with a decimal comma is refused, and the range stays" {
  line = each("", "  ") + each("-18,93", "7,48", "+7,48", "0,0") + each("", " ")
  (app, text) = after_typing(["sa{line}\r"], with_three_sightings(Estimate {}))
  expect app.findings.seen.range == 181 and app.prompt?.text() == line
  expect text.contains("Use a decimal point, or a space after the comma.")
}

test "a pair that can't be one coordinate is added" {
  (line, place) = each(
    ("7, 48", "7, 48"),
    ("7 ,48", "7, 48"),
    ("7;48", "7, 48"),
    ("7 48", "7, 48"),
    ("7,-48", "7, -48"),
    ("7,48.41", "7, 48.41"),
    ("7.5,48", "7.5, 48"),
  )

  expect sighting_texts(["sa{line}\r"]) == [place]
}

// Types the line, edits a sighting into it, pastes it and opens it from a file.
fn expect_read_as(line: Text, place: Text?) {
  // The Tab key doesn't type a tab, so a line with one has to be pasted into the prompt.
  typed = if line.has('\t') { pasted(line) } else { line }
  added: List<Text> = if place is some(text) { [text] } else { [] }
  expect sighting_texts(["sa", typed, "\r"]) == added
  expect sighting_texts(["sa1, 2\r\r{clear_line}", typed, "\r"]) == [added.first() else "1, 2"]

  // A blank line is skipped in a list, and any other bad one refuses it all.
  listed = sighting_texts(["s", pasted("1, 2\r{line}\r")])
  expect if place is not none or line.is_blank() {
    listed == ["1, 2"] + added
  } else {
    listed.is_empty()
  }

  (app, _) = after_typing(["sa1, 2\r"])
  file = file_format.encode(app.assessment, app.findings).replace(`"1, 2"`, json.encode(line))
  opened = file_format.decode(file).assessment.sightings.map(seen => seen.text()) catch _ { [] }
  expect opened == added
}

table Cell    | text: Str {
  empty       | ""
  spaces      | "  "
  number      | "7"
  padded      | " 7  "
  two_numbers | "7 7"
}

table Separator | text: Str {
  comma         | ","
  semicolon     | ";"
  tab           | "\t"
}

type LaterCells = List<(Separator, Cell)> where it.size <= 3

test "a sighting is only made from exactly two columns of one number each, however it comes" (
  first: Cell,
  later: LaterCells,
) {
  line = first.text + later.map(((separator, cell)) => separator.text + cell.text).join("")
  is_place = match later {
    [] => first is :two_numbers
    [(_, second)] => first is :number | :padded and second is :number | :padded
    else => false
  }

  // 7,7 could be one coordinate with a decimal comma.
  expect_read_as(line, if is_place and line != "7,7" { "7, 7" } else { none })
}

table Coordinate | written: Str | shown: Str {
  whole          | "7"          | "7"
  negative       | "-18"        | "-18"
  signed         | "+7"         | "7"
  zeros          | "00"         | "0"
  fraction       | "7.5"        | "7.5"
}

test "a pair is refused exactly if it could be one number with a decimal comma, however it comes" {
  (north, east) = (each(Coordinate.all), each(Coordinate.all))
  pair = north.written + each(",", ", ", " ,", ";", " ", "\t") + east.written
  is_one_number = pair.replace(",", ".").to_float() is not none
  padding = each("", "  ")
  expect_read_as(
    "{padding}{pair}{padding}",
    if is_one_number { none } else { "{north.shown}, {east.shown}" },
  )
}
