// What the tests of several modules share.
import ./facts { Amount, Estimate }
import ./sighting { Sighting }

pub const up = "\x1b[A"
pub const down = "\x1b[B"
pub const right = "\x1b[C"
pub const left = "\x1b[D"
pub const delete = "\x1b[3~"
pub const escape = "\x1b"
pub const clear_line = "\x15"

pub fn pasted(text: Str) -> Text { "\x1b[200~{text}\x1b[201~" }

// Returns the keys that put the cursor on this row and column of the form, from anywhere.
pub fn go_to(row: Int, column: Int) -> Text {
  "f{up.repeat(6)}{down.repeat(row)}{left.repeat(2)}{right.repeat(column)}"
}

// Returns the keys that type these figures into a row of the form, from its low one on.
pub fn typing(row: Int, figures: [Int]) -> Text {
  go_to(row, 0) + figures.map(figure => "{figure}\r").join("")
}

// Returns a screen's words, with one space between them and no frames.
pub fn words_on(frame: Str) -> Text { frame.replace("│", " ").words().list().join(" ") }

pub fn exactly(amount: Amount) -> Estimate { Estimate { low: amount, best: amount, high: amount } }

// These give 181 km² and 3 squares.
pub const three_places: List<Text> = ["-18.93, 48.41", "-18.80, 48.50", "-19.00, 48.60"]

pub fn three_sightings() -> List<Sighting> { three_places.map(line => Sighting.parse(line)) }

// One of two windows on the same file.
pub type WindowIndex = Int where 0 <= it <= 1
