// A Session runs the view with no terminal.
import ./assessment { Assessment }
import ./facts { Estimate }
import ./findings { Findings }

const down = "\x1b[B"
const left = "\x1b[D"
const escape = "\x1b"
const clear_line = "\x15"

// Types each group of keys into a new assessment, and returns the state and the screen's text.
fn after_typing(groups: [Text]) -> (App, Text) {
  var app = App.new(Assessment {}), session = ui.Session.new((80, 24))
  for keys in groups { session.send_keys(keys) }
  frame = session.render((edit provider) => with ui.View = edit provider { show(edit app) })
  (app, frame.text())
}

fn entered(groups: [Text]) -> Assessment { after_typing(groups).0.assessment }

fn screen(groups: [Text]) -> Text { after_typing(groups).1 }

test "the species is typed in, and its letters aren't shortcuts" {
  expect entered(["\rSpotted quoll \r"]).species == "Spotted quoll"
}

test "three numbers fill a row from left to right" {
  keys: List<Text> = [down, "200\r1500\r4,000\r"]
  expect entered(keys).population == Estimate { low: 200, best: 1500, high: 4000 }
  expect screen(keys).contains("200         1,500         4,000")
}

test "a figure that's refused stays in the prompt, with the reason" {
  (app, text) = after_typing([down, "200\r100\r"])
  expect app.assessment.population == Estimate { low: 200 }
  expect app.prompt?.text == "100" and text.contains("must be in that order")
}

test "Escape leaves a figure as it was" {
  expect entered([down, down, "12.5\r", left, "7", escape]).decline == Estimate { low: 12_50 }
}

test "a figure that's erased is unknown again" {
  erase: Text = each("d", "\x1b[3~", "\r{clear_line}\r")
  expect entered([down, "200\r", left, erase]).population == Estimate {}
}

test "= makes the best figure exact" {
  expect entered([down, "1\r20\r="]).population == Estimate { low: 20, best: 20, high: 20 }
}

test "the result follows the figures" {
  expect screen([]).contains("Data Deficient") and screen([]).contains("Population (unknown)")

  text = screen([down, "200\r900\r1200\r"])
  expect text.contains("Vulnerable (VU) under D")
  expect text.contains("NT to CR     lc  ══NT═══[VU]═══EN════CR══")
}

fn pasted(text: Str) -> Text { "\x1b[200~{text}\x1b[201~" }

fn sighting_texts(groups: [Text]) -> List<Text> {
  entered(groups).sightings.map(seen => seen.text())
}

test "Tab and Shift-Tab go round the pages" {
  expect after_typing(["\t"]).0.page is :sightings
  expect after_typing(["sa1,2\r", each("\x1b[Z", "\t".repeat(Page.all.size - 1), "f")]).0.page
    is :form
}

test "sightings are added, edited and deleted" {
  expect sighting_texts(["s", "a1,2\r", "a3 4\r", "\r.5\r"]) == ["1, 2", "3, 4.5"]
  expect sighting_texts(["s", "a1,2\r", "a3 4\r", "d"]) == ["1, 2"]
  expect screen(["s", "a1,2\r", "a3 4\r", "ddd\r"]).contains("no sightings yet")
}

test "a list can be pasted on the page or in the prompt" {
  list = pasted("0,0\r0,1\r1,1\r1,0\r1.00001,0.00001\r")
  text = screen(["s", each(list, "a{list}\r")])
  expect text.contains("5 sightings in 4 squares (16 km²), range 12,364 km²")
}

test "a pasted list with a bad line adds nothing, and stays to be corrected" {
  keys: List<Text> = ["s", pasted("1,2\r3,400")]
  expect sighting_texts(keys).is_empty() and screen(keys).contains("Line 2: A longitude")
  expect sighting_texts(keys + ["\x7f\r"]) == ["1, 2", "3, 40"]
}

test "marking the survey complete narrows the span" {
  keys: List<Text> = ["sa1,2\rf", down, down, "5\r"]
  expect screen(keys).contains("Critically Endangered (CR) under B1, B2")
  expect after_typing(keys).0.findings.span.text() == "LC to CR"
  expect after_typing(keys + [down, " "]).0.findings.span.text() == "CR"
}

test "editing the criteria changes the result" {
  keys: List<Text> = [down, "3000\r3000\r=c"]
  expect screen(keys).contains("Data Deficient")

  added = keys + ["aX VU population < 5000\r"]
  expect screen(added).contains("Vulnerable (VU) under X")
    and screen(added).contains("certainly met")
  expect screen(added + ["\r{clear_line}Y EN population <= 3000\r"])
    .contains("Endangered (EN) under Y")
  expect entered(added + ["d"]) == entered(keys)
}

test "a criterion that's refused changes nothing" {
  keys: List<Text> = ["c\r and beauty < 3\r"]
  expect entered(keys) == Assessment {} and screen(keys).contains("A condition is about")
}

test "every criterion can be deleted" {
  expect screen(["c", "d".repeat(25), "\r"]).contains("There are no criteria")
}

test "u undoes one change at a time, and shows where it was made" {
  keys: List<Text> = [down, "40\r40\r", "sa1,2\rd", "c"]
  (app, _) = after_typing(keys + ["u"])
  expect app.assessment.sightings.size == 1 and app.page is :sightings
  expect entered(keys + ["uuu"]).population == Estimate { low: 40 }
  expect screen(keys + ["uuuuu"]).contains("Data Deficient")
}

test "entering the same figure again isn't a step to undo" {
  expect entered([down, "40\r", left, "\r\ru"]) == Assessment {}
}

test "the report lists the unknowns and the criteria met" {
  text = screen([down, "200\r900\r1200\rr"])
  expect text.contains("• Population (200 to 1,200) could give NT to EN by itself")
  expect text.contains("• D VU population < 1,000 (population 900)")
}

test "the map has north up and east to the right, and marks the selected sighting" {
  rows = screen(["s", pasted("0,0\r0,1\r1,1")]).lines().map(line => line.char_list())
  north = rows.find_where(row => row.has('@')) else panic("nothing is selected")
  south = rows.find_last_where(row => row.has('·')) else panic("there's no outline")
  expect north < south and rows[south].count(mark => mark == 'o') == 2
  expect rows[north].find('@') == rows[south].find_last_where(mark => mark == 'o')
}

test "sightings around the globe have no map" {
  expect screen(["s", pasted("0,0\r0,180")]).contains("circle the globe")
}

const some_keys: List<Text> = [
  "\t",
  "\r",
  down,
  "\x1b[A",
  left,
  escape,
  clear_line,
  "a",
  "d",
  "u",
  "=",
  " ",
  "7\r",
  "90\r",
  "a1,2\r",
  "a1.5,3\r",
  "aX EN squares < 2\r",
  pasted("5,5\r6,6"),
]

test "whatever is typed, on a screen of any size, the result is up to date" (
  choices: List<u8>,
  columns: u8,
  rows: u8,
) {
  var app = App.new(Assessment {}), session = ui.Session.new((columns, rows % 50))
  for choice in choices.first_items(40) {
    session.send_keys(some_keys[choice % some_keys.size])
    _ = session.render((edit provider) => with ui.View = edit provider { show(edit app) })
    expect app.findings == Frozen.of(Findings.of(app.assessment))
  }
}
