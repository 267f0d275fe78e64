// The Sightings page, its map and the prompt for a list.
import /src/assessment { Assessment }
import /src/criteria { Criterion }
import /src/facts { Estimate }
import /src/helpers { clear_line, down, go_to, left, pasted, up }
import ./session {
  after_typing, entered, frame_after, screen, sighting_texts, with_three_sightings,
}

test "sightings are added, edited and deleted" {
  expect sighting_texts(["s", "a1, 2\r", "a3 4\r", "\r.5\r"]) == ["1, 2", "3, 4.5"]
  expect sighting_texts(["s", "a1, 2\r", "a3 4\r", "d"]) == ["1, 2"]
  expect screen(["s", "a1, 2\r", "a3 4\r", "ddd\r"]).contains("no sightings yet")
}

test "the row that's selected is the one that's edited or deleted" {
  expect sighting_texts(["s", pasted("1, 1\r2, 2\r3, 3"), up, "\r.5\r"])
    == ["1, 1", "2, 2.5", "3, 3"]

  standard = criteria.standard()
  expect entered(["c", down, "d"]).criteria == standard[..1] + standard[2..]
  expect entered(["c", down, "\r.5\r"]).criteria
    == standard[..1] + [Criterion.parse("A2 EN decline >= 50.5")] + standard[2..]
}

test "the Sightings page shows what's seen, and not what's used" {
  start = with_three_sightings(Estimate { best: 4500 }, Estimate { best: 800 })
  expect after_typing(["s"], start).1.contains("3 sightings in 3 squares (12 km²), range 181 km²")
}

test "the map has north up and east to the right, and marks the selected sighting" {
  rows = screen(["s", pasted("0, 0\r0, 1\r1, 1")]).lines().map(line => line.char_list())
  north = rows.find_where(row => row.has('@')) else panic("nothing is selected")
  south = rows.find_last_where(row => row.has('·')) else panic("there's no outline")
  expect north < south and rows[south].count(mark => mark == 'o') == 2
  expect rows[north].find('@') == rows[south].find_last_where(mark => mark == 'o')
}

test "sightings around the globe have no map" {
  expect screen(["s", pasted("0, 0\r0, 180")]).contains("circle the globe")
}

test "a list can be pasted on the page or in the prompt" {
  list = pasted("0, 0\r0, 1\r1, 1\r1, 0\r1.00001, 0.00001\r")
  text = screen(["s", each(list, "a{list}\r")])
  expect text.contains("5 sightings in 4 squares (16 km²), range 12,364 km²")
}

test "pasted lines may end in any way" {
  list = pasted("1, 2\r3, 4\r\n\n5, 6\n")
  expect sighting_texts(["s", each(list, "a{list}\r")]) == ["1, 2", "3, 4", "5, 6"]
}

test "a pasted list with a bad line adds nothing, and stays to be corrected" {
  keys: List<Text> = ["s", pasted("1, 2\r3, 400")]
  expect sighting_texts(keys).is_empty() and screen(keys).contains("Line 2: A longitude")
  expect sighting_texts(keys + ["\x7f\r"]) == ["1, 2", "3, 40"]
}

test "the list's prompt has no search, and keeps a pasted line's break" {
  keys: List<Text> = ["sa", pasted("1, 2\r"), each("", "\x12", "\x13", "\t"), pasted("3, 4\r")]
  expect sighting_texts(keys + ["5, 6\r"]) == ["1, 2", "3, 4", "5, 6"]
}

// Returns the row of the prompt that the cursor is on, as far as the cursor.
fn before_cursor(groups: [Text]) -> Text {
  (_, frame) = frame_after(groups)
  (column, row) = frame.cursor else panic("there's no cursor")
  chars = frame.text().lines()[row].char_list()[..column]
  start = chars.find_last_where(char => char == '│') else panic("it isn't in the prompt")
  chars[start + 2..].map(char => "{char}").join("")
}

test "each bad line of a long list is shown in turn, to be corrected where it is" {
  var lines: List<Text> = List.filled(300, "1.5, 2.5")
  (lines[0], lines[119]) = ("lat, lon", "1.5,")
  list = pasted(lines.join(each("\r", "\r\n", "\n")))
  first: List<Text> = ["s", each(list, "a{list}\r")]
  expect screen(first).contains("Line 1:") and before_cursor(first) == "lat, lon"
  expect after_typing(first).0.prompt?.text() == lines.join("\n")

  second = first + [clear_line, "\r"]
  expect screen(second).contains("Line 120:") and before_cursor(second) == "1.5,"
  expect screen(second + [" 3.5\r"]).contains("299 sightings in 2 squares")
  expect entered(second + [" 3.5\ru"]) == Assessment {}
}

test "whichever line is refused, and however often, the cursor goes to its end" {
  var lines: List<Text> = ["1, 2", "", " 3\t4 ", "  ", "5;6", "7 8", "1, 2", "3, 4", "5, 6"]
  at = each(0..=lines.size)
  bad: Text = each("-18,93", "18°S 48°E ", "1\t\t2", "1,\u{7} 2", "e\u{301}".repeat(300))
  lines.insert(at, bad)
  keys: List<Text> = ["s", pasted(lines.join("\r")), each("", "{up}{left}\r", "{down}\r")]
  expect screen(keys).contains("Line {at + 1}:")

  lines[at].add("!")
  expect after_typing(keys + ["!"]).0.prompt?.text() == lines.join("\n")
}

test "the cursor stays where it is if one line is refused, and it isn't in a list" {
  expect before_cursor(["sa1, 400{left}{left}\r"]) == "1, 4"
}

test "a list that's corrected and then contradicts my figures keeps its cursor, and names no line" {
  keys: List<Text> = [go_to(4, 2), "1\rs", pasted("1, 2\r\n3, 400\r5, 6")]
  expect screen(keys).contains("Line 2: A longitude is -180 to 180.")

  corrected = keys + ["\x7f\r"]
  (app, text) = after_typing(corrected)
  expect text.contains("The sightings would give 3 squares, above your high figure of 1.")
  expect not text.contains("Line ") and app.assessment.sightings.is_empty()
  expect before_cursor(corrected) == "3, 40"
}
