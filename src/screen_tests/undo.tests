// What u takes back, and which page it leaves showing.
import /src/app { Page }
import /src/assessment { Assessment }
import /src/facts { Estimate }
import /src/helpers { clear_line, down, go_to, left }
import ./session { after_typing, entered, notice_on, screen }

test "u undoes one change at a time, and shows where it was made" {
  keys: List<Text> = [down, "40\r40\r", "sa1, 2\rd", "c"]
  (app, _) = after_typing(keys + ["u"])
  expect app.assessment.sightings.size == 1 and app.page is :sightings
  expect entered(keys + ["uuu"]).population == Estimate { low: 40 }
  expect screen(keys + ["uuuuu"]).contains("Data Deficient")
}

test "u stays on the Report page, and turns from any other to the page of the change" {
  keys: List<Text> = [
    "Frog\r200\r900\r1200\r",
    go_to(1, 1),
    "240\rsa1, 2\r\r{clear_line}3, 4\r",
    go_to(6, 0),
    " r",
  ]
  (later, page, notice) = each(
    ("u", Page.report, "Undo switched the survey's mark back to not complete"),
    ("uu", Page.report, "Undid the sighting 3, 4: back to 1, 2"),
    ("uucu", Page.sightings, "Undid adding the sighting 1, 2"),
  )

  (app, text) = after_typing(keys + [later])
  expect app.page == page and notice_on(text) == notice
}

test "entering the same figure again isn't a step to undo" {
  expect entered([down, "40\r", left, "\r\ru"]) == Assessment {}
}

test "undo goes back 100 changes, and no further" {
  var keys: List<Text> = [down]
  for number in 1..=101 { keys.push("{number}\r{left}") }
  expect entered(keys + ["u".repeat(99)]).population == Estimate { low: 2 }
  expect entered(keys + ["u".repeat(each(100, 101))]).population == Estimate { low: 1 }
}
