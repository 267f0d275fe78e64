// Turning the pages, and any keys at all. The view's other tests are in screen_tests/, by subject.
import ./assessment { Assessment }
import ./findings { Findings }
import ./helpers { clear_line, down, escape, left, pasted, up }
import ./screen_tests/session { after_typing, render }

test "Tab and Shift-Tab go round the pages" {
  expect after_typing(["\t"]).0.page is :sightings
  expect after_typing(["sa1, 2\r", each("\x1b[Z", "\t".repeat(Page.all.size - 1), "f")]).0.page
    is :form
}

const some_keys: List<Text> = [
  "\t",
  "\r",
  down,
  up,
  left,
  escape,
  clear_line,
  "a",
  "d",
  "u",
  "=",
  " ",
  "7\r",
  "90\r",
  "a1, 2\r",
  "a1.5,3\r",
  "aX EN squares < 2\r",
  pasted("5, 5\r6, 6"),
]

test "whatever is typed, on a screen of any size, the result is up to date" (
  choices: List<u8>,
  columns: u8,
  rows: u8,
) {
  var app = App.new(Assessment {}), session = ui.Session.new((columns, rows % 50))
  for choice in choices.first_items(40) {
    session.send_keys(some_keys[choice % some_keys.size])
    _ = render(edit session, edit app)
    expect app.findings == Frozen.of(Findings.of(app.assessment))
  }
}
