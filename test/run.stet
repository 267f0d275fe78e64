// Types into the built program, PROGRAM, on a terminal of its own, and checks what it draws.
//
// It pastes a very large survey, quits, and starts again on the file that was saved. It also writes
// the text report of each large survey.
import exec
import net
import settings
import tasks
import extra/tui
import /src/storage

const down = "\x1b[B"
const right = "\x1b[C"

// Plays the program's output on `screen`, which is a terminal emulator, until that shows `text`.
fn wait_for(terminal: net.Conn, edit screen: tui.Pane, text: Str) {
  while not screen.frame(0).text().contains(text) {
    output = tasks.limit_waits(10s, () => terminal.next()) catch _ { none }
    _ = screen.push(output else panic("it didn't show {text}, but {screen.frame(0).text()}"))
  }
}

// Starts the program, and at each step types the keys and waits for the text. Then it quits.
fn session(steps: [(Text, Text)]) {
  program = settings.program("PROGRAM") else panic("PROGRAM isn't set")
  options = exec.Start {
    input: :terminal,
    output: :terminal,
    rows: 24,
    columns: 80,
    input_permit: exec.any_input(),
  }

  :started(child) = exec.start("{program} frog.json", options) else panic("it didn't start")
  terminal = Exec.stream(child, :input) else panic("it has no terminal")
  var screen = tui.Pane.new(80, 24, 0)
  wait_for(terminal, edit screen, "Best category")
  for (keys, text) in steps {
    terminal.add(keys.bytes)
    wait_for(terminal, edit screen, text)
  }

  terminal.add("q".bytes)

  // Read to the end, since it can't end while the terminal's buffer is full.
  while tasks.limit_waits(10s, () => terminal.next()) is not none {}
  if not exec.wait_for_end(child) is :exited(0) { panic("it didn't end cleanly") }
}

// Pastes a lattice of 250 by 200 places, each in a square of its own and each seen twice.
fn large_paste() -> Text {
  var lines = ""
  for north in 0..250 {
    for east in 0..200 { lines.add("{F64(north) * 0.04}, {F64(east) * 0.04}\r") }
  }

  "\x1b[200~{lines}{lines}\x1b[201~"
}

// Pastes one place 800,000 times. That's over the 16 MiB at which term_ui cuts a paste by default,
// and the blank lines put such a cut inside a longitude, where it would make a second square.
fn longest_paste() -> Text {
  "\x1b[200~{"\r".repeat(11)}{"-18.123456, 48.694321\r".repeat(800_000)}\x1b[201~"
}

// Pastes a list whose middle line has no longitude.
fn paste_with_bad_line() -> Text {
  half = "-18.123456, 48.694321\r".repeat(400_000)
  "\x1b[200~{half}-18.123456,\r{half}\x1b[201~"
}

fn check_report(expected: Str) {
  report = (storage.read("frog.txt") else panic("it wasn't written")).utf8_lossy()
  if not report.contains(expected) { panic("the report doesn't have {expected}, but {report}") }
}

fn main() {
  session([
    ("\rs", "no sightings yet"),
    (longest_paste(), "800,000 sightings in 1 square "),
    ("rw", "The report was written to frog.txt"),
    ("u", "Undid adding 800,000 sightings"),
    ("s", "no sightings yet"),
    // With a high range of 3 km², it's all refused. Undo then takes that figure away.
    (
      "f{down.repeat(2)}{right.repeat(2)}3\rs{longest_paste()}",
      "a range of 4 km², above your high",
    ),
    ("\x1b", "q quit"),
    ("u", "Undid the range's high figure, 3"),
  ])

  check_report("Sightings: 800,000\nRange seen: 4 km²\nSquares seen: 1\n")

  session([
    ("s{paste_with_bad_line()}", "Line 400001: "),
    (" 48.7", "-18.123456, 48.7 "),
    ("\x15\r", "800,000 sightings in 1 square "),
    ("u", "no sightings yet"),
  ])

  summary = "100,000 sightings in 50,000 squares"
  session([("{down}1200\r", "1,200"), ("s", "no sightings yet"), (large_paste(), summary)])
  session([
    ("", "1,200"),
    ("s", summary),
    ("d", "99,999 sightings in 50,000 squares"),
    ("", "Deleted the sighting 0, 0"),
    ("rw", "The report was written to frog.txt"),
  ])

  check_report("Sightings: 99,999\n")

  // A figure, the survey's mark and a sighting are each refused on that survey.
  session([
    ("{down.repeat(3)}{right.repeat(2)}5000\r", "above your high"),
    ("\x151000000\r50001\r{down}{down} ", "would give 50,000 squares, below your low figure"),
    ("s", "99,999 sightings in 50,000 squares"),
    ("a-18, 48\r", "above your high"),
    ("\x1b", "q quit"),
    ("", "99,999 sightings in 50,000 squares"),
  ])
}
