// Runs the real main on a simulated machine, for the other tests in this folder. Waiting takes no
// time there.
import extra/tui
import server/scenarios {
  HostProcess, becomes_true, main_host, read_file, start_command, wait, write_file,
}
import /src/assessment { Assessment }
import /src/facts { Estimate }
import /src/file_format { encoded }
import /src/helpers { go_to, typing }

pub fn screen(running: HostProcess) -> Text {
  var pane = tui.Pane.new(80, 24, 0)
  _ = pane.push(running.terminal_output().bytes)
  pane.frame(0).text()
}

// Types the keys, and waits for the screen to show the text.
pub fn press(running: HostProcess, keys: Str, expected: Str) {
  running.type_text(keys)
  expect becomes_true(5s, () => screen(running).contains(expected))
}

// Types the keys, and leaves time for a save.
pub fn change(running: HostProcess, keys: Str) {
  running.type_text(keys)
  wait(1s)
}

pub fn start(arguments: Str = "frog.json") -> HostProcess {
  running = start_command(arguments, has_terminal: true)
  press(running, "", "Best category")
  running
}

pub fn quit(running: HostProcess) -> Int? {
  running.type_text("q")
  running.wait_for_exit(10s)
}

pub fn contents_of(name: Str) -> Text { read_file(name) else panic("there's no {name}") }

pub fn names_in_folder() -> List<Text> { main_host().edit_disk(disk => disk.files.keys()).sorted() }

pub fn saved() -> Assessment {
  file_format.decode(contents_of("frog.json")).assessment catch e { panic("{e.message}") }
}

pub fn save_the_frog() {
  population = Estimate { low: 200, best: 900, high: 1200 }
  write_file("frog.json", encoded(Assessment { species: "Frog", population }))
}

// Returns the keys that enter a best population, from anywhere.
pub fn best_population(amount: Int) -> Text { go_to(1, 1) + "{amount}\r" }

// Returns the keys that make the population 10, 10 and 10.
pub fn ten_left() -> Text { typing(1, [10; 3]) }

// Waits for the message too, so an earlier one mustn't be on the screen.
pub fn write_as_text(running: HostProcess, keys: Str, name: Str = "frog.txt") -> Text {
  press(running, "{keys}rw", "The report was written to {name}")
  contents_of(name)
}

// Returns the report of an assessment with just this name, from a run by itself.
pub fn report_of(species: Str) -> Text {
  write_as_text(start("{species}.json"), "{species}\r", "{species}.txt")
}

pub const changed_elsewhere = "The report wasn't written: something else has changed the assessment"
pub const not_mine = "was edited, or isn't"

// The program saved this before the range, the squares and the locations could be typed.
pub const older_file: [u8] = embed "../samples/older.json"

// The program wrote these two before an assessment kept a record of its last report.
pub const unrecorded_file: [u8] = embed "../samples/unrecorded.json"
pub const unrecorded_report: [u8] = embed "../samples/unrecorded.txt"
