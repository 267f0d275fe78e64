// assess [FILE]
//
// A form for assessing the risk that a species dies out. It's saved in FILE as it changes.
import cli
import io
import screen_io { ScreenIo }
import system { Setting }
import terminal
import extra/term_ui as ui
import ./app { App, Export }
import ./assessment { Assessment }
import ./file_format
import ./storage { Ownership, StorageError }
import ./text_report
import ./view

// Assesses a species' risk of extinction, and keeps the assessment in FILE, or in assessment.json.
data Options { file: cli.File? }

Options is cli.Cli { file as "FILE" }

// How long the program has to finish after a signal such as SIGTERM.
const time_to_stop = 5s

const save_delay = 500ms

// Nothing is written but by these three, so their claims cover every file that the program leaves.
claim never uses files except [files.read, save, write_report, record_report]

type Failure { message: LogLine }

type State {
  app: App,
  ownership: Ownership,
  // The checksum of the assessment's last text report, and the one in its file. They differ while
  // there's no file to record it in, or if that has failed.
  last_report: Text? = none,
  recorded_report: Text? = none,
}

fn open(path: Path) -> State {
  (contents, ownership) = storage.read(path) catch e {
    fail Failure { message: "can't open the assessment: {e}" }
  }

  bytes = contents else return State { app: App.blank(), ownership }
  {
    decoded = file_format.decode(bytes)
    var app = App.new(decoded.assessment)

    // If the file was edited by hand, its report has to be brought up to date.
    app.saving = if decoded.is_up_to_date(bytes, app.findings) { :saved } else { :pending }
    State { app, ownership, last_report: decoded.last_report, recorded_report: decoded.last_report }
  } catch refusal {
    fail Failure {
      message: "that file isn't a valid assessment: {system.unquoted_line(refusal.message)}",
    }
  }
}

fn encode(app: App, last_report: Text? = none) -> Text {
  file_format.encode(app.assessment, app.findings, last_report)
}

// Returns the file's contents, and fails if something else has changed the assessment there. A w in
// another window changes only the record of the last report, which this window then takes over.
fn reread(path: Path, edit state: State) -> List<u8>? {
  claim identical(state.app, old state.app)

  (contents, found) = storage.read(path)
  bytes = contents else return none
  if found == state.ownership { return bytes }

  theirs = file_format.recorded_report(bytes)
  if theirs == state.recorded_report { fail StorageError.changed_elsewhere }

  without_theirs = file_format.with_last_report(bytes, state.recorded_report) catch _ {
    fail StorageError.changed_elsewhere
  }

  if not state.ownership.covers(without_theirs.bytes) { fail StorageError.changed_elsewhere }

  (state.ownership, state.last_report, state.recorded_report) = (found, theirs, theirs)
  bytes
}

fn save(path: Path, edit state: State) {
  claim before storage.save(_, _, contents, _) {
    file_format.records(contents, old state.app.assessment)
  }

  claim never uses files except [files.read, storage.save]
  claim if succeeds { storage.save returned _ } else { state.app.saving == old state.app.saving }

  loop {
    _ = reread(path, edit state)

    // Another window's w may come between the reading and the saving.
    contents = encode(state.app, state.last_report)
    storage.save(path, edit state.ownership, contents) catch :changed_elsewhere { continue }
    break
  }

  state.recorded_report = state.last_report
  state.app.saving = :saved
}

// After a failure the assessor can go on working, and the save is tried again.
fn autosave(path: Path, edit state: State) {
  if state.app.has_unsaved_changes() and ui.every("save", save_delay) {
    save(path, edit state) catch e { state.app.saving = :failed("{e}") }
  }
}

// A failure is only shown, since the assessor can go on working and press w again.
fn write_report(file: Setting, edit state: State) -> Export {
  claim before storage.save_report(_, _, _, text) {
    text == text_report.write(old state.app.assessment, old state.app.findings)
      and reread returned _
  }

  claim never uses files except [files.read, storage.save_report]
  claim (result is :written(_)) == (storage.save_report returned _)

  name = file.with_extension("txt") else return :failed("the assessment has no file name")
  _ = reread("{file}", edit state) catch e {
    if e is :changed_elsewhere { return :failed("something else has changed the assessment") }
    return :failed("{e}")
  }

  text = text_report.write(state.app.assessment, state.app.findings)
  storage.save_report("{name}", "{file}", edit state.last_report, text) catch e {
    return :failed("{e}")
  }

  :written("{name}")
}

// Lets a later run know the report. It isn't the assessor's work, so this doesn't create the file,
// and a failure only means that such a run won't replace the report.
fn record_report(path: Path, edit state: State) {
  claim never uses files except [files.read, storage.save]
  claim before storage.save(_, _, contents, may_create) {
    not may_create and any file_format.with_last_report(was, _) returned recorded {
      contents == recorded and any reread returned found { found == was }
    }
  }

  claim identical(state.app, old state.app)

  if state.last_report == state.recorded_report { return }

  {
    bytes = reread(path, edit state) else return
    contents = file_format.with_last_report(bytes, state.last_report)
    storage.save(path, edit state.ownership, contents, may_create: false)
    state.recorded_report = state.last_report
  } catch _ {}
}

fn run(file: Setting) -> ui.Ending {
  path: Path = "{file}"
  var state = open(path)

  // The mouse is left to the terminal, so that the report can be selected and copied. A paste has
  // to arrive whole, since a sighting that's cut short can still read as a place.
  options = ui.Options { uses_mouse: false, max_paste_bytes: system.no_limit }
  (ending, received) = terminal.full_screen(time_to_stop, screen => with ScreenIo = screen.io() {
    ui.run(edit state, options, (edit draft, edit provider) => with ui.View = edit provider {
      view.show(edit draft.app)
      if draft.app.export is :wanted {
        draft.app.export = write_report(file, edit draft)
        record_report(path, edit draft)
      }

      autosave(path, edit draft)
    })
  }) catch e {
    fail Failure { message: "can't use the terminal: {e}" }
  }

  // If a signal stopped the program, it exits by that signal once main has returned.
  if received is some(signal) { Signals.exit_with_signal(signal) }

  if state.app.has_unsaved_changes() {
    save(path, edit state) catch e {
      Console.print(encode(state.app))
      fail Failure { message: "can't save the assessment, so it's printed above: {e}" }
    }
  }

  record_report(path, edit state)
  ending
}

fn main() -> u8 {
  options = cli.read<Options>("assess") catch e { return cli.report(e) }
  file: Setting = if options.file is some(named) { named.setting() } else { "assessment.json" }
  ending = run(file) catch failure { return io.report(1, "assess: {failure.message}") }
  match ending {
    :quit => 0
    :interrupted => 130  // as a shell reports Ctrl-C
  }
}
