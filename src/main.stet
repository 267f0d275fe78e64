// assess [FILE]
//
// A form for assessing the risk that a species dies out. It's saved in FILE as it changes.
import cli
import io
import screen_io { ScreenIo }
import system { Setting }
import terminal
import extra/term_ui as ui
import ./app { App, Export }
import ./assessment { Assessment }
import ./file_format
import ./storage { Ownership }
import ./text_report
import ./view

// Assesses a species' risk of extinction, and keeps the assessment in FILE, or in assessment.json.
data Options { file: cli.File? }

Options is cli.Cli { file as "FILE" }

// How long the program has to finish after a signal such as SIGTERM.
const time_to_stop = 5s

const save_delay = 500ms

// Nothing is written but by these three, so their claims cover every file that the program leaves.
claim never uses files except [files.read, save, write_report, storage.record_report]

type Failure { message: LogLine }

type State { app: App, ownership: Ownership }

fn open(path: Path) -> State {
  contents = storage.read(path) catch e {
    fail Failure { message: "can't open the assessment: {e}" }
  }

  bytes = contents else return State { app: App.blank(), ownership: Ownership.of(none) }
  {
    decoded = file_format.decode(bytes)
    var app = App.new(decoded.assessment)

    // If the file was edited by hand, its report has to be brought up to date.
    app.saving = if decoded.is_up_to_date(bytes, app.findings) { :saved } else { :pending }
    State { app, ownership: Ownership.of(bytes, decoded.last_report) }
  } catch refusal {
    fail Failure {
      message: "that file isn't a valid assessment: {system.unquoted_line(refusal.message)}",
    }
  }
}

fn encode(app: App) -> Text { file_format.encode(app.assessment, app.findings) }

fn save(path: Path, edit state: State) {
  claim before storage.replace_assessment(_, _, contents, _) {
    file_format.records(contents, old state.app.assessment)
  }

  claim never uses files except [files.read, storage.replace_assessment]
  claim if succeeds {
    storage.replace_assessment returned _
  } else {
    state.app.saving == old state.app.saving
  }

  storage.save(path, edit state.ownership, state.app.assessment, state.app.findings)
  state.app.saving = :saved
}

// After a failure the assessor can go on working, and the save is tried again.
fn autosave(path: Path, edit state: State) {
  if state.app.has_unsaved_changes() and ui.every("save", save_delay) {
    save(path, edit state) catch e { state.app.saving = :failed("{e}") }
  }
}

// A failure is only shown, since the assessor can go on working and press w again.
fn write_report(file: Setting, edit state: State) -> Export {
  claim before storage.replace_report(_, _, _, text) {
    text == text_report.write(old state.app.assessment, old state.app.findings)
      and storage.check_and_take_over_record returned _
  }

  claim never uses files except [files.read, storage.replace_report]
  claim (result is :written(_)) == (storage.replace_report returned _)

  name = file.with_extension("txt") else return :failed("the assessment has no file name")
  text = text_report.write(state.app.assessment, state.app.findings)
  storage.save_report("{name}", "{file}", edit state.ownership, text) catch e {
    return :failed("{e}")
  }

  :written("{name}")
}

fn run(file: Setting) -> ui.Ending {
  path: Path = "{file}"
  var state = open(path)

  // The mouse is left to the terminal, so that the report can be selected and copied. A paste has
  // to arrive whole, since a sighting that's cut short can still read as a place.
  options = ui.Options { uses_mouse: false, max_paste_bytes: system.no_limit }
  (ending, received) = terminal.full_screen(time_to_stop, screen => with ScreenIo = screen.io() {
    ui.run(edit state, options, (edit draft, edit provider) => with ui.View = edit provider {
      view.show(edit draft.app)
      if draft.app.export is :wanted {
        draft.app.export = write_report(file, edit draft)
        storage.record_report(path, edit draft.ownership)
      }

      autosave(path, edit draft)
    })
  }) catch e {
    fail Failure { message: "can't use the terminal: {e}" }
  }

  // If a signal stopped the program, it exits by that signal once main has returned.
  if received is some(signal) { Signals.exit_with_signal(signal) }

  if state.app.has_unsaved_changes() {
    save(path, edit state) catch e {
      Console.print(encode(state.app))
      fail Failure { message: "can't save the assessment, so it's printed above: {e}" }
    }
  }

  storage.record_report(path, edit state.ownership)
  ending
}

fn main() -> u8 {
  options = cli.read<Options>("assess") catch e { return cli.report(e) }
  file: Setting = if options.file is some(named) { named.setting() } else { "assessment.json" }
  ending = run(file) catch failure { return io.report(1, "assess: {failure.message}") }
  match ending {
    :quit => 0
    :interrupted => 130  // as a shell reports Ctrl-C
  }
}
