// assess [FILE]
//
// A form for assessing the risk that a species dies out. It's saved in FILE as it changes.
import cli
import io
import screen_io { ScreenIo }
import system { Setting }
import terminal
import extra/term_ui as ui
import ./facts { Refusal }
import ./storage { StorageError }
import ./window { Window }

// Assesses a species' risk of extinction, and keeps the assessment in FILE, or in assessment.json.
data Options { file: cli.File? }

Options is cli.Cli { file as "FILE" }

// How long the program has to finish after a signal such as SIGTERM.
const time_to_stop = 5s

// Nothing is written but by these three, so their claims cover every file that the program leaves.
claim never uses files except [files.read, Window.save, Window.write_report, storage.record_report]

type Failure { message: LogLine }

fn open(file: Setting) -> Window {
  Window.open(file) catch e {
    fail Failure {
      message: match e {
        StorageError(problem) => "can't open the assessment: {problem}"
        Refusal(refusal) =>
          "that file isn't a valid assessment: {system.unquoted_line(refusal.message)}"
      },
    }
  }
}

fn run(file: Setting) -> ui.Ending {
  var opened = open(file)

  // The mouse is left to the terminal, so that the report can be selected and copied. A paste has
  // to arrive whole, since a sighting that's cut short can still read as a place.
  options = ui.Options { uses_mouse: false, max_paste_bytes: system.no_limit }
  (ending, received) = terminal.full_screen(time_to_stop, screen => with ScreenIo = screen.io() {
    ui.run(edit opened, options, (edit draft, edit provider) => with ui.View = edit provider {
      draft.show()
    })
  }) catch e {
    fail Failure { message: "can't use the terminal: {e}" }
  }

  // If a signal stopped the program, it exits by that signal once main has returned.
  if received is some(signal) { Signals.exit_with_signal(signal) }

  opened.close() catch e {
    Console.print(opened.work())
    fail Failure { message: "can't save the assessment, so it's printed above: {e}" }
  }

  ending
}

fn main() -> u8 {
  options = cli.read<Options>("assess") catch e { return cli.report(e) }
  file: Setting = if options.file is some(named) { named.setting() } else { "assessment.json" }
  ending = run(file) catch failure { return io.report(1, "assess: {failure.message}") }
  match ending {
    :quit => 0
    :interrupted => 130  // as a shell reports Ctrl-C
  }
}
