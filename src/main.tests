// Starting and stopping. The other tests of the whole program are in program_tests/, by subject.
import server/scenarios { read_file, run_command }
import ./helpers { escape }
import ./program_tests/machine { names_in_folder, press, quit, saved, start }

const leave_full_screen = "\x1b[?1049l"

pub fn on_a_machine(story: fn()) { scenarios.run(main, autostart: false, story) }

test "however it's ended, the last change is saved and the terminal is put back" with scenarios {
  on_a_machine(() => {
    running = start()
    press(running, "Frog\r", "Saving")
    match each(0..4) {
      0 => expect quit(running) == 0
      1 => {
        running.type_text("\x03")
        expect running.wait_for_exit(10s) == 130
      }
      2 => {
        running.signal(:hup)
        expect running.wait_for_exit(10s) == 129
      }
      else => {
        running.signal(:term)
        expect running.wait_for_exit(10s) == 143
      }
    }

    expect saved().species == "Frog"
    expect running.terminal_output().contains(leave_full_screen)
  })
}

test "the file is assessment.json unless one is named, and only a change creates it"
    with scenarios {
  on_a_machine(() => {
    untouched = start("")
    press(untouched, escape, "q quit")
    expect quit(untouched) == 0 and read_file("assessment.json") is none
    running = start("")
    press(running, "Frog\r", "Saved")
    expect read_file("assessment.json") is some(text) and text.contains("Frog")
  })
}

test "--help gives the usage, and two file names are refused" with scenarios {
  on_a_machine(() => {
    help = run_command("--help")
    expect help.exit_code == 0 and help.stdout.starts_with("usage: assess [FILE]\n")

    result = run_command("frog.json toad.json")
    expect result.exit_code == 2 and result.stderr.contains("too many arguments")
    expect names_in_folder().is_empty()
  })
}

test "it says so if there's no terminal" with scenarios {
  on_a_machine(() => {
    result = run_command("frog.json")
    expect result.exit_code == 1 and result.stderr.contains("can't use the terminal")
  })
}
