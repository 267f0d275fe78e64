// Two windows on one file.
import server/scenarios { read_file, wait, write_file }
import /src/assessment { Assessment }
import /src/file_format { encoded }
import /src/helpers { WindowIndex, clear_line, down }
import /src/main { on_a_machine }
import /src/sighting
import ./machine {
  best_population, change, changed_elsewhere, contents_of, not_mine, press, quit, report_of,
  save_the_frog, saved, screen, start, ten_left, write_as_text,
}

test "of two assessors who change one file at once, one is told, and neither loses work"
    with scenarios {
  on_a_machine(() => {
    runs = [start(), start()]
    names = ["Frog", "Toad"]
    for at, running in runs { running.type_text("{names[at]}\r") }
    wait(5s)

    winner = names.find(saved().species) else panic("neither was saved")
    loser = runs[1 - winner]
    expect screen(loser).contains("Not saved: something else has changed the file")
    expect quit(runs[winner]) == 0 and quit(loser) == 1
    expect saved().species == names[winner]
    expect loser.terminal_output().contains("\"species\": \"{names[1 - winner]}\"")
  })
}

test "a window that isn't saved doesn't overwrite a figure that it once tried to save"
    with scenarios {
  (amount, correction) = each((240, "u"), (700, best_population(600)), (240, ""))
  on_a_machine(() => {
    save_the_frog()
    (a, b) = (start(), start())
    change(a, best_population(800))
    change(b, best_population(amount))
    change(b, correction)
    change(a, best_population(amount))
    expect screen(a).contains("Saved") and screen(b).contains("Not saved")
    expect quit(a) == 0 and quit(b) == 1 and b.terminal_output().contains(`"species": "Frog"`)
    expect saved().population.best == amount
    expect read_file("frog.json") is some(text)
      and text.contains("Endangered (EN) under D") == (amount == 240)
  })
}

test "a window that isn't saved doesn't take away another's sighting" with scenarios {
  on_a_machine(() => {
    write_file("frog.json", encoded(Assessment { sightings: sighting.parse_lines("1, 1") }))
    (a, b) = (start(), start())
    change(a, "sa2, 2\r")
    change(b, "sa3, 3\r")
    change(b, "u")
    change(a, "\r{clear_line}3, 3\r")
    expect quit(a) == 0 and quit(b) == 1
    expect saved().sightings == sighting.parse_lines("1, 1\n3, 3")
  })
}

test "a window that isn't saved saves by itself once the other undoes its change" with scenarios {
  on_a_machine(() => {
    save_the_frog()
    (a, b) = (start(), start())
    change(a, best_population(800))
    change(b, best_population(240))
    expect screen(b).contains("Not saved")

    change(a, "u")
    press(b, "", "Saved")
    expect saved().population.best == 240 and quit(a) == 0 and quit(b) == 0
  })
}

test "a window that isn't saved prints its work without the file's record of the report"
    with scenarios {
  record = `"last_text_report": "fd0ecf3d02366ecc"`
  on_a_machine(() => {
    save_the_frog()
    first = start()
    expect write_as_text(first, "").ends_with("\nChecksum: fd0ecf3d02366ecc\n")
    expect quit(first) == 0 and contents_of("frog.json").contains(record)

    (a, b) = (start(), start())
    change(a, best_population(800))
    expect screen(b).contains("Saved")
    change(b, best_population(240))
    expect quit(b) == 1 and b.terminal_output().contains(`"best": "240"`)
    expect not b.terminal_output().contains("last_text_report")
    expect saved().population.best == 800 and contents_of("frog.json").contains(record)
  })
}

test "a forgotten window writes no report, and says why" with scenarios {
  on_a_machine(() => {
    save_the_frog()
    (a, b) = (start(), start())
    change(a, ten_left())
    press(b, "rw", changed_elsewhere)
    expect read_file("frog.txt") is none

    report = write_as_text(a, "")
    expect report.contains("Critically Endangered (CR) under D")
    assessment = read_file("frog.json")
    change(b, down)
    press(b, "w", changed_elsewhere)
    expect quit(a) == 0 and quit(b) == 0
    expect read_file("frog.txt") == report and read_file("frog.json") == assessment
  })
}

test "of two assessors who write the report at once, one leaves it whole and the other is told"
    with scenarios {
  on_a_machine(() => {
    runs = [start(), start()]
    names = ["Frog", "Toad"]
    for at, running in runs { running.type_text("{names[at]}\rrw") }
    for running in runs { press(running, "", "The report was") }

    winner = runs.find_where(running => screen(running).contains("was written"))
      else panic("neither was written")
    expect screen(runs[1 - winner]).contains(not_mine)
    expect contents_of("frog.txt") == report_of(names[winner])
  })
}

test "only another window's record is taken over, and no change that comes with it" with scenarios {
  (is_recorded, from, to) = each((true, `"900"`, `"240"`), (true, "\{", ""), (false, "\n", "\r\n"))
  on_a_machine(() => {
    save_the_frog()
    running = start()
    if is_recorded { _ = write_as_text(start(), "") }
    theirs = contents_of("frog.json").replace(from, to)
    write_file("frog.json", theirs)
    press(running, "rw", changed_elsewhere)
    press(running, best_population(800), "Not saved")
    expect quit(running) == 1 and contents_of("frog.json") == theirs
  })
}

test "another window's w, at any moment of my last save, doesn't cost me that save" with scenarios {
  on_a_machine(() => {
    save_the_frog()
    (mine, other) = (start(), start())
    simulate(only: [], () => {
      other.type_text("rw")
      mine.type_text("{best_population(240)}q")
      expect mine.wait_for_exit(1m) == 0
    })

    expect quit(other) == 0 and saved().population.best == 240
  })
}

type Hundreds = Int where 8 <= it <= 9

// What's left in the report's place before w: a colleague's, or any that has been written here.
type InPlace = as_it_was | nothing | report(which: u8)

type Event =
  | enter(WindowIndex, Hundreds)
  | write_report(WindowIndex, InPlace)
  | reopen(WindowIndex)
  | edit_by_hand

// A window's best population, and the one that it last read or saved.
data Held { shown: Int, seen: Int, is_unsaved: Bool = false }

test "whatever two windows do, no work or report is lost, and no old file is reported on" (
  events: [Event; 20],
) with scenarios {
  on_a_machine(() => {
    save_the_frog()
    var windows = [start(), start()], held = [Held { shown: 900, seen: 900 }; 2], in_file = 900

    write_file("hers/frog.json", contents_of("frog.json"))
    var reports: List<Text> = [write_as_text(start("hers/frog.json"), ten_left(), "hers/frog.txt")]
    var last_written: Text? = none
    for number, event in events {
      match event {
        :enter(at, hundreds) => {
          change(windows[at], best_population(hundreds * 100))
          if held[at].shown != hundreds * 100 {
            held[at] = Held { ..held[at], shown: hundreds * 100, is_unsaved: true }
          }
        }
        :write_report(at, in_place) => {
          if in_place is :nothing { scenarios.remove_file("frog.txt") }
          if in_place is :report(which) { write_file("frog.txt", reports[which % reports.size]) }

          (assessment, report) = (read_file("frog.json"), read_file("frog.txt"))
          is_current = held[at].seen == in_file
          if is_current and (report is none or report == last_written) {
            written = write_as_text(windows[at], "")
            expect written.contains("; best {in_file};")
            reports.push(written)
            last_written = written
          } else {
            press(windows[at], "rw", if is_current { not_mine } else { changed_elsewhere })
            expect read_file("frog.json") == assessment and read_file("frog.txt") == report
          }
        }
        :reopen(at) => {
          expect quit(windows[at]) == if held[at].is_unsaved { 1 } else { 0 }
          (windows[at], held[at]) = (start(), Held { shown: in_file, seen: in_file })
        }
        :edit_by_hand => {
          text = contents_of("frog.json").replace("\"{in_file}\"", "\"{300 + number}\"")
          write_file("frog.json", text)
          in_file = 300 + number
        }
      }

      // A key takes away any message, and a save that was refused has time to be tried again.
      for running in windows { change(running, "f") }

      // One window's save can put back what the other last saw, which then saves too.
      while held.find_where(window => window.is_unsaved and window.seen == in_file) is some(at) {
        in_file = held[at].shown
        held[at] = Held { shown: in_file, seen: in_file }
      }

      for at, running in windows {
        expect screen(running).contains("Not saved") == held[at].is_unsaved
      }

      expect saved().population.best == in_file
    }
  })
}
