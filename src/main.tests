// Starting and stopping. The other tests of the whole program are in program_tests/, by subject.
import server/scenarios { HostProcess, main_host, read_file, run_command, wait, write_file }
import ./assessment { Assessment }
import ./helpers { down, escape, right, three_places, up }
import ./program_tests/machine {
  best_population, change, contents_of, names_in_folder, not_mine, older_file, press, quit,
  report_of, save_the_frog, saved, screen, start, ten_left, unrecorded_file, write_as_text,
}

const leave_full_screen = "\x1b[?1049l"

pub fn on_a_machine(story: fn()) { scenarios.run(main, autostart: false, story) }

test "however it's ended, the last change is saved and the terminal is put back" with scenarios {
  on_a_machine(() => {
    running = start()
    press(running, "Frog\r", "Saving")
    match each(0..4) {
      0 => expect quit(running) == 0
      1 => {
        running.type_text("\x03")
        expect running.wait_for_exit(10s) == 130
      }
      2 => {
        running.signal(:hup)
        expect running.wait_for_exit(10s) == 129
      }
      else => {
        running.signal(:term)
        expect running.wait_for_exit(10s) == 143
      }
    }

    expect saved().species == "Frog"
    expect running.terminal_output().contains(leave_full_screen)
  })
}

test "the file is assessment.json unless one is named, and only a change creates it"
    with scenarios {
  on_a_machine(() => {
    untouched = start("")
    press(untouched, escape, "q quit")
    expect quit(untouched) == 0 and read_file("assessment.json") is none
    running = start("")
    press(running, "Frog\r", "Saved")
    expect read_file("assessment.json") is some(text) and text.contains("Frog")
  })
}

test "--help gives the usage, and two file names are refused" with scenarios {
  on_a_machine(() => {
    help = run_command("--help")
    expect help.exit_code == 0 and help.stdout.starts_with("usage: assess [FILE]\n")

    result = run_command("frog.json toad.json")
    expect result.exit_code == 2 and result.stderr.contains("too many arguments")
    expect names_in_folder().is_empty()
  })
}

test "it says so if there's no terminal" with scenarios {
  on_a_machine(() => {
    result = run_command("frog.json")
    expect result.exit_code == 1 and result.stderr.contains("can't use the terminal")
  })
}

fn section_of(report: Str, title: Str) -> List<Text> {
  section = report.split_text("\n\n").first_where(part => part.starts_with(title))
    else panic("it has no {title}")
  section.lines()[1..].map(line => "{line}")
}

fn frog_with_sightings() -> HostProcess {
  running = start()
  figures = "20000\r30000\r50000\r5\r8\r9\r100\r4500\r8000\r600\r800\r900\r4\r5\r8\r"
  press(running, "Frog\r{figures}sa{three_places.join("\ra")}\r", "3 sightings")
  running
}

test "w writes the report beside the assessment, without its places" with scenarios {
  on_a_machine(() => {
    running = frog_with_sightings()
    expect screen(running).contains("3951/12012")
    report = write_as_text(running, "")
    expect report.starts_with(
      "Species: Frog\nBest category: Endangered (EN) under B1\nPlausible span: VU to EN\n"
    )
    expect report.contains("\nEnclosing range: low 100; best 4,500; high 8,000 (km²)\n")
    expect section_of(report, "Sightings and")[..5] == [
      "Survey: not complete",
      "Sightings: 3",
      "Range seen: 181 km²",
      "Squares seen: 3",
      "Range used: low 181; best 4,500; high 8,000 (km²)",
    ]

    [unknown, _] = section_of(report, "Unknowns") else panic("there should be two")
    expect unknown == "Enclosing range (181 km² to 8,000 km²) could give VU to EN by itself"
    [citation, _, _] = section_of(report, "Criteria met") else panic("there should be three")
    expect citation
      == "B1 EN range < 5,000 and locations <= 5 and decline > 0 (decline 8%; range 4,500 km², estimated; locations 5)"
    expect not report.contains("18.93") and not report.contains("3951/12012")
  })
}

test "only w brings the report up to date, and it isn't a step to undo" with scenarios {
  on_a_machine(() => {
    running = frog_with_sightings()
    first = write_as_text(running, "")
    press(running, "f5\r{up}{up}4900\r", "4,900")
    press(running, "", "Saved")
    expect saved().range.high == 4900 and read_file("frog.txt") == first

    second = write_as_text(running, "")
    expect second.contains("\nPlausible span: EN\n") and not second.contains("8,000")
    expect section_of(second, "Unknowns") == ["None"]

    notice = "Blanked the decline's best figure, 8"
    press(running, "f{up}{up}{right}d", notice)
    third = write_as_text(running, "")
    expect third.contains("\nDecline: low 5; best unknown; high 9 (% of population)\n")
    expect section_of(third, "Criteria met").count(line => line.contains("decline at least 5%"))
      == 3
    expect not screen(running).contains(notice)

    press(running, down, notice)
    expect not screen(running).contains("frog.txt")
    press(running, "u", "Undo brought back the decline's best figure, 8")
    expect quit(running) == 0 and saved().decline.best == 8_00 and read_file("frog.txt") == third

    // A later run knows the report too.
    expect write_as_text(start(), "") == second
  })
}

test "the report of a blank form doesn't create the assessment's file" with scenarios {
  on_a_machine(() => {
    running = start("")
    press(running, escape, "q quit")
    report = write_as_text(running, "", "assessment.txt")
    expect write_as_text(running, "f", "assessment.txt") == report
    expect quit(running) == 0 and names_in_folder() == ["assessment.txt"]
    expect report.starts_with(
      "Species: unknown\nBest category: Data Deficient (DD)\nPlausible span: LC to CR\n"
    )
    expect section_of(report, "Assessor's").sum(line => line.count("unknown")) == 15
    expect section_of(report, "Unknowns").map(line => "{line.cut_text(" (").0}")
      == ["Population", "Decline", "Enclosing range", "Occupied squares", "Locations"]
    expect section_of(report, "Criteria met") == ["None"]
  })
}

test "the report has all twenty citations, though the screen has room for few" with scenarios {
  on_a_machine(() => {
    running = start()
    keys = "\r{"10\r".repeat(3)}{"90\r".repeat(3)}{down}{down}{"1\r".repeat(3)}sa1, 2\rf{down} "
    report = write_as_text(running, keys)
    expect report.contains("Critically Endangered (CR) under A2, B1, B2, C1, D\n")
    citations = section_of(report, "Criteria met")
    expect citations.size == 20 and citations.last() == "D NT population < 1,500 (population 10)"
  })
}

test "the report's name has .txt in place of the last ending" with scenarios {
  (file, name) = each(
    ("frog.2027.json", "frog.2027.txt"),
    ("v1.2/frog", "v1.2/frog.txt"),
    (".frog", ".frog.txt"),
    ("/tmp/frog.json", "/tmp/frog.txt"),
  )

  on_a_machine(() => {
    write_file("v1.2/other", "")
    expect write_as_text(start(file), "Frog\r", name).starts_with("Species: Frog\n")
  })
}

test "w writes nothing from another page" with scenarios {
  on_a_machine(() => {
    running = start()
    press(running, escape, "q quit")
    press(running, "warbler\r", "Saved")
    for (page, title) in [("s", "no sightings yet"), ("c", "A2")] {
      press(running, page, title)
      before = screen(running)
      running.type_text("w")
      wait(1s)
      expect screen(running) == before
    }

    expect quit(running) == 0 and saved().species == "warbler"
    expect names_in_folder() == ["frog.json"]
  })
}

test "a report that isn't written says why, and I can go on working" with scenarios {
  (file, reason) = each(
    ("out/frog.json", `"out/frog.txt": no such file or folder.`),
    ("frog.txt", `"frog.txt" is the assessment's own file.`),
    ("out/..", "the assessment has no file name."),
  )

  on_a_machine(() => {
    running = start(file)
    press(running, escape, "q quit")
    press(running, "rw", "The report wasn't written: {reason}")
    press(running, "f", "Your figures")
    expect not screen(running).contains("report wasn't")
    expect quit(running) == 0 and names_in_folder().is_empty()
  })
}

test "a report that I've added to is kept, until I move it" with scenarios {
  on_a_machine(() => {
    running = start()
    edited = write_as_text(running, "Frog\r") + "Please check the decline.\n"
    write_file("frog.txt", edited)
    press(running, "w", `The report wasn't written: "frog.txt" was edited, or isn't`)
    expect read_file("frog.txt") == edited

    scenarios.remove_file("frog.txt")
    expect write_as_text(running, "").starts_with("Species: Frog\n")
  })
}

test "the report is of the moment of w, however fast the next keys come" with scenarios {
  on_a_machine(() => {
    running = start()
    running.type_text("Frog\r{right}40\rrwuuq")
    expect running.wait_for_exit(10s) == 0 and saved() == Assessment {}
    expect read_file("frog.txt") is some(report)
      and report.starts_with("Species: Frog\nBest category: Critically Endangered (CR)")
  })
}

test "whatever fails, the report is the old or the new one, and the new one if it says so"
    with scenarios {
  on_a_machine(() => {
    running = start()
    before = write_as_text(running, "Frog\r")
    press(running, "f{up}\rs\r", "Frogs")
    press(running, "r", "Saved")
    is_said_written = simulate(() => {
      running.type_text("w")
      wait(5s)
      screen(running).contains("was written")
    })

    after = contents_of("frog.txt")
    expect (after == before and not is_said_written) or after == report_of("Frogs")
    expect saved().species == "Frogs"
  })
}

test "w writes nothing if it can't read the assessment's file to check it" with scenarios {
  on_a_machine(() => {
    save_the_frog()
    running = start()
    main_host().edit_disk(disk => disk.denied = ["frog.json"])
    press(running, "rw", `The report wasn't written: "frog.json": `)
    expect read_file("frog.txt") is none
  })
}

test "w doesn't bring back an assessment that was deleted while open" with scenarios {
  on_a_machine(() => {
    save_the_frog()
    running = start()
    scenarios.remove_file("frog.json")
    expect write_as_text(running, "").starts_with("Species: Frog\n")
    wait(1s)
    expect quit(running) == 0 and names_in_folder() == ["frog.txt"]
  })
}

test "a change brings back a deleted assessment, with its record of the report" with scenarios {
  on_a_machine(() => {
    save_the_frog()
    running = start()
    _ = write_as_text(running, "")
    scenarios.remove_file("frog.json")
    running.type_text(best_population(240))
    expect quit(running) == 0 and saved().population.best == 240
    expect write_as_text(start(), "").contains("Endangered (EN) under D")
  })
}

fn move_file(from: Str, to: Str) {
  write_file(to, contents_of(from))
  scenarios.remove_file(from)
}

fn expect_kept_until_moved(running: HostProcess, name: Str) {
  theirs = contents_of(name)
  press(running, "rw", `The report wasn't written: "` + name + `" ` + not_mine)
  expect contents_of(name) == theirs

  move_file(name, "theirs.txt")
  _ = write_as_text(running, "", name)
}

test "another species' report in my report's place is kept" with scenarios {
  on_a_machine(() => {
    save_the_frog()
    _ = write_as_text(start("toad.json"), "Toad\r", "toad.txt")
    move_file("toad.txt", "frog.txt")
    expect_kept_until_moved(start(), "frog.txt")
  })
}

test "the report of a copy of my assessment is kept" with scenarios {
  on_a_machine(() => {
    save_the_frog()
    mine = start()
    _ = write_as_text(mine, "")
    write_file("hers/frog.json", contents_of("frog.json"))
    write_file("frog.txt", write_as_text(start("hers/frog.json"), ten_left(), "hers/frog.txt"))
    expect_kept_until_moved(if each(true, false) { mine } else { start() }, "frog.txt")
  })
}

test "the report of an earlier assessment.json is kept" with scenarios {
  on_a_machine(() => {
    frog = start("")
    _ = write_as_text(frog, "Frog\r", "assessment.txt")
    expect quit(frog) == 0
    move_file("assessment.json", "frog.json")

    toad = start("")
    change(toad, "Toad\r")
    expect_kept_until_moved(toad, "assessment.txt")
  })
}

const unrecorded_report: [u8] = embed "samples/unrecorded.txt"

test "a report that its assessment has no record of is kept, and opening rewrites neither"
    with scenarios {
  on_a_machine(() => {
    write_file("frog.json", unrecorded_file)
    write_file("frog.txt", unrecorded_report)
    opened = start()
    wait(1s)
    expect quit(opened) == 0 and contents_of("frog.json").bytes == unrecorded_file
    expect contents_of("frog.txt").bytes == unrecorded_report

    running = start()
    change(running, best_population(each(240, 900)))
    expect_kept_until_moved(running, "frog.txt")
    expect quit(running) == 0
    _ = write_as_text(start(), "")
  })
}

test "a report from before there was a file is recorded with the first change" with scenarios {
  on_a_machine(() => {
    running = start()
    press(running, escape, "q quit")
    _ = write_as_text(running, "")
    change(running, "fFrog\r")
    running.signal(:kill)
    expect write_as_text(start(), "").starts_with("Species: Frog\n")
  })
}

test "w adds only its record to the file, and opening that doesn't rewrite it" with scenarios {
  before = each(older_file, unrecorded_file).utf8_lossy()
  on_a_machine(() => {
    write_file("frog.json", before)
    running = start()
    checksum = write_as_text(running, "").cut_text("Checksum: ").1 else panic("it has none")
    expect screen(running).contains("Saved") and not screen(running).contains("u undo")
    after = before.replace("\n}", ",\n  \"last_text_report\": \"{checksum.trim()}\"\n}")
    expect contents_of("frog.json") == after

    again = start()
    expect screen(again).contains("Saved") and quit(again) == 0
    expect contents_of("frog.json") == after
  })
}

test "a file that was edited by hand still knows its report" with scenarios {
  on_a_machine(() => {
    save_the_frog()
    _ = write_as_text(start(), "")
    write_file("frog.json", contents_of("frog.json").replace(`"900"`, `"240"`).replace("\n", ""))
    expect quit(start()) == 0
    expect write_as_text(start(), "").contains("Endangered (EN) under D")
  })
}

test "failing to record the report isn't unsaved work, and is tried again on the way out"
    with scenarios {
  has_room_later = each(true, false)
  on_a_machine(() => {
    write_file("frog.json", unrecorded_file)
    running = start()
    for _ in 0..2 {
      main_host().edit_disk(disk => disk.free_bytes = unrecorded_report.size + 100)
      _ = write_as_text(running, "")
      change(running, "f")
      expect screen(running).contains("Saved") and contents_of("frog.json").bytes == unrecorded_file
    }

    if has_room_later { main_host().edit_disk(disk => disk.free_bytes = 1 << 20) }
    expect quit(running) == 0 and not running.terminal_output().contains(`"species"`)
    press(start(), "rw", if has_room_later { "The report was written" } else { not_mine })
  })
}

test "my own report is replaced after a change, an undo, a new name and a new file name"
    with scenarios {
  on_a_machine(() => {
    save_the_frog()
    first = start()
    expect write_as_text(first, "").contains("(VU)")
    change(first, best_population(240))
    expect write_as_text(first, "").contains("(EN)")
    change(first, "uw")
    expect contents_of("frog.txt").contains("(VU)") and quit(first) == 0

    second = start()
    expect write_as_text(second, "Tree frog\r")
      .starts_with("Species: Tree frog\nBest category: Vulnerable (VU)")
    expect quit(second) == 0

    for ending in ["json", "txt"] { move_file("frog.{ending}", "tree.{ending}") }
    expect write_as_text(start("tree.json"), "", "tree.txt").contains("(VU)")
  })
}
