// What w writes and where, and what happens when it can't.
import server/scenarios { HostProcess, main_host, read_file, wait, write_file }
import /src/assessment { Assessment }
import /src/helpers { down, escape, right, three_places, up }
import /src/main { on_a_machine }
import ./machine {
  contents_of, names_in_folder, press, quit, report_of, save_the_frog, saved, screen, start,
  write_as_text,
}

fn section_of(report: Str, title: Str) -> List<Text> {
  section = report.split_text("\n\n").first_where(part => part.starts_with(title))
    else panic("it has no {title}")
  section.lines()[1..].map(line => "{line}")
}

fn frog_with_sightings() -> HostProcess {
  running = start()
  figures = "20000\r30000\r50000\r5\r8\r9\r100\r4500\r8000\r600\r800\r900\r4\r5\r8\r"
  press(running, "Frog\r{figures}sa{three_places.join("\ra")}\r", "3 sightings")
  running
}

test "the first assessment in README.md runs as it's shown" with scenarios {
  on_a_machine(() => {
    running = start()
    press(running, "Frog\r200\r900\r1200\r5\r8\r9\rsa{three_places.join("\ra")}\r", "3 sightings")
    expect screen(running).contains("NT to EN     lc  ══NT═══[VU]═══EN══  cr")
    expect screen(running).contains("Population (200 to 1,200) could give NT to EN by itself")
    expect write_as_text(running, "").starts_with(
      "Species: Frog\nBest category: Vulnerable (VU) under D\nPlausible span: NT to EN\n"
    )
    expect quit(running) == 0 and names_in_folder() == ["frog.json", "frog.txt"]
  })
}

test "w writes the report beside the assessment, without its places" with scenarios {
  on_a_machine(() => {
    running = frog_with_sightings()
    expect screen(running).contains("3951/12012")
    report = write_as_text(running, "")
    expect report.starts_with(
      "Species: Frog\nBest category: Endangered (EN) under B1\nPlausible span: VU to EN\n"
    )
    expect report.contains("\nEnclosing range: low 100; best 4,500; high 8,000 (km²)\n")
    expect section_of(report, "Sightings and")[..5] == [
      "Survey: not complete",
      "Sightings: 3",
      "Range seen: 181 km²",
      "Squares seen: 3",
      "Range used: low 181; best 4,500; high 8,000 (km²)",
    ]

    [unknown, _] = section_of(report, "Unknowns") else panic("there should be two")
    expect unknown == "Enclosing range (181 km² to 8,000 km²) could give VU to EN by itself"
    [citation, _, _] = section_of(report, "Criteria met") else panic("there should be three")
    expect citation
      == "B1 EN range < 5,000 and locations <= 5 and decline > 0 (decline 8%; range 4,500 km², estimated; locations 5)"
    expect not report.contains("18.93") and not report.contains("3951/12012")
  })
}

test "the report has all twenty citations, though the screen has room for few" with scenarios {
  on_a_machine(() => {
    running = start()
    keys = "\r{"10\r".repeat(3)}{"90\r".repeat(3)}{down}{down}{"1\r".repeat(3)}sa1, 2\rf{down} "
    report = write_as_text(running, keys)
    expect report.contains("Critically Endangered (CR) under A2, B1, B2, C1, D\n")
    citations = section_of(report, "Criteria met")
    expect citations.size == 20 and citations.last() == "D NT population < 1,500 (population 10)"
  })
}

test "the report of a blank form doesn't create the assessment's file" with scenarios {
  on_a_machine(() => {
    running = start("")
    press(running, escape, "q quit")
    report = write_as_text(running, "", "assessment.txt")
    expect write_as_text(running, "f", "assessment.txt") == report
    expect quit(running) == 0 and names_in_folder() == ["assessment.txt"]
    expect report.starts_with(
      "Species: unknown\nBest category: Data Deficient (DD)\nPlausible span: LC to CR\n"
    )
    expect section_of(report, "Assessor's").sum(line => line.count("unknown")) == 15
    expect section_of(report, "Unknowns").map(line => "{line.cut_text(" (").0}")
      == ["Population", "Decline", "Enclosing range", "Occupied squares", "Locations"]
    expect section_of(report, "Criteria met") == ["None"]
  })
}

test "the report's name has .txt in place of the last ending" with scenarios {
  (file, name) = each(
    ("frog.2027.json", "frog.2027.txt"),
    ("v1.2/frog", "v1.2/frog.txt"),
    (".frog", ".frog.txt"),
    ("/tmp/frog.json", "/tmp/frog.txt"),
  )

  on_a_machine(() => {
    write_file("v1.2/other", "")
    expect write_as_text(start(file), "Frog\r", name).starts_with("Species: Frog\n")
  })
}

test "only w brings the report up to date, and it isn't a step to undo" with scenarios {
  on_a_machine(() => {
    running = frog_with_sightings()
    first = write_as_text(running, "")
    press(running, "f5\r{up}{up}4900\r", "4,900")
    press(running, "", "Saved")
    expect saved().range.high == 4900 and read_file("frog.txt") == first

    second = write_as_text(running, "")
    expect second.contains("\nPlausible span: EN\n") and not second.contains("8,000")
    expect section_of(second, "Unknowns") == ["None"]

    notice = "Blanked the decline's best figure, 8"
    press(running, "f{up}{up}{right}d", notice)
    third = write_as_text(running, "")
    expect third.contains("\nDecline: low 5; best unknown; high 9 (% of population)\n")
    expect section_of(third, "Criteria met").count(line => line.contains("decline at least 5%"))
      == 3
    expect not screen(running).contains(notice)

    press(running, down, notice)
    expect not screen(running).contains("frog.txt")
    press(running, "u", "Undo brought back the decline's best figure, 8")
    expect quit(running) == 0 and saved().decline.best == 8_00 and read_file("frog.txt") == third

    // A later run knows the report too.
    expect write_as_text(start(), "") == second
  })
}

test "w writes nothing from another page" with scenarios {
  on_a_machine(() => {
    running = start()
    press(running, escape, "q quit")
    press(running, "warbler\r", "Saved")
    for (page, title) in [("s", "no sightings yet"), ("c", "A2")] {
      press(running, page, title)
      before = screen(running)
      running.type_text("w")
      wait(1s)
      expect screen(running) == before
    }

    expect quit(running) == 0 and saved().species == "warbler"
    expect names_in_folder() == ["frog.json"]
  })
}

test "the report is of the moment of w, however fast the next keys come" with scenarios {
  on_a_machine(() => {
    running = start()
    running.type_text("Frog\r{right}40\rrwuuq")
    expect running.wait_for_exit(10s) == 0 and saved() == Assessment {}
    expect read_file("frog.txt") is some(report)
      and report.starts_with("Species: Frog\nBest category: Critically Endangered (CR)")
  })
}

test "w doesn't bring back an assessment that was deleted while open" with scenarios {
  on_a_machine(() => {
    save_the_frog()
    running = start()
    scenarios.remove_file("frog.json")
    expect write_as_text(running, "").starts_with("Species: Frog\n")
    wait(1s)
    expect quit(running) == 0 and names_in_folder() == ["frog.txt"]
  })
}

test "a report that isn't written says why, and I can go on working" with scenarios {
  (file, reason) = each(
    ("out/frog.json", `"out/frog.txt": no such file or folder.`),
    ("frog.txt", `"frog.txt" is the assessment's own file.`),
    ("out/..", "the assessment has no file name."),
  )

  on_a_machine(() => {
    running = start(file)
    press(running, escape, "q quit")
    press(running, "rw", "The report wasn't written: {reason}")
    press(running, "f", "Your figures")
    expect not screen(running).contains("report wasn't")
    expect quit(running) == 0 and names_in_folder().is_empty()
  })
}

test "w writes nothing if it can't read the assessment's file to check it" with scenarios {
  on_a_machine(() => {
    save_the_frog()
    running = start()
    main_host().edit_disk(disk => disk.denied = ["frog.json"])
    press(running, "rw", `The report wasn't written: "frog.json": `)
    expect read_file("frog.txt") is none
  })
}

test "whatever fails, the report is the old or the new one, and the new one if it says so"
    with scenarios {
  on_a_machine(() => {
    running = start()
    before = write_as_text(running, "Frog\r")
    press(running, "f{up}\rs\r", "Frogs")
    press(running, "r", "Saved")
    is_said_written = simulate(() => {
      running.type_text("w")
      wait(5s)
      screen(running).contains("was written")
    })

    after = contents_of("frog.txt")
    expect (after == before and not is_said_written) or after == report_of("Frogs")
    expect saved().species == "Frogs"
  })
}
