// Which report w may replace, and the record of it in the assessment's file.
import server/scenarios { HostProcess, main_host, read_file, wait, write_file }
import /src/helpers { escape }
import /src/main { on_a_machine }
import ./machine {
  best_population, change, contents_of, not_mine, older_file, press, quit, save_the_frog, saved,
  screen, start, ten_left, unrecorded_file, unrecorded_report, write_as_text,
}

fn move_file(from: Str, to: Str) {
  write_file(to, contents_of(from))
  scenarios.remove_file(from)
}

fn expect_kept_until_moved(running: HostProcess, name: Str) {
  theirs = contents_of(name)
  press(running, "rw", `The report wasn't written: "` + name + `" ` + not_mine)
  expect contents_of(name) == theirs

  move_file(name, "theirs.txt")
  _ = write_as_text(running, "", name)
}

test "my own report is replaced after a change, an undo, a new name and a new file name"
    with scenarios {
  on_a_machine(() => {
    save_the_frog()
    first = start()
    expect write_as_text(first, "").contains("(VU)")
    change(first, best_population(240))
    expect write_as_text(first, "").contains("(EN)")
    change(first, "uw")
    expect contents_of("frog.txt").contains("(VU)") and quit(first) == 0

    second = start()
    expect write_as_text(second, "Tree frog\r")
      .starts_with("Species: Tree frog\nBest category: Vulnerable (VU)")
    expect quit(second) == 0

    for ending in ["json", "txt"] { move_file("frog.{ending}", "tree.{ending}") }
    expect write_as_text(start("tree.json"), "", "tree.txt").contains("(VU)")
  })
}

test "a report that I've added to is kept, until I move it" with scenarios {
  on_a_machine(() => {
    running = start()
    edited = write_as_text(running, "Frog\r") + "Please check the decline.\n"
    write_file("frog.txt", edited)
    press(running, "w", `The report wasn't written: "frog.txt" was edited, or isn't`)
    expect read_file("frog.txt") == edited

    scenarios.remove_file("frog.txt")
    expect write_as_text(running, "").starts_with("Species: Frog\n")
  })
}

test "another species' report in my report's place is kept" with scenarios {
  on_a_machine(() => {
    save_the_frog()
    _ = write_as_text(start("toad.json"), "Toad\r", "toad.txt")
    move_file("toad.txt", "frog.txt")
    expect_kept_until_moved(start(), "frog.txt")
  })
}

test "the report of a copy of my assessment is kept" with scenarios {
  on_a_machine(() => {
    save_the_frog()
    mine = start()
    _ = write_as_text(mine, "")
    write_file("hers/frog.json", contents_of("frog.json"))
    write_file("frog.txt", write_as_text(start("hers/frog.json"), ten_left(), "hers/frog.txt"))
    expect_kept_until_moved(if each(true, false) { mine } else { start() }, "frog.txt")
  })
}

test "the report of an earlier assessment.json is kept" with scenarios {
  on_a_machine(() => {
    frog = start("")
    _ = write_as_text(frog, "Frog\r", "assessment.txt")
    expect quit(frog) == 0
    move_file("assessment.json", "frog.json")

    toad = start("")
    change(toad, "Toad\r")
    expect_kept_until_moved(toad, "assessment.txt")
  })
}

test "a report that its assessment has no record of is kept, and opening rewrites neither"
    with scenarios {
  on_a_machine(() => {
    write_file("frog.json", unrecorded_file)
    write_file("frog.txt", unrecorded_report)
    opened = start()
    wait(1s)
    expect quit(opened) == 0 and contents_of("frog.json").bytes == unrecorded_file
    expect contents_of("frog.txt").bytes == unrecorded_report

    running = start()
    change(running, best_population(each(240, 900)))
    expect_kept_until_moved(running, "frog.txt")
    expect quit(running) == 0
    _ = write_as_text(start(), "")
  })
}

test "w adds only its record to the file, and opening that doesn't rewrite it" with scenarios {
  before = each(older_file, unrecorded_file).utf8_lossy()
  on_a_machine(() => {
    write_file("frog.json", before)
    running = start()
    checksum = write_as_text(running, "").cut_text("Checksum: ").1 else panic("it has none")
    expect screen(running).contains("Saved") and not screen(running).contains("u undo")
    after = before.replace("\n}", ",\n  \"last_text_report\": \"{checksum.trim()}\"\n}")
    expect contents_of("frog.json") == after

    again = start()
    expect screen(again).contains("Saved") and quit(again) == 0
    expect contents_of("frog.json") == after
  })
}

test "a report from before there was a file is recorded with the first change" with scenarios {
  on_a_machine(() => {
    running = start()
    press(running, escape, "q quit")
    _ = write_as_text(running, "")
    change(running, "fFrog\r")
    running.signal(:kill)
    expect write_as_text(start(), "").starts_with("Species: Frog\n")
  })
}

test "a change brings back a deleted assessment, with its record of the report" with scenarios {
  on_a_machine(() => {
    save_the_frog()
    running = start()
    _ = write_as_text(running, "")
    scenarios.remove_file("frog.json")
    running.type_text(best_population(240))
    expect quit(running) == 0 and saved().population.best == 240
    expect write_as_text(start(), "").contains("Endangered (EN) under D")
  })
}

test "a file that was edited by hand still knows its report" with scenarios {
  on_a_machine(() => {
    save_the_frog()
    _ = write_as_text(start(), "")
    write_file("frog.json", contents_of("frog.json").replace(`"900"`, `"240"`).replace("\n", ""))
    expect quit(start()) == 0
    expect write_as_text(start(), "").contains("Endangered (EN) under D")
  })
}

test "failing to record the report isn't unsaved work, and is tried again on the way out"
    with scenarios {
  has_room_later = each(true, false)
  on_a_machine(() => {
    write_file("frog.json", unrecorded_file)
    running = start()
    for _ in 0..2 {
      main_host().edit_disk(disk => disk.free_bytes = unrecorded_report.size + 100)
      _ = write_as_text(running, "")
      change(running, "f")
      expect screen(running).contains("Saved") and contents_of("frog.json").bytes == unrecorded_file
    }

    if has_room_later { main_host().edit_disk(disk => disk.free_bytes = 1 << 20) }
    expect quit(running) == 0 and not running.terminal_output().contains(`"species"`)
    press(start(), "rw", if has_room_later { "The report was written" } else { not_mine })
  })
}
