// What's saved and when, and saves that fail.
import sim
import server/scenarios { main_host, read_file, wait, write_file }
import /src/assessment { Assessment }
import /src/facts { Estimate }
import /src/file_format { encoded }
import /src/helpers { down, escape, left, pasted, right, three_places, up, words_on }
import /src/main { on_a_machine }
import ./machine { best_population, change, press, quit, save_the_frog, saved, screen, start }

test "an assessment is saved as it changes, and opens where it was left" with scenarios {
  on_a_machine(() => {
    first = start()
    press(first, "\r200\r900\rsa1, 2\r", "Saved")
    first.signal(:kill)
    expect saved().population == Estimate { low: 200, best: 900 } and saved().sightings.size == 1
    expect screen(start()).contains("Vulnerable (VU) under D")
  })
}

test "each change is in the file within a second, and so is its undoing" with scenarios {
  on_a_machine(() => {
    running = start()
    for (keys, population, category) in [
      ("\r{right}900\r", Estimate { best: 900 }, "Vulnerable (VU) under D"),
      ("{left}40\r", Estimate { best: 40 }, "Critically Endangered (CR) under D"),
      ("u", Estimate { best: 900 }, "Vulnerable (VU) under D"),
      ("u", Estimate {}, "Data Deficient (DD)"),
    ] {
      running.type_text(keys)
      wait(900ms)
      expect saved().population == population
      expect read_file("frog.json") is some(text) and text.contains("\"{category}\"")
    }
  })
}

test "my own range is what's saved and opened again, and not the one that's used" with scenarios {
  on_a_machine(() => {
    first = start()
    press(first, "\r{down}{down}100\r150\r5000\rs{pasted(three_places.join("\r"))}", "181 km²")
    expect quit(first) == 0 and saved().range == Estimate { low: 100, best: 150, high: 5000 }

    shown = words_on(screen(start()))
    expect shown.contains("Enclosing range 100 150 5,000 ")
    expect shown.contains("Range used 181 181 5,000 ")
  })
}

test "a notice outlasts the save, and isn't saved" with scenarios {
  on_a_machine(() => {
    running = start()
    press(running, "Frog\rcd", "Saved")
    expect screen(running).contains("Deleted the criterion A2 CR decline >= 80")
    expect quit(running) == 0 and read_file("frog.json") == encoded(saved())
    expect not screen(start()).contains("Deleted")
  })
}

test "a pasted name is one line, and a figure that the form cuts off is saved in full"
    with scenarios {
  on_a_machine(() => {
    running = start()
    press(running, "{pasted("Tree\nfrog")}\r{right}{right}12345678901\r", "12,345,678,9…")
    expect screen(running).contains("Tree frog")
    press(running, "{up}{right}{right}\r", "12,345,678,901")
    press(running, escape, "q quit")
    expect quit(running) == 0
    expect saved()
      == Assessment { species: "Tree frog", population: Estimate { high: 12_345_678_901 } }
  })
}

test "Orchid can be typed at once, and no criterion is lost" with scenarios {
  on_a_machine(() => {
    running = start()
    running.type_text("Orchid\r")
    wait(1s)
    expect saved().criteria.size == 20 and saved().species == "Orchid"
  })
}

test "Orchid typed over a saved name changes nothing else in the file" with scenarios {
  on_a_machine(() => {
    before = encoded(Assessment { species: "Frog", decline: Estimate { best: 90_00 } })
    write_file("frog.json", before)
    running = start()
    expect screen(running).contains("q quit") and not screen(running).contains("Esc cancels")

    running.type_text("Orchid\r")
    wait(1s)
    expect read_file("frog.json") == before.replace("Frog", "Orchid")
  })
}

type Printable = u8 where ' ' <= it <= '~'

test "any name typed into a new form changes the name and nothing else" (letters: [Printable; 6])
    with scenarios {
  // Each name is also tried with a command at its start.
  name = each("", "f", "s", "c", "r", "u", "q") + letters.map(letter => "{Char(letter)}").join("")
  on_a_machine(() => {
    running = start()
    running.type_text("{name}\r")
    wait(1s)
    expect read_file("frog.json")
      == if name.is_blank() { none } else { encoded(Assessment { species: name.trim() }) }
  })
}

test "a full disk is reported, and the save is tried again" with scenarios {
  on_a_machine(() => {
    running = start()
    main_host().edit_disk(disk => disk.free_bytes = 0)
    press(running, "Frog\r", "Not saved")
    main_host().edit_disk(disk => disk.free_bytes = 1 << 20)
    press(running, "", "Saved")
    expect saved().species == "Frog"
  })
}

test "whatever fails during a save, the file is the old assessment or the new one" with scenarios {
  on_a_machine(() => {
    write_file("frog.json", encoded(Assessment { species: "Frog" }))
    running = start()
    exit_code = simulate(() => {
      running.type_text("\rs\r")
      wait(2s)
      quit(running)
    })

    expect saved().species == "Frogs" or (exit_code != 0 and saved().species == "Frog")
  })
}

test "a save that a signal cuts short isn't mistaken for someone else's change" with scenarios {
  on_a_machine(() => {
    save_the_frog()
    running = start()
    operation = each(1..=40)
    (_, signaled) = sim.pause_at_file_operation(
      operation,
      1m,
      () => change(running, best_population(240)),
      _ => running.signal(:term),
    )

    if operation == 40 { expect signaled is none }  // So no operation was left out.
    if signaled is none { return }

    expect running.wait_for_exit(10s) == 143 and saved().population.best == 240
    expect not running.terminal_output().contains(`"species"`)
  })
}
