// Opening a file that was edited by hand, or saved by an earlier version.
import server/scenarios { read_file, run_command, wait, write_file }
import /src/assessment { Assessment }
import /src/facts { Estimate }
import /src/file_format { encoded }
import /src/helpers { down, three_sightings }
import /src/main { on_a_machine }
import ./machine { older_file, press, quit, saved, screen, start }

test "a file that isn't an assessment is left alone" with scenarios {
  on_a_machine(() => {
    write_file("frog.json", "shopping list")
    result = run_command("frog.json")
    expect result.exit_code == 1 and result.stderr.contains("isn't a valid assessment")
    expect read_file("frog.json") == "shopping list"
  })
}

test "the report follows a file that was edited by hand" with scenarios {
  on_a_machine(() => {
    write_file("frog.json", encoded(Assessment {}).replace(`"best": ""`, `"best": "40"`))
    expect quit(start()) == 0
    expect read_file("frog.json") is some(text)
      and text.contains("Critically Endangered (CR) under C1, D")
  })
}

test "a file that was edited into a contradiction is refused, and left alone" with scenarios {
  (good, bad, reason) = each(
    (`"5,000"`, `"180"`, "a range of 181 km², above your high figure of 180"),
    (`"77"`, `"2"`, "3 squares, above your high figure of 2"),
    ("false", "true", "3 squares, below your low figure of 4"),
  )

  entered = Assessment {
    range: Estimate { high: 5000 },
    squares: Estimate { high: 77, low: if bad == "true" { 4 } else { none } },
    sightings: three_sightings(),
  }

  on_a_machine(() => {
    contents = encoded(entered).replace(good, bad)
    write_file("frog.json", contents)
    result = run_command("frog.json")
    expect result.exit_code == 1 and result.stderr.contains("isn't a valid assessment")
    expect result.stderr.contains(reason) and read_file("frog.json") == contents
  })
}

test "a file with a sighting that was edited into one coordinate is refused, and left alone"
    with scenarios {
  entered = Assessment { sightings: three_sightings() }
  on_a_machine(() => {
    contents = encoded(entered).replace("-18.93, 48.41", "-18,93")
    write_file("frog.json", contents)
    result = run_command("frog.json")
    expect result.exit_code == 1 and result.stderr.contains("sighting 1: Use a decimal point")
    expect read_file("frog.json") == contents
  })
}

test "an older file keeps its criteria and its result, and opening it doesn't rewrite it"
    with scenarios {
  on_a_machine(() => {
    // An editor may have changed its line endings.
    contents = older_file.utf8_lossy().replace("\n", each("\n", "\r\n"))
    write_file("frog.json", contents)
    running = start()
    expect screen(running).contains("Critically Endangered (CR) under B1, B2")
    press(running, "r", "Criteria met")
    expect not screen(running).contains("Locations")
    wait(2s)
    expect quit(running) == 0 and read_file("frog.json") == contents
    expect saved().locations == Estimate {}
  })
}

test "an older file takes the new figures once it's changed, and keeps its criteria"
    with scenarios {
  on_a_machine(() => {
    write_file("frog.json", older_file)
    running = start()
    press(running, "{down.repeat(5)}40\r", "Saving")
    expect quit(running) == 0
    expect saved()
      == Assessment { ..file_format.decode(older_file).assessment, locations: Estimate { low: 40 } }
  })
}

test "the report follows an older file that was edited by hand" with scenarios {
  on_a_machine(() => {
    write_file("frog.json", older_file.replace(`"1"`, `"0"`))
    expect quit(start()) == 0
    expect read_file("frog.json") is some(text) and text.contains("Least Concern (LC)")
  })
}
