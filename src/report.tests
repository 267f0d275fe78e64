import ./assessment { Assessment }
import ./facts { Estimate }
import ./sighting

test "the headline cites each criterion that gives the best category, and no milder one" {
  entered = Assessment { population: Estimate { best: 200 }, decline: Estimate { best: 20_00 } }
  expect headline(Findings.of(entered)) == "Endangered (EN) under C1, D"
  expect headline(Findings.of(Assessment {})) == "Data Deficient (DD)"
  expect headline(Findings.of(Assessment { criteria: [] })) == "Least Concern (LC)"
}

test "an unknown says what's missing, and what it could do" {
  (decline, expected) = each(
    (Estimate {}, "Decline (unknown) could give LC to CR by itself"),
    (Estimate { best: 5_00 }, "Decline (no low or high figure) could give LC to CR by itself"),
    (Estimate { low: 30_00 }, "Decline (no high figure) could give VU to CR by itself"),
    (Estimate { high: 30_00 }, "Decline (no low figure) could give LC to VU by itself"),
    (Estimate { low: 29_50, high: 50_00 }, "Decline (29.5% to 50%) could give NT to EN by itself"),
  )

  found = Findings.of(Assessment { population: Estimate { low: 90_000 }, decline })
  unknown = found.unknowns.first_where(one => one.fact is :decline) else panic("it isn't listed")
  expect unknown_text(found, unknown) == expected
}

test "the report cites every criterion that's met, the most severe first, with its figures" {
  entered = Assessment { population: Estimate { best: 1200 }, decline: Estimate { low: 20_00 } }
  expect Report.of(Findings.of(entered)).criteria_met == [
    "C1 EN population < 2,500 and decline >= 20 (population 1,200; decline at least 20%)",
    "C1 VU population < 10,000 and decline >= 10 (population 1,200; decline at least 20%)",
    "A2 NT decline >= 20 (decline at least 20%)",
    "C1 NT population < 15,000 and decline >= 10 (population 1,200; decline at least 20%)",
    "D NT population < 1,500 (population 1,200)",
  ]
}

test "a blank is never cited as a figure" {
  entered = Assessment {
    population: Estimate { high: 9 },
    criteria: [Criterion.parse("X VU decline >= 0 and population < 10")],
  }

  expect Report.of(Findings.of(entered)).criteria_met
    == ["X VU decline >= 0 and population < 10 (population at most 9; whatever the decline)"]
}

test "with no best figure, the bound that's cited is the one that meets the criterion" {
  entered = Assessment {
    population: Estimate { low: 5, high: 9 },
    decline: Estimate { low: 20_00, high: 40_00 },
    criteria: [Criterion.parse("X VU decline > 1 and population < 10")],
  }

  expect Report.of(Findings.of(entered)).criteria_met
    == ["X VU decline > 1 and population < 10 (population at most 9; decline at least 20%)"]
}

test "a range or squares other than the seen figure is cited as estimated" {
  // Two sightings give 8 km² and 2 squares.
  two = "0, 0\n0, 1"
  (lines, range, squares, expected) = each(
    (
      "",
      Estimate { best: 8 },
      Estimate { high: 2 },
      "range 8 km², estimated; squares at most 2, estimated",
    ),
    (two, Estimate {}, Estimate {}, "range 8 km²; squares 2"),
    (two, Estimate { best: 8 }, Estimate { best: 8 }, "range 8 km²; squares 8, estimated"),
    (two, Estimate { best: 9 }, Estimate { best: 1 }, "range 9 km², estimated; squares 2"),
    (two, Estimate { low: 9, high: 20 }, Estimate {}, "range at most 20 km², estimated; squares 2"),
  )

  entered = Assessment {
    range,
    squares,
    locations: Estimate { best: 3 },
    sightings: sighting.parse_lines(lines),
    criteria: [Criterion.parse("X VU range < 99 and squares < 9 and locations < 5")],
  }

  expect Report.of(Findings.of(entered)).criteria_met
    == ["X VU range < 99 and squares < 9 and locations < 5 ({expected}; locations 3)"]
}
