pub fn encoded(entered: Assessment) -> Text { encode(entered, Findings.of(entered)) }

fn example() -> Assessment {
  Assessment {
    species: "Golden frog",
    population: Estimate { low: 200, best: 900, high: 1200 },
    decline: Estimate { low: 0 },
    range: Estimate { low: 1, best: 3, high: 5000 },
    squares: Estimate { high: 7 },
    locations: Estimate { high: 12 },
    sightings: [Sighting.parse("-18.93, 48.41")],
    criteria: [Criterion.parse("D VU population < 1000")],
  }
}

const example_file = """
  \{
    "species": "Golden frog",
    "report": \{
      "best_category": "Vulnerable (VU) under D",
      "plausible_span": "LC to VU",
      "criteria_met": [
        "D VU population < 1,000 (population 900)"
      ],
      "unknowns": [
        "Population (200 to 1,200) could give LC to VU by itself"
      ]
    },
    "population": \{
      "low": "200",
      "best": "900",
      "high": "1,200"
    },
    "decline_percent": \{
      "low": "0",
      "best": "",
      "high": ""
    },
    "range_km2": \{
      "low": "1",
      "best": "3",
      "high": "5,000"
    },
    "squares": \{
      "low": "",
      "best": "",
      "high": "7"
    },
    "locations": \{
      "low": "",
      "best": "",
      "high": "12"
    },
    "is_survey_complete": false,
    "criteria": [
      "D VU population < 1,000"
    ],
    "sightings": [
      "-18.93, 48.41"
    ]
  }

  """

test "the file cites the criteria met, lists the unknowns and tells a blank from a zero" {
  expect encoded(example()) == example_file
  expect decode(example_file).assessment == example()
}

test "an assessment reads back as it was saved" (generated: Assessment, has_criteria: Bool) {
  // Generated criteria aren't ones that can be typed. criteria.tests reads those back.
  entered = Assessment {
    ..generated,
    criteria: if has_criteria { criteria.standard() } else { [] },
  }

  // Generated figures may contradict the sightings, and then have no report. It isn't read back.
  found = Findings.of(entered) catch _ { Findings.of(Assessment {}) }
  expect decode(encode(entered, found)).assessment == entered
}

test "a mistake in an edited file is refused, and named" {
  (good, bad, reason) = each(
    (`"200"`, `"2000"`, "population: Low, best and high"),
    (`"low": "0"`, `"low": "101"`, "decline: A decline is 0 to 100"),
    (`"5,000"`, `"2"`, "range: Low, best and high"),
    (`"7"`, `"7.5"`, "squares: Occupied squares needs a whole number"),
    (`"12"`, `"2.5"`, "locations: Locations needs a whole number"),
    ("48.41", "481", "sighting 1: A longitude"),
    (`1,000"`, `x"`, "criterion 1: Population needs"),
    (`"species"`, `"notes": 1, "species"`, "isn't known to this version"),
  )

  _ = decode(example_file.replace(good, bad)) catch refusal {
    expect refusal.message.contains(reason)
    return
  }

  expect false
}

// Small figures make thresholds and bounds collide.
type Small = Int where 0 <= it <= 3
data SmallCriterion { category: Small, fact: Fact, threshold: Small, needs_decline: Bool }

fn SmallCriterion.line(self, code: Str) -> Text {
  sign = if @fact is :decline { ">=" } else { "<" }
  also = if @needs_decline { " and decline > 1" } else { "" }
  "{code} {["NT", "VU", "EN", "CR"][@category]} {@fact.name} {sign} {@threshold}{also}"
}

test "the file cites just the criteria that the best figures meet, and the headline the worst" (
  small_rules: [SmallCriterion; 5],
  population: Small,
  decline: Small,
  more_squares: Small,
  locations: Small,
) {
  squares = more_squares + 1
  lines = List.filled_by(5, at => small_rules[at].line("R{at}"))
  entered = Assessment {
    population: Estimate { best: population },
    decline: Estimate { best: decline * 100 },
    locations: Estimate { best: locations },
    sightings: List.filled_by(squares, east => Sighting.parse("0, {east}")),
    criteria: lines.map(line => Criterion.parse(line)),
  }

  var expected = List<Text>(), worst_codes = List<Text>()
  for category in reverse 0..4 {
    is_worst = expected.is_empty()
    for at, rule in small_rules {
      holds = match rule.fact {
        :population => population < rule.threshold
        :decline => decline >= rule.threshold
        :range => squares * 4 < rule.threshold
        :squares => squares < rule.threshold
        :locations => locations < rule.threshold
      }

      if rule.category == category and holds and (decline > 1 or not rule.needs_decline) {
        expected.push(lines[at])
        if is_worst { worst_codes.push("R{at}") }
      }
    }
  }

  contents = encoded(entered)
  written = json.decode_saved<Saved>(contents).report
  expect written.criteria_met.map(line => "{line.cut_text(" (").0}") == expected
  expect (written.best_category.cut_text(" under ").1 else "") == worst_codes.join(", ")
  expect decode(contents).assessment == entered
}

test "the file lists every unknown, in order, with what it could do" {
  entered = Assessment {
    population: Estimate { low: 1200, best: 3000, high: 20_000 },
    sightings: [Sighting.parse("0, 0"), Sighting.parse("0, 2"), Sighting.parse("1, 1")],
  }

  expect json.decode_saved<Saved>(encoded(entered)).report.unknowns == [
    "Decline (unknown) could give LC to CR by itself",
    "Population (1,200 to 20,000) could give LC to NT by itself",
    "Locations (unknown) could give LC to EN together with other unknowns",
    "Occupied squares (no high figure) could give LC to EN together with other unknowns",
    "Enclosing range (no high figure) could give LC to VU together with other unknowns",
  ]
}
