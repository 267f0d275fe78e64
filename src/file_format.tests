fn encoded(entered: Assessment) -> Text { encode(entered, Findings.of(entered)) }

fn example() -> Assessment {
  Assessment {
    species: "Golden frog",
    population: Estimate { low: 200, best: 900, high: 1200 },
    decline: Estimate { low: 0 },
    sightings: [Sighting.parse("-18.93, 48.41")],
    criteria: [Criterion.parse("D VU population < 1000")],
  }
}

const example_file = """
  \{
    "species": "Golden frog",
    "report": \{
      "best_category": "Vulnerable (VU) under D",
      "plausible_span": "LC to VU",
      "criteria_met": [
        "D VU population < 1,000 (population 900)"
      ],
      "unknowns": [
        "Population (200 to 1,200) could give LC to VU by itself"
      ]
    },
    "population": \{
      "low": "200",
      "best": "900",
      "high": "1,200"
    },
    "decline_percent": \{
      "low": "0",
      "best": "",
      "high": ""
    },
    "is_survey_complete": false,
    "criteria": [
      "D VU population < 1,000"
    ],
    "sightings": [
      "-18.93, 48.41"
    ]
  }

  """

test "the file cites the criteria met, lists the unknowns and tells a blank from a zero" {
  expect encoded(example()) == example_file
  expect decode(example_file) == example()
}

test "an assessment reads back as it was saved" (generated: Assessment, has_criteria: Bool) {
  // Generated criteria aren't ones that can be typed. criteria.tests reads those back.
  entered = Assessment {
    ..generated,
    criteria: if has_criteria { criteria.standard() } else { [] },
  }

  expect decode(encoded(entered)) == entered
}

test "a mistake in an edited file is refused, and named" {
  (good, bad, reason) = each(
    (`"200"`, `"2000"`, "population: Low, best and high"),
    (`"low": "0"`, `"low": "101"`, "decline: A decline is 0 to 100"),
    ("48.41", "481", "sighting 1: A longitude"),
    (`1,000"`, `x"`, "criterion 1: Population needs"),
    (`"species"`, `"notes": 1, "species"`, "isn't known to this version"),
  )

  _ = decode(example_file.replace(good, bad)) catch refusal {
    expect refusal.message.contains(reason)
    return
  }

  expect false
}
