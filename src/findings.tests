fn assessed(sightings: [Sighting], rules: [Criterion]) -> Findings {
  Findings.of(Assessment { sightings, criteria: rules })
}

test "with no figures typed, the high ones are known only once the survey is complete" {
  blank = Findings.of(Assessment { is_survey_complete: each(true, false) }).used
  expect blank.range == Estimate {} and blank.squares == Estimate {}

  entered = Assessment { sightings: sighting.parse_lines("0, 0\n0, 1\n1, 1\n1, 0\n1, 0") }
  expect Findings.of(entered).used.range == Estimate { low: 12_364, best: 12_364 }

  complete = Findings.of(Assessment { ..entered, is_survey_complete: true }).used
  expect complete.range == Estimate { low: 12_364, best: 12_364, high: 12_364 }
  expect complete.squares == Estimate { low: 4, best: 4, high: 4 }
}

test "if both facts clash with the sightings, the range is named" {
  entered = Assessment {
    range: Estimate { low: 9 },
    squares: Estimate { high: 1 },
    sightings: sighting.parse_lines("0, 0\n0, 1"),
    is_survey_complete: true,
  }

  expect Findings.of(entered) fails facts.Refusal {
    message: "The sightings would give a range of 8 km², below your low figure of 9.",
  }
}

// The proof takes it as given that the range doesn't shrink, so this puts a threshold right where
// the loss of one km² or one square would show.
test "another sighting never widens the span" (first: Sighting, others: List<Sighting>) {
  var sightings: List<Sighting> = [first]
  for another in others {
    used = assessed(sightings, []).used
    rules = [Fact.range, Fact.squares].map(fact => {
      Criterion.parse("X CR {fact.name} < {used.get(fact).low else panic("it was seen")}")
    })

    expect assessed(sightings, rules).span.text() == "LC"
    sightings.push(another)
    expect assessed(sightings, rules).span.text() == "LC"
  }
}

test "sightings narrow the span step by step" {
  rules = [Criterion.parse("X CR squares < 2"), Criterion.parse("Y VU range < 10000")]
  spans = ["", "0, 0", "0, 0\n0, 0.001", "0, 0\n0, 2", "0, 0\n0, 2\n1, 1"].map(
    lines => assessed(sighting.parse_lines(lines), rules).span.text()
  )
  expect spans == ["LC to CR", "LC to CR", "LC to CR", "LC to VU", "LC"]
}
