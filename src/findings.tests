fn assessed(sightings: [Sighting], rules: [Criterion]) -> Findings {
  Findings.of(Assessment { sightings, criteria: rules })
}

// The proof takes it as given that the range doesn't shrink, so this puts a threshold right where
// the loss of one km² or one square would show.
test "another sighting never widens the span" (first: Sighting, others: List<Sighting>) {
  var sightings: List<Sighting> = [first]
  for another in others {
    known = assessed(sightings, []).estimates
    rules = [Fact.range, Fact.squares].map(fact => {
      Criterion.parse("X CR {fact.name} < {known.get(fact).low else panic("it was seen")}")
    })

    expect assessed(sightings, rules).span.text() == "LC"
    sightings.push(another)
    expect assessed(sightings, rules).span.text() == "LC"
  }
}

test "sightings narrow the span step by step" {
  rules = [Criterion.parse("X CR squares < 2"), Criterion.parse("Y VU range < 10000")]
  spans = ["", "0,0", "0,0\n0,0.001", "0,0\n0,2", "0,0\n0,2\n1,1"].map(
    lines => assessed(sighting.parse_lines(lines), rules).span.text()
  )
  expect spans == ["LC to CR", "LC to CR", "LC to CR", "LC to VU", "LC"]
}
