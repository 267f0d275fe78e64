fn surveyed(lines: Str, is_complete: Bool) -> Survey {
  Survey.of(sighting.parse_lines(lines), is_complete)
}

test "with no sightings the range and the squares are unknown, and not zero" {
  survey = surveyed("", each(true, false))
  expect survey.range == Estimate {} and survey.squares == Estimate {}
}

test "the high figures are known only once the survey is complete" {
  lines = "0,0\n0,1\n1,1\n1,0\n1,0"
  expect surveyed(lines, false).range == Estimate { low: 12_364, best: 12_364 }
  expect surveyed(lines, true).squares == Estimate { low: 4, best: 4, high: 4 }
}

test "the range is never smaller than the occupied squares" {
  expect surveyed("5,5", false).range.best == 4
  expect surveyed("5,5\n6,6", false).range.best == 8
}

test "the range is rounded down" {
  // This triangle is 12,364.97 km².
  expect surveyed("0,0\n0,2\n1,1", true).range
    == Estimate { low: 12_364, best: 12_364, high: 12_364 }
}
