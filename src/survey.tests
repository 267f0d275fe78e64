fn surveyed(lines: Str) -> Survey { Survey.of(sighting.parse_lines(lines)) }

test "with no sightings the range and the squares are unknown, and not zero" {
  expect surveyed("").range is none and surveyed("").squares is none
}

test "the range is never smaller than the occupied squares" {
  expect surveyed("5, 5").range == 4
  expect surveyed("5, 5\n6, 6").range == 8
}

test "the range is rounded down" {
  // This triangle is 12,364.97 km².
  expect surveyed("0, 0\n0, 2\n1, 1").range == 12_364
}
