test "coordinates are read as maps and spreadsheets write them" {
  line = each(
    "-18.93, 48.41",
    "-18.93 48.41",
    " -18.93\t+48.41 ",
    "-18.93;48.41",
    "-18.93,48.41",
    "-18.93 ; 48.41",
    "-18.93   48.41",
    "-18.93\t48.41",
    "-18.9300001,48.40999999",
  )
  expect Sighting.parse(line) == Sighting { latitude: -18.93, longitude: 48.41 }
}

test "a sighting needs both coordinates, on the Earth" {
  line = each(
    "",
    "12",
    "12,",
    "1 2 3",
    "12,5 48,4",
    "90.1, 0",
    "0, -180.1",
    "18S 48E",
    "nan, 0",
    "0, inf",
    "1e300, 0",
  )
  expect Sighting.parse(line) fails Refusal { .. }
}

test "a sighting reads back as it's shown" (seen: Sighting) {
  expect Sighting.parse(seen.text()) == seen
}

test "a bad line is named" {
  expect parse_lines("1, 2\r\n\r\n3, 400") fails BadLine {
    message: "Line 3: A longitude is -180 to 180.",
    line: 2,
  }
}

test "a blank column isn't passed over" {
  line = each("7,,48.41", "7,-18.93,", ",7,48", "7\t\t48.41")
  expect Sighting.parse(line) fails Refusal { .. }
}
