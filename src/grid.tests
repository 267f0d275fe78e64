fn squares_in(lines: Str) -> Int { occupied(sighting.parse_lines(lines)).size }

test "sightings in one square count once, and its neighbors count separately" {
  expect squares_in("") == 0
  expect squares_in("0.001, 0.01\n0.001, 0.01\n0.017, 0.02") == 1
  expect squares_in("0.001, 0.01\n0.019, 0.01\n-0.001, 0.01\n0.001, 0.03") == 4
}

test "one place is one square, however it's written" {
  expect squares_in(each("10, 180\n10, -180", "90, 0\n90, 120", "-90, -100\n-90, 100")) == 1
}

test "a walk from pole to pole crosses every row in turn" {
  // Each step is 0.01°, or about 1.1 km.
  var walked = List<Int>()
  for step in -9000..=9000 {
    walked.push(square_of(Sighting.parse("{F64(step) / 100.0}, 0")).row)
  }

  walked.dedup()
  expect walked == List.filled_by(10_008, row => row)
}

test "the squares of every row are about 4 km²" {
  for row in 0..rows {
    (south, north) = (pi * F64(row) / F64(rows), pi * F64(row + 1) / F64(rows))
    row_area = tau * earth_radius_km.powi(2) * (south.cos() - north.cos())
    tolerance = if 20 <= row < rows - 20 { 0.02 } else { 0.25 }
    expect (row_area / F64(columns_in(row))).is_near(4.0, tolerance)
  }
}

test "a degree of longitude crosses half as many squares at latitude 60" {
  // The lines are 111.1 km and 55.5 km long, and each starts about halfway across a square.
  for (latitude, count) in [(0, 57), (60, 29)] {
    var lines = ""
    for step in 0..1000 { lines.add("{latitude}, 10.{step.zero_pad(3)}\n") }
    expect squares_in(lines) == count
  }
}

test "seeing it all again adds no squares" (sightings: List<Sighting>) {
  expect occupied(sightings + sightings.reversed()).size == occupied(sightings).size
}
