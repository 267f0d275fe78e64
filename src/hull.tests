const earth_km2 = 510_065_622.0

fn area(lines: Str) -> F64 { Hull.of(sighting.parse_lines(lines)).km2() }

test "sightings in a line enclose nothing" {
  expect area(
    each("", "5, 5", "5, 5\n5, 5\n5, 5", "5, 5\n6, 7", "0, 1\n0, 2\n0, 30", "1, 9\n2, 9\n40, 9")
  ) < 0.001
}

test "a square degree at the equator is 12,364 km², and the sightings inside it add nothing" {
  corners = "0, 0\n1, 1\n0, 1\n1, 0"
  expect area(each(corners, "{corners}\n0.5, 0.5\n0, 0.5\n1, 1")).is_near(12_364.0, 0.5)
}

test "a range may cross longitude 180" {
  expect area("0,179.5\n1,179.5\n0,-179.5\n1,-179.5").is_near(12_364.0, 0.5)
}

test "a range may surround a pole" {
  // This is a square whose corners are 111.2 km from its center.
  expect area(each("89, 0\n89, 90\n89, 180\n89, -90", "-89, 0\n-89, 90\n-89, 180\n-89, -90"))
    .is_near(24_730.0, 2.0)
}

test "an eighth of the Earth has an eighth of its area" {
  expect area("0, 0\n0, 90\n90, 0").is_near(earth_km2 / 8.0, 10.0)
}

test "a crowd of sightings at one corner doesn't hide the others" {
  // From the pole to 170° of the equator is 170/720 of the Earth.
  expect area("0, 0\n".repeat(500) + "0, 170\n90, 0").is_near(earth_km2 * 170.0 / 720.0, 10.0)
}

test "a range that nearly spans a hemisphere doesn't depend on repeats" {
  corners = "0, 0\n0, -179.085349\n-53.233684, 0"
  expect area(each(corners, "{corners}\n0, 0")).is_near(126_223_489.0, 1.0)
}

test "a sliver between opposite ends of the Earth is measured accurately" {
  corners = "0,-179.990576\n0.000001,0\n-0.000069,0"
  expect area("{corners}\n0, 0").is_near(area(corners), 0.001)
}

test "two sightings just inside a very long edge don't dent it" {
  corners = "0,-12.283655\n0.000099,-179.999899\n0.000016,0.000101"
  expect area("{corners}\n72.671734,0\n72.672736,0").is_near(area(corners), 0.5)
}

test "sightings all around the globe enclose the whole of it" {
  expect area(each("0, 0\n0, 180", "90, 0\n-20, 0\n-20, 120\n-20, -120")).is_near(earth_km2, 10.0)
}

test "at a hemisphere's rim, another sighting doesn't turn the whole Earth into half" {
  around = "0.000057,110\n0.000059,-110\n0.000055,40"
  expect area(each(around, "{around}\n0.000055,30")).is_near(earth_km2, 10.0)
}

test "sightings just clear of a hemisphere's rim have an outline" (
  longitudes: List<sighting.Longitude>,
) {
  var sightings = List.filled(200, Sighting { latitude: 0.001, longitude: 0 })
  for longitude in longitudes { sightings.push(Sighting { latitude: 0.001, longitude }) }
  expect Hull.of(sightings).km2() < earth_km2 / 2.0
}

type Offset = Int where 0 <= it <= 20

// Returns the area in square steps, by trying each pair of points as an edge of the hull.
fn flat_area(offsets: [(Offset, Offset)]) -> F64 {
  points = Set.of(offsets).keys()
  var doubled = 0
  for (ax, ay) in points {
    for (bx, by) in points {
      is_edge = points.all(((x, y)) => {
        side = (bx - ax) * (y - ay) - (by - ay) * (x - ax)
        side > 0 or (side == 0 and (x - ax) * (x - bx) + (y - ay) * (y - by) <= 0)
      })

      if is_edge { doubled += ax * by - bx * ay }
    }
  }

  F64(doubled) / 2.0
}

test "a small range has the area that it would on a flat map" (offsets: List<(Offset, Offset)>) {
  lines = offsets.map(((x, y)) => "0.{y.zero_pad(2)}, 0.{x.zero_pad(2)}").join("\n")
  step_km = 1.111_951
  expect area(lines).is_near(flat_area(offsets) * step_km * step_km, 0.02)
}

test "another sighting never shrinks the range" (sightings: List<Sighting>, another: Sighting) {
  rounding = 0.001
  expect Hull.of(sightings + [another]).km2() >= Hull.of(sightings).km2() - rounding
}

test "a sliver that's added to a very long range doesn't take a km² off it" {
  (lines, another) = each(
    (
      "0.000023,179.999768\n0.000076,0.000145\n0.000173,179.999815\n0.00013,0.000059",
      "0.000061,179.999873",
    ),
    (
      "0.000039,179.998801\n-0.000629,-0.000606\n0.000059,0.000499\n0.000088,179.999544\n0.000092,179.998257",
      "-0.000123,0.000126",
    ),
  )

  expect area("{lines}\n{another}").floor() >= area(lines).floor()
}
