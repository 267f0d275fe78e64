// A fixed grid of 2 × 2 km squares over the whole Earth.
//
// Rows 2 km tall run around the Earth, and each is cut into as many squares as fit. So squares keep
// their size and shape at any latitude, and a new sighting never moves the grid.
import math { pi, tau }
import ./sighting { Sighting, earth_radius_km }

pub const square_km2 = 4
const side_km = 2.0

// This many rows fit between the poles.
const rows = 10_008

const half_turn = 180_000_000  // in millionths of a degree

// Rows count from the South Pole, and columns eastward from longitude 180.
pub data Square { row: Int, column: Int }

pub fn square_of(seen: Sighting) -> Square {
  from_south_pole = seen.latitude.units + half_turn / 2

  // The North Pole is on the last row's upper edge, and belongs to that row.
  row = min(from_south_pole * rows / half_turn, rows - 1)

  // Longitudes 180 and -180 are the same place, and so are all longitudes at a pole.
  is_at_pole = from_south_pole == 0 or from_south_pole == half_turn
  eastward = if is_at_pole { 0 } else { (seen.longitude.units + half_turn) % (2 * half_turn) }
  Square { row, column: eastward * columns_in(row) / (2 * half_turn) }
}

fn columns_in(row: Int) -> Int {
  circumference = tau * earth_radius_km * (pi * (F64(row) + 0.5) / F64(rows)).sin()
  (circumference / side_km).round().to_int(3, 20_015) else panic("the row is between the poles")
}

// Returns each square that has a sighting, once however many it has.
pub fn occupied(sightings: [Sighting]) -> Set<Square> {
  claim every square: Square {
    result.has(square) == any seen in sightings { square_of(seen) == square }
  }

  var squares = Set<Square>()
  for seen in sightings { squares.add(square_of(seen)) }
  squares
}

pub proof fn a_repeat_adds_no_square(
  sightings: [Sighting],
  with_repeat: [Sighting],
  repeat: Sighting,
) {
  require with_repeat == sightings + [repeat]
  require any seen in sightings { square_of(seen) == square_of(repeat) }

  claim if occupied(sightings) returns before {
    if occupied(with_repeat) returns after { after.size == before.size }
  }
}

pub proof fn more_sightings_lose_no_square(sightings: [Sighting], more: [Sighting]) {
  require sightings.is_prefix_of(more)

  claim if occupied(sightings) returns before {
    if occupied(more) returns after { after.size >= before.size }
  }
}
