// What the sightings show: the enclosing range and the occupied squares.
import ./facts { Amount }
import ./grid
import ./hull { Hull }
import ./sighting { Sighting }

// The figures are none if there are no sightings.
pub data Survey { hull: Hull, range: Amount?, squares: Amount? }

pub fn Survey.of(sightings: [Sighting]) -> Survey {
  claim if sightings.is_empty() { result.range is none and result.squares is none }
  claim if not sightings.is_empty() {
    result.squares is some(squares) and squares == grid.occupied(sightings).size
  }

  // The range is what the sightings enclose, but at least 4 km² for each of their squares.
  claim if not sightings.is_empty() {
    result.range is some(range)
      and range == max(Hull.of(sightings).whole_km2(), 4 * grid.occupied(sightings).size)
  }

  enclosing = Hull.of(sightings)
  if sightings.is_empty() {
    return Survey { hull: enclosing, range: none, squares: none }
  }

  squares = grid.occupied(sightings).size

  // Sightings in a line enclose nothing, but the species still lives in their squares.
  range = max(enclosing.whole_km2(), squares * grid.square_km2)
  Survey { hull: enclosing, range, squares }
}

// Another sighting in an occupied square leaves the number of squares alone.
pub proof fn a_repeat_keeps_the_number_of_squares(
  sightings: [Sighting],
  with_repeat: [Sighting],
  repeat: Sighting,
) {
  require with_repeat == sightings + [repeat]
  require any earlier in sightings { grid.square_of(earlier) == grid.square_of(repeat) }

  claim if Survey.of(sightings) returns before {
    if Survey.of(with_repeat) returns after { after.squares == before.squares }
  }

  grid.a_repeat_adds_no_square(sightings, with_repeat, repeat)
}
