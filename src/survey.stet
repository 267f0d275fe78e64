// What the sightings show: the enclosing range and the occupied squares.
import ./facts { Amount, Estimate }
import ./grid
import ./hull { Hull }
import ./sighting { Sighting }

pub data Survey { hull: Hull, range: Estimate, squares: Estimate }

// Sightings show where a species is, and not where it isn't. So they leave the high figures
// unknown, unless the assessor says that the survey is complete.
pub fn Survey.of(sightings: [Sighting], is_complete: Bool) -> Survey {
  claim if sightings.is_empty() {
    result.range == Estimate {} and result.squares == Estimate {}
  }

  claim if not sightings.is_empty() {
    is_seen(result.squares, grid.occupied(sightings).size, is_complete)
  }

  // The range is what the sightings enclose, but at least 4 km² for each of their squares.
  claim if not sightings.is_empty() {
    is_seen(
      result.range,
      max(Hull.of(sightings).whole_km2(), 4 * grid.occupied(sightings).size),
      is_complete,
    )
  }

  claim if not is_complete { result.range.high is none and result.squares.high is none }

  enclosing = Hull.of(sightings)
  if sightings.is_empty() {
    return Survey { hull: enclosing, range: Estimate {}, squares: Estimate {} }
  }

  squares = grid.occupied(sightings).size

  // Sightings in a line enclose nothing, but the species still lives in their squares.
  range = max(enclosing.whole_km2(), squares * grid.square_km2)
  Survey { hull: enclosing, range: seen(range, is_complete), squares: seen(squares, is_complete) }
}

fn seen(amount: Amount, is_complete: Bool) -> Estimate {
  Estimate { low: amount, best: amount, high: if is_complete { amount } else { none } }
}

spec fn is_seen(estimate: Estimate, amount: Int, is_complete: Bool) -> Bool {
  (estimate.low is some(low) and low == amount)
    and estimate.best == estimate.low
    and estimate.high == if is_complete { estimate.low } else { none }
}

// Another sighting in an occupied square leaves the low, the best and the high figure alone.
pub proof fn a_repeat_changes_no_figure(
  sightings: [Sighting],
  with_repeat: [Sighting],
  repeat: Sighting,
  is_complete: Bool,
) {
  require with_repeat == sightings + [repeat]
  require any earlier in sightings { grid.square_of(earlier) == grid.square_of(repeat) }

  claim if Survey.of(sightings, is_complete) returns before {
    if Survey.of(with_repeat, is_complete) returns after { after.squares == before.squares }
  }

  grid.a_repeat_adds_no_square(sightings, with_repeat, repeat)
}
