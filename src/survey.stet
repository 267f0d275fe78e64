// What the sightings show: the enclosing range and the occupied squares.
import ./facts { Amount, Estimate }
import ./grid
import ./hull { Hull }
import ./sighting { Sighting }

pub data Survey { hull: Hull, range: Estimate, squares: Estimate }

// Sightings show where a species is, and not where it isn't. So they leave the high figures
// unknown, unless the assessor says that the survey is complete.
pub fn Survey.of(sightings: [Sighting], is_complete: Bool) -> Survey {
  claim if sightings.is_empty() {
    result.range == Estimate {} and result.squares == Estimate {}
  }

  claim if not sightings.is_empty() { result.squares.best == grid.occupied(sightings).size }
  claim if not is_complete { result.range.high is none and result.squares.high is none }

  enclosing = Hull.of(sightings)
  if sightings.is_empty() {
    return Survey { hull: enclosing, range: Estimate {}, squares: Estimate {} }
  }

  squares = grid.occupied(sightings).size
  km2 = enclosing.km2().floor().to_int() else panic("a range is no larger than the Earth")

  // Sightings in a line enclose nothing, but the species still lives in their squares.
  range = max(km2, squares * grid.square_km2)
  Survey { hull: enclosing, range: seen(range, is_complete), squares: seen(squares, is_complete) }
}

fn seen(amount: Amount, is_complete: Bool) -> Estimate {
  Estimate { low: amount, best: amount, high: if is_complete { amount } else { none } }
}
