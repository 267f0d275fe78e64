const own = Estimate { low: 100, best: 150, high: 5000 }

test "with no sightings, the assessor's figures are used as they are" (
  typed: Estimate,
  is_complete: Bool,
) {
  expect combine(:range, typed, none, is_complete) == typed
}

test "a complete survey gives all three figures" {
  seen = each(100, 181, 5000)
  expect combine(:range, each(own, Estimate {}, Estimate { best: 9000 }), seen, true)
    == Estimate { low: seen, best: seen, high: seen }
}

test "an incomplete survey raises the low and the best figure, and leaves the high one" {
  expect combine(:range, own, 8, false) == own
  expect combine(:range, own, 120, false) == Estimate { low: 120, best: 150, high: 5000 }
  expect combine(:range, own, 181, false) == Estimate { low: 181, best: 181, high: 5000 }
}

test "the seen figure stands in for a blank, unless that would put the best below the low" {
  expect combine(:range, Estimate {}, 181, false) == Estimate { low: 181, best: 181 }
  expect combine(:range, Estimate { best: 900 }, 181, false) == Estimate { low: 181, best: 900 }
  expect combine(:range, Estimate { low: 181 }, 181, false) == Estimate { low: 181, best: 181 }
  expect combine(:range, Estimate { low: 182 }, 181, false) == Estimate { low: 182 }
}

test "a contradiction names the fact and both figures" {
  expect combine(:range, own, 5001, each(false, true)) fails Refusal {
    message: "The sightings would give a range of 5,001 km², above your high figure of 5,000.",
  }

  expect combine(:squares, Estimate { low: 1200 }, 1199, true) fails Refusal {
    message: "The sightings would give 1,199 squares, below your low figure of 1,200.",
  }
}
