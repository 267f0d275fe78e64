import ./facts { Estimate }
import ./helpers { exactly }

fn judged(estimates: Estimates) -> (Text, Text) {
  rules = criteria.standard()
  (best_category(rules, estimates)?.code else "DD", plausible_span(rules, estimates).text())
}

test "a blank form is Data Deficient, and could be anything" {
  expect judged(Estimates {}) == ("DD", "LC to CR")
}

test "a blank isn't a zero" {
  expect judged(Estimates { population: exactly(0) }) == ("CR", "CR")
  expect judged(Estimates { decline: exactly(0) }) == ("DD", "LC to CR")
  expect judged(Estimates { population: exactly(50_000) }) == ("DD", "LC to CR")
  expect judged(Estimates { population: exactly(50_000), decline: exactly(0) }) == ("LC", "LC")
}

test "the low and high figures give the span, and the best ones the category" {
  population = Estimate { low: 200, best: 900, high: 1200 }
  expect judged(Estimates { population, decline: exactly(0) }) == ("VU", "NT to EN")
}

test "a best figure alone doesn't narrow the span" {
  expect judged(Estimates { population: Estimate { best: 900 }, decline: exactly(0) })
    == ("VU", "LC to CR")
}

test "a bound can meet a criterion when the best figure is blank" {
  expect judged(Estimates { population: Estimate { high: 200 } }) == ("EN", "EN to CR")
  expect judged(Estimates { decline: Estimate { low: 80_00 } }) == ("CR", "CR")
}

test "a blank decline can't be over 100 percent" {
  expect plausible_span([Criterion.parse("X CR decline > 100")], Estimates {}).text() == "LC"
}

test "with no criteria, nothing is a threat" {
  expect best_category([], Estimates {}) == :least_concern
}

test "a criterion's status says how much of the estimate meets it" {
  estimates = Estimates { population: Estimate { low: 10, best: 20, high: 30 } }
  statuses =
    [31, 30, 20, 10].map(limit => status(Criterion.parse("D EN population < {limit}"), estimates))
  expect statuses == [:certain, :met, :possible, :ruled_out]
}

test "a blank best figure leaves a criterion open, unless a bound settles it" {
  (population, expected) = each(
    (Estimate {}, Status.possible),
    (Estimate { low: 10, high: 30 }, Status.possible),
    (Estimate { high: 19 }, Status.certain),
    (Estimate { low: 20 }, Status.ruled_out),
  )

  expect status(Criterion.parse("D EN population < 20"), Estimates { population }) == expected
}

test "blank locations neither meet a criterion nor rule it out" {
  rules = [Criterion.parse("D2 VU locations <= 5")]
  expect best_category(rules, Estimates {}) is none
  expect plausible_span(rules, Estimates {}).text() == "LC to VU"

  few = Estimates { locations: Estimate { high: 5 } }
  expect best_category(rules, few) == :vulnerable and plausible_span(rules, few).text() == "VU"
}
