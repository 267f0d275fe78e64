import ./helpers { exactly }

fn listed(estimates: Estimates) -> List<Text> {
  ranked(criteria.standard(), estimates).map(unknown => {
    "{unknown.fact.name} {unknown.swing.text()}{if unknown.acts_alone { "" } else { " with others" }}"
  })
}

test "on a blank form everything matters, but the range only if there's a decline" {
  expect listed(Estimates {}) == [
    "population LC to CR",
    "decline LC to CR",
    "range LC to CR with others",
    "squares LC to CR with others",
    "locations LC to CR with others",
  ]
}

test "a blank that can't change the category isn't listed" {
  expect listed(Estimates { decline: exactly(0) }) == ["population LC to CR"]
  expect listed(Estimates { population: Estimate { high: 49 } }).is_empty()
}

test "the fact that moves the category furthest comes first" {
  estimates = Estimates {
    population: Estimate { low: 200, best: 900, high: 950 },
    range: exactly(50_000),
    squares: exactly(900),
  }

  expect listed(estimates) == ["decline VU to CR", "population VU to EN"]
}

test "of two that move it as far, the one with more blanks comes first" {
  population = Estimate { low: 1, best: 90_000, high: 100_000 }
  expect listed(Estimates { population })[0] == "decline LC to CR"
}

test "a fact that matters only for middling values of another is found" {
  // With no decline the range meets nothing, and with the worst one A2 gives CR anyway.
  estimates = Estimates { population: exactly(50_000), squares: exactly(900) }
  expect listed(estimates)
    == ["decline LC to CR", "range LC to CR with others", "locations LC to CR with others"]
}

test "the locations come last among tied unknowns" {
  rules = ["locations", "squares", "range"].map(name => Criterion.parse("X VU {name} < 5"))
  expect ranked(rules, Estimates {}).map(unknown => unknown.fact) == [:range, :squares, :locations]
}

// Small figures make thresholds and bounds collide. They stop short of `beyond`, which stands for
// all that's larger.
type Small = Int where 0 <= it <= 3
const beyond = 4

data SmallCondition { fact: Fact, threshold: Small, includes_threshold: Bool }
data SmallCriterion { category: criteria.Category, first: SmallCondition, second: SmallCondition? }
data SmallEstimate { amounts: [Small; 3], is_given: [Bool; 3] }

fn SmallCondition.full(self) -> Condition {
  Condition { fact: @fact, threshold: @threshold, includes_threshold: @includes_threshold }
}

fn SmallCriterion.full(self) -> Criterion {
  var conditions: List<Condition> = [@first.full()]
  if @second is some(second) { conditions.push(second.full()) }
  Criterion { code: "X", category: @category, conditions }
}

fn SmallEstimate.part(self, at: Int) -> Amount? {
  if @is_given[at] { @amounts.sorted()[at] } else { none }
}

fn SmallEstimate.full(self) -> Estimate {
  Estimate { low: @part(0), best: @part(1), high: @part(2) }
}

fn possible(estimate: Estimate) -> List<Amount> {
  var amounts = List<Amount>()
  for amount in (estimate.low else 0)..=(estimate.high else beyond) { amounts.push(amount) }
  amounts
}

// Returns the categories that this fact can give, with the rest as in `others`.
fn tried_swing(rules: [Criterion], estimates: Estimates, fact: Fact, others: Figures) -> Span {
  categories = possible(estimates.get(fact))
    .map(amount => category_for(rules, others.with_amount(fact, amount)))
    .sorted_by(category => Int(category))
  Span { mildest: categories[0], worst: categories[categories.size - 1] }
}

fn reach(swing: Span) -> (Int, Int) { (Int(swing.worst) - Int(swing.mildest), Int(swing.worst)) }

// Tries every way that things could be, and every other figure for this fact.
fn tried_unknown(rules: [Criterion], estimates: Estimates, fact: Fact) -> Unknown? {
  at_best = Figures {
    population: estimates.population.best else estimates.population.high else beyond,
    decline: estimates.decline.best else estimates.decline.low else 0,
    range: estimates.range.best else estimates.range.high else beyond,
    squares: estimates.squares.best else estimates.squares.high else beyond,
    locations: estimates.locations.best else estimates.locations.high else beyond,
  }

  var swing = tried_swing(rules, estimates, fact, at_best)
  if swing.mildest != swing.worst { return Unknown { fact, swing, acts_alone: true } }

  for population in possible(estimates.population) {
    for decline in possible(estimates.decline) {
      for range in possible(estimates.range) {
        for squares in possible(estimates.squares) {
          for locations in possible(estimates.locations) {
            others = Figures { population, decline, range, squares, locations }
            tried = tried_swing(rules, estimates, fact, others)
            if reach(tried) > reach(swing) { swing = tried }
          }
        }
      }
    }
  }

  if swing.mildest != swing.worst { Unknown { fact, swing, acts_alone: false } } else { none }
}

test "the list, its categories and its order are what trying every figure finds" (
  small_rules: [SmallCriterion; 4],
  small: [SmallEstimate; 5],
) {
  rules = small_rules.map(rule => rule.full())
  estimates = Estimates {
    population: small[0].full(),
    decline: small[1].full(),
    range: small[2].full(),
    squares: small[3].full(),
    locations: small[4].full(),
  }

  // Take whichever matters most of those that are left, until none is.
  var left = Fact.all.filter_map(fact => tried_unknown(rules, estimates, fact))
  var expected = List<Unknown>()
  while left.find_max_by(one => {
    blanks = small[Int(one.fact)].is_given.count(is_given => not is_given)
    (one.acts_alone, reach(one.swing), blanks, -Int(one.fact))
  }) is some(at) {
    expected.push(left.remove(at))
  }

  expect ranked(rules, estimates) == expected
}
