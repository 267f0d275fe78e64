// An estimate of every fact, and the exact figures that those leave possible.
import ./facts { Amount, Estimate, Fact, Figures }

pub data Estimates {
  population: Estimate = Estimate {},
  decline: Estimate = Estimate {},
  range: Estimate = Estimate {},
  squares: Estimate = Estimate {},
  locations: Estimate = Estimate {},
} where decline.fits(:decline)

pub fn Estimates.get(self, fact: Fact) -> Estimate {
  match fact {
    :population => @population
    :decline => @decline
    :range => @range
    :squares => @squares
    :locations => @locations
  }
}

// Things might really be this way. A blank rules nothing out.
pub spec fn Estimates.allows(self, figures: Figures) -> Bool {
  is_within(@population, figures.population)
    and is_within(@decline, figures.decline)
    and figures.decline <= 100_00
    and is_within(@range, figures.range)
    and is_within(@squares, figures.squares)
    and is_within(@locations, figures.locations)
}

spec fn is_within(estimate: Estimate, amount: Int) -> Bool {
  (if estimate.low is some(low) { low <= amount } else { true })
    and (if estimate.high is some(high) { amount <= high } else { true })
}

// Things might be this way if every best estimate that was given is right.
pub spec fn Estimates.allows_at_best(self, figures: Figures) -> Bool {
  @allows(figures)
    and (@population.best is none or @population.best == figures.population)
    and (@decline.best is none or @decline.best == figures.decline)
    and (@range.best is none or @range.best == figures.range)
    and (@squares.best is none or @squares.best == figures.squares)
    and (@locations.best is none or @locations.best == figures.locations)
}

// The end of an estimate that's safest for the species, or the one that's most dangerous.
pub type End = mild | severe

// A blank bound reaches as far as the fact can.
pub fn Estimates.bound(self, fact: Fact, end: End) -> Amount {
  estimate = @get(fact)
  if (end is :severe) == fact.is_worse_when_high {
    estimate.high else fact.most
  } else {
    estimate.low else 0
  }
}

// Returns the figures with every fact at this end of its estimate.
pub fn Estimates.extreme(self, end: End) -> Figures {
  claim @allows(result)

  Figures.of(fact => @bound(fact, end))
}

// Returns the best figures, with each blank one at this end of its estimate.
pub fn Estimates.best_or(self, end: End) -> Figures {
  claim @allows_at_best(result)
  claim every other: Figures {
    if @allows_at_best(other) {
      if end is :mild { result.is_no_worse(other) } else { other.is_no_worse(result) }
    }
  }

  Figures.of(fact => @get(fact).best else @bound(fact, end))
}
