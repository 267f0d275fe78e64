// The best category and the plausible span around it.
//
// A worse figure never gives a milder category, so the two extremes of the estimates give the two
// ends of the span, and nothing between them has to be tried.
import ./criteria { Category, Criterion, category_for }
import ./estimates { Estimates }
import ./facts { Figures }

pub data Span { mildest: Category, worst: Category }

pub fn Span.has(self, category: Category) -> Bool {
  @mildest.severity() <= category.severity() <= @worst.severity()
}

pub fn Span.steps(self) -> Int { @worst.severity() - @mildest.severity() }

pub fn Span.text(self) -> Text {
  claim result.starts_with(@mildest.code) and result.ends_with(@worst.code)

  if @mildest == @worst { @worst.code } else { "{@mildest.code} to {@worst.code}" }
}

pub fn plausible_span(rules: [Criterion], estimates: Estimates) -> Span {
  // However things really are, their category is in the span.
  claim every figures: Figures {
    if estimates.allows(figures) { result.has(category_for(rules, figures)) }
  }

  // It's no wider than it has to be, since each end could really happen.
  claim any figures: Figures {
    estimates.allows(figures) and category_for(rules, figures) == result.mildest
  }

  claim any figures: Figures {
    estimates.allows(figures) and category_for(rules, figures) == result.worst
  }

  Span {
    mildest: category_for(rules, estimates.extreme(:mild)),
    worst: category_for(rules, estimates.extreme(:severe)),
  }
}

// Returns none for Data Deficient: no criterion is met, but one could be once the blanks are known.
pub fn best_category(rules: [Criterion], estimates: Estimates) -> Category? {
  // It's never too severe, whatever the blanks turn out to be, and it could be exactly right.
  claim if result is some(best) {
    every figures: Figures {
      if estimates.allows_at_best(figures) {
        best.severity() <= category_for(rules, figures).severity()
      }
    }
  }

  claim any figures: Figures {
    estimates.allows_at_best(figures)
      and category_for(rules, figures) == (result else :least_concern)
  }

  // No species is called safe on the strength of a blank, or Data Deficient when it is safe.
  claim if result == :least_concern {
    every figures: Figures {
      if estimates.allows_at_best(figures) { category_for(rules, figures) is :least_concern }
    }
  }

  claim if result is none {
    any figures: Figures {
      estimates.allows_at_best(figures) and category_for(rules, figures) is not :least_concern
    }
  }

  supported = category_for(rules, estimates.best_or(:mild))
  feared = category_for(rules, estimates.best_or(:severe))
  if supported is :least_concern and feared is not :least_concern { none } else { supported }
}

// Returns the criteria that the best estimates meet, with the most severe first.
pub fn criteria_met(rules: [Criterion], estimates: Estimates) -> List<Criterion> {
  // A criterion is cited exactly if it's met whatever the blanks turn out to be.
  claim every rule in result { rules.has(rule) }
  claim every rule in rules {
    result.has(rule) == every figures: Figures {
      if estimates.allows_at_best(figures) { rule.is_met(figures) }
    }
  }

  claim every later in 0..result.size {
    every earlier in 0..later {
      result[earlier].category.severity() >= result[later].category.severity()
    }
  }

  supported = estimates.best_or(:mild)
  rules.filter(rule => rule.is_met(supported)).sorted_by(rule => -rule.category.severity())
}

// How the estimates stand against one criterion.
pub table Status | title: Str {
  certain        | "certainly met"
  met            | "met"  // by the best figures, though not by all that are plausible
  possible       | "could be met"
  ruled_out      | "ruled out"
}

pub fn status(rule: Criterion, estimates: Estimates) -> Status {
  claim (result is :certain) == every figures: Figures {
    if estimates.allows(figures) { rule.is_met(figures) }
  }

  claim (result is :ruled_out) == every figures: Figures {
    if estimates.allows(figures) { not rule.is_met(figures) }
  }

  // It's called met exactly if `criteria_met` cites it, so never on the strength of a blank.
  claim (result is :certain | :met) == every figures: Figures {
    if estimates.allows_at_best(figures) { rule.is_met(figures) }
  }

  if rule.is_met(estimates.extreme(:mild)) { return :certain }
  if rule.is_met(estimates.best_or(:mild)) { return :met }
  if rule.is_met(estimates.extreme(:severe)) { :possible } else { :ruled_out }
}

pub proof fn best_is_in_span(rules: [Criterion], estimates: Estimates) {
  claim if best_category(rules, estimates) is some(best) {
    plausible_span(rules, estimates).has(best)
  }
}

pub spec fn Span.is_within(self, other: Span) -> Bool { other.has(@mildest) and other.has(@worst) }

pub proof fn narrowing_never_widens(rules: [Criterion], before: Estimates, after: Estimates) {
  require after.population.narrows(before.population), after.decline.narrows(before.decline)
  require after.range.narrows(before.range), after.squares.narrows(before.squares)
  require after.locations.narrows(before.locations)

  claim plausible_span(rules, after).is_within(plausible_span(rules, before))
}
