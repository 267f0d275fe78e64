// The uncertain facts that could change the category, and which of them matters most.
import ./criteria { Category, Condition, Criterion, category_for }
import ./estimates { Estimates }
import ./facts { Amount, Estimate, Fact, Figures }
import ./verdict { Span }

// The category moves across `swing` as this fact goes from one end of its estimate to the other.
// If `acts_alone`, it does that with the other facts at their best estimates. If not, it needs
// another fact to turn out differently too.
pub data Unknown { fact: Fact, swing: Span, acts_alone: Bool }

spec fn never_matters(rules: [Criterion], estimates: Estimates, fact: Fact) -> Bool {
  every figures: Figures {
    every amount: Amount {
      if estimates.allows(figures) and estimates.allows(figures.with_amount(fact, amount)) {
        category_for(rules, figures) == category_for(rules, figures.with_amount(fact, amount))
      }
    }
  }
}

// As this fact moves within its estimate and the rest stay as in `others`, the category stays in
// `swing`, and reaches both of its ends.
spec fn swings(
  rules: [Criterion],
  estimates: Estimates,
  fact: Fact,
  others: Figures,
  swing: Span,
) -> Bool {
  (every amount: Amount {
    if estimates.allows(others.with_amount(fact, amount)) {
      swing.has(category_for(rules, others.with_amount(fact, amount)))
    }
  })
    and can_give(rules, estimates, fact, others, swing.mildest)
    and can_give(rules, estimates, fact, others, swing.worst)
}

spec fn can_give(
  rules: [Criterion],
  estimates: Estimates,
  fact: Fact,
  others: Figures,
  category: Category,
) -> Bool {
  any amount: Amount {
    estimates.allows(others.with_amount(fact, amount))
      and category_for(rules, others.with_amount(fact, amount)) == category
  }
}

// What's said of a fact that acts alone happens with the others at their best estimates. What's
// said of any other doesn't happen there, but does for some figures, and no figures make it swing
// further.
spec fn is_described(rules: [Criterion], estimates: Estimates, unknown: Unknown) -> Bool {
  at_best = estimates.best_or(:mild)
  if unknown.swing.mildest.severity() >= unknown.swing.worst.severity() { return false }
  if unknown.acts_alone {
    return swings(rules, estimates, unknown.fact, at_best, unknown.swing)
  }

  usual = category_for(rules, at_best)
  swings(rules, estimates, unknown.fact, at_best, Span { mildest: usual, worst: usual })
    and (any others: Figures {
      estimates.allows(others) and swings(rules, estimates, unknown.fact, others, unknown.swing)
    })
    and every others: Figures {
      every swing: Span {
        if estimates.allows(others) and swings(rules, estimates, unknown.fact, others, swing) {
          not is_greater(swing, unknown.swing)
        }
      }
    }
}

// It crosses more categories, or as many and reaches a more severe one.
spec fn is_greater(swing: Span, other: Span) -> Bool {
  steps = swing.worst.severity() - swing.mildest.severity()
  other_steps = other.worst.severity() - other.mildest.severity()
  steps > other_steps or (steps == other_steps and swing.worst.severity() > other.worst.severity())
}

// The order in NOTES.md. Of two different facts, one always comes first.
spec fn matters_more(estimates: Estimates, one: Unknown, other: Unknown) -> Bool {
  if one.acts_alone != other.acts_alone { return one.acts_alone }
  if one.swing != other.swing { return is_greater(one.swing, other.swing) }

  (blanks, other_blanks) =
    (blanks_in(estimates.get(one.fact)), blanks_in(estimates.get(other.fact)))
  if blanks != other_blanks { blanks > other_blanks } else { Int(one.fact) < Int(other.fact) }
}

spec fn blanks_in(estimate: Estimate) -> Int {
  (if estimate.low is none { 1 } else { 0 })
    + (if estimate.best is none { 1 } else { 0 })
    + (if estimate.high is none { 1 } else { 0 })
}

// Returns every fact that could change the category, with the one that matters most first.
pub fn ranked(rules: [Criterion], estimates: Estimates) -> List<Unknown> {
  // Learning a fact that's left out can't change the category, whatever the others really are.
  claim every fact: Fact {
    result.any(unknown => unknown.fact == fact) or never_matters(rules, estimates, fact)
  }

  // Each fact that's listed really can change it.
  claim every unknown in result { not never_matters(rules, estimates, unknown.fact) }

  // What's said of each is true, and they're in order, with no fact listed twice.
  claim every unknown in result { is_described(rules, estimates, unknown) }
  claim every later in 0..result.size {
    every earlier in 0..later {
      result[earlier].fact != result[later].fact
        and matters_more(estimates, result[earlier], result[later])
    }
  }

  var found = List<Unknown>()
  for fact in Fact.all {
    if examine(rules, estimates, fact) is some(unknown) { found.push(unknown) }
  }

  found.sort_by(
    unknown => (
      not unknown.acts_alone,
      -unknown.swing.steps(),
      -unknown.swing.worst.severity(),
      -estimates.get(unknown.fact).blanks().size,
    )
  )
  found
}

// Returns none if this fact can't change the category, wherever the others lie in their estimates.
fn examine(rules: [Criterion], estimates: Estimates, fact: Fact) -> Unknown? {
  claim if result is some(unknown) { unknown.fact == fact }
  claim if result is some(unknown) { is_described(rules, estimates, unknown) }
  claim (result is none) == never_matters(rules, estimates, fact)

  alone = swing_at(rules, estimates, fact, estimates.best_or(:mild))
  if alone.steps() > 0 { return Unknown { fact, swing: alone, acts_alone: true } }

  // If the fact ever tips a criterion, it does so where the other facts only just meet that
  // criterion, since that's where the fewest other criteria are met to hide the change.
  var widest = alone
  for at, rule in rules {
    invariant every done in rules[..at] {
      not is_greater(swing_at(rules, estimates, fact, just_meeting(done, estimates)), widest)
    }

    swing = swing_at(rules, estimates, fact, just_meeting(rule, estimates))
    if (swing.steps(), swing.worst.severity()) > (widest.steps(), widest.worst.severity()) {
      widest = swing
    }
  }

  proof if widest.steps() <= 0 { no_swing_means_no_change(rules, estimates, fact) }
  proof if widest.steps() > 0 { nothing_swings_further(rules, estimates, fact, widest) }
  if widest.steps() > 0 { Unknown { fact, swing: widest, acts_alone: false } } else { none }
}

// Trying one set of figures for each criterion is as good as trying them all.
proof fn no_swing_means_no_change(rules: [Criterion], estimates: Estimates, fact: Fact) {
  require every rule in rules {
    swing_at(rules, estimates, fact, just_meeting(rule, estimates)).steps() <= 0
  }

  claim never_matters(rules, estimates, fact)
}

// The widest swing of those sets of figures is the widest of all.
proof fn nothing_swings_further(
  rules: [Criterion],
  estimates: Estimates,
  fact: Fact,
  widest: Span,
) {
  require widest.steps() > 0
  require every rule in rules {
    not is_greater(swing_at(rules, estimates, fact, just_meeting(rule, estimates)), widest)
  }

  claim every others: Figures {
    every swing: Span {
      if estimates.allows(others) and swings(rules, estimates, fact, others, swing) {
        not is_greater(swing, widest)
      }
    }
  }

  prove every others: Figures {
    every swing: Span {
      if estimates.allows(others) and swings(rules, estimates, fact, others, swing) {
        swing == swing_at(rules, estimates, fact, others)
      }
    }
  }

  prove every others: Figures {
    if estimates.allows(others) {
      not is_greater(swing_at(rules, estimates, fact, others), widest)
    }
  }
}

// Returns the categories at the two ends of one fact's estimate, with the rest as in `others`.
fn swing_at(rules: [Criterion], estimates: Estimates, fact: Fact, others: Figures) -> Span {
  claim if estimates.allows(others) { swings(rules, estimates, fact, others, result) }

  Span {
    mildest: category_for(rules, others.with_amount(fact, estimates.bound(fact, :mild))),
    worst: category_for(rules, others.with_amount(fact, estimates.bound(fact, :severe))),
  }
}

// Returns the mildest figures within the estimates that meet this criterion. A condition that the
// estimates rule out is passed over.
fn just_meeting(rule: Criterion, estimates: Estimates) -> Figures {
  claim estimates.allows(result)
  claim every other: Figures {
    if estimates.allows(other) and rule.is_met(other) {
      rule.is_met(result) and result.is_no_worse(other)
    }
  }

  worst = estimates.extreme(:severe)
  var figures = estimates.extreme(:mild)
  for condition in rule.conditions {
    if condition.holds(worst) and not condition.holds(figures) {
      figures = figures.with_amount(condition.fact, mildest_meeting(condition))
    }
  }

  figures
}

// Some figure has to meet the condition, or the step past its threshold could leave the range.
fn mildest_meeting(condition: Condition) -> Amount {
  if condition.includes_threshold { return condition.threshold }
  if condition.fact.is_worse_when_high { condition.threshold + 1 } else { condition.threshold - 1 }
}
