// How the assessor's own estimate of the range or the squares combines with the figure that was
// seen.
//
// Sightings show where a species is, and not where it isn't. So they can only raise the estimate,
// unless the assessor says that the survey is complete.
import ./facts { Amount, Estimate, Fact, Part, Refusal }

// Returns the figures to use. `seen` is none if there are no sightings.
pub fn combine(fact: Fact, own: Estimate, seen: Amount?, is_complete: Bool) -> Estimate {
  claim fails == contradicts(own, seen, is_complete)
  claim if succeeds { is_combined(result, own, seen, is_complete) }

  amount = seen else return own
  if own.high is some(high) and amount > high { fail contradiction(fact, amount, :high, high) }
  if is_complete {
    if own.low is some(low) and amount < low { fail contradiction(fact, amount, :low, low) }
    return Estimate { low: amount, best: amount, high: amount }
  }

  low = max(own.low else amount, amount)
  best = max(own.best else amount, amount)

  // The seen figure can't stand in for a blank best one if the assessor's low one rules it out.
  Estimate { low, best: if best < low { none } else { best }, high: own.high }
}

fn contradiction(fact: Fact, seen: Amount, part: Part, own: Amount) -> Refusal {
  given: Text = if fact is :range {
    "a range of {fact.with_unit(seen)}"
  } else {
    seen.with_noun("square", "squares")
  }

  side = if part is :high { "above" } else { "below" }
  Refusal {
    message: "The sightings would give {given}, {side} your {part.name} figure of {fact.format(own)}.",
  }
}

// Equal is fine, and the best figure never contradicts.
pub spec fn contradicts(own: Estimate, seen: Amount?, is_complete: Bool) -> Bool {
  seen is some(amount)
    and ((own.high is some(high) and amount > high)
      or (is_complete and own.low is some(low) and amount < low))
}

// The rule in NOTES.md, case by case.
pub spec fn is_combined(used: Estimate, own: Estimate, seen: Amount?, is_complete: Bool) -> Bool {
  amount = seen else return used == own
  if is_complete {
    return used.low == amount and used.best == amount and used.high == amount
  }

  used.high == own.high
    and (if own.low is some(low) and low > amount { used.low == low } else { used.low == amount })
    and match own.best {
      some(best) => if best > amount { used.best == best } else { used.best == amount }
      none => if own.low is some(low) and amount < low {
        used.best is none
      } else {
        used.best == amount
      }
    }
}
