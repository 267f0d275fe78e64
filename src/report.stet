// Findings in words, for the screen, the saved file and the text report.
import ./criteria { Criterion }
import ./facts { Amount, Fact }
import ./findings { Findings }
import ./unknowns { Unknown }

pub const unknowns_title = "Unknowns that could change the category, most important first"
pub const criteria_title = "Criteria met"

pub data Report {
  best_category: Text,
  plausible_span: Text,
  criteria_met: List<Text>,
  unknowns: List<Text>,  // The one that matters most comes first.
}

// There's a line for each criterion that's met and for each unknown, in order, and no other line.
pub spec fn Report.tells(self, found: Findings) -> Bool {
  @best_category.starts_with(if found.best is some(best) { best.title } else { "Data Deficient" })
    and @plausible_span == found.span.text()
    and @criteria_met.size == found.met.size
    and @unknowns.size == found.unknowns.size
    and (every at, rule in found.met { cites(@criteria_met[at], rule) })
    and every at, unknown in found.unknowns { describes(@unknowns[at], unknown) }
}

pub spec fn cites(line: Str, rule: Criterion) -> Bool { line.starts_with("{rule.text()} (") }

spec fn describes(line: Str, unknown: Unknown) -> Bool {
  line.starts_with(unknown.fact.title)
    and if unknown.acts_alone {
      line.ends_with(" could give {unknown.swing.text()} by itself")
    } else {
      line.ends_with(" could give {unknown.swing.text()} together with other unknowns")
    }
}

pub fn Report.of(found: Findings) -> Report {
  claim result.tells(found)

  Report {
    best_category: headline(found),
    plausible_span: found.span.text(),
    criteria_met: found.met.map(rule => citation(found, rule)),
    unknowns: found.unknowns.map(unknown => unknown_text(found, unknown)),
  }
}

// Quotes a criterion that's met, and the figures that meet it.
fn citation(found: Findings, rule: Criterion) -> Text {
  claim cites(result, rule)

  tested = Fact.all.filter(fact => rule.conditions.any(condition => condition.fact == fact))
  "{rule.text()} ({tested.map(fact => cited_figure(found, fact)).join("; ")})"
}

// Where the best figure is blank, it's the mild bound that meets a criterion.
fn cited_figure(found: Findings, fact: Fact) -> Text {
  if found.used.get(fact).best is some(best) { return "{fact.name} {quoted(found, fact, best)}" }

  bound = if fact.is_worse_when_high { found.used.get(fact).low } else { found.used.get(fact).high }

  amount = bound else return "whatever the {fact.name}"
  "{fact.name} {if fact.is_worse_when_high { "at least" } else { "at most" }} {quoted(found, fact, amount)}"
}

// A reader has to be able to tell a range or squares that were seen from ones that were estimated.
fn quoted(found: Findings, fact: Fact, amount: Amount) -> Text {
  is_estimated = match fact {
    :range => found.seen.range != amount
    :squares => found.seen.squares != amount
    :population | :decline | :locations => false
  }

  if is_estimated { "{fact.with_unit(amount)}, estimated" } else { fact.with_unit(amount) }
}

// Names the best category, and the criteria that give it.
pub fn headline(found: Findings) -> Text {
  best = found.best else return "Data Deficient (DD)"
  codes = Set.of(found.met.filter(rule => rule.category == best).map(rule => rule.code)).keys()
  grounds: Text = if codes.is_empty() { "" } else { " under {codes.join(", ")}" }
  "{best.title} ({best.code}){grounds}"
}

pub fn unknown_text(found: Findings, unknown: Unknown) -> Text {
  claim describes(result, unknown)

  how = if unknown.acts_alone { "by itself" } else { "together with other unknowns" }
  "{unknown.fact.title} ({gap(found, unknown)}) could give {unknown.swing.text()} {how}"
}

// Says what isn't known about a fact.
fn gap(found: Findings, unknown: Unknown) -> Text {
  fact = unknown.fact
  match (found.used.get(fact).low, found.used.get(fact).high) {
    (some(low), some(high)) => "{fact.with_unit(low)} to {fact.with_unit(high)}"
    (some(_), none) => "no high figure"
    (none, some(_)) => "no low figure"
    (none, none) => if found.used.get(fact).best is none {
      "unknown"
    } else {
      "no low or high figure"
    }
  }
}
