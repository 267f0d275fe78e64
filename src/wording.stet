// Findings in words, for both the screen and the saved file.
import ./findings { Findings }
import ./unknowns { Unknown }

// Names the best category, and the criteria that give it.
pub fn headline(found: Findings) -> Text {
  best = found.best else return "Data Deficient (DD)"
  codes = Set.of(found.met.filter(rule => rule.category == best).map(rule => rule.code)).keys()
  grounds: Text = if codes.is_empty() { "" } else { " under {codes.join(", ")}" }
  "{best.title} ({best.code}){grounds}"
}

pub fn unknown_text(found: Findings, unknown: Unknown) -> Text {
  how = if unknown.acts_alone { "by itself" } else { "together with other unknowns" }
  "{unknown.fact.title} ({gap(found, unknown)}) could give {unknown.swing.text()} {how}"
}

// Says what isn't known about a fact.
fn gap(found: Findings, unknown: Unknown) -> Text {
  fact = unknown.fact
  match (found.estimates.get(fact).low, found.estimates.get(fact).high) {
    (some(low), some(high)) => "{fact.with_unit(low)} to {fact.with_unit(high)}"
    (some(_), none) => "no high figure"
    (none, some(_)) => "no low figure"
    (none, none) => if found.estimates.get(fact).best is none {
      "unknown"
    } else {
      "no low or high figure"
    }
  }
}
