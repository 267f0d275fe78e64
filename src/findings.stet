// Everything that follows from an assessment. It's worked out once after each change.
import ./assessment { Assessment }
import ./criteria { Category, Criterion }
import ./estimates { Estimates }
import ./unknowns { Unknown }
import ./verdict { Span }

pub data Findings {
  estimates: Estimates,
  best: Category?,  // This is none for Data Deficient.
  span: Span,
  met: List<Criterion>,
  unknowns: List<Unknown>,
}

pub fn Findings.of(entered: Assessment) -> Findings {
  known = Estimates { population: entered.population, decline: entered.decline }
  Findings {
    estimates: known,
    best: verdict.best_category(entered.criteria, known),
    span: verdict.plausible_span(entered.criteria, known),
    met: verdict.criteria_met(entered.criteria, known),
    unknowns: unknowns.ranked(entered.criteria, known),
  }
}
