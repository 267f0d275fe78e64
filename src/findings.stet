// Everything that follows from an assessment. It's worked out once after each change.
import ./assessment { Assessment }
import ./criteria { Category, Criterion }
import ./estimates { Estimates }
import ./hull { Hull }
import ./survey { Survey }
import ./unknowns { Unknown }
import ./verdict { Span }

pub data Findings {
  estimates: Estimates,
  hull: Hull,
  best: Category?,  // This is none for Data Deficient.
  span: Span,
  met: List<Criterion>,
  unknowns: List<Unknown>,
}

pub fn Findings.of(entered: Assessment) -> Findings {
  seen = Survey.of(entered.sightings, entered.is_survey_complete)
  known = Estimates {
    population: entered.population,
    decline: entered.decline,
    range: seen.range,
    squares: seen.squares,
  }

  Findings {
    estimates: known,
    hull: seen.hull,
    best: verdict.best_category(entered.criteria, known),
    span: verdict.plausible_span(entered.criteria, known),
    met: verdict.criteria_met(entered.criteria, known),
    unknowns: unknowns.ranked(entered.criteria, known),
  }
}
