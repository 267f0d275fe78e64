// Everything that follows from an assessment. It's worked out once after each change.
import ./assessment { Assessment }
import ./criteria { Category, Criterion, category_for }
import ./estimates { Estimates }
import ./evidence
import ./facts { Amount, Estimate, Fact, Figures }
import ./grid
import ./hull { Hull }
import ./sighting { Sighting }
import ./survey { Survey }
import ./unknowns { Unknown }
import ./verdict { Span }

pub data Findings {
  used: Estimates,  // These are the assessor's own, combined with what was seen.
  seen: Survey,
  best: Category?,  // This is none for Data Deficient.
  span: Span,
  met: List<Criterion>,
  unknowns: List<Unknown>,
}

// Refuses an assessment whose sightings contradict its figures. If both facts clash, it names the
// range.
pub fn Findings.of(entered: Assessment) -> Findings {
  claim fails == has_contradiction(entered)

  // Each figure reaches its own fact, and a blank stays blank unless the sightings fill it.
  claim if succeeds {
    result.used.population == entered.population
      and result.used.decline == entered.decline
      and result.used.locations == entered.locations
  }

  claim if succeeds {
    identical(result.seen, Survey.of(entered.sightings))
      and evidence.is_combined(
        result.used.range, entered.range, result.seen.range, entered.is_survey_complete,
      )
      and evidence.is_combined(
        result.used.squares, entered.squares, result.seen.squares, entered.is_survey_complete,
      )
  }

  claim if succeeds {
    respects(result.used.range, entered.range, result.seen.range)
      and respects(result.used.squares, entered.squares, result.seen.squares)
  }

  // The result is what the assessor's own criteria make of those.
  claim if succeeds {
    result.best == verdict.best_category(entered.criteria, result.used)
      and result.span == verdict.plausible_span(entered.criteria, result.used)
      and result.met == verdict.criteria_met(entered.criteria, result.used)
      and result.unknowns == unknowns.ranked(entered.criteria, result.used)
  }

  // With nothing entered for a fact, the span covers whatever its figure turns out to be.
  claim if succeeds {
    every figures: Figures {
      if result.used.allows(figures) {
        every fact: Fact {
          every amount: Amount {
            if is_blank(entered, fact) and amount <= fact.most {
              result.span.has(category_for(entered.criteria, figures.with_amount(fact, amount)))
            }
          }
        }
      }
    }
  }

  seen = Survey.of(entered.sightings)
  used = Estimates {
    population: entered.population,
    decline: entered.decline,
    range: evidence.combine(:range, entered.range, seen.range, entered.is_survey_complete),
    squares: evidence.combine(:squares, entered.squares, seen.squares, entered.is_survey_complete),
    locations: entered.locations,
  }

  Findings {
    used,
    seen,
    best: verdict.best_category(entered.criteria, used),
    span: verdict.plausible_span(entered.criteria, used),
    met: verdict.criteria_met(entered.criteria, used),
    unknowns: unknowns.ranked(entered.criteria, used),
  }
}

pub spec fn has_contradiction(entered: Assessment) -> Bool {
  seen = Survey.of(entered.sightings)
  evidence.contradicts(entered.range, seen.range, entered.is_survey_complete)
    or evidence.contradicts(entered.squares, seen.squares, entered.is_survey_complete)
}

// No figure used is less than what was seen, or outside the assessor's own low and high ones.
spec fn respects(used: Estimate, own: Estimate, seen: Amount?) -> Bool {
  used.narrows(own) and used.narrows(Estimate { low: seen })
}

spec fn is_blank(entered: Assessment, fact: Fact) -> Bool {
  match fact {
    :population => entered.population == Estimate {}
    :decline => entered.decline == Estimate {}
    :range => entered.range == Estimate {} and entered.sightings.is_empty()
    :squares => entered.squares == Estimate {} and entered.sightings.is_empty()
    :locations => entered.locations == Estimate {}
  }
}

// An assessor narrows an estimate in three ways: by typing, by marking the survey as complete, and
// by adding sightings to one that isn't.

pub proof fn narrowing_a_figure_never_widens(before: Assessment, fact: Fact, estimate: Estimate) {
  require estimate.fits(fact), estimate.narrows(before.estimate(fact))

  claim never_widens(before, before.with_estimate(fact, estimate))
}

pub proof fn completing_the_survey_never_widens(before: Assessment) {
  claim never_widens(before, Assessment { ..before, is_survey_complete: true })
}

pub proof fn adding_sightings_never_widens(before: Assessment, sightings: List<Sighting>) {
  require not before.is_survey_complete, before.sightings.is_prefix_of(sightings)

  // The area is measured with floats, and it's only tested that more sightings don't shrink it.
  require Hull.of(sightings).whole_km2() >= Hull.of(before.sightings).whole_km2()

  claim never_widens(before, Assessment { ..before, sightings })

  grid.more_sightings_lose_no_square(before.sightings, sightings)
}

spec fn never_widens(before: Assessment, after: Assessment) -> Bool {
  if Findings.of(before) returns was {
    if Findings.of(after) returns now { now.span.is_within(was.span) }
  }
}
