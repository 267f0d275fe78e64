// A line that tells the assessor what a key took away. The form can't tell a command from the first
// letter of a word, so they may not have meant to press it.
//
// Each is worked out from the assessment before and after one change. The action comes first, and
// then what went, since a long line is cut at its end.
import ./assessment { Assessment }
import ./criteria { Criterion }
import ./facts { Estimate, Fact, Part }
import ./sighting { Sighting }

// Returns what a change deleted or blanked, or none if it did neither.
pub fn of_loss(before: Assessment, after: Assessment) -> Text? {
  claim (result is not none) == is_loss(before, after)

  if after.criteria.size < before.criteria.size {
    at = first_difference(before.criteria, after.criteria)
    return "Deleted the criterion {before.criteria[at].text()}"
  }

  if after.sightings.size < before.sightings.size {
    at = first_difference(before.sightings, after.sightings)
    return "Deleted the sighting {before.sightings[at].text()}"
  }

  if after.species.is_empty() and not before.species.is_empty() {
    return "Blanked the name {before.species}"
  }

  of_blanking(:population, before.population, after.population)
    else of_blanking(:decline, before.decline, after.decline)
    else of_blanking(:range, before.range, after.range)
    else of_blanking(:squares, before.squares, after.squares)
    else of_blanking(:locations, before.locations, after.locations)
}

// Something that was entered has been deleted or blanked.
pub spec fn is_loss(before: Assessment, after: Assessment) -> Bool {
  after.criteria.size < before.criteria.size
    or after.sightings.size < before.sightings.size
    or (before.species != "" and after.species == "")
    or any fact: Fact {
      any part: Part {
        before.estimate(fact).get(part) is not none and after.estimate(fact).get(part) is none
      }
    }
}

fn of_blanking(fact: Fact, before: Estimate, after: Estimate) -> Text? {
  part = try Part.all.first_where(part => before.get(part) is not none and after.get(part) is none)
  "Blanked the {possessive(fact)} {part.name} figure, {fact.format_or_unknown(before.get(part))}"
}

pub fn of_making_exact(fact: Fact, before: Estimate) -> Text {
  (low, high) = (fact.format_or_unknown(before.low), fact.format_or_unknown(before.high))
  best = fact.format_or_unknown(before.best)
  "Made the {fact.name} exactly {best}: low was {low}, high was {high}"
}

pub fn of_undo(before: Assessment, after: Assessment) -> Text {
  if before.species != after.species {
    if before.species.is_empty() { return "Undo brought back the name {after.species}" }
    earlier = if after.species.is_empty() { "unknown" } else { after.species }
    return "Undid the name {before.species}: back to {earlier}"
  }

  for fact in Fact.all {
    if before.estimate(fact) != after.estimate(fact) {
      return undone_figures(fact, before.estimate(fact), after.estimate(fact))
    }
  }

  if before.is_survey_complete != after.is_survey_complete {
    mark = if after.is_survey_complete { "complete" } else { "not complete" }
    return "Undo switched the survey's mark back to {mark}"
  }

  if before.criteria != after.criteria {
    undone_items("criterion", before.criteria, after.criteria, Criterion.text)
  } else if before.sightings.size - 1 > after.sightings.size {
    "Undid adding {(before.sightings.size - after.sightings.size).with_commas()} sightings"
  } else {
    undone_items("sighting", before.sightings, after.sightings, Sighting.text)
  }
}

fn undone_figures(fact: Fact, before: Estimate, after: Estimate) -> Text {
  // Only = changes two figures at once, and it leaves them equal.
  [part] = Part.all.filter(part => before.get(part) != after.get(part)) else {
    earlier = "{fact.format_or_unknown(after.low)} and {fact.format_or_unknown(after.high)}"
    exact = fact.format_or_unknown(before.low)
    return "Undid the {possessive(fact)} low and high, {exact}: back to {earlier}"
  }

  subject = "the {possessive(fact)} {part.name} figure"
  earlier = fact.format_or_unknown(after.get(part))
  went = before.get(part) else return "Undo brought back {subject}, {earlier}"
  "Undid {subject}, {fact.format(went)}: back to {earlier}"
}

// The lists differ by one item, which had been added, deleted or edited.
fn undone_items<T: Equal>(noun: Str, before: [T], after: [T], text: fn(T) -> Text) -> Text {
  at = first_difference(before, after)
  if before.size > after.size {
    "Undid adding the {noun} {text(before[at])}"
  } else if before.size < after.size {
    "Undo brought back the {noun} {text(after[at])}"
  } else {
    "Undid the {noun} {text(before[at])}: back to {text(after[at])}"
  }
}

// Returns how many items the lists begin with in common.
fn first_difference<T: Equal>(one: [T], other: [T]) -> Size {
  var at = 0
  while at < one.size and at < other.size and one[at] == other[at] { at += 1 }
  at
}

fn possessive(fact: Fact) -> Text {
  if fact.name.ends_with("s") { "{fact.name}'" } else { "{fact.name}'s" }
}
