// The saved assessment: JSON with the report first, and then what it was worked out from.
//
// Figures, sightings and criteria are saved as they're typed, and read by the same code as the
// form, so a file that was edited by hand gets the same checks.
import json { Json }
import ./assessment { Assessment }
import ./criteria { Criterion }
import ./facts { Estimate, Fact, Refusal }
import ./findings { Findings }
import ./report { Report }
import ./sighting { Sighting }

// A blank is saved as an empty text.
data SavedEstimate { low: Text, best: Text, high: Text }

data Saved {
  species: Text,
  report: Report,  // This is for people. It's worked out afresh when the file is opened.
  population: SavedEstimate,
  decline_percent: SavedEstimate,
  is_survey_complete: Bool,
  criteria: List<Text>,
  sightings: List<Text>,
}

Saved is Json { is_saved = true }

pub fn encode(entered: Assessment, found: Findings) -> Text {
  saved = Saved {
    species: entered.species,
    report: Report.of(found),
    population: write_estimate(:population, entered.population),
    decline_percent: write_estimate(:decline, entered.decline),
    is_survey_complete: entered.is_survey_complete,
    criteria: entered.criteria.map(rule => rule.text()),
    sightings: entered.sightings.map(seen => seen.text()),
  }

  json.pretty(json.encode(saved)) + "\n"
}

fn write_estimate(fact: Fact, estimate: Estimate) -> SavedEstimate {
  SavedEstimate {
    low: fact.format_part(estimate.low),
    best: fact.format_part(estimate.best),
    high: fact.format_part(estimate.high),
  }
}

pub fn decode(contents: [u8]) -> Assessment {
  saved = json.decode_saved<Saved>(contents) catch e { fail Refusal { message: "{e}" } }
  Assessment {
    species: saved.species,
    population: read_estimate(:population, saved.population),
    decline: read_estimate(:decline, saved.decline_percent),
    is_survey_complete: saved.is_survey_complete,
    criteria: read_each("criterion", saved.criteria, Criterion.parse),
    sightings: read_each("sighting", saved.sightings, Sighting.parse),
  }
}

fn read_estimate(fact: Fact, saved: SavedEstimate) -> Estimate {
  Estimate.of_parts(
    fact.parse_part(saved.low),
    fact.parse_part(saved.best),
    fact.parse_part(saved.high),
  ) catch refusal {
    fail Refusal { message: "{fact.name}: {refusal.message}" }
  }
}

fn read_each<T: Owned>(noun: Str, lines: [Text], parse: fn(Str) -> T fails Refusal) -> List<T> {
  var items = List<T>()
  for at, line in lines {
    items.push(parse(line) catch refusal {
      fail Refusal { message: "{noun} {at + 1}: {refusal.message}" }
    })
  }

  items
}
