// The saved assessment: JSON with the report first, and then what it was worked out from.
//
// Figures, sightings and criteria are saved as they're typed, and read by the same code as the
// form, so a file that was edited by hand gets the same checks.
import json { Json }
import ./assessment { Assessment }
import ./criteria { Criterion }
import ./facts { Amount, Estimate, Fact, Refusal }
import ./findings { Findings }
import ./report { Report }
import ./sighting { Sighting }

// A blank is saved as an empty text.
data SavedEstimate { low: Text, best: Text, high: Text }

data Saved {
  species: Text,
  report: Report,  // This is for people. It's worked out afresh when the file is opened.
  population: SavedEstimate,
  decline_percent: SavedEstimate,
  // An older file doesn't have these three. They're the assessor's own, and not the figures used.
  range_km2: SavedEstimate?,
  squares: SavedEstimate?,
  locations: SavedEstimate?,
  is_survey_complete: Bool,
  criteria: List<Text>,
  sightings: List<Text>,
  // The checksum of the text report that this assessment last wrote, if it has written one.
  last_text_report: Text?,
}

Saved is Json { is_saved = true }

// These contents are JSON that has what was entered, and the report that follows from it.
pub spec fn records(contents: [u8], entered: Assessment) -> Bool {
  Findings.of(entered) returns found and any saved: Saved {
    json.means_as_saved(contents, saved)
      and has_entries(saved, entered)
      and saved.report.tells(found)
  }
}

spec fn has_entries(saved: Saved, entered: Assessment) -> Bool {
  saved.species == entered.species
    and has_estimate(saved.population, :population, entered.population)
    and has_estimate(saved.decline_percent, :decline, entered.decline)
    and has_estimate(saved.range_km2, :range, entered.range)
    and has_estimate(saved.squares, :squares, entered.squares)
    and has_estimate(saved.locations, :locations, entered.locations)
    and saved.is_survey_complete == entered.is_survey_complete
    and saved.criteria.size == entered.criteria.size
    and saved.sightings.size == entered.sightings.size
    and (every at, rule in entered.criteria { saved.criteria[at] == rule.text() })
    and every at, seen in entered.sightings { saved.sightings[at] == seen.text() }
}

spec fn has_estimate(entry: SavedEstimate?, fact: Fact, estimate: Estimate) -> Bool {
  saved = entry else return false
  has_figure(saved.low, fact, estimate.low)
    and has_figure(saved.best, fact, estimate.best)
    and has_figure(saved.high, fact, estimate.high)
}

spec fn has_figure(saved: Str, fact: Fact, figure: Amount?) -> Bool {
  if figure is some(amount) { saved == fact.format(amount) } else { saved == "" }
}

pub fn encode(entered: Assessment, found: Findings, last_report: Text? = none) -> Text {
  claim if Findings.of(entered) returns fresh and identical(found, fresh) {
    records(result, entered)
  }

  saved = Saved {
    species: entered.species,
    report: Report.of(found),
    population: write_estimate(:population, entered.population),
    decline_percent: write_estimate(:decline, entered.decline),
    range_km2: write_estimate(:range, entered.range),
    squares: write_estimate(:squares, entered.squares),
    locations: write_estimate(:locations, entered.locations),
    is_survey_complete: entered.is_survey_complete,
    criteria: entered.criteria.map(rule => rule.text()),
    sightings: entered.sightings.map(seen => seen.text()),
    last_text_report: last_report,
  }

  prove has_entries(saved, entered)
  prove saved.report.tells(found)
  saved.contents()
}

fn Saved.contents(self) -> Text { json.pretty(json.encode(self)) + "\n" }

// Returns none if the file has no record of a text report, or isn't an assessment.
pub fn recorded_report(contents: [u8]) -> Text? {
  json.decode_saved<Saved>(contents).last_text_report catch _ { none }
}

// Returns a file's contents with another record of the last text report, and all else as it was.
pub fn with_last_report(contents: [u8], last_report: Text?) -> Text {
  claim if succeeds {
    json.decode_saved<Saved>(contents) returns saved
      and json.means_as_saved(result, Saved { ..saved, last_text_report: last_report })
  }

  Saved { ..json.decode_saved<Saved>(contents), last_text_report: last_report }.contents()
}

fn write_estimate(fact: Fact, estimate: Estimate) -> SavedEstimate {
  SavedEstimate {
    low: fact.format_part(estimate.low),
    best: fact.format_part(estimate.best),
    high: fact.format_part(estimate.high),
  }
}

// Each entry was read from its own place in the file, and none was added or left out.
spec fn is_read_from(entered: Assessment, saved: Saved) -> Bool {
  entered.species == saved.species
    and is_estimate_read_from(entered.population, :population, saved.population)
    and is_estimate_read_from(entered.decline, :decline, saved.decline_percent)
    and is_estimate_read_from(entered.range, :range, saved.range_km2)
    and is_estimate_read_from(entered.squares, :squares, saved.squares)
    and is_estimate_read_from(entered.locations, :locations, saved.locations)
    and entered.is_survey_complete == saved.is_survey_complete
    and entered.criteria.size == saved.criteria.size
    and entered.sightings.size == saved.sightings.size
    and (every at, line in saved.criteria {
      Criterion.parse(line) returns rule and entered.criteria[at] == rule
    })
    and every at, line in saved.sightings {
      Sighting.parse(line) returns seen and entered.sightings[at] == seen
    }
}

spec fn is_estimate_read_from(estimate: Estimate, fact: Fact, entry: SavedEstimate?) -> Bool {
  saved = entry else return estimate == Estimate {}
  (fact.parse_part(saved.low) returns low and estimate.low == low)
    and (fact.parse_part(saved.best) returns best and estimate.best == best)
    and (fact.parse_part(saved.high) returns high and estimate.high == high)
}

// What a file holds.
pub data Decoded {
  assessment: Assessment,
  last_report: Text?,
  // The report of a file from before the range, the squares and the locations could be typed.
  older_report: Report?,
}

pub fn decode(contents: [u8]) -> Decoded {
  claim if succeeds {
    json.decode_saved<Saved>(contents) returns saved and is_read_from(result.assessment, saved)
  }

  saved = json.decode_saved<Saved>(contents) catch e { fail Refusal { message: "{e}" } }
  is_older = saved.range_km2 is none and saved.squares is none and saved.locations is none
  Decoded {
    assessment: Assessment {
      species: saved.species,
      population: read_estimate(:population, saved.population),
      decline: read_estimate(:decline, saved.decline_percent),
      range: read_estimate(:range, saved.range_km2),
      squares: read_estimate(:squares, saved.squares),
      locations: read_estimate(:locations, saved.locations),
      is_survey_complete: saved.is_survey_complete,
      criteria: read_each("criterion", saved.criteria, Criterion.parse),
      sightings: read_each("sighting", saved.sightings, Sighting.parse),
    },
    last_report: saved.last_text_report,
    older_report: if is_older { saved.report } else { none },
  }
}

// Returns whether the contents that this was decoded from can be left as they are. A file that was
// edited by hand has to be written again, and so does an older one, but only if its report is
// wrong.
pub fn Decoded.is_up_to_date(self, contents: [u8], found: Findings) -> Bool {
  if @older_report is some(older) { return older == Report.of(found) }
  encode(@assessment, found, @last_report).bytes == contents
}

fn read_estimate(fact: Fact, entry: SavedEstimate?) -> Estimate {
  saved = entry else return Estimate {}
  Estimate.of_parts(
    fact.parse_part(saved.low),
    fact.parse_part(saved.best),
    fact.parse_part(saved.high),
  ) catch refusal {
    fail Refusal { message: "{fact.name}: {refusal.message}" }
  }
}

fn read_each<T: Owned>(noun: Str, lines: [Text], parse: fn(Str) -> T fails Refusal) -> List<T> {
  claim if succeeds {
    result.size == lines.size
      and every at, line in lines { parse(line) returns item and identical(result[at], item) }
  }

  var items = List<T>()
  for at, line in lines {
    items.push(parse(line) catch refusal {
      fail Refusal { message: "{noun} {at + 1}: {refusal.message}" }
    })
  }

  items
}
