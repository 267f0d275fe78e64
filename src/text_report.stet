// The report as plain text, for a reviewer who doesn't have this program.
//
// It's sent to other people, so it counts the sightings and never says where they were.
import ./assessment { Assessment }
import ./facts { Estimate, Fact, Part }
import ./findings { Findings }
import ./report { Report }

pub fn write(entered: Assessment, found: Findings) -> Text {
  // The layout gets the number of sightings in place of the list.
  typed = Assessment { ..entered, sightings: [] }
  lines(typed, entered.sightings.size, found).map(line => on_one_line(line) + "\n").join("")
}

// The report is the same wherever the sightings were, so long as they give the same count, range
// and number of squares.
pub proof fn places_are_hidden(here: Assessment, elsewhere: Assessment) {
  require elsewhere == Assessment { ..here, sightings: elsewhere.sightings }
  require here.sightings.size == elsewhere.sightings.size

  claim if Findings.of(here) returns found {
    if Findings.of(elsewhere) returns other {
      if found.seen.range == other.seen.range and found.seen.squares == other.seen.squares {
        write(here, found) == write(elsewhere, other)
      }
    }
  }
}

fn lines(entered: Assessment, sightings: Size, found: Findings) -> List<Text> {
  // The screen takes its words from Report too.
  claim has_result(result, Report.of(found))

  told = Report.of(found)
  heading: List<Text> = [
    "Species: {if entered.species.is_blank() { "unknown" } else { entered.species }}",
    "Best category: {told.best_category}",
    "Plausible span: {told.plausible_span}",
  ]

  heading
    + section("Assessor's figures", own_figures(entered))
    + section("Sightings and the figures used", survey_figures(entered, sightings, found))
    + section(report.unknowns_title, told.unknowns)
    + section(report.criteria_title, told.criteria_met)
}

// The result follows the species, and the lines end with just these unknowns and citations.
spec fn has_result(written: [Text], shown: Report) -> Bool {
  unknowns = if shown.unknowns.is_empty() { ["None"] } else { shown.unknowns }
  citations = if shown.criteria_met.is_empty() { ["None"] } else { shown.criteria_met }
  ending = [report.unknowns_title] + unknowns + ["", report.criteria_title] + citations
  written.size >= 3 + ending.size
    and written[1] == "Best category: {shown.best_category}"
    and written[2] == "Plausible span: {shown.plausible_span}"
    and written[written.size - ending.size..] == ending
}

fn section(title: Str, take items: List<Text>) -> List<Text> {
  if items.is_empty() { ["", title, "None"] } else { ["", title] + items }
}

fn own_figures(entered: Assessment) -> List<Text> {
  Fact.all.map(fact => estimate_line(fact.title, fact, entered.estimate(fact)))
}

fn survey_figures(entered: Assessment, sightings: Size, found: Findings) -> List<Text> {
  [
    "Survey: {if entered.is_survey_complete { "complete" } else { "not complete" }}",
    "Sightings: {sightings.with_commas()}",
    "Range seen: {found.seen.range.map(km2 => Fact.range.with_unit(km2)) else "unknown"}",
    "Squares seen: {Fact.squares.format_or_unknown(found.seen.squares)}",
    estimate_line("Range used", :range, found.used.range),
    estimate_line("Squares used", :squares, found.used.squares),
  ]
}

fn estimate_line(title: Str, fact: Fact, estimate: Estimate) -> Text {
  parts = Part.all.map(part => "{part.name} {fact.format_or_unknown(estimate.get(part))}")
  "{title}: {parts.join("; ")} ({fact.unit})"
}

// A name that was edited by hand can hold a line break, after which it could pass for a result.
fn on_one_line(line: Str) -> Text {
  var plain = ""
  for char in line.chars {
    plain.push_char(if char.is_unsafe_to_print() { ' ' } else { char })
  }

  plain
}
