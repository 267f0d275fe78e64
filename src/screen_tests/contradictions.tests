// Changes that are refused because the sightings would contradict the figures.
import /src/facts { Estimate }
import /src/helpers { clear_line, delete, down, escape, go_to, left, pasted, right, up, words_on }
import ./session { after_typing, notice_on, with_three_sightings }

test "a high figure below the seen one stays in its prompt, and an equal one is accepted" {
  start = with_three_sightings(Estimate {})
  (app, text) = after_typing([go_to(3, 2), "180\r"], start)
  expect app.assessment == start.assessment and app.prompt?.text() == "180" and app.row is :range
  expect app.prompt?.problem
    == "The sightings would give a range of 181 km², above your high figure of 180."
  expect text.contains("a range of 181 km²") and text.contains(" 180.")
  expect after_typing(["{clear_line}181\r"], app).0.assessment.range == Estimate { high: 181 }
}

test "a sighting in one square too many stays in its prompt, but a repeat is accepted" {
  start = with_three_sightings(Estimate { high: 181 }, Estimate { high: 3 })
  (app, text) = after_typing(["sa-18.93, 48.41\r", up, "a-18.90, 48.50\r"], start)
  expect app.assessment.sightings.size == 4 and app.selected_sighting == 2
  expect app.prompt?.text() == "-18.90, 48.50"
  expect words_on(text).contains("would give 4 squares, above your high figure of 3.")
}

test "a list or an edit that would pass the high range is refused whole" {
  start = with_three_sightings(Estimate { low: 100, best: 150, high: 5000 })
  (app, text) = after_typing(["s", pasted("-18.93, 48.41\r18.93, 48.41")], start)
  expect app.assessment == start.assessment and not app.can_undo() and app.selected_sighting == 0
  expect app.prompt?.text() == "-18.93, 48.41\n18.93, 48.41"
  expect app.prompt?.problem
    == "The sightings would give a range of 43,657 km², above your high figure of 5,000."
  expect text.contains("43,657 km²") and text.contains("5,000.")

  (edited, _) = after_typing(["s\r{clear_line}18.93, 48.41\r"], start)
  expect edited.assessment == start.assessment and edited.prompt?.text() == "18.93, 48.41"
}

test "a deletion or a mark that's refused says so until the next key, and isn't a step to undo" {
  start = with_three_sightings(Estimate { low: 100, best: 150, high: 5000 })
  switch = go_to(6, 0) + " "
  refusal = "Refused. The sightings would give a range of 8 km², below your low figure of 100."
  (complete, text) = after_typing([switch, "s", each("d", "dd", delete)], start)
  expect complete.findings.used.range == Estimate { low: 181, best: 181, high: 181 }
  expect complete.assessment.sightings.size == 3 and words_on(text).contains(refusal)

  (deleted, _) = after_typing([switch, "sd"], complete)
  expect deleted.findings.used.range == start.assessment.range

  (marked, shown) = after_typing([switch], deleted)
  expect marked.assessment == deleted.assessment and words_on(shown).contains(refusal)

  (_, later) = after_typing([each(up, down, left, "x", "s", escape, pasted("x"))], marked)
  expect notice_on(later) == "Deleted the sighting -18.93, 48.41" and not later.contains("Refused")

  (undone, told) = after_typing(["u"], marked)
  expect undone.assessment == start.assessment
  expect notice_on(told) == "Undo brought back the sighting -18.93, 48.41"
}

test "= is refused on a best range below the seen one, and keeps the earlier notice" {
  start = with_three_sightings(Estimate { low: 100, best: 150, high: 5000 })
  (app, text) = after_typing(["cd", go_to(3, 0), "="], start)
  expect app.assessment.range == start.assessment.range
  expect words_on(text).contains("a range of 181 km², above your high figure of 150.")
  expect notice_on(after_typing([right], app).1) == "Deleted the criterion A2 CR decline >= 80"
}

test "my figures, the seen ones, those used and the mark all fit, even with a refusal and a failed save" {
  var start =
    with_three_sightings(Estimate { low: 100, best: 150, high: 5000 }, Estimate { best: 9 })
  start.saving = :failed("the disk is full")
  rows = after_typing([go_to(3, 0), "="], start).1.lines().map(line => words_on(line))
  expect rows[1..17].join("\n") == """
    Refused. The sightings would give a range of 181 km², above your high figure
    of 150.
    Not saved: the disk is full
    Species unknown

    Your figures low best high
    Population unknown unknown unknown mature individuals
    Decline unknown unknown unknown % of population
    Enclosing range 100 150 5,000 km²
    Occupied squares unknown 9 unknown of 2 × 2 km
    Locations unknown unknown unknown areas
    Survey complete [ ] It may also live where it wasn't seen

    Seen 3 sightings: range 181 km², 3 squares
    Range used 181 181 5,000 km²
    Squares used 3 9 unknown of 2 × 2 km
    """
}
