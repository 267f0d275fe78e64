// A slow model of the form, which generated steps are compared with.
import extra/term_ui as ui
import /src/app { App }
import /src/assessment { Assessment }
import /src/criteria { Criterion }
import /src/facts { Fact }
import /src/helpers { clear_line, escape, go_to, pasted, words_on }
import /src/report { Report }
import /src/text_report
import ./session { Digit, Index, notice_on, render }

type Step =
  | type_figure(fact: Fact, part: Index, amount: Digit?)
  | make_exact(fact: Fact)
  | switch_survey
  | add_sighting(east: Index)
  | paste_sightings(east: Index, other: Index)
  | edit_first_sighting(east: Index)
  | delete_first_sighting
  | undo

type Steps = List<Step> where it.size <= 20

// What the assessor has entered. The sightings are on the equator, a degree or more apart.
data Sheet {
  figures: [[Int?; 3]; 5] = [[none; 3]; 5],
  places: List<Index> = [],
  is_complete: Bool = false,
}

// The range is doubled, so that it falls on, between and beyond the 4, 8 and 12 km² that are seen.
fn scaled(fact: Fact, digit: Digit) -> Int {
  if fact is :range { 2 * digit } else { digit }
}

fn Step.keys(self) -> Text {
  match self {
    :type_figure(fact, part, amount) => go_to(1 + Int(fact), part)
      + if amount is some(n) { "{scaled(fact, n)}\r" } else { "d" }
    :make_exact(fact) => go_to(1 + Int(fact), 0) + "="
    :switch_survey => go_to(6, 0) + " "
    :add_sighting(east) => "sa0, {east}\r"
    :paste_sightings(east, other) => "s" + pasted("0, {east}\r0, {other}")
    :edit_first_sighting(east) => "s\x1b[H\r{clear_line}0, {east}\r"
    :delete_first_sighting => "s\x1b[Hd"
    :undo => "u"
  }
}

fn Sheet.after(self, step: Step) -> Sheet {
  var next = self
  match step {
    :type_figure(fact, part, amount) => {
      edit row = next.figures[Int(fact)]
      row[part] = amount.map(digit => scaled(fact, digit))
      if not row.filter_map(figure => figure).is_sorted() { return self }
    }
    :make_exact(fact) => {
      edit row = next.figures[Int(fact)]
      if row[1] is some(best) { row = [best; 3] }
    }
    :switch_survey => next.is_complete = not @is_complete
    :add_sighting(east) => next.places.push(east)
    :paste_sightings(east, other) => next.places.extend([east, other])
    :edit_first_sighting(east) => if not @places.is_empty() { next.places[0] = east }
    :delete_first_sighting => if not @places.is_empty() { _ = next.places.remove(0) }
    :undo => {}
  }

  next
}

fn Sheet.seen(self, fact: Fact) -> Int {
  Set.of(@places).size * if fact is :range { 4 } else { 1 }
}

// Returns the words that a refusal of this sheet has to have, or none if it has no contradiction.
fn Sheet.clash(self) -> List<Text>? {
  if @places.is_empty() { return none }
  for fact in [Fact.range, Fact.squares] {
    [low, _, high] = @figures[Int(fact)]
    seen = @seen(fact)
    given = if fact is :range { "range of {seen} km²" } else { "give {seen} square" }
    if high is some(most) and seen > most { return [given, "high figure of {most}."] }
    if @is_complete and low is some(least) and seen < least {
      return [given, "low figure of {least}."]
    }
  }

  none
}

fn Sheet.used(self, fact: Fact) -> [Int?; 3] {
  [low, best, high] = @figures[Int(fact)]
  seen = @seen(fact)
  if @places.is_empty() { return [low, best, high] }
  if @is_complete { return [seen; 3] }

  stand_in: Int? = if low is some(least) and seen < least { none } else { seen }
  [
    low.map(mine => max(mine, seen)) else seen,
    best.map(mine => max(mine, seen)) else stand_in,
    high,
  ]
}

// Returns each row of figures that the form should show, with its title.
fn Sheet.rows(self) -> List<(Text, [Int?; 3])> {
  [
    ("Population", @figures[0]),
    ("Decline", @figures[1]),
    ("Enclosing range", @figures[2]),
    ("Occupied squares", @figures[3]),
    ("Locations", @figures[4]),
    ("Range used", @used(:range)),
    ("Squares used", @used(:squares)),
  ]
}

// Takes each step on the form and on a sheet, and compares the two.
fn expect_like_sheet(steps: [Step]) {
  rules = [
    "A CR population < 3",
    "B EN decline > 4 and squares < 2",
    "C VU range < 12",
    "D NT locations <= 5",
  ]
  var app = App.new(Assessment { criteria: rules.map(line => Criterion.parse(line)) })
  var session = ui.Session.new((80, 24)), sheet = Sheet {}, past = List<Sheet>()
  for step in steps {
    next = if step is :undo { past.pop() else sheet } else { sheet.after(step) }
    notice = app.status.notice
    session.send_keys(step.keys())
    at_once = render(edit session, edit app)
    if next.clash() is some(words) {
      told = app.prompt?.problem else words_on(at_once.text())
      expect words.all(word => told.contains(word)) and app.status.notice == notice
    } else {
      if step is not :undo and next != sheet { past.push(sheet) }
      sheet = next
    }

    // Escape closes the prompt of an entry that was refused.
    for keys in [escape, "f"] { session.send_keys(keys) }
    frame = render(edit session, edit app)
    shown = words_on(frame.text())
    expect not shown.contains("Refused") and notice_on(frame.text()) == app.status.notice
    for (title, figures) in sheet.rows() {
      cells = figures.map(figure => figure.map(amount => "{amount}") else "unknown")
      expect shown.contains("{title} {cells.join(" ")} ")
    }

    expect shown.contains("Seen {sheet.places.size} sighting")
    expect shown.contains(": range {sheet.seen(:range)} km², {sheet.seen(:squares)} square")
      == not sheet.places.is_empty()
    expect shown.contains(if sheet.is_complete { "[x] It lives only" } else { "[ ] It may also" })

    written = Report.of(app.findings)
    advice = written.unknowns.first() else "No unknown could change the category"
    expect shown.contains(
      "Best category {written.best_category} Plausible span {written.plausible_span} "
    )
    expect shown.contains("Matters most {advice} ╰")
  }

  expect_report_like_screen(app, sheet)
}

// The text report has the sheet's figures, and the words of the Report page.
fn expect_report_like_screen(take start: App, sheet: Sheet) {
  var app = start, session = ui.Session.new((200, 40))
  session.send_keys("rw")
  frame = render(edit session, edit app)
  text = text_report.write(app.assessment, app.findings)
  for (title, figures) in sheet.rows() {
    cells = figures.map(figure => figure.map(amount => "{amount}") else "unknown")
    expect text.contains("\n{title}: low {cells[0]}; best {cells[1]}; high {cells[2]} (")
  }

  expect text.contains("\nSurvey: complete\n") == sheet.is_complete
  expect text.contains("\nSightings: {sheet.places.size}\n")
  expect text.contains("seen: {sheet.seen(:range)} km²\nSquares seen: {sheet.seen(:squares)}\n")
    == not sheet.places.is_empty()

  shown = words_on(frame.text().replace("•", ""))
  result = text.lines()[1..3].join(" ").replace(":", "")
  lists = text.split_text("\n\n").list()[3..].join(" ")
  expect shown.contains("{words_on(lists)} ╭ Result") and shown.contains("╮ {result} ")
}

test "the form shows what was entered, and the result that would be saved" (steps: Steps) {
  expect_like_sheet(steps)
}

// Few lists of steps come near a contradiction by themselves, so these start beside one.
test "whatever would contradict the sightings is refused, and nothing else is" (
  range: [Digit?; 2],
  squares: [Index?; 2],
  is_complete: Bool,
  steps: Steps,
) {
  var start: List<Step> = [:paste_sightings(0, 1)]
  for at in 0..2 {
    start.extend([
      :type_figure(:range, 2 * at, range[at]),
      :type_figure(:squares, 2 * at, squares[at].map(n => n + 1)),
    ])
  }

  if is_complete { start.push(:switch_survey) }
  expect_like_sheet(start + steps.first_items(8))
}
