// Turning the pages, and any keys at all. The view's other tests are in screen_tests/, by subject.
import ./app { Export }
import ./assessment { Assessment }
import ./criteria { Criterion }
import ./facts { Estimate, Part }
import ./findings { Findings }
import ./helpers { clear_line, delete, down, escape, go_to, left, pasted, up, words_on }
import ./report { Report }
import ./sighting
import ./text_report
import ./screen_tests/session { Digit, Index, after_typing, entered, notice_on, render, screen }

test "Tab and Shift-Tab go round the pages" {
  expect after_typing(["\t"]).0.page is :sightings
  expect after_typing(["sa1, 2\r", each("\x1b[Z", "\t".repeat(Page.all.size - 1), "f")]).0.page
    is :form
}

test "u undoes one change at a time, and shows where it was made" {
  keys: List<Text> = [down, "40\r40\r", "sa1, 2\rd", "c"]
  (app, _) = after_typing(keys + ["u"])
  expect app.assessment.sightings.size == 1 and app.page is :sightings
  expect entered(keys + ["uuu"]).population == Estimate { low: 40 }
  expect screen(keys + ["uuuuu"]).contains("Data Deficient")
}

test "u stays on the Report page, and turns from any other to the page of the change" {
  keys: List<Text> = [
    "Frog\r200\r900\r1200\r",
    go_to(1, 1),
    "240\rsa1, 2\r\r{clear_line}3, 4\r",
    go_to(6, 0),
    " r",
  ]
  (later, page, notice) = each(
    ("u", Page.report, "Undo switched the survey's mark back to not complete"),
    ("uu", Page.report, "Undid the sighting 3, 4: back to 1, 2"),
    ("uucu", Page.sightings, "Undid adding the sighting 1, 2"),
  )

  (app, text) = after_typing(keys + [later])
  expect app.page == page and notice_on(text) == notice
}

test "entering the same figure again isn't a step to undo" {
  expect entered([down, "40\r", left, "\r\ru"]) == Assessment {}
}

const some_keys: List<Text> = [
  "\t",
  "\r",
  down,
  up,
  left,
  escape,
  clear_line,
  "a",
  "d",
  "u",
  "=",
  " ",
  "7\r",
  "90\r",
  "a1, 2\r",
  "a1.5,3\r",
  "aX EN squares < 2\r",
  pasted("5, 5\r6, 6"),
]

test "whatever is typed, on a screen of any size, the result is up to date" (
  choices: List<u8>,
  columns: u8,
  rows: u8,
) {
  var app = App.new(Assessment {}), session = ui.Session.new((columns, rows % 50))
  for choice in choices.first_items(40) {
    session.send_keys(some_keys[choice % some_keys.size])
    _ = render(edit session, edit app)
    expect app.findings == Frozen.of(Findings.of(app.assessment))
  }
}

test "undo goes back 100 changes, and no further" {
  var keys: List<Text> = [down]
  for number in 1..=101 { keys.push("{number}\r{left}") }
  expect entered(keys + ["u".repeat(99)]).population == Estimate { low: 2 }
  expect entered(keys + ["u".repeat(each(100, 101))]).population == Estimate { low: 1 }
}

type Step =
  | type_figure(fact: Fact, part: Index, amount: Digit?)
  | make_exact(fact: Fact)
  | switch_survey
  | add_sighting(east: Index)
  | paste_sightings(east: Index, other: Index)
  | edit_first_sighting(east: Index)
  | delete_first_sighting
  | undo

type Steps = List<Step> where it.size <= 20

// What the assessor has entered. The sightings are on the equator, a degree or more apart.
data Sheet {
  figures: [[Int?; 3]; 5] = [[none; 3]; 5],
  places: List<Index> = [],
  is_complete: Bool = false,
}

// The range is doubled, so that it falls on, between and beyond the 4, 8 and 12 km² that are seen.
fn scaled(fact: Fact, digit: Digit) -> Int {
  if fact is :range { 2 * digit } else { digit }
}

fn Step.keys(self) -> Text {
  match self {
    :type_figure(fact, part, amount) => go_to(1 + Int(fact), part)
      + if amount is some(n) { "{scaled(fact, n)}\r" } else { "d" }
    :make_exact(fact) => go_to(1 + Int(fact), 0) + "="
    :switch_survey => go_to(6, 0) + " "
    :add_sighting(east) => "sa0, {east}\r"
    :paste_sightings(east, other) => "s" + pasted("0, {east}\r0, {other}")
    :edit_first_sighting(east) => "s\x1b[H\r{clear_line}0, {east}\r"
    :delete_first_sighting => "s\x1b[Hd"
    :undo => "u"
  }
}

fn Sheet.after(self, step: Step) -> Sheet {
  var next = self
  match step {
    :type_figure(fact, part, amount) => {
      edit row = next.figures[Int(fact)]
      row[part] = amount.map(digit => scaled(fact, digit))
      if not row.filter_map(figure => figure).is_sorted() { return self }
    }
    :make_exact(fact) => {
      edit row = next.figures[Int(fact)]
      if row[1] is some(best) { row = [best; 3] }
    }
    :switch_survey => next.is_complete = not @is_complete
    :add_sighting(east) => next.places.push(east)
    :paste_sightings(east, other) => next.places.extend([east, other])
    :edit_first_sighting(east) => if not @places.is_empty() { next.places[0] = east }
    :delete_first_sighting => if not @places.is_empty() { _ = next.places.remove(0) }
    :undo => {}
  }

  next
}

fn Sheet.seen(self, fact: Fact) -> Int {
  Set.of(@places).size * if fact is :range { 4 } else { 1 }
}

// Returns the words that a refusal of this sheet has to have, or none if it has no contradiction.
fn Sheet.clash(self) -> List<Text>? {
  if @places.is_empty() { return none }
  for fact in [Fact.range, Fact.squares] {
    [low, _, high] = @figures[Int(fact)]
    seen = @seen(fact)
    given = if fact is :range { "range of {seen} km²" } else { "give {seen} square" }
    if high is some(most) and seen > most { return [given, "high figure of {most}."] }
    if @is_complete and low is some(least) and seen < least {
      return [given, "low figure of {least}."]
    }
  }

  none
}

fn Sheet.used(self, fact: Fact) -> [Int?; 3] {
  [low, best, high] = @figures[Int(fact)]
  seen = @seen(fact)
  if @places.is_empty() { return [low, best, high] }
  if @is_complete { return [seen; 3] }

  stand_in: Int? = if low is some(least) and seen < least { none } else { seen }
  [
    low.map(mine => max(mine, seen)) else seen,
    best.map(mine => max(mine, seen)) else stand_in,
    high,
  ]
}

// Returns each row of figures that the form should show, with its title.
fn Sheet.rows(self) -> List<(Text, [Int?; 3])> {
  [
    ("Population", @figures[0]),
    ("Decline", @figures[1]),
    ("Enclosing range", @figures[2]),
    ("Occupied squares", @figures[3]),
    ("Locations", @figures[4]),
    ("Range used", @used(:range)),
    ("Squares used", @used(:squares)),
  ]
}

// Takes each step on the form and on a sheet, and compares the two.
fn expect_like_sheet(steps: [Step]) {
  rules = [
    "A CR population < 3",
    "B EN decline > 4 and squares < 2",
    "C VU range < 12",
    "D NT locations <= 5",
  ]
  var app = App.new(Assessment { criteria: rules.map(line => Criterion.parse(line)) })
  var session = ui.Session.new((80, 24)), sheet = Sheet {}, past = List<Sheet>()
  for step in steps {
    next = if step is :undo { past.pop() else sheet } else { sheet.after(step) }
    notice = app.notice
    session.send_keys(step.keys())
    at_once = render(edit session, edit app)
    if next.clash() is some(words) {
      told = app.prompt?.problem else words_on(at_once.text())
      expect words.all(word => told.contains(word)) and app.notice == notice
    } else {
      if step is not :undo and next != sheet { past.push(sheet) }
      sheet = next
    }

    // Escape closes the prompt of an entry that was refused.
    for keys in [escape, "f"] { session.send_keys(keys) }
    frame = render(edit session, edit app)
    shown = words_on(frame.text())
    expect not shown.contains("Refused") and notice_on(frame.text()) == app.notice
    for (title, figures) in sheet.rows() {
      cells = figures.map(figure => figure.map(amount => "{amount}") else "unknown")
      expect shown.contains("{title} {cells.join(" ")} ")
    }

    expect shown.contains("Seen {sheet.places.size} sighting")
    expect shown.contains(": range {sheet.seen(:range)} km², {sheet.seen(:squares)} square")
      == not sheet.places.is_empty()
    expect shown.contains(if sheet.is_complete { "[x] It lives only" } else { "[ ] It may also" })

    written = Report.of(app.findings)
    advice = written.unknowns.first() else "No unknown could change the category"
    expect shown.contains(
      "Best category {written.best_category} Plausible span {written.plausible_span} "
    )
    expect shown.contains("Matters most {advice} ╰")
  }

  expect_report_like_screen(app, sheet)
}

// The text report has the sheet's figures, and the words of the Report page.
fn expect_report_like_screen(take start: App, sheet: Sheet) {
  var app = start, session = ui.Session.new((200, 40))
  session.send_keys("rw")
  frame = render(edit session, edit app)
  text = text_report.write(app.assessment, app.findings)
  for (title, figures) in sheet.rows() {
    cells = figures.map(figure => figure.map(amount => "{amount}") else "unknown")
    expect text.contains("\n{title}: low {cells[0]}; best {cells[1]}; high {cells[2]} (")
  }

  expect text.contains("\nSurvey: complete\n") == sheet.is_complete
  expect text.contains("\nSightings: {sheet.places.size}\n")
  expect text.contains("seen: {sheet.seen(:range)} km²\nSquares seen: {sheet.seen(:squares)}\n")
    == not sheet.places.is_empty()

  shown = words_on(frame.text().replace("•", ""))
  result = text.lines()[1..3].join(" ").replace(":", "")
  lists = text.split_text("\n\n").list()[3..].join(" ")
  expect shown.contains("{words_on(lists)} ╭ Result") and shown.contains("╮ {result} ")
}

test "the form shows what was entered, and the result that would be saved" (steps: Steps) {
  expect_like_sheet(steps)
}

// Few lists of steps come near a contradiction by themselves, so these start beside one.
test "whatever would contradict the sightings is refused, and nothing else is" (
  range: [Digit?; 2],
  squares: [Index?; 2],
  is_complete: Bool,
  steps: Steps,
) {
  var start: List<Step> = [:paste_sightings(0, 1)]
  for at in 0..2 {
    start.extend([
      :type_figure(:range, 2 * at, range[at]),
      :type_figure(:squares, 2 * at, squares[at].map(n => n + 1)),
    ])
  }

  if is_complete { start.push(:switch_survey) }
  expect_like_sheet(start + steps.first_items(8))
}

test "the u of a word typed on a figure says what it undid, until the next change" {
  keys: List<Text> = ["Frog\r200\r900\r1200\r10\r35\r"]
  expect after_typing(keys, App.blank()).1.contains("Endangered (EN) under C1")
  expect after_typing(keys + ["unknown"], App.blank()).0.prompt?.text == "nknown"

  later: List<Text> = ["unknown", escape, "r"]
  for count in 1..=3 {
    (_, text) = after_typing(keys + later[..count], App.blank())
    expect notice_on(text) == "Undid the decline's best figure, 35: back to unknown"
  }

  (_, text) = after_typing(keys + ["unknown", escape, "rf", left, "35\r"], App.blank())
  expect notice_on(text) is none and text.contains("Endangered (EN) under C1")
}

// Every way to change an assessment but undo. Each works from anywhere, and makes one change at
// most.
fn changing_keys() -> List<Text> {
  erase = "\r{clear_line}\r"
  var all: List<Text> = [go_to(0, 0) + "Toad\r", go_to(0, 0) + erase, go_to(6, 0) + " "]
  all.extend(["sd", "s{up}{delete}", "sa1, 2\r", "s\r5\r", "s{pasted("1, 2\r7, 8\r1, 2")}"])
  all.extend(["cd", "c{down}{delete}", "caX EN squares < 2\r", "c\r5\r"])
  for row in 1..=5 {
    all.push(go_to(row, 0) + "=")
    for column in 0..3 {
      for keys in ["d", erase, "45\r"] { all.push(go_to(row, column) + keys) }
    }
  }

  all
}

// Returns all that's entered, each as the words that would name it and give its value.
fn entries(held: Assessment) -> List<List<Text>> {
  var all = List<List<Text>>()
  if not held.species.is_empty() { all.push(["name", held.species]) }
  for fact in Fact.all {
    for part in Part.all {
      if held.estimate(fact).get(part) is some(amount) {
        all.push([fact.name, part.name, fact.format(amount)])
      }
    }
  }

  for seen in held.sightings { all.push(["sighting", seen.text()]) }
  for rule in held.criteria { all.push(["criterion", rule.text()]) }
  all
}

fn entries_lost(before: Assessment, after: Assessment) -> List<List<Text>> {
  var lost = entries(before)
  for entry in entries(after) {
    if lost.find(entry) is some(at) { _ = lost.remove(at) }
  }

  lost
}

// Checks that the notice tells of this change, or that there's none if nothing went.
fn expect_told(notice: Text?, keys: Str, before: Assessment, after: Assessment) {
  went = entries_lost(before, after)
  came = entries_lost(after, before)
  if keys != "u" and not keys.ends_with("=") and went.size <= came.size {
    expect notice is none
    return
  }

  expect notice is not none
  told = notice else return
  expect told.starts_with("Und") == (keys == "u")
  if went.size > 2 {
    expect told.contains(" {went.size} sightings")
  } else {
    expect went.all(entry => entry.all(word => told.contains(word)))
  }

  if keys == "u" and not came.is_empty() {
    expect told.contains("back") and came.all(entry => entry.all(word => told.contains(word)))
  }

  if before.is_survey_complete != after.is_survey_complete {
    expect told.contains("survey") and told.contains("not complete") == before.is_survey_complete
  }
}

// Each is a place in `changing_keys`, and how many times u is pressed after it.
type Changes = List<(u8, Index)> where it.size <= 8

test "no key deletes, blanks or undoes anything without the screen saying what it was" (
  changes: Changes,
) {
  var app = App.new(Assessment {
    species: "Frog",
    population: Estimate { low: 20, best: 90, high: 1200 },
    decline: Estimate { low: 10_50, best: 35_00, high: 60_00 },
    range: Estimate { low: 4, best: 70, high: 600_000_000 },
    squares: Estimate { low: 1, best: 46, high: 75 },
    locations: Estimate { low: 4, best: 50, high: 80 },
    sightings: sighting.parse_lines("1, 2\n3, 4\n1, 2"),
    criteria: criteria.standard()[..3],
  })

  var session = ui.Session.new((80, 24)), notice: Text? = none
  choices = changing_keys()
  for (choice, undo_count) in changes {
    for keys in [choices[choice % choices.size]] + List.filled(undo_count, "u") {
      before = app.assessment
      for group in [keys, escape] { session.send_keys(group) }
      frame = render(edit session, edit app)
      if app.assessment == before {
        expect notice_on(frame.text()) == notice
      } else {
        notice = notice_on(frame.text())
        expect_told(notice, keys, before, app.assessment)
      }
    }
  }
}

test "a criterion or a sighting that's deleted is named, and so is its coming back" {
  expect notice_on(screen(["cd"])) == "Deleted the criterion A2 CR decline >= 80"
  expect notice_on(screen(["cdu"])) == "Undo brought back the criterion A2 CR decline >= 80"

  keys: List<Text> = ["s", pasted("1, 2\r-18.93, 48.41\r3, 4")]
  expect notice_on(screen(keys + [up, "d"])) == "Deleted the sighting -18.93, 48.41"
  expect notice_on(screen(keys + ["u"])) == "Undid adding 3 sightings"
}

test "blanking a figure and = give the figures that went" {
  keys: List<Text> = [down, "200\r900\r1200\r", go_to(1, 2)]
  expect notice_on(screen(keys + [each("d", "dd")]))
    == "Blanked the population's high figure, 1,200"
  expect entered(keys + ["dd="]).population == Estimate { low: 900, best: 900, high: 900 }
  expect notice_on(screen(keys + [each("dd=", "dd==")]))
    == "Made the population exactly 900: low was 200, high was unknown"
  expect notice_on(screen(keys + ["dd=u"]))
    == "Undid the population's low and high, 900: back to 200 and unknown"
}

test "a long notice is cut, and changes no other line of any page or prompt" {
  var app = after_typing(["{"Frog".repeat(30)}\r", up, "u"]).0, plain = App.new(Assessment {})
  app.saving = :failed("the disk is full")
  plain.saving = app.saving

  // The last two are the tallest prompts.
  keys = each("f", "s", "c", "r", "\r", "c\r x\r", "s{pasted("x\r".repeat(9))}")
  lines = after_typing([keys], app).1.lines().map(line => "{line}")
  usual = after_typing([keys], plain).1.lines().map(line => "{line}")
  expect lines[1].starts_with(" Undid the name FrogFrog") and lines[1].ends_with("…")
  expect lines[2] == "Not saved: the disk is full"
  expect lines[0] == usual[0] and lines[2..] == usual[2..]
}

test "news of the text report takes the notice's place until the next key or paste" {
  (news, line) = each(
    (Export.written("frog.txt"), " The report was written to frog.txt"),
    (Export.failed("the disk is full"), " The report wasn't written: the disk is full."),
  )

  var app = after_typing(["cdr"]).0
  before = after_typing([], app).1
  app.export = news
  expect after_typing([], app).1.lines().map(row => "{row.trim_end()}")
    == before.lines().map(row => if notice_on(row) is none { "{row.trim_end()}" } else { "{line}" })
  expect after_typing([each(up, down, left, "x", "r", escape, pasted("x"))], app).1 == before
}
