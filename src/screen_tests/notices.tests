// The line under the page titles, which says what a key took away.
import extra/term_ui as ui
import /src/app { App }
import /src/assessment { Assessment }
import /src/criteria
import /src/facts { Estimate, Fact, Part }
import /src/helpers { clear_line, delete, down, escape, go_to, left, pasted, up }
import /src/sighting
import /src/status_line { Reply }
import ./session { Index, after_typing, entered, notice_on, render, screen }

test "a criterion or a sighting that's deleted is named, and so is its coming back" {
  expect notice_on(screen(["cd"])) == "Deleted the criterion A2 CR decline >= 80"
  expect notice_on(screen(["cdu"])) == "Undo brought back the criterion A2 CR decline >= 80"

  keys: List<Text> = ["s", pasted("1, 2\r-18.93, 48.41\r3, 4")]
  expect notice_on(screen(keys + [up, "d"])) == "Deleted the sighting -18.93, 48.41"
  expect notice_on(screen(keys + ["u"])) == "Undid adding 3 sightings"
}

test "blanking a figure and = give the figures that went" {
  keys: List<Text> = [down, "200\r900\r1200\r", go_to(1, 2)]
  expect notice_on(screen(keys + [each("d", "dd")]))
    == "Blanked the population's high figure, 1,200"
  expect entered(keys + ["dd="]).population == Estimate { low: 900, best: 900, high: 900 }
  expect notice_on(screen(keys + [each("dd=", "dd==")]))
    == "Made the population exactly 900: low was 200, high was unknown"
  expect notice_on(screen(keys + ["dd=u"]))
    == "Undid the population's low and high, 900: back to 200 and unknown"
}

test "the u of a word typed on a figure says what it undid, until the next change" {
  keys: List<Text> = ["Frog\r200\r900\r1200\r10\r35\r"]
  expect after_typing(keys, App.blank()).1.contains("Endangered (EN) under C1")
  expect after_typing(keys + ["unknown"], App.blank()).0.prompt?.text() == "nknown"

  later: List<Text> = ["unknown", escape, "r"]
  for count in 1..=3 {
    (_, text) = after_typing(keys + later[..count], App.blank())
    expect notice_on(text) == "Undid the decline's best figure, 35: back to unknown"
  }

  (_, text) = after_typing(keys + ["unknown", escape, "rf", left, "35\r"], App.blank())
  expect notice_on(text) is none and text.contains("Endangered (EN) under C1")
}

test "a long notice is cut, and changes no other line of any page or prompt" {
  var app = after_typing(["{"Frog".repeat(30)}\r", up, "u"]).0, plain = App.new(Assessment {})
  app.saving = :failed("the disk is full")
  plain.saving = app.saving

  // The last two are the tallest prompts.
  keys = each("f", "s", "c", "r", "\r", "c\r x\r", "s{pasted("x\r".repeat(9))}")
  lines = after_typing([keys], app).1.lines().map(line => "{line}")
  usual = after_typing([keys], plain).1.lines().map(line => "{line}")
  expect lines[1].starts_with(" Undid the name FrogFrog") and lines[1].ends_with("…")
  expect lines[2] == "Not saved: the disk is full"
  expect lines[0] == usual[0] and lines[2..] == usual[2..]
}

test "news of the text report takes the notice's place until the next key or paste" {
  (news, line) = each(
    (Reply.report_written("frog.txt"), " The report was written to frog.txt"),
    (Reply.report_failed("the disk is full"), " The report wasn't written: the disk is full."),
  )

  var app = after_typing(["cdr"]).0
  before = after_typing([], app).1
  app.finish_text_report(news)
  expect after_typing([], app).1.lines().map(row => "{row.trim_end()}")
    == before.lines().map(row => if notice_on(row) is none { "{row.trim_end()}" } else { "{line}" })
  expect after_typing([each(up, down, left, "x", "r", escape, pasted("x"))], app).1 == before
}

// Every way to change an assessment but undo. Each works from anywhere, and makes one change at
// most.
fn changing_keys() -> List<Text> {
  erase = "\r{clear_line}\r"
  var all: List<Text> = [go_to(0, 0) + "Toad\r", go_to(0, 0) + erase, go_to(6, 0) + " "]
  all.extend(["sd", "s{up}{delete}", "sa1, 2\r", "s\r5\r", "s{pasted("1, 2\r7, 8\r1, 2")}"])
  all.extend(["cd", "c{down}{delete}", "caX EN squares < 2\r", "c\r5\r"])
  for row in 1..=5 {
    all.push(go_to(row, 0) + "=")
    for column in 0..3 {
      for keys in ["d", erase, "45\r"] { all.push(go_to(row, column) + keys) }
    }
  }

  all
}

// Returns all that's entered, each as the words that would name it and give its value.
fn entries(held: Assessment) -> List<List<Text>> {
  var all = List<List<Text>>()
  if not held.species.is_empty() { all.push(["name", held.species]) }
  for fact in Fact.all {
    for part in Part.all {
      if held.estimate(fact).get(part) is some(amount) {
        all.push([fact.name, part.name, fact.format(amount)])
      }
    }
  }

  for seen in held.sightings { all.push(["sighting", seen.text()]) }
  for rule in held.criteria { all.push(["criterion", rule.text()]) }
  all
}

fn entries_lost(before: Assessment, after: Assessment) -> List<List<Text>> {
  var lost = entries(before)
  for entry in entries(after) {
    if lost.find(entry) is some(at) { _ = lost.remove(at) }
  }

  lost
}

// Checks that the notice tells of this change, or that there's none if nothing went.
fn expect_told(notice: Text?, keys: Str, before: Assessment, after: Assessment) {
  went = entries_lost(before, after)
  came = entries_lost(after, before)
  if keys != "u" and not keys.ends_with("=") and went.size <= came.size {
    expect notice is none
    return
  }

  expect notice is not none
  told = notice else return
  expect told.starts_with("Und") == (keys == "u")
  if went.size > 2 {
    expect told.contains(" {went.size} sightings")
  } else {
    expect went.all(entry => entry.all(word => told.contains(word)))
  }

  if keys == "u" and not came.is_empty() {
    expect told.contains("back") and came.all(entry => entry.all(word => told.contains(word)))
  }

  if before.is_survey_complete != after.is_survey_complete {
    expect told.contains("survey") and told.contains("not complete") == before.is_survey_complete
  }
}

// Each is a place in `changing_keys`, and how many times u is pressed after it.
type Changes = List<(u8, Index)> where it.size <= 8

test "no key deletes, blanks or undoes anything without the screen saying what it was" (
  changes: Changes,
) {
  var app = App.new(Assessment {
    species: "Frog",
    population: Estimate { low: 20, best: 90, high: 1200 },
    decline: Estimate { low: 10_50, best: 35_00, high: 60_00 },
    range: Estimate { low: 4, best: 70, high: 600_000_000 },
    squares: Estimate { low: 1, best: 46, high: 75 },
    locations: Estimate { low: 4, best: 50, high: 80 },
    sightings: sighting.parse_lines("1, 2\n3, 4\n1, 2"),
    criteria: criteria.standard()[..3],
  })

  var session = ui.Session.new((80, 24)), notice: Text? = none
  choices = changing_keys()
  for (choice, undo_count) in changes {
    for keys in [choices[choice % choices.size]] + List.filled(undo_count, "u") {
      before = app.assessment
      for group in [keys, escape] { session.send_keys(group) }
      frame = render(edit session, edit app)
      if app.assessment == before {
        expect notice_on(frame.text()) == notice
      } else {
        notice = notice_on(frame.text())
        expect_told(notice, keys, before, app.assessment)
      }
    }
  }
}
