// The state of the interface, and what the assessor can do to it. It draws nothing and reads no
// keys.
import ./assessment { Assessment }
import ./criteria { Criterion }
import ./facts { Estimate, Fact, Part, Refusal }
import ./findings { Findings }
import ./notice
import ./prompt { Field, Prompt }
import ./sighting { BadLine, Sighting }
import ./status_line { Reply, StatusLine }

pub table Page | title: Str  | key: Char {
  form         | "Figures"   | 'f'
  sightings    | "Sightings" | 's'
  criteria     | "Criteria"  | 'c'
  report       | "Report"    | 'r'
}

// Each version has its own list of sightings, so keeping them all could fill the memory.
const max_undo_steps = 100

// The assessment as it was before a change, and the page on which that change was made.
data Version { assessment: Frozen<Assessment>, page: Page }

// How the file stands against the form. It's `no_file` until a new assessment is first changed.
pub type Saving = no_file | saved | pending | failed(Text)

pub type App {
  // The state is copied at each key, and these may hold many sightings, so they're shared.
  pub readonly assessment: Frozen<Assessment>,
  pub readonly findings: Frozen<Findings>,
  past: Deque<Version> = Deque(),
  pub readonly status: StatusLine = StatusLine {},
  // This is true from the press of w until the window has tried to write the report.
  pub readonly wants_text_report: Bool = false,
  pub saving: Saving = :no_file,
  pub page: Page = :form,
  pub prompt: Prompt? = none,
  // The cursor on the form.
  pub row: FormRow = :species,
  pub part: Part = :low,
  pub selected_sighting: Size = 0,
  pub selected_criterion: Size = 0,
}
  // The result that's shown and saved is never out of date.
  claim Findings.of(@assessment) returns found and identical(@findings.value, found)
  claim not findings.has_contradiction(@assessment)

pub table FormRow | fact: Fact? {
  species         | none
  population      | :population
  decline         | :decline
  range           | :range
  squares         | :squares
  locations       | :locations
  survey          | none
}

pub fn App.new(assessment: Assessment) -> App {
  App { assessment: Frozen.of(assessment), findings: Frozen.of(Findings.of(assessment)) }
}

// A new assessment begins in the name's prompt, where no letter is a command.
pub fn App.blank() -> App {
  var app = App.new(Assessment {}) catch _ { panic("a blank form has no contradiction") }
  app.open(:species)
  app
}

// Every change to the assessment goes through here, and one that would be a contradiction is
// refused.
fn App.change(edit self, take changed: Assessment) {
  claim fails == findings.has_contradiction(old changed)
  claim if succeeds { @assessment.value == old changed } else { identical(self, old self) }
  claim @assessment == old @assessment or @past.items().last()?.assessment == old @assessment
  claim @assessment == old @assessment or @has_unsaved_changes()
  claim if @assessment == old @assessment {
    @status.notice == old @status.notice
  } else {
    (@status.notice is not none) == notice.is_loss(old @assessment, @assessment)
  }

  current = Frozen.of(changed)
  if current == @assessment { return }

  // This is the step that can be refused, so it comes first.
  before = @assessment
  @make_current(current)

  @past.push_back(Version { assessment: before, page: @page })
  if @past.size > max_undo_steps { _ = @past.pop_front() }
  @status.notice = notice.of_loss(before, @assessment)
}

// Makes a change that has no prompt in which to say why it was refused. Returns whether it was
// made.
fn App.attempt(edit self, take changed: Assessment) -> Bool {
  @change(changed) catch refusal {
    @status.reply = :refused(refusal.message)
    return false
  }

  true
}

// The change was made, unless it was a contradiction. Then nothing changed but the reply.
spec fn App.is_outcome(self, before: App, wanted: Assessment) -> Bool {
  if findings.has_contradiction(wanted) {
    @status.reply is some(:refused(_)) and identical(self, App {
      ..before,
      status: StatusLine { ..before.status, reply: @status.reply },
    })
  } else {
    @assessment.value == wanted
  }
}

fn App.make_current(edit self, take current: Frozen<Assessment>) {
  @findings = Frozen.of(Findings.of(current))
  @assessment = current

  // A failure stays on the screen until a save succeeds.
  if @saving is not :failed(_) { @saving = :pending }
}

pub fn App.has_unsaved_changes(self) -> Bool { @saving is :pending | :failed(_) }

pub fn App.can_undo(self) -> Bool { not @past.is_empty() }

// Goes back to the page where the change was made, so that the assessor sees what was undone. The
// Report page stays, so that w can follow.
pub fn App.undo(edit self) {
  claim @assessment == ((old @past).items().last()?.assessment else old @assessment)
  claim @assessment == old @assessment or @has_unsaved_changes()
  claim if (old @past).is_empty() {
    @status.notice == old @status.notice
  } else {
    @status.notice is not none
  }

  version = @past.pop_back() else return
  if @page is not :report { @page = version.page }
  @status.notice = notice.of_undo(@assessment, version.assessment)
  @make_current(version.assessment) catch _ { panic("it was accepted before") }
}

// Returns what a field holds, as it would be typed.
pub fn App.text_of(self, field: Field) -> Text {
  match field {
    :species => @assessment.species
    :figure(fact, part) => fact.format_part(@assessment.estimate(fact).get(part))
    :new_sightings => ""
    :sighting(at) => @assessment.sightings[at].text()
    :new_criterion => ""
    :criterion(at) => @assessment.criteria[at].text()
  }
}

pub fn App.open(edit self, field: Field) { @prompt = Prompt.new(field, @text_of(field)) }

// Enters the prompt's text. If that's refused, the prompt stays open and says why.
pub fn App.submit(edit self) {
  claim if old @prompt is some(typed) and @prompt is none {
    is_entered(old @assessment, typed.field, typed.text(), @assessment)
  } else {
    @assessment == old @assessment
  }

  claim if @assessment == old @assessment { @status.notice == old @status.notice }

  // A refusal leaves the text to be corrected, and adds no step to undo.
  claim if old @prompt is some(typed) and @prompt is some(kept) {
    kept.field == typed.field
      and kept.text() == typed.text()
      and identical(self, App { ..old self, prompt: @prompt })
  }

  var submitted = @prompt else return
  @enter(submitted.field, submitted.text()) catch e {
    match e {
      Refusal(refusal) => submitted.problem = refusal.message
      BadLine(bad) => submitted.point_to(bad)
    }

    @prompt = submitted
    return
  }

  @prompt = none
  @move_past(submitted.field)
}

// The name and the figures are typed in the form's order, and the cursor stays on the last one.
fn App.move_past(edit self, field: Field) {
  match field {
    :species | :figure(_, :high) => {
      next = FormRow.all[Int(@row) + 1]
      if next.fact is not none { (@row, @part) = (next, :low) }
    }
    :figure(_, _) => @move_across(1)
    :new_sightings | :sighting(_) | :new_criterion | :criterion(_) => {}
  }
}

fn App.enter(edit self, field: Field, text: Str) {
  claim if fails { identical(self, old self) }
  claim if @assessment == old @assessment { @status.notice == old @status.notice }
  claim if succeeds { is_entered(old @assessment, field, text, @assessment) }

  match field {
    :species => @change(Assessment { ..@assessment, species: text.trim() })
    :figure(fact, part) => {
      estimate = @assessment.estimate(fact).with_part(part, fact.parse_part(text))
      @change(@assessment.with_estimate(fact, estimate))
    }
    :new_sightings => {
      sightings = @assessment.sightings + sighting.parse_lines(text)
      @change(Assessment { ..@assessment, sightings })
      @selected_sighting = max(@assessment.sightings.size - 1, 0)
    }
    :sighting(at) => {
      var sightings = @assessment.sightings
      sightings[at] = Sighting.parse(text)
      @change(Assessment { ..@assessment, sightings })
    }
    :new_criterion => {
      rules = @assessment.criteria + [Criterion.parse(text)]
      @selected_criterion = rules.size - 1
      @change(Assessment { ..@assessment, criteria: rules })
    }
    :criterion(at) => {
      var rules = @assessment.criteria
      rules[at] = Criterion.parse(text)
      @change(Assessment { ..@assessment, criteria: rules })
    }
  }
}

// The text went into this field, and nothing else changed.
spec fn is_entered(before: Assessment, field: Field, text: Str, after: Assessment) -> Bool {
  match field {
    :species => after == Assessment { ..before, species: after.species }
    :figure(:population, part) => after == Assessment { ..before, population: after.population }
      and Fact.population.parse_part(text) returns amount
      and after.population.replaces(before.population, part, amount)
    :figure(:decline, part) => after == Assessment { ..before, decline: after.decline }
      and Fact.decline.parse_part(text) returns amount
      and after.decline.replaces(before.decline, part, amount)
    :figure(:range, part) => after == Assessment { ..before, range: after.range }
      and Fact.range.parse_part(text) returns amount
      and after.range.replaces(before.range, part, amount)
    :figure(:squares, part) => after == Assessment { ..before, squares: after.squares }
      and Fact.squares.parse_part(text) returns amount
      and after.squares.replaces(before.squares, part, amount)
    :figure(:locations, part) => after == Assessment { ..before, locations: after.locations }
      and Fact.locations.parse_part(text) returns amount
      and after.locations.replaces(before.locations, part, amount)
    :new_sightings => after == Assessment { ..before, sightings: after.sightings }
      and sighting.parse_lines(text) returns added
      and after.sightings == before.sightings + added
    :sighting(at) => after == Assessment { ..before, sightings: after.sightings }
      and Sighting.parse(text) returns seen
      and at < before.sightings.size
      and after.sightings == before.sightings.with_item_at(at, seen)
    :new_criterion => after == Assessment { ..before, criteria: after.criteria }
      and Criterion.parse(text) returns rule
      and after.criteria == before.criteria + [rule]
    :criterion(at) => after == Assessment { ..before, criteria: after.criteria }
      and Criterion.parse(text) returns rule
      and at < before.criteria.size
      and after.criteria == before.criteria.with_item_at(at, rule)
  }
}

// If a line is refused, the text is left in a prompt to be corrected. A terminal pastes line breaks
// as CR, so they're made LF here, as that prompt does with what's pasted into it.
pub fn App.paste_sightings(edit self, text: Str) {
  @prompt = Prompt.new(:new_sightings, text.replace("\r\n", "\n").replace("\r", "\n"))
  @submit()
}

pub fn App.remove_sighting(edit self, at: Size) {
  claim @is_outcome(old self, Assessment {
    ..old @assessment,
    sightings: (old @assessment.sightings).without(at),
  })

  var sightings = @assessment.sightings
  _ = sightings.remove(at)
  _ = @attempt(Assessment { ..@assessment, sightings })
}

pub fn App.remove_criterion(edit self, at: Size) {
  claim @assessment.criteria == (old @assessment.criteria).without(at)
  claim @assessment.value == Assessment { ..old @assessment, criteria: @assessment.criteria }

  var rules = @assessment.criteria
  _ = rules.remove(at)
  _ = @attempt(Assessment { ..@assessment, criteria: rules })
}

pub fn App.toggle_survey_complete(edit self) {
  claim @is_outcome(old self, Assessment {
    ..old @assessment,
    is_survey_complete: not old @assessment.is_survey_complete,
  })

  _ = @attempt(Assessment { ..@assessment, is_survey_complete: not @assessment.is_survey_complete })
}

pub fn App.clear_figure(edit self, fact: Fact, part: Part) {
  claim is_entered(old @assessment, :figure(fact, part), "", @assessment)

  @enter(:figure(fact, part), "") catch _ { panic("a blank is never refused") }
}

// Sets the low and the high figure to the best one, for a fact that's known exactly.
pub fn App.make_exact(edit self, fact: Fact) {
  claim @assessment.estimate(fact).narrows((old @assessment).estimate(fact))
  claim if (old @assessment).estimate(fact).best is some(best) {
    @is_outcome(old self, (old @assessment).with_estimate(fact, Estimate {
      low: best,
      best,
      high: best,
    }))
  } else {
    @assessment == old @assessment
  }

  claim if @assessment == old @assessment {
    @status.notice == old @status.notice
  } else {
    @status.notice is not none
  }

  before = @assessment.estimate(fact)
  best = before.best else return
  exact = Estimate { low: best, best, high: best }
  if before == exact { return }

  if @attempt(@assessment.with_estimate(fact, exact)) {
    @status.notice = notice.of_making_exact(fact, before)
  }
}

pub fn App.ask_for_text_report(edit self) { @wants_text_report = true }

pub fn App.finish_text_report(edit self, take reply: Reply) {
  @wants_text_report = false
  @status.reply = reply
}

pub fn App.dismiss_reply(edit self) { @status.reply = none }

pub fn App.turn_page(edit self, pages: Int) {
  @page = Page.all[(Int(@page) + pages).floor_mod(Page.all.size)]
}

// The cursor stops at the edges of the form.
pub fn App.move_down(edit self, rows: Int) { @row = FormRow.all.get(Int(@row) + rows) else @row }

pub fn App.move_across(edit self, parts: Int) {
  @part = Part.all.get(Int(@part) + parts) else @part
}
