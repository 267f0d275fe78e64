// The state of the interface, and what the assessor can do to it. It knows nothing of the screen.
import ./assessment { Assessment, Typed }
import ./criteria { Criterion }
import ./facts { Estimate, Part }
import ./findings { Findings }
import ./sighting { Sighting }

// Something that a line of text can be entered into.
pub type Field =
  | species
  | figure(Typed, Part)
  | new_sightings
  | sighting(Size)
  | new_criterion
  | criterion(Size)

pub table Page | title: Str  | key: Char {
  form         | "Figures"   | 'f'
  sightings    | "Sightings" | 's'
  criteria     | "Criteria"  | 'c'
  report       | "Report"    | 'r'
}

// A field that's being edited. `problem` says why the text was last refused.
pub data Prompt { field: Field, text: Text, problem: Text = "" }

// Each version has its own list of sightings, so keeping them all could fill the memory.
const max_undo_steps = 100

// The assessment as it was before a change, and the page on which that change was made.
data Version { assessment: Frozen<Assessment>, page: Page }

// How the file stands against the form. It's `no_file` until a new assessment is first changed.
pub type Saving = no_file | saved | pending | failed(Text)

pub type App {
  // The state is copied at each key, and these may hold many sightings, so they're shared.
  pub readonly assessment: Frozen<Assessment>,
  pub readonly findings: Frozen<Findings>,
  past: Deque<Version> = Deque(),
  pub saving: Saving = :no_file,
  pub page: Page = :form,
  pub prompt: Prompt? = none,
  // The cursor on the form.
  pub row: FormRow = :species,
  pub part: Part = :low,
  pub selected_sighting: Size = 0,
  pub selected_criterion: Size = 0,
}

pub type FormRow = species | population | decline | survey

pub fn App.new(assessment: Assessment) -> App {
  App { assessment: Frozen.of(assessment), findings: Frozen.of(Findings.of(assessment)) }
}

// Every change to the assessment goes through here.
fn App.change(edit self, take changed: Assessment) {
  current = Frozen.of(changed)
  if current == @assessment { return }

  @past.push_back(Version { assessment: @assessment, page: @page })
  if @past.size > max_undo_steps { _ = @past.pop_front() }
  @make_current(current)
}

fn App.make_current(edit self, take current: Frozen<Assessment>) {
  @findings = Frozen.of(Findings.of(current))
  @assessment = current

  // A failure stays on the screen until a save succeeds.
  if @saving is not :failed(_) { @saving = :pending }
}

pub fn App.has_unsaved_changes(self) -> Bool { @saving is :pending | :failed(_) }

pub fn App.can_undo(self) -> Bool { not @past.is_empty() }

// Goes back to the page where the change was made, so that the assessor sees what was undone.
pub fn App.undo(edit self) {
  version = @past.pop_back() else return
  @page = version.page
  @make_current(version.assessment)
}

// Returns what a field holds, as it would be typed.
pub fn App.text_of(self, field: Field) -> Text {
  match field {
    :species => @assessment.species
    :figure(typed, part) => typed.fact.format_part(@assessment.estimate(typed).get(part))
    :new_sightings => ""
    :sighting(at) => @assessment.sightings[at].text()
    :new_criterion => ""
    :criterion(at) => @assessment.criteria[at].text()
  }
}

pub fn App.open(edit self, field: Field) { @prompt = Prompt { field, text: @text_of(field) } }

// Enters the prompt's text. If that's refused, the prompt stays open and says why.
pub fn App.submit(edit self) {
  prompt = @prompt else return
  @enter(prompt.field, prompt.text) catch refusal {
    @prompt = Prompt { ..prompt, problem: refusal.message }
    return
  }

  @prompt = none
  if prompt.field is :figure(_, _) { @move_across(1) }
}

fn App.enter(edit self, field: Field, text: Str) {
  match field {
    :species => @change(Assessment { ..@assessment, species: text.trim() })
    :figure(typed, part) => {
      estimate = @assessment.estimate(typed).with_part(part, typed.fact.parse_part(text))
      @change(@assessment.with_estimate(typed, estimate))
    }
    :new_sightings => {
      sightings = @assessment.sightings + sighting.parse_lines(text)
      @selected_sighting = max(sightings.size - 1, 0)
      @change(Assessment { ..@assessment, sightings })
    }
    :sighting(at) => {
      var sightings = @assessment.sightings
      sightings[at] = Sighting.parse(text)
      @change(Assessment { ..@assessment, sightings })
    }
    :new_criterion => {
      rules = @assessment.criteria + [Criterion.parse(text)]
      @selected_criterion = rules.size - 1
      @change(Assessment { ..@assessment, criteria: rules })
    }
    :criterion(at) => {
      var rules = @assessment.criteria
      rules[at] = Criterion.parse(text)
      @change(Assessment { ..@assessment, criteria: rules })
    }
  }
}

// If a line is refused, the text is left in a prompt to be corrected.
pub fn App.paste_sightings(edit self, text: Str) {
  @prompt = Prompt { field: :new_sightings, text: text.replace("\r\n", "\n").replace("\r", "\n") }
  @submit()
}

pub fn App.remove_sighting(edit self, at: Size) {
  var sightings = @assessment.sightings
  _ = sightings.remove(at)
  @change(Assessment { ..@assessment, sightings })
}

pub fn App.remove_criterion(edit self, at: Size) {
  var rules = @assessment.criteria
  _ = rules.remove(at)
  @change(Assessment { ..@assessment, criteria: rules })
}

pub fn App.toggle_survey_complete(edit self) {
  @change(Assessment { ..@assessment, is_survey_complete: not @assessment.is_survey_complete })
}

pub fn App.clear_figure(edit self, typed: Typed, part: Part) {
  @enter(:figure(typed, part), "") catch _ { panic("a blank is never out of order") }
}

// Sets the low and the high figure to the best one, for a fact that's known exactly.
pub fn App.make_exact(edit self, typed: Typed) {
  best = @assessment.estimate(typed).best else return
  @change(@assessment.with_estimate(typed, Estimate { low: best, best, high: best }))
}

pub fn App.turn_page(edit self, pages: Int) {
  @page = Page.all[(Int(@page) + pages).floor_mod(Page.all.size)]
}

// The cursor stops at the edges of the form.
pub fn App.move_down(edit self, rows: Int) { @row = FormRow.all.get(Int(@row) + rows) else @row }

pub fn App.move_across(edit self, parts: Int) {
  @part = Part.all.get(Int(@part) + parts) else @part
}
