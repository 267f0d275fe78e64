// The state of the interface, and what the assessor can do to it. It knows nothing of the screen.
import ./assessment { Assessment, Typed }
import ./facts { Estimate, Part }
import ./findings { Findings }

// Something that a line of text can be entered into.
pub type Field = species | figure(Typed, Part)

// A field that's being edited. `problem` says why the text was last refused.
pub data Prompt { field: Field, text: Text, problem: Text = "" }

pub type App {
  pub readonly assessment: Assessment,
  pub readonly findings: Findings,
  pub prompt: Prompt? = none,
  // The cursor on the form.
  pub row: FormRow = :species,
  pub part: Part = :low,
}

pub type FormRow = species | population | decline

pub fn App.new(assessment: Assessment) -> App {
  App { assessment, findings: Findings.of(assessment) }
}

// Every change to the assessment goes through here.
fn App.change(edit self, changed: Assessment) {
  @findings = Findings.of(changed)
  @assessment = changed
}

// Returns what a field holds, as it would be typed.
pub fn App.text_of(self, field: Field) -> Text {
  match field {
    :species => @assessment.species
    :figure(typed, part) => {
      amount = @assessment.estimate(typed).get(part) else return ""
      typed.fact.format(amount)
    }
  }
}

pub fn App.open(edit self, field: Field) { @prompt = Prompt { field, text: @text_of(field) } }

// Enters the prompt's text. If that's refused, the prompt stays open and says why.
pub fn App.submit(edit self) {
  prompt = @prompt else return
  @enter(prompt.field, prompt.text) catch refusal {
    @prompt = Prompt { ..prompt, problem: refusal.message }
    return
  }

  @prompt = none
  if prompt.field is :figure(_, _) { @move_across(1) }
}

fn App.enter(edit self, field: Field, text: Str) {
  match field {
    :species => @change(Assessment { ..@assessment, species: text.trim() })
    :figure(typed, part) => {
      estimate = @assessment.estimate(typed).with_part(part, typed.fact.parse_part(text))
      @change(@assessment.with_estimate(typed, estimate))
    }
  }
}

pub fn App.clear_figure(edit self, typed: Typed, part: Part) {
  @enter(:figure(typed, part), "") catch _ { panic("a blank is never out of order") }
}

// Sets the low and the high figure to the best one, for a fact that's known exactly.
pub fn App.make_exact(edit self, typed: Typed) {
  best = @assessment.estimate(typed).best else return
  @change(@assessment.with_estimate(typed, Estimate { low: best, best, high: best }))
}

// The cursor stops at the edges of the form.
pub fn App.move_down(edit self, rows: Int) { @row = FormRow.all.get(Int(@row) + rows) else @row }

pub fn App.move_across(edit self, parts: Int) {
  @part = Part.all.get(Int(@part) + parts) else @part
}
