// The form: the species, and a low, best and high figure for each fact. Below those are what the
// sightings show, and the figures that follow from both.
import extra/term_ui as ui
import extra/tui { Style }
import ./app { App }
import ./facts { Estimate, Fact, Part }
import ./prompt { Field, Prompt }

const title_width = 17
const figure_width = 13

// At 80 by 24 this leaves two rows spare, for a long refusal and a save that failed.
pub fn show(edit app: App) {
  text_row("Species", app.assessment.species, is_selected: app.row is :species)
  ui.label("")
  heading_row()
  for fact in Fact.all {
    selected: Part? = if app.row.fact == fact { app.part } else { none }
    estimate_row(fact.title, fact, app.assessment.estimate(fact), selected)
  }

  completeness = if app.assessment.is_survey_complete {
    "[x] It lives only where it was seen"
  } else {
    "[ ] It may also live where it wasn't seen"
  }

  text_row("Survey complete", completeness, is_selected: app.row is :survey)
  ui.label("")
  text_row("Seen", seen_text(app), is_selected: false)
  estimate_row("Range used", :range, app.findings.used.range, none)
  estimate_row("Squares used", :squares, app.findings.used.squares, none)
  handle_keys(edit app)
}

fn seen_text(app: App) -> Text {
  sightings = app.assessment.sightings.size.with_noun("sighting", "sightings")
  (some(range), some(squares)) =
    (app.findings.seen.range, app.findings.seen.squares) else return sightings
  "{sightings}: range {Fact.range.with_unit(range)}, {squares.with_noun("square", "squares")}"
}

fn text_row(title: Str, text: Str, is_selected: Bool) {
  ui.row(gap: 1, () => {
    ui.label(title, width: :fixed(title_width))
    shown = if text.is_empty() { "unknown" } else { text }
    ui.label(shown, style: Style { reverse: is_selected, dim: text.is_empty() })
  })
}

fn heading_row() {
  ui.row(gap: 1, style: Style { bold: true }, () => {
    ui.label("Your figures", width: :fixed(title_width))
    for part in Part.all {
      ui.label(part.name, align: :right, width: :fixed(figure_width))
    }
  })
}

fn estimate_row(title: Str, fact: Fact, estimate: Estimate, selected: Part?) {
  ui.row(gap: 1, () => {
    ui.label(title, width: :fixed(title_width))
    for part in Part.all {
      amount = estimate.get(part)
      text = fact.format_or_unknown(amount)
      style = Style { reverse: selected == part, dim: amount is none }
      ui.label(text, style: style, align: :right, width: :fixed(figure_width))
    }

    ui.label(fact.unit, style: ui.theme().muted, width: :fill)
  })
}

fn handle_keys(edit app: App) {
  if ui.is_pressed(:up) { app.move_down(-1) }
  if ui.is_pressed(:down) { app.move_down(1) }
  match app.row {
    :species => if ui.is_pressed(:enter, help: "edit") { app.open(:species) }
    :survey => if ui.is_pressed(:enter, help: "switch") or ui.is_pressed(:char(' ')) {
      app.toggle_survey_complete()
    }
    else => if app.row.fact is some(fact) { handle_figure_keys(edit app, fact) }
  }
}

fn handle_figure_keys(edit app: App, fact: Fact) {
  if ui.is_pressed(:left) { app.move_across(-1) }
  if ui.is_pressed(:right) { app.move_across(1) }
  if ui.is_pressed(:enter, help: "edit") { app.open(:figure(fact, app.part)) }
  if ui.is_pressed(:char('d'), help: "blank") or ui.is_pressed(:delete) {
    app.clear_figure(fact, app.part)
  }

  has_best = app.assessment.estimate(fact).best is not none
  if ui.is_pressed(:char('='), help: if has_best { "best is exact" } else { "" }) {
    app.make_exact(fact)
  }
}

// As in a spreadsheet, typing replaces the name or the figure under the cursor. Any character
// begins the new text, since passing one over would change what the rest means, as in .5 or -35.
//
// Call this after every shortcut, because it takes all the characters that are left.
pub fn handle_typing(edit app: App) {
  field: Field = match app.row {
    :species => :species
    else => :figure(app.row.fact else return, app.part)
  }

  ui.on_event(event => {
    :key(:char(first), :plain) = event else return false
    if first.is_space() { return false }

    app.prompt = Prompt.new(field, "{first}")
    true
  })
}
