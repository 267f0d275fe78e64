// What the screen shows, and what each key does. The view runs again after every event, so it
// changes the state only inside a handler, or by what a widget does with an event.
import extra/term_ui as ui
import extra/tui { Editor, Style }
import ./app { App, Page, Saving }
import ./criteria_page
import ./facts { Fact }
import ./form_page
import ./prompt { Field }
import ./report_page
import ./result_panel
import ./sightings_page
import ./status_line { StatusLine }

const coordinates_hint = "Latitude, longitude in degrees, as in -18.93, 48.41."

const criterion_hint = """
  A code, a category (NT, VU, EN or CR) and its conditions, as in
      C1 EN population < 2500 and decline >= 20
  Use < or <= with population, range (km²), squares (4 km² each) and
  locations, and > or >= with decline (%).
  """

pub fn show(edit app: App) {
  // The key that dismisses a reply still does its usual job.
  ui.intercept_keys(_ => {
    app.dismiss_reply()
    false
  })

  page_titles(edit app)
  show_status(app.status)
  if app.saving is :failed(reason) { ui.text("Not saved: {reason}", style: ui.theme().error) }

  ui.column(height: :fill, padding: (1, 0), () => match app.page {
    :form => form_page.show(edit app)
    :sightings => sightings_page.show(edit app)
    :criteria => criteria_page.show(edit app)
    :report => report_page.show(edit app)
  })

  result_panel.show(app.findings)
  if ui.is_pressed(:char('u'), help: if app.can_undo() { "undo" } else { "" }) { app.undo() }
  if ui.is_pressed(:tab, help: "next page") { app.turn_page(1) }
  if ui.is_pressed(:tab, mods: :shift) { app.turn_page(-1) }
  if ui.is_pressed(:char('q'), help: "quit") { ui.quit() }
  if app.page is :form { form_page.handle_typing(edit app) }
  ui.key_help()
  prompt_dialog(edit app)
}

// The line takes the separator's row, which no prompt covers. A notice is cut to that row, so it
// hides and moves nothing.
fn show_status(status: StatusLine) {
  match status.message() {
    none => ui.separator()
    some(:notice(text)) => ui.label(" {text}", style: Style { color: :yellow, bold: true })
    some(:success(text)) => paragraph(text, Style { color: :green, bold: true })
    some(:failure(text)) => paragraph(text, ui.theme().error)
  }
}

fn paragraph(text: Str, style: Style) {
  ui.column(padding: (1, 0), () => ui.text(text, style: style))
}

table saving_text(saving: Saving) -> Str {
  :no_file   => "New assessment"
  :saved     => "Saved"
  :pending   => "Saving…"
  :failed(_) => "Not saved"
}

fn page_titles(edit app: App) {
  ui.row(gap: 1, () => {
    for page in Page.all {
      ui.label(" {page.key} {page.title} ", style: Style {
        bold: page == app.page,
        reverse: page == app.page,
      })

      if ui.is_pressed(:char(page.key)) { app.page = page }
    }

    ui.label(saving_text(app.saving), style: ui.theme().muted, align: :right, width: :fill)
  })
}

// Returns a prompt's title, and a hint about what to type.
fn wording(field: Field) -> (Text, Text) {
  match field {
    :species => ("Species", "The name of the species that's being assessed.")
    :figure(fact, part) =>
      ("{fact.title}, {part.name} estimate", "{figure_hint(fact)} Leave it blank if it's unknown.")
    :new_sightings => ("Add sightings", "{coordinates_hint} You can paste many lines.")
    :sighting(_) => ("Edit the sighting", coordinates_hint)
    :new_criterion => ("Add a criterion", criterion_hint)
    :criterion(_) => ("Edit the criterion", criterion_hint)
  }
}

fn figure_hint(fact: Fact) -> Text {
  match fact {
    :population | :decline | :range => "In {fact.unit}."
    :squares => "In squares {fact.unit}."
    :locations => "Areas that one threat could wipe out."
  }
}

fn prompt_dialog(edit app: App) {
  edit open = app.prompt else return
  (title, hint) = wording(open.field)
  var is_submitted = false, is_canceled = false
  ui.dialog("prompt", title, width: :fixed(72), () => {
    ui.text(hint, style: ui.theme().muted)
    is_submitted = match edit open.input {
      :line(text) => ui.text_input("text", edit text)
      :list(editor) => list_input(edit editor)
    }

    if not open.problem.is_empty() { ui.text(open.problem, style: ui.theme().error) }

    ui.label("Enter accepts, Esc cancels, and Ctrl-U clears the line.", style: ui.theme().muted)
    is_canceled = ui.is_pressed(:escape, help: "cancel")
  })

  if is_submitted { app.submit() }
  if is_canceled { app.prompt = none }
}

// A text_input's cursor can't be placed, so this uses a command_input, without its extras.
fn list_input(edit editor: Editor) -> Bool {
  ui.intercept_keys(event => match event {
    :key(:char('r' | 's'), :ctrl) => true    // There's no history to search.
    :paste(_) => editor.handle_event(event)  // A pasted line keeps the break at its end.
    else => false
  })

  ui.command_input("text", edit editor, max_rows: 6)
}
