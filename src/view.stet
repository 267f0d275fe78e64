// What the screen shows, and what each key does. The view runs again after every event, so it
// changes the state only inside a handler.
import extra/term_ui as ui
import ./app { App, Field }
import ./form_page
import ./result_panel

pub fn show(edit app: App) {
  ui.column(height: :fill, padding: (1, 1), () => form_page.show(edit app))
  result_panel.show(app.findings)
  if ui.is_pressed(:char('q'), help: "quit") { ui.quit() }
  ui.key_help()
  prompt_dialog(edit app)
}

// Returns a prompt's title, and a hint about what to type.
fn wording(field: Field) -> (Text, Text) {
  match field {
    :species => ("Species", "The name of the species that's being assessed.")
    :figure(typed, part) => (
      "{typed.fact.title}, {part.name} estimate",
      "In {typed.fact.unit}. Leave it blank if it's unknown.",
    )
  }
}

fn prompt_dialog(edit app: App) {
  var prompt = app.prompt else return
  (title, hint) = wording(prompt.field)
  ui.dialog("prompt", title, width: :fixed(72), () => {
    ui.text(hint, style: ui.theme().muted)
    is_submitted = ui.text_input("text", edit prompt.text)
    if not prompt.problem.is_empty() { ui.text(prompt.problem, style: ui.theme().error) }

    app.prompt = prompt
    if is_submitted { app.submit() }
    if ui.is_pressed(:escape, help: "cancel") { app.prompt = none }
  })
}
