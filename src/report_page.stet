// The unknowns and the criteria met, as they're saved.
import extra/term_ui as ui
import extra/tui { Style }
import ./app { App }
import ./report { Report }

pub fn show(edit app: App) {
  written = Report.of(app.findings)
  ui.scroll("report", () => {
    section(report.unknowns_title, written.unknowns)
    ui.label("")
    section(report.criteria_title, written.criteria_met)
  })

  if ui.is_pressed(:char('w'), help: "write as text") { app.ask_for_text_report() }
}

fn section(title: Str, lines: [Text]) {
  ui.label(title, style: Style { bold: true })
  if lines.is_empty() { ui.label("None", style: ui.theme().muted) }
  for line in lines {
    ui.row(() => {
      ui.label("•", width: :fixed(2))
      ui.text(line, width: :fill)
    })
  }
}
