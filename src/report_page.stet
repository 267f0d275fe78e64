// The unknowns and the criteria met, as they're saved.
import extra/term_ui as ui
import extra/tui { Style }
import ./findings { Findings }
import ./report { Report }

pub fn show(found: Findings) {
  written = Report.of(found)
  ui.scroll("report", () => {
    section(report.unknowns_title, written.unknowns)
    ui.label("")
    section(report.criteria_title, written.criteria_met)
  })
}

fn section(title: Str, lines: [Text]) {
  ui.label(title, style: Style { bold: true })
  if lines.is_empty() { ui.label("None", style: ui.theme().muted) }
  for line in lines {
    ui.row(() => {
      ui.label("•", width: :fixed(2))
      ui.text(line, width: :fill)
    })
  }
}
