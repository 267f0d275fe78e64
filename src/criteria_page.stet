// The list of criteria, and how the estimates stand against each.
import extra/term_ui as ui
import extra/tui { Style }
import ./app { App }
import ./result_panel
import ./verdict

const columns = [
  ui.TableColumn { title: "Code", width: :at_most(12) },
  ui.TableColumn { title: "Gives", width: :fixed(5) },
  ui.TableColumn { title: "If", width: :fill },
  ui.TableColumn { title: "Status", width: :fixed(14) },
]

pub fn show(edit app: App) {
  if app.assessment.criteria.is_empty() {
    ui.text("There are no criteria, so nothing counts as a threat. Press a to add one.")
  } else {
    criteria_list(edit app)
  }

  if ui.is_pressed(:char('a'), help: "add") { app.open(:new_criterion) }
}

fn criteria_list(edit app: App) {
  count = app.assessment.criteria.size
  at = ui.table_list("criteria", columns, count, app.selected_criterion, (row, column) => {
    rule = app.assessment.criteria[row]
    status = verdict.status(rule, app.findings.used)
    style = Style { bold: status is :certain | :met, dim: status is :ruled_out }
    match column {
      0 => ui.label(rule.code, style: style)
      1 => ui.label(rule.category.code, style: Style {
        ..style,
        color: result_panel.color(rule.category),
      })
      2 => ui.label(rule.conditions_text(), style: style)
      else => ui.label(status.title, style: style)
    }
  })

  app.selected_criterion = at
  if ui.is_pressed(:enter, help: "edit") { app.open(:criterion(at)) }
  if ui.is_pressed(:char('d'), help: "delete") or ui.is_pressed(:delete) {
    app.remove_criterion(at)
  }
}
