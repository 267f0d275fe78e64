// The result, which stays in sight on every page.
import extra/term_ui as ui
import extra/tui { Color, Style }
import ./criteria { Category }
import ./findings { Findings }
import ./report

pub table color(category: Category) -> Color {
  :least_concern         => :green
  :near_threatened       => :cyan
  :vulnerable            => :yellow
  :endangered            => :magenta
  :critically_endangered => :red
}

pub fn show(found: Findings) {
  ui.panel("Result", height: :fixed(6), padding: (1, 0), () => {
    titled("Best category", () => {
      style = Style { bold: true, color: found.best.map(best => color(best)) else :usual }
      ui.label(report.headline(found), style: style, width: :fill)
    })

    titled("Plausible span", () => {
      ui.label(found.span.text(), width: :fixed(11))
      for category in Category.all { scale_mark(found, category) }
    })

    titled("Matters most", () => {
      advice: Text = if found.unknowns.first() is some(first) {
        report.unknown_text(found, first)
      } else {
        "No unknown could change the category"
      }

      ui.text(advice, width: :fill)
    })
  })
}

fn titled(title: Str, children: fn()) {
  ui.row(() => {
    ui.label(title, style: ui.theme().muted, width: :fixed(16))
    children()
  })
}

// The marks show the span and the best category on a terminal without colors too.
fn scale_mark(found: Findings, category: Category) {
  if found.best == category {
    ui.label("═[{category.code}]═", style: Style {
      color: color(category),
      bold: true,
      reverse: true,
    })
  } else if found.span.has(category) {
    ui.label("══{category.code}══", style: Style { color: color(category) })
  } else {
    ui.label("  {category.code.lower_ascii()}  ", style: ui.theme().muted)
  }
}
