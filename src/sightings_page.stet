// The list of sightings.
import extra/term_ui as ui
import ./app { App }
import ./grid
import ./range_map

const columns = [
  ui.TableColumn { title: "Latitude", width: :fixed(10), align: :right },
  ui.TableColumn { title: "Longitude", width: :fixed(11), align: :right },
  ui.TableColumn { title: "Square", width: :fixed(11), align: :right },
]

pub fn show(edit app: App) {
  if app.assessment.sightings.is_empty() {
    ui.text("There are no sightings yet, so no range or occupied squares have been seen.")
    ui.text("Press a to add one, or paste a list with a latitude and a longitude on each line.")
  } else {
    ui.label(summary(app))
    ui.row(gap: 2, () => {
      sighting_list(edit app)

      // The selected sighting may just have been deleted.
      if app.selected_sighting < app.assessment.sightings.size {
        range_map.show(app.findings.seen.hull, app.selected_sighting)
      }
    })
  }

  if ui.is_pressed(:char('a'), help: "add") { app.open(:new_sightings) }
  ui.on_event(event => {
    :paste(text) = event else return false
    app.paste_sightings(text)
    true
  })
}

fn summary(app: App) -> Text {
  range = app.findings.seen.range else panic("there are sightings")
  squares = app.findings.seen.squares else panic("there are sightings")
  sightings = app.assessment.sightings.size.with_noun("sighting", "sightings")
  occupied =
    "{squares.with_noun("square", "squares")} ({(squares * grid.square_km2).with_commas()} km²)"
  "{sightings} in {occupied}, range {range.with_commas()} km²"
}

fn sighting_list(edit app: App) {
  count = app.assessment.sightings.size
  at = ui.table_list(
    "sightings",
    columns,
    count,
    app.selected_sighting,
    width: :fixed(36),
    (row, column) => {
      seen = app.assessment.sightings[row]
      square = grid.square_of(seen)
      cells = [seen.latitude.text(), seen.longitude.text(), "{square.row}/{square.column}"]
      ui.label(cells[column], align: :right)
    },
  )

  app.selected_sighting = at
  if ui.is_pressed(:enter, help: "edit") { app.open(:sighting(at)) }
  if ui.is_pressed(:char('d'), help: "delete") or ui.is_pressed(:delete) { app.remove_sighting(at) }
}
