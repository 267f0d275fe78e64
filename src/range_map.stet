// A small map of the sightings and the range that encloses them, with north roughly up.
import extra/term_ui as ui
import extra/tui { Frame, Style }
import ./hull { Hull, Point }

// A terminal's cell is about twice as tall as it's wide.
const cell_height = 2.0

// The map is never less than about 2 km across, so that a lone sighting has a scale.
const least_extent = 0.0003

pub fn show(enclosing: Hull, selected: Size) {
  match enclosing {
    :outline(corners, points, _) =>
      ui.canvas((edit frame) => draw(edit frame, corners, points, selected))
    :whole_earth =>
      ui.text("The sightings circle the globe, so the range is the whole Earth.", width: :fill)
  }
}

// How the plane is laid on a frame: which point is at its middle, and the columns to one unit.
data Projection { middle: Point, scale: F64, columns: Size, rows: Size }

fn Projection.fitting(corners: [Point], columns: Size, rows: Size) -> Projection {
  var low = corners[0], high = corners[0]
  for corner in corners {
    low = Point { x: min(low.x, corner.x), y: min(low.y, corner.y) }
    high = Point { x: max(high.x, corner.x), y: max(high.y, corner.y) }
  }

  across = F64(columns - 1) / max(high.x - low.x, least_extent)
  down = F64(rows - 1) * cell_height / max(high.y - low.y, least_extent)
  Projection { middle: between(low, high, 0.5), scale: min(across, down), columns, rows }
}

fn Projection.put(self, edit frame: Frame, point: Point, mark: Str, style: Style) {
  column = F64(@columns) / 2.0 + (point.x - @middle.x) * @scale
  row = F64(@rows) / 2.0 - (point.y - @middle.y) * @scale / cell_height
  frame.put(column.to_int_clamped(0, @columns - 1), row.to_int_clamped(0, @rows - 1), mark, style)
}

fn between(from: Point, to: Point, share: F64) -> Point {
  Point { x: from.x + (to.x - from.x) * share, y: from.y + (to.y - from.y) * share }
}

fn draw(edit frame: Frame, corners: [Point], points: [Point], selected: Size) {
  if frame.columns == 0 or frame.rows == 0 { return }

  // A lone sighting has no corners.
  projection =
    Projection.fitting(if corners.is_empty() { points } else { corners }, frame.columns, frame.rows)
  steps = max(frame.columns, frame.rows)
  for at, corner in corners {
    for step in 0..steps {
      on_edge = between(corner, corners[(at + 1) % corners.size], F64(step) / F64(steps))
      projection.put(edit frame, on_edge, "·", Style { color: :green })
    }
  }

  for point in points { projection.put(edit frame, point, "o", Style {}) }
  projection.put(edit frame, points[selected], "@", Style { color: :yellow, bold: true })
}
