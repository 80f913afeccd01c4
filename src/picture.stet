// Draws the side view on the terminal.
import extra/tui { Frame, Style }
import ./geometry { Point, foot }
import ./viewport { Extent, Spot, Viewport }

// A braille character is two dots wide and four high, so its dots are about square.
const dots_across = 2
const dots_down = 4

// The ground and its ruler take the bottom row.
pub fn draw(edit frame: Frame, cursor: Point) {
  if frame.rows < 2 or frame.columns == 0 { return }

  var extent = Extent.new()
  extent.include(cursor, foot)
  view = extent.fit(F64(frame.columns * dots_across - 1), F64((frame.rows - 1) * dots_down - 1))
  draw_ground(edit frame, view)
  put_mark(edit frame, view.spot(cursor), "+", Style { color: :cyan, bold: true, reverse: true })
}

fn draw_ground(edit frame: Frame, view: Viewport) {
  style = Style { dim: true }
  frame.put(0, frame.rows - 1, "▔".repeat(frame.columns), style)
  for (feet, x) in view.ticks(F64(frame.columns * dots_across), 16) {
    (column, _) = cell_at(Spot { x, y: 0 })
    label = if feet == 0 { "0 ft" } else { "{feet.abs()}" }
    if column + label.size <= frame.columns { frame.put(column, frame.rows - 1, label, style) }
  }
}

fn put_mark(edit frame: Frame, spot: Spot, mark: Str, style: Style) {
  (column, row) = cell_at(spot)
  frame.put(column, row, mark, style)
}

fn cell_at(spot: Spot) -> (Int, Int) {
  (
    spot.x.round().to_int_clamped().floor_div(dots_across),
    spot.y.round().to_int_clamped().floor_div(dots_down),
  )
}
