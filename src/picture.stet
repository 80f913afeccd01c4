// Draws the side view on the terminal.
import extra/tui { Frame, Style }
import ./app { App }
import ./braille { Canvas, cell_at, dots_across, dots_down }
import ./geometry { foot }
import ./scene { Ink, Scene }
import ./viewport { Spot, Viewport }

const pen_style = Style { color: :cyan, bold: true }

table style_of(ink: Ink) -> Style {
  :leaf => Style { color: :green }
  :wood => Style { color: :numbered(137) }
}

pub fn draw_editor(edit frame: Frame, editor: App) {
  if frame.rows < 2 or frame.columns == 0 { return }

  var shown = Scene.new(editor.sketch)
  shown.extent.include(editor.cursor, foot)
  var canvas = Canvas.new(frame.columns, frame.rows - 1)
  view = fit(shown, frame)
  draw_strokes(edit canvas, shown, view)
  if editor.branch_start() is some(start) {
    canvas.line(view.spot(start), view.spot(editor.cursor), pen_style)
  }

  canvas.paint(edit frame)
  draw_ground(edit frame, view)
  put_mark(edit frame, view.spot(editor.cursor), "+", Style { ..pen_style, reverse: true })
}

// The ground and its ruler take the bottom row.
fn fit(shown: Scene, frame: Frame) -> Viewport {
  shown.extent.fit(F64(frame.columns * dots_across - 1), F64((frame.rows - 1) * dots_down - 1))
}

fn draw_strokes(edit canvas: Canvas, shown: Scene, view: Viewport) {
  for stroke in shown.strokes {
    (from, to) = (view.spot(stroke.line.from), view.spot(stroke.line.to))
    style = style_of(stroke.ink)

    // Thick wood is several lines side by side.
    way = to - from
    side = if way.x.abs() > way.y.abs() { Spot { x: 0, y: 1 } } else { Spot { x: 1, y: 0 } }
    lines = (stroke.width * view.scale).round().to_int_clamped(low: 1)
    for line in 0..lines {
      offset = side * F64(line - lines / 2)
      canvas.line(from + offset, to + offset, style)
    }
  }
}

fn draw_ground(edit frame: Frame, view: Viewport) {
  style = Style { dim: true }
  frame.put(0, frame.rows - 1, "▔".repeat(frame.columns), style)
  for (feet, x) in view.ticks(F64(frame.columns * dots_across), 16) {
    (column, _) = cell_at(Spot { x, y: 0 })
    label = if feet == 0 { "0 ft" } else { "{feet.abs()}" }
    if column + label.size <= frame.columns { frame.put(column, frame.rows - 1, label, style) }
  }
}

fn put_mark(edit frame: Frame, spot: Spot, mark: Str, style: Style) {
  (column, row) = cell_at(spot)
  frame.put(column, row, mark, style)
}
