// Draws the side view on the terminal.
import extra/tui { Frame, Style }
import ./app { App }
import ./braille { Canvas, cell_at, dots_across, dots_down }
import ./geometry { foot }
import ./scene { Ink, Scene, Stroke }
import ./viewport { Spot, Viewport }
import ./wire { Kind }

const pen_style = Style { color: :cyan, bold: true }
const faded_pen_style = Style { color: :cyan, dim: true }
const faded_style = Style { dim: true }
const wire_style = Style { color: :numbered(39), bold: true }
const regrowth_style = Style { color: :magenta }
const cut_style = Style { color: :yellow, bold: true }

// This many pieces are lit up at the cursor, to show which limb of a fork it points to.
const lit_pieces = 3

// Fallen wood is only a trail of dots, so that it fades on a terminal with no colors too.
const fallen_spacing = 2.5

// A character that's drawn over the dots.
data Mark { cell: (Int, Int), char: Char, style: Style }

table style_of(ink: Ink) -> Style {
  :leaf      => Style { color: :green }
  :wood      => Style { color: :numbered(137) }
  :too_close => Style { color: :red, bold: true }
}

table symbol_of(kind: Kind) -> Char {
  :primary   => 'O'
  :secondary => 'o'
  :cable     => '='
}

pub fn draw_scene(edit frame: Frame, shown: Scene) {
  view = fit(shown, frame) else return
  paint(edit frame, dots_of(shown, view, frame), marks_of(shown, view), view)
}

// Draws the sketch with the cursor, and with the branch or the wood that the next key will affect.
pub fn draw_editor(edit frame: Frame, editor: App) {
  var shown = Scene.new(editor.sketch)
  shown.extent.include(editor.cursor.point, foot)
  view = fit(shown, frame) else return
  var canvas = dots_of(shown, view, frame), marks = marks_of(shown, view)
  draw_pen(edit canvas, editor, view)

  cell = cell_at(view.spot(editor.cursor.point))
  char = marks.last_where(mark => mark.cell == cell)?.char else '+'
  marks.push(Mark { cell, char, style: Style { ..pen_style, reverse: true } })
  paint(edit frame, canvas, marks, view)
}

fn dots_of(shown: Scene, view: Viewport, frame: Frame) -> Canvas {
  var canvas = Canvas.new(frame.columns, frame.rows - 1)
  draw_zones(edit canvas, shown, view)
  draw_strokes(edit canvas, shown, view)

  // This comes last, or a short trail would take the color of the leaves beside it.
  for point in shown.regrowth { canvas.dot(view.spot(point), regrowth_style) }
  canvas
}

fn paint(edit frame: Frame, canvas: Canvas, marks: [Mark], view: Viewport) {
  canvas.paint(edit frame)
  draw_ground(edit frame, view)
  for mark in marks {
    frame.put(mark.cell.0, mark.cell.1, "{mark.char}", mark.style)
  }
}

fn draw_pen(edit canvas: Canvas, editor: App, view: Viewport) {
  if editor.branch_start() is some(start) {
    return canvas.line(view.spot(start), view.spot(editor.cursor.point), pen_style)
  }

  has_fallen = editor.sketch.wood.fallen(editor.sketch.cuts)
  var next = editor.cursor.chosen
  for _ in 0..lit_pieces {
    piece = next else return
    line = editor.sketch.wood.segment(piece)
    (from, to) = (view.spot(line.from), view.spot(line.to))
    if has_fallen[piece] {
      canvas.line(from, to, faded_pen_style, spacing: fallen_spacing)
    } else {
      canvas.line(from, to, pen_style)
    }

    next = editor.sketch.wood.first_child(piece)
  }
}

// The ground and its ruler take the bottom row. Returns none if that leaves no room.
fn fit(shown: Scene, frame: Frame) -> Viewport? {
  if frame.rows < 2 or frame.columns == 0 { return none }
  shown.extent.fit(F64(frame.columns * dots_across - 1), F64((frame.rows - 1) * dots_down - 1))
}

fn draw_zones(edit canvas: Canvas, shown: Scene, view: Viewport) {
  // Only zones of one size share an outline, so that a small one still shows inside a large one.
  for _, alike in shown.zones.group_by(zone => (zone.clearance, zone.axis.height)) {
    canvas.outline(alike.map(zone => view.shape(zone)), wire_style)
  }
}

fn draw_strokes(edit canvas: Canvas, shown: Scene, view: Viewport) {
  // Faded wood comes first, so that a cell which also has standing wood takes its color.
  for stroke in shown.strokes {
    if shown.is_faded(stroke) { draw_faded(edit canvas, stroke, view) }
  }

  for stroke in shown.strokes {
    if not shown.is_faded(stroke) { draw_whole(edit canvas, stroke, view) }
  }
}

fn draw_faded(edit canvas: Canvas, stroke: Stroke, view: Viewport) {
  (from, to) = (view.spot(stroke.line.from), view.spot(stroke.line.to))
  canvas.line(from, to, faded_style, spacing: fallen_spacing)
}

fn draw_whole(edit canvas: Canvas, stroke: Stroke, view: Viewport) {
  (from, to) = (view.spot(stroke.line.from), view.spot(stroke.line.to))
  style = style_of(stroke.ink)
  if stroke.leaf_tip(view) is some(tip) { canvas.line(from, tip, style) }

  // Thick wood is several lines side by side.
  way = to - from
  side = if way.x.abs() > way.y.abs() { Spot { x: 0, y: 1 } } else { Spot { x: 1, y: 0 } }
  lines = (stroke.width * view.scale).round().to_int_clamped(low: 1)
  for line in 0..lines {
    offset = side * F64(line - lines / 2)
    canvas.line(from + offset, to + offset, style)
  }
}

fn draw_ground(edit frame: Frame, view: Viewport) {
  style = Style { dim: true }
  frame.put(0, frame.rows - 1, "▔".repeat(frame.columns), style)
  for (feet, x) in view.ticks(F64(frame.columns * dots_across), 16) {
    (column, _) = cell_at(Spot { x, y: 0 })
    label = if feet == 0 { "0 ft" } else { "{feet.abs()}" }
    if column + label.size <= frame.columns { frame.put(column, frame.rows - 1, label, style) }
  }
}

fn marks_of(shown: Scene, view: Viewport) -> List<Mark> {
  cuts = shown.cuts.map(cut => Mark {
    cell: cell_at(view.spot(cut.piece.from)),
    char: 'X',
    style: if cut.is_needed { cut_style } else { faded_style },
  })

  // Of the marks in one cell the last shows, so a wire never hides a more dangerous one.
  wires = shown.wires.sorted_by(wire => wire.kind.danger).map(wire => Mark {
    cell: cell_at(view.spot(wire.place())),
    char: symbol_of(wire.kind),
    style: wire_style,
  })

  cuts + wires
}
