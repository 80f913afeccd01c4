// Draws lines with braille characters, which have eight dots in each cell of the terminal.
import math { tau }
import extra/tui { Frame, Style }
import ./viewport { Shape, Spot }

// With these, the dots are about square.
pub const dots_across = 2
pub const dots_down = 4

const outline_spacing = 2.5
const blank_braille = 0x2800
const dot_bits: [[u8; 2]; 4] = [[0x01, 0x08], [0x02, 0x10], [0x04, 0x20], [0x40, 0x80]]

// A cell has one style, so the last dot that's drawn in it decides.
type Cell { dots: u8 = 0, style: Style = Style {} }

pub type Canvas { columns: Size, rows: Size, cells: List<Cell> }

pub fn Canvas.new(columns: Size, rows: Size) -> Canvas {
  Canvas { columns, rows, cells: List.filled(columns * rows, Cell {}) }
}

// A dot that's off the canvas is left out.
pub fn Canvas.dot(edit self, spot: Spot, style: Style) {
  (x, y) = nearest_dot(spot)
  if not (0 <= x < @columns * dots_across and 0 <= y < @rows * dots_down) { return }

  edit cell = @cells[y / dots_down * @columns + x / dots_across]
  cell = Cell { dots: cell.dots | dot_bits[y % dots_down][x % dots_across], style }
}

// With a `spacing` of 2, the line is dotted.
pub fn Canvas.line(edit self, from: Spot, to: Spot, style: Style, spacing: F64 = 1) {
  way = to - from
  steps = (max(way.x.abs(), way.y.abs()) / spacing).ceil().to_int_clamped(low: 1)
  for step in 0..=steps { @dot(from + way * (F64(step) / F64(steps)), style) }
}

// Draws a dotted line around the area that the shapes cover together.
pub fn Canvas.outline(edit self, shapes: [Shape], style: Style) {
  for shape in shapes {
    for spot in edge_of(shape) {
      if not shapes.any(other => is_inside(spot, other)) { @dot(spot, style) }
    }
  }
}

// The straight sides stop at the top of the canvas.
fn edge_of(shape: Shape) -> List<Spot> {
  var spots = List<Spot>()
  count = (tau * shape.radius / outline_spacing).to_int_clamped(low: 8)
  for index in 0..count {
    angle = tau * F64(index) / F64(count)
    y = if angle.sin() < 0 { shape.top } else { shape.center.y }
    spots.push(
      Spot { x: shape.center.x, y } + Spot { x: angle.cos(), y: angle.sin() } * shape.radius
    )
  }

  var level = shape.center.y - outline_spacing
  while level >= max(shape.top, 0) {
    for side in [-shape.radius, shape.radius] {
      spots.push(Spot { x: shape.center.x + side, y: level })
    }

    level -= outline_spacing
  }

  spots
}

fn is_inside(spot: Spot, shape: Shape) -> Bool {
  nearest = Spot { x: shape.center.x, y: spot.y.clamp(shape.top, shape.center.y) }
  (spot - nearest).length() <= shape.radius - 0.01
}

pub fn Canvas.paint(self, edit frame: Frame) {
  for at, cell in @cells {
    if cell.dots == 0 { continue }
    char = Char.of(blank_braille + u32(cell.dots)) else panic("all 256 patterns are characters")
    frame.put(at % @columns, at / @columns, "{char}", cell.style)
  }
}

// Returns the column and the row of the cell that holds a spot.
pub fn cell_at(spot: Spot) -> (Int, Int) {
  (x, y) = nearest_dot(spot)
  (x.floor_div(dots_across), y.floor_div(dots_down))
}

fn nearest_dot(spot: Spot) -> (Int, Int) {
  (spot.x.round().to_int_clamped(), spot.y.round().to_int_clamped())
}
