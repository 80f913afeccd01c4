// What's drawn on the terminal, read back a cell at a time.
import extra/term_ui as ui
import ./samples { Branches, Step, grown_tree, sketch_of }
import ./sketch { Sketch }
import ./typing { app_after, render, screen_after, tree_keys, two_wire_keys }

data Cell { column: Int, row: Int, char: Char, style: Style }

fn Cell.has_dots(self) -> Bool { @char is '⠁'..='⣿' }

fn cells_of(frame: Frame) -> List<Cell> {
  var cells = List<Cell>()
  for row, runs in frame.runs() {
    var column = 0
    for run in runs {
      for char in run.text.chars {
        cells.push(Cell { column, row, char, style: run.style })
        column += 1
      }
    }
  }

  cells
}

// Returns the style of each cell of the drawing that has dots in it, by its column and row.
fn dotted_cells(draw: fn(edit Frame)) -> Map<(Int, Int), Style> {
  var frame = Frame.new((52, 22))
  draw(edit frame)
  dotted = cells_of(frame).filter(cell => cell.has_dots())
  Map.of(dotted, cell => ((cell.column, cell.row), cell.style))
}

test "a cut fades the wood beyond it" {
  var app = app_after("{tree_keys}\t\txJJ"), session = ui.Session.new((80, 24))
  frame = render(edit session, edit app)
  expect app.sketch.cuts == [20]

  // Right of the cut, there's only the wood that fell.
  column = frame.text().lines().filter_map(line => line.char_list().find('X'))[0]
  fallen =
    cells_of(frame).filter(cell => cell.has_dots() and cell.column > column + 1 and cell.row < 21)
  expect fallen.size >= 10 and fallen.all(cell => cell.style.dim)
}

test "a cut fades the wood at once, while the cursor is still on it" {
  // The trunk is in column 20, and right of it there's only the 3 ft twig that's cut.
  app = app_after("KK\r\rKKflll\r\t\tx")
  twig = dotted_cells((edit frame) => draw_editor(edit frame, app)).filter((cell, _) => cell.0 > 22)
  expect not twig.is_empty() and twig.all((_, style) => style.dim)
}

test "wherever the cursor is on the tree, only the wood that stands is bright" (
  branches: Branches,
  picks: (u8, u8),
) {
  var job = sketch_of(grown_tree(branches.first_items(4)))
  for pick in [picks.0, picks.1] { job.toggle_cut(pick % job.wood.size()) }
  standing = dotted_cells((edit frame) => draw_scene(edit frame, Scene.after(job)))

  var app = App.new(job)
  for _ in 0..job.wood.limbs().size + job.cuts.size {
    app.hop(is_backward: false)
    var sliding = copy app
    for _ in 0..3 {
      for cell, style in dotted_cells((edit frame) => draw_editor(edit frame, sliding)) {
        expect style.dim or standing.has(cell)
      }

      sliding.slide_inward()
    }
  }
}

test "wood that falls inside a zone is red in before, and faded in the editor" {
  app = app_after("es")
  editor = dotted_cells((edit frame) => draw_editor(edit frame, app))
  before = dotted_cells((edit frame) => draw_scene(edit frame, Scene.before(app.sketch)))
  expect editor.any((_, style) => style.dim) and not editor.any((_, style) => style.color == :red)
  expect before.any((_, style) => style.color == :red) and not before.any((_, style) => style.dim)
}

test "the cursor stays in sight, however far it goes" {
  expect screen_after(each("", "K", "H", "L").repeat(120)).contains("+")
}

test "a cable is in the drawing, however far off it is" {
  expect screen_after("{each("H", "K", "L").repeat(20)}wtt{each("v", "Jj")}").contains("=")
}

// The part of the editor's screen that has the drawing.
fn drawing_after(keys: Str) -> Text {
  rows = screen_after(keys)
    .lines()[..22]
    .map(line => line.char_list().first_items(52).map(char => "{char}").join(""))
  rows.join("\n")
}

test "t goes around the kinds, which the drawing and the status line show, and u goes back" {
  // There's no tree yet, or there's one, or a branch is being drawn.
  keys = each("LLKw", "K\rLLw", "K\r\rLLw")
  (presses, name, symbol) = each(
    ("", "Primary", "O"),
    ("t", "Secondary", "o"),
    ("tt", "Cable", "="),
    ("ttt", "Primary", "O"),
    ("ttu", "Secondary", "o"),
  )
  expect screen_after(keys + presses).contains("5 ft up. {name}. ")
  drawing = drawing_after(keys + presses)
  expect ["O", "o", "="].all(mark => drawing.contains(mark) == (mark == symbol))
}

test "of two wires in one cell, the more dangerous shows, and the status line names the cursor's" {
  // The wires are at (25, 20) and a foot below it.
  (wires, symbol, lower) =
    each(("wjwtt", "O", "Cable."), ("wtjwtt", "o", "Cable."), ("wttjw", "O", "Primary."))
  keys = "KKKKKKKKKK\rJJJJJJ\rLLLL\rL{wires}"
  drawing = drawing_after(keys + each("", "HH"))
  expect ["O", "o", "="].all(mark => drawing.contains(mark) == (mark == symbol))
  expect screen_after(keys).contains("19 ft up. {lower}")
}

test "a cable doesn't hide a primary in before or after" {
  screen = screen_after("eLLLLKKKKKjwttv")
  expect screen.count("O") == 4 and not screen.contains("=")
}

// Returns the wires' symbols in a drawing, by column and row.
fn wire_cells(draw: fn(edit Frame)) -> Map<(Int, Int), Char> {
  var frame = Frame.new((26, 11))
  draw(edit frame)
  wires = cells_of(frame).filter(cell => cell.char is 'O' | 'o' | '=')
  Map.of(wires, cell => ((cell.column, cell.row), cell.char))
}

test "however wires crowd, each cell shows the most dangerous of those in it" (
  wires: List<(Step, Step, Kind)>,
) {
  var app = app_after("KK\r")
  for (right, up, kind) in wires.first_items(8) {
    app.step(10 + right / 2 - app.cursor.point.x / 12, 15 + up / 2 - app.cursor.point.y / 12)
    if app.sketch.wire_at(app.cursor.point) is not none { continue }
    app.toggle_wire()
    for _ in 0..Int(kind) { app.change_kind() }
  }

  // This draws the wires one at a time, at the same scale, and ends with the most dangerous.
  var expected = Map<(Int, Int), Char>(), shown = Scene.new(app.sketch)
  for kind in [Kind.cable, :secondary, :primary] {
    for wire in app.sketch.wires.filter(wire => wire.kind == kind) {
      shown.wires = [wire]
      for cell, char in wire_cells((edit frame) => draw_scene(edit frame, shown)) {
        expected[cell] = char
      }
    }
  }

  expect wire_cells((edit frame) => draw_editor(edit frame, app)) == expected
  for scene in [Scene.before(app.sketch), Scene.after(app.sketch)] {
    expect wire_cells((edit frame) => draw_scene(edit frame, scene)) == expected
  }
}

// Returns where the dots of the zones' outlines are, in feet. A dot is half a foot across.
fn outline_after(keys: Str, scene_of: fn(Sketch) -> Scene) -> List<(F64, F64)> {
  shown = scene_of(app_after(keys).sketch)
  view = shown.extent.fit(103, 83)
  dotted_cells((edit frame) => draw_scene(edit frame, shown))
    .filter((_, style) => style.color == :numbered(39))
    .keys()
    .map(((column, row)) => {
      middle = Spot { x: 2 * F64(column) + 0.5, y: 4 * F64(row) + 1.5 }
      inches = (middle - view.trunk) / view.scale
      (inches.x / 12, -inches.y / 12)
    })
}

test "a primary's outline is its circle, slid up by the overhang" {
  // The wire is at (10, 15), and the drawing ends 40 ft up.
  presses = each(0..=7)
  top = if presses == 7 { 1000.0 } else { 15 + 5 * F64(presses) }
  keys = "LLKKKw" + "O".repeat(presses)
  dots = each(outline_after(keys, Scene.before), outline_after(keys, Scene.after))
  for (x, y) in dots {
    expect (Spot { x: x - 10, y: y - y.clamp(15, top) }.length() - 10).abs() < 1.1
  }

  // Both sides are there all the way up, and so is the top if it's in sight.
  for level in 6..min(top + 10, 40).to_int_clamped() {
    for side in [-1.0, 1.0] {
      expect dots.any(((x, y)) => (x - 10) * side > 0 and (y - F64(level)).abs() < 1.5)
    }
  }
}

test "a secondary's outline is a circle, even inside a primary's zone, and a cable has none" {
  dots =
    outline_after("LLKKKwKwtOOOOOOO", Scene.after).filter(((x, y)) => (x - 10).abs() < 8 and y > 15)
  expect dots.size >= 8
    and dots.all(((x, y)) => (Spot { x: x - 10, y: y - 20 }.length() - 3).abs() < 1.1)
  expect outline_after("LLKKKwttO", Scene.after).is_empty()
}

test "the trail can be seen on the screen, on the side of the first zone that's reached" {
  // The stem is in column 23.
  (presses, side) = each(("", -1), ("BBBBBB", 1))
  app = app_after(two_wire_keys + presses)
  trail = dotted_cells((edit frame) => draw_editor(edit frame, app))
    .filter((_, style) => style.color == :magenta)
  expect not trail.is_empty() and trail.all((cell, _) => (cell.0 - 23).sign() == side)
}
