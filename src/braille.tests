fn painted_line(from: Spot, to: Spot) -> Text {
  var canvas = Canvas.new(2, 1), frame = Frame.new((2, 1))
  canvas.line(from, to, Style {})
  canvas.paint(edit frame)
  frame.text().trim()
}

test "a line has a dot at each step, and is clipped at the edge" {
  expect painted_line(Spot { x: 0, y: 3 }, Spot { x: 3, y: 0 }) == "⡠⠊"
  expect painted_line(Spot { x: -9, y: 0 }, Spot { x: 9, y: 0 }) == "⠉⠉"
  expect painted_line(Spot { x: 0, y: -9 }, Spot { x: 0, y: 9 }) == "⡇"
}

fn circle(x: F64, y: F64, radius: F64) -> Shape { Shape { center: Spot { x, y }, radius, top: y } }

test "a circle's dots surround its center" {
  var canvas = Canvas.new(3, 3), frame = Frame.new((3, 3))
  canvas.outline([circle(3, 5, 2)], Style {})
  canvas.paint(edit frame)
  expect frame.text().lines()[1] == "⠐⢅⠕"
}

test "circles that overlap have one outline" {
  var canvas = Canvas.new(15, 5), frame = Frame.new((15, 5))
  canvas.outline([circle(10, 10, 9), circle(18, 10, 9)], Style {})
  canvas.paint(edit frame)
  expect frame.text().lines()[2].char_list()[2..12].all(char => char == ' ')
}
