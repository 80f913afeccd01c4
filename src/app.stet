// The state of the editor, and what the foreman can do to it. It knows nothing about the screen.
import ./geometry { Point, origin }

pub type App { pub readonly cursor: Point = origin }

pub fn App.new() -> App { App {} }

pub fn App.move_cursor(edit self, right: Int, up: Int) { @cursor = @cursor.stepped(right, up) }
