// What the screen shows, and what each key does.
import extra/term_ui as ui
import extra/tui { Key, Style }
import ./app { App }
import ./geometry { Point, nearest_foot }
import ./picture

const long_step_feet = 5

table Direction | arrow: Key | letter: Char | capital: Char | dx: Int | dy: Int {
  left          | :left      | 'h'          | 'H'           | -1      | 0
  right         | :right     | 'l'          | 'L'           | 1       | 0
  up            | :up        | 'k'          | 'K'           | 0       | 1
  down          | :down      | 'j'          | 'J'           | 0       | -1
}

// This runs again after every key, so it changes the state only inside a handler.
pub fn show(edit app: App) {
  ui.canvas((edit frame) => picture.draw(edit frame, app.cursor))
  ui.label(position(app.cursor))
  ui.label("arrows move  q quit", style: Style { dim: true })

  movement_keys(edit app)
  if ui.is_pressed(:char('q')) { ui.quit() }
}

fn movement_keys(edit app: App) {
  for way in Direction.all {
    if ui.is_pressed(way.arrow) or ui.is_pressed(:char(way.letter)) {
      app.move_cursor(way.dx, way.dy)
    }

    if ui.is_pressed(way.arrow, mods: :shift) or ui.is_pressed(:char(way.capital)) {
      app.move_cursor(way.dx * long_step_feet, way.dy * long_step_feet)
    }
  }
}

fn position(point: Point) -> Text {
  across = nearest_foot(point.x)
  "{across.abs()} ft {if across < 0 { "left" } else { "right" }}, {nearest_foot(point.y)} ft up"
}
