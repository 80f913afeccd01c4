// What the screen shows, and what each key does.
import extra/term_ui as ui
import extra/tui { Key, Run, Style }
import ./app { App }
import ./geometry { Point, nearest_foot }
import ./job_settings { Setting }
import ./leaf_loss { LeafLoss }
import ./picture
import ./report
import ./scene { Scene }
import ./sketch { Sketch }

const long_step_feet = 5
const sidebar_columns = 27
const help: Str = embed "help.txt"
const key_style = Style { dim: true }
const warning_style = Style { color: :red, bold: true }

table Direction | arrow: Key | letter: Char | capital: Char | dx: Int | dy: Int {
  left          | :left      | 'h'          | 'H'           | -1      | 0
  right         | :right     | 'l'          | 'L'           | 1       | 0
  up            | :up        | 'k'          | 'K'           | 0       | 1
  down          | :down      | 'j'          | 'J'           | 0       | -1
}

// The first key lowers the setting, and the second raises it.
table keys_of(setting: Setting) -> (Char, Char) {
  :clearance           => ('c', 'C')
  :overhang            => ('o', 'O')
  :secondary_clearance => ('b', 'B')
  :yearly_growth       => ('g', 'G')
  :allowed_percent     => ('a', 'A')
  :years_wanted        => ('y', 'Y')
}

// This runs again after every key, so it changes the state only inside a handler.
pub fn show(edit app: App) {
  ui.intercept_keys(_ => {
    app.notice.clear()
    false
  })

  match app.page {
    :editor => editor_page(edit app)
    :comparison => comparison_page(edit app)
    :help => help_page(edit app)
  }

  if is_typed('q') { ui.quit() }
}

fn editor_page(edit app: App) {
  ui.row(gap: 1, () => {
    ui.canvas((edit frame) => picture.draw_editor(edit frame, app))
    sidebar(app.sketch)
  })

  status_line(app, "{position(app.cursor.point)}. {hint(app)}")
  ui.label(
    "? help  Enter draw  w wire  Tab fork  x cut  s suggest  v view  p print  q quit",
    style: key_style,
  )

  movement_keys(edit app)
  if app.branch_start() is none { wood_keys(edit app) } else { drawing_keys(edit app) }
  setting_keys(edit app)
  if is_typed('w') { app.toggle_wire() }
  if is_typed('t') { app.change_kind() }
  if is_typed('e') { app.load_example() }
  if is_typed('u') { app.undo() }
  if is_typed('v') { app.page = :comparison }
  if is_typed('?') { app.page = :help }
}

fn comparison_page(edit app: App) {
  ui.row(() => {
    ui.panel(
      "Before",
      () => ui.canvas((edit frame) => picture.draw_scene(edit frame, Scene.before(app.sketch))),
    )
    ui.panel(
      "After",
      () => ui.canvas((edit frame) => picture.draw_scene(edit frame, Scene.after(app.sketch))),
    )
  })

  ui.label(report.figures(app.sketch).join("   "), style: Style { bold: true })
  for warning in report.warnings(app.sketch) {
    ui.text(warning.sentence(app.sketch), style: warning_style)
  }

  status_line(app, "")
  ui.label("Esc back  p print  q quit", style: key_style)
  if ui.is_pressed(:escape) or is_typed('v') { app.page = :editor }
}

fn help_page(edit app: App) {
  ui.scroll("help", () => ui.text(help))
  ui.label("Esc back  q quit", style: key_style)
  if ui.is_pressed(:escape) or is_typed('?') { app.page = :editor }
}

fn is_typed(char: Char) -> Bool { ui.is_pressed(:char(char)) }

fn wood_keys(edit app: App) {
  if ui.is_pressed(:enter) { app.start_branch() }
  if ui.is_pressed(:tab) { app.hop(is_backward: false) }
  if ui.is_pressed(:tab, mods: :shift) { app.hop(is_backward: true) }
  if is_typed('[') { app.slide_inward() }
  if is_typed(']') { app.slide_outward() }
  if is_typed('d') { app.erase() }
  if is_typed('x') { app.toggle_cut() }
  if is_typed('X') { app.clear_cuts() }
  if is_typed('s') { app.propose_cuts(keeps_cuts: false) }
  if is_typed('S') { app.propose_cuts(keeps_cuts: true) }
}

fn drawing_keys(edit app: App) {
  if ui.is_pressed(:enter) { app.end_branch(forks: false) }
  if is_typed('f') { app.end_branch(forks: true) }
  if ui.is_pressed(:escape) { app.cancel_branch() }
}

fn movement_keys(edit app: App) {
  for way in Direction.all {
    if ui.is_pressed(way.arrow) or is_typed(way.letter) { app.step(way.dx, way.dy) }

    if ui.is_pressed(way.arrow, mods: :shift) or is_typed(way.capital) {
      app.step(way.dx * long_step_feet, way.dy * long_step_feet)
    }
  }
}

fn setting_keys(edit app: App) {
  for setting in Setting.all {
    (less, more) = keys_of(setting)
    if is_typed(less) { app.adjust(setting, -1) }
    if is_typed(more) { app.adjust(setting, 1) }
  }
}

// One block of text, so that a short screen loses the settings at its end and keeps the results.
fn sidebar(job: Sketch) {
  var runs =
    report.figures(job).map(figure => Run { text: "{figure}\n", style: Style { bold: true } })
  for warning in report.warnings(job) {
    runs.push(Run { text: "\n{warning.sentence(job)}\n", style: warning_style })
  }

  for setting in Setting.all {
    (less, more) = keys_of(setting)
    runs.push(Run {
      text: "\n{less}/{more} {setting.title.pad_end(12)}{job.settings.value_text(setting)}",
    })
  }

  ui.styled_text(runs, width: :fixed(sidebar_columns))
}

fn status_line(app: App, usual: Str) {
  if app.save_problem is some(problem) { ui.text(problem, style: warning_style) }
  if app.notice.is_empty() {
    ui.label(usual)
  } else {
    ui.text(app.notice, style: Style { color: :yellow })
  }
}

fn hint(app: App) -> Text {
  if app.sketch.is_blank() {
    return "Move up and press Enter for a trunk, or e for an example."
  }

  if app.sketch.wire_at(app.cursor.point) is some(at) {
    kind = app.sketch.wires[at].kind.title
    if app.sketch.wood.size() > 0 and app.branch_start() is not none {
      return "{kind}. Enter ends the branch, f forks, Esc cancels."
    }

    return "{kind}. t changes its kind, w removes this wire."
  }

  if app.sketch.wood.size() == 0 { return "Move to the top of the trunk, and press Enter." }
  if app.branch_start() is not none { return "Enter ends it, f ends it and forks, Esc cancels." }

  chosen = app.cursor.chosen else panic("a tree always has a chosen piece")
  if app.sketch.cuts.has(chosen) { return "x takes this cut back." }
  "{LeafLoss.of(app.sketch.wood, [chosen]).percent()}% of the leaves grow beyond here."
}

fn position(point: Point) -> Text {
  across = nearest_foot(point.x)
  "{across.abs()} ft {if across < 0 { "left" } else { "right" }}, {nearest_foot(point.y)} ft up"
}
