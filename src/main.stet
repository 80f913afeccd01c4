// pruning [FILE]
//
// Sketches a tree beside a power line, and tries cuts on it. The sketch is saved as it changes.
import cli
import io
import json
import screen_io { ScreenIo }
import terminal
import extra/term_ui as ui
import ./app { App }
import ./sheet
import ./sketch_file { SketchFile }
import ./view

// Sketches a tree beside a power line, and tries cuts on it. Press ? inside for the keys.
data Options {
  file: cli.File?,  // where the sketch is kept, or else in sketch.json
}

Options is cli.Cli { file as "FILE" }

// The sheet aside, files are only written by an update, which first looks at what's there.
claim never uses files except [files.read, io.update, print_sheet]

// Nothing else updates a file, since only these two check whose it is.
claim never uses files except [files.read, SketchFile.save, SketchFile.save_finally, print_sheet]

// Nor does anything save but these two, which leave a sketch alone until it has changed.
claim never uses files except [files.read, autosave, save_on_exit, print_sheet]

// How long the program has to finish after a signal such as SIGTERM.
const time_to_stop = 5s
const save_interval = 250ms

type State { app: App, file: SketchFile }

// Drawing goes on after a failure, and the save is tried again.
fn autosave(path: Path, edit state: State) {
  claim if not old state.app.has_changed { io.update never called }

  if not state.app.has_changed { return }
  if not state.file.is_current(state.app.sketch) and ui.every("save", save_interval) {
    state.app.save_problem = none
    state.file.save(path, state.app.sketch) catch e { state.app.save_problem = "Not saved: {e}" }
  }
}

fn save_on_exit(path: Path, edit state: State) {
  claim if not old state.app.has_changed { succeeds and io.update never called }

  if state.app.has_changed { state.file.save_finally(path, state.app.sketch) }
}

// The sheet for jobs/oak.json is oak-sheet.svg, in the working folder.
fn job_name(file: cli.File?) -> Text {
  named = file else return "sketch"
  (whole, last_part) = named.text().cut_last('/')
  (last_part else whole).trim_suffix(".json")
}

fn print_sheet(name: Str, edit editor: App) {
  if editor.sketch.wood.size() == 0 { return editor.notice.add("Draw a tree first.") }

  editor.page = :comparison
  io.save("./{name}-sheet.svg", sheet.svg(editor.sketch, name)) catch e {
    return editor.notice.add("Can't write the sheet: {e}")
  }

  editor.notice = "Wrote {name}-sheet.svg. Open it in a browser to print it."
}

// Takes over the terminal, runs the view until it ends, and then puts the terminal back.
fn run_on_screen(path: Path, name: Str, edit state: State) -> ui.Ending {
  keys_only = ui.Options { uses_mouse: false, uses_alt: false }
  (ending, received) = terminal.full_screen(time_to_stop, screen => with ScreenIo = screen.io() {
    ui.run(edit state, keys_only, (edit draft, edit provider) => with ui.View = edit provider {
      view.show(edit draft.app)
      if ui.is_pressed(:char('p')) { print_sheet(name, edit draft.app) }
      autosave(path, edit draft)
    })
  })

  // If a signal stopped the program, it exits by that signal once main has returned.
  if received is some(signal) { Signals.exit_with_signal(signal) }
  ending
}

fn main() -> u8 {
  options = cli.read<Options>("pruning") catch e { return cli.report(e) }
  path: Path = if options.file is some(named) { named.path() } else { "sketch.json" }
  file = SketchFile.open(path) catch e {
    return match e {
      io.Error(problem) => io.report(1, "pruning: can't read the sketch: {problem}")
      json.Error(problem) => io.report(1, "pruning: that file isn't a sketch: {problem}")
    }
  }

  var state = State { app: App.new(file.saved), file }
  code: u8 = match run_on_screen(path, job_name(options.file), edit state) {
    :quit => 0
    :interrupted => 130  // as a shell reports Ctrl-C
  } catch e {
    io.report(1, "pruning: can't use the terminal: {e}")
  }

  // The work is saved however the screen ended.
  save_on_exit(path, edit state) catch e {
    Console.print(json.encode(state.app.sketch))
    return io.report(1, "pruning: can't save the sketch, so it's printed above: {e}")
  }

  code
}
