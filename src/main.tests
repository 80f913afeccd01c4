// These tests run the real main on a fake terminal. Time is simulated, so waiting takes no time.
import sockets { FakeSignals }
import system { FakeDisk, FakeEnv, FakeLog, FakeStdin, FakeStdout }
import tasks
import unix { FakeTerminal }
import extra/tui
import ./example
import ./geometry { at_feet }
import ./samples { cut_twice }
import ./sketch { Sketch }
import ./wire { Wire }

with Env = FakeEnv { vars: Map(), arguments: ["oak.json"] },
  Fs, Disk, FileInfo, FileControl = FakeDisk.new(),
  Log = FakeLog.new(),
  Signals = FakeSignals.new(),
  Stdin = FakeStdin { input: [], stays_open: true },
  Stdout, Console = FakeStdout.new(),
  Terminal = FakeTerminal.new()

fn saved_sketch() -> Sketch { SketchFile.open("oak.json").saved }

fn screen() -> Text {
  var pane = tui.Pane.new(80, 24, 0)
  _ = pane.push(Stdout.out)
  pane.frame(0).text()
}

test "q quits, and the terminal is put back" {
  // If the q were lost, the program would rightly keep running.
  run_as_written()
  Stdin.after(1s, "k")
  Stdin.after(2s, "q")
  expect main() == 0 and Terminal.mode is :normal
  expect Stdout.out.contains("quit")
  expect not Fs.files.has("oak.json")
}

test "Ctrl-C isn't a success, but keeps the sketch" {
  run_as_written()
  Stdin.after(1s, "e\x03")
  expect main() == 130 and saved_sketch() == example.street_tree()
}

test "the terminal is put back and the sketch is kept after SIGTERM" {
  run_as_written()  // If the signal were lost, the program would rightly keep running.
  Stdin.after(990ms, "e")
  Signals.after(1s, :term)
  _ = main()
  expect Terminal.mode is :normal and Signals.exit_signal == :term
  expect saved_sketch() == example.street_tree()
}

test "it says so if there's no terminal" {
  Terminal.attached = false
  expect main() == 1 and Log.lines.any(line => line.contains("can't use the terminal"))
}

test "a sketch opens as it was left" {
  run_as_written()
  Stdin.after(1s, "esCq")
  expect main() == 0
  Stdin.after(1s, "Gq")
  expect main() == 0

  var expected = example.street_tree()
  _ = expected.propose_cuts()
  expected.settings.clearance = 126
  expected.settings.yearly_growth = 27
  expect saved_sketch() == expected
}

test "my cuts and those that S added are all saved" {
  run_as_written()
  Stdin.after(1s, "eKKkkHh[xSq")
  expect main() == 0

  Stdin.after(3s, "q")
  expect run_with_meddling(() => {
    expect ["Cuts: 4", "20%", "1.2 years"].all(text => screen().contains(text))
  }) == 0
}

test "an S that adds nothing doesn't write the file" {
  run_as_written()
  Stdin.after(1s, "KKKKKKKKKK\rJJJJJJ\rLLLL\rLwHHhhhxSq")
  expect main() == 0 and saved_sketch().cuts.size == 1

  (contents, changes) = (copy Fs.files["oak.json"], Fs.changes_tried)
  Stdin.after(1s, "Sq")
  expect main() == 0 and Fs.files["oak.json"] == contents and Fs.changes_tried == changes
}

test "the kinds of wire, a secondary's clearance and the overhang are saved" {
  run_as_written()
  Stdin.after(1s, "eLLLLKKKKKwkkkkwhhhhKkwJjjjjwtJjwttsBOq")
  expect main() == 0

  job = saved_sketch()
  expect job.wires.map(wire => wire.kind) == [:primary, :secondary, :cable]
  expect job.settings.secondary_clearance == 42 and job.settings.overhang == :ft_5
}

// What the program saved after `es`, before wires had kinds.
fn older_file() -> Text {
  `{"wood":WOOD,"cuts":[148,166,209],"wires":[{"x":240,"y":348},{"x":240,"y":300}],"settings":{"clearance":120,"yearly_growth":24,"allowed_percent":25,"years_wanted":1}}`.replace(
    "WOOD",
    json.encode(example.street_tree().wood),
  )
}

test "a file from before wires had kinds opens with primaries, gives the same answers and is kept" {
  run_as_written()
  Fs.files["oak.json"] = older_file().into_bytes()
  Stdin.after(3s, "vq")
  expect run_with_meddling(() => {
    expect ["Cuts: 3", "13%", "1.2 years", "Secondary   3 ft", "Overhang    0 ft"].all(
      text => screen().contains(text)
    )
  }) == 0

  expect Fs.files["oak.json"] == older_file()
  expect saved_sketch().wires.map(wire => wire.kind) == [:primary, :primary]
}

test "a change is saved without waiting for the end" {
  run_as_written()
  Stdin.after(1s, "e")
  Stdin.after(3s, "q")
  _ = tasks.all(
    () => main(),
    () => {
      _ = tasks.sleep(2s)
      expect saved_sketch() == example.street_tree()
    },
  )
}

// Runs the program, and does something else two seconds in.
fn run_with_meddling(meddle: fn()) -> u8 {
  (code, _) = tasks.all(
    () => main(),
    () => {
      _ = tasks.sleep(2s)
      meddle()
    },
  )
  code
}

test "if another program changes the file, that's kept, and the sketch is printed at the end" {
  run_as_written()
  edits_again = each(false, true)
  Stdin.after(1s, "e")
  Stdin.after(3s, if edits_again { "C" } else { "k" })
  Stdin.after(4s, "q")
  expect run_with_meddling(() => Fs.files["oak.json"] = copy "shopping list".bytes) == 1
  expect Fs.files["oak.json"] == "shopping list"
  expect Log.lines.any(line => line.contains("another program has changed the file"))
  expect Stdout.out.contains("saved:") == edits_again

  var expected = example.street_tree()
  if edits_again { expected.settings.clearance = 126 }
  expect Stdout.out.contains(json.encode(expected))
}

test "a file that's removed while the sketch is open is put back at the end" {
  run_as_written()
  Stdin.after(1s, "e")
  Stdin.after(4s, "q")
  expect run_with_meddling(() => _ = Fs.files.swap_remove("oak.json")) == 0
  expect saved_sketch() == example.street_tree()
}

test "a sketch that's only looked at isn't written again" {
  run_as_written()
  Fs.files["oak.json"] = copy cut_twice.bytes
  Fs.free_bytes = 0
  Stdin.after(1s, "kvq")
  expect main() == 0 and Fs.files["oak.json"] == cut_twice
}

fn save_example() {
  Fs.files["oak.json"] = json.encode(example.street_tree()).into_bytes()
}

test "Delete leaves the saved tree alone" {
  run_as_written()
  save_example()
  Stdin.after(1s, "\x1b[3~q")
  expect main() == 0 and Fs.changes_tried == 0
  expect saved_sketch() == example.street_tree()
}

test "Alt with a letter acts as Esc and then that letter" {
  run_as_written()
  Stdin.after(1s, "e\t\t\t?")
  Stdin.after(2s, "\x1bx")
  Stdin.after(3s, "q")
  expect main() == 0 and saved_sketch().cuts.size == 1
}

test "a copy that only looked quits quietly, though another copy has changed the sketch" {
  run_as_written()
  save_example()
  var pruned = example.street_tree()
  _ = pruned.propose_cuts()

  Stdin.after(3s, "v")
  Stdin.after(4s, "\x1b")
  Stdin.after(5s, "q")
  expect run_with_meddling(() => {
    var other = SketchFile.open("oak.json")
    other.save_finally("oak.json", pruned)
  }) == 0

  expect not Stdout.out.contains("pieces") and Log.lines.is_empty()
  expect saved_sketch() == pruned and pruned.cuts.size == 3
}

test "a sketch that's renamed while it's only looked at doesn't come back under its old name" {
  run_as_written()
  save_example()
  Stdin.after(3s, "q")
  expect run_with_meddling(() => io.rename("oak.json", "elm.json")) == 0
  expect Fs.files.keys() == ["elm.json"]
}

// Keys that leave the example as it is, though some of them would change another sketch.
table Look      | keys: Str {
  move          | "Kl"
  hop           | "\t]"
  compare       | "vv"
  help          | "??"
  drop_a_branch | "\rk\x1b"
  no_undo       | "u"
  no_example    | "e"
  no_cuts       | "X"
}

type Looks = List<Look> where it.size <= 4

type Meddling = nothing | remove | overwrite | deny

// These go behind the disk's back, so any change that it counts is the program's.
fn Meddling.apply(self) {
  match self {
    :nothing => {}
    :remove => Fs.files.clear()
    :overwrite => Fs.files["oak.json"] = copy cut_twice.bytes
    :deny => Fs.denied.push("oak.json")
  }
}

test "only looking writes nothing and says nothing, whatever happens to the file" (
  looks: Looks,
  meddling: Meddling,
  is_interrupted: Bool,
) {
  run_as_written()
  save_example()
  for at, look in looks { Stdin.after(700ms * (at + 1), look.keys) }
  Stdin.after(4s, if is_interrupted { "\x03" } else { "q" })

  expect run_with_meddling(() => meddling.apply()) == if is_interrupted { 130 } else { 0 }
  expect Fs.changes_tried == 0 and Fs.files.has("oak.json") == (meddling is not :remove)
  expect Log.lines.is_empty()
  expect not Stdout.out.contains("pieces") and not Stdout.out.contains("saved:")
}

test "a copy protects a sketch that it has changed, even if that was undone" {
  run_as_written()
  save_example()
  (change, undo) =
    each(("C", "u"), ("C", "c"), ("s", "u"), ("w", "w"), ("\td", "u"), ("\rk\r", "u"))

  // An undo that comes at once leaves nothing to be saved on the way.
  Stdin.after(1s, change)
  Stdin.after(each(1s, 1500ms), undo)
  Stdin.after(3s, "q")
  meddling = each(Meddling.all)
  code = run_with_meddling(() => meddling.apply())

  is_refused = meddling is :overwrite | :deny
  expect code == if is_refused { 1 } else { 0 }
  expect Stdout.out.contains(json.encode(example.street_tree())) == is_refused
  expect Fs.files["oak.json"]
    == if meddling is :overwrite { copy cut_twice } else { json.encode(example.street_tree()) }
}

test "a file that isn't a sketch is left alone" {
  run_as_written()
  contents = each(
    "",
    "shopping list",
    `{}`,
    `{"wood":{"pieces":[]},"color":"red"}`,
    `{"wood":{"pieces":[]},"cuts":[0]}`,
    `{"wood":{"pieces":[]},"wires":[{"x":0,"y":12,"kind":"rope"}]}`,
    `{"wood":{"pieces":[]},"settings":{"overhang":"ft_7"}}`,
    `{"wood":{"pieces":[]},"settings":{"yearly_growth":0}}`,
    `{"wood":{"pieces":[{"parent":0,"tip":{"x":0,"y":12}}]}}`,
    `{"wood":{"pieces":[{"tip":{"x":0,"y":12}},{"tip":{"x":0,"y":24}}]}}`,
    `{"wood":{"pieces":[{"tip":{"x":0,"y":-12}}]}}`,
  )
  Fs.files["oak.json"] = copy contents.bytes
  expect main() == 1 and Fs.files["oak.json"] == contents
  expect Log.lines.any(line => line.contains("isn't a sketch"))
}

test "a sketch that was written by hand may have pieces of any length, and a cut twice" {
  Fs.files["oak.json"] = copy `{"wood":{"pieces":[{"tip":{"x":0,"y":0}},{"parent":0,"tip":{"x":0,"y":240}},{"parent":0,"tip":{"x":240,"y":240}}]},"cuts":[1,1],"wires":[{"x":300,"y":250}]}`.bytes
  Stdin.after(1s, "\t\t")
  Stdin.after(2s, "sq")
  expect main() == 0 and saved_sketch().cuts == [2]
}

test "a sketch that can't be saved is printed at the end" {
  run_as_written()
  Fs.free_bytes = 0
  Stdin.after(1s, "e")
  Stdin.after(2s, "q")
  expect main() == 1
  expect Stdout.out.contains("saved:") and Stdout.out.contains(json.encode(example.street_tree()))
}

test "a save that failed is tried again, with no key pressed" {
  run_as_written()
  Fs.free_bytes = 0
  Stdin.after(1s, "e")
  Signals.after(4s, :term)
  _ = run_with_meddling(() => {
    expect screen().contains("Not saved:")
    Fs.free_bytes = 1_000_000
    _ = tasks.sleep(1s)
    expect not screen().contains("Not saved:") and saved_sketch() == example.street_tree()
  })
}

test "a file that can't be read isn't taken for a blank sketch" {
  run_as_written()
  Fs.files["oak.json"] = copy cut_twice.bytes
  Fs.denied.push("oak.json")
  expect main() == 1 and Fs.files["oak.json"] == cut_twice
  expect Log.lines.any(line => line.contains("can't read the sketch"))
}

test "the sketch goes where it's named or in sketch.json, and the sheet in the working folder" {
  run_as_written()
  io.make_folders("jobs")
  has_name = each(false, true)
  Env.arguments = if has_name { ["jobs/elm.json"] } else { [] }
  Stdin.after(1s, "epq")
  expect main() == 0
  expect Fs.files.keys().sorted()
    == if has_name {
      ["elm-sheet.svg", "jobs/elm.json"]
    } else {
      ["sketch-sheet.svg", "sketch.json"]
    }
}

test "p doesn't replace a sheet with an empty one" {
  run_as_written()
  Fs.files["oak-sheet.svg"] = copy "the last sheet".bytes
  Stdin.after(1s, "pq")
  expect main() == 0 and Fs.files["oak-sheet.svg"] == "the last sheet"
}

test "p writes the sheet, named after the sketch" {
  run_as_written()
  Stdin.after(1s, "espq")
  expect main() == 0
  expect Fs.files["oak-sheet.svg"] == sheet.svg(saved_sketch(), "oak")
}

test "with only a wire, p asks for a tree, stays in the editor and writes no sheet" {
  run_as_written()
  Stdin.after(1s, "wep")
  Stdin.after(3s, "q")
  expect run_with_meddling(() => {
    expect screen().contains("Draw a tree first.") and screen().contains("Enter draw")
  }) == 0

  job = saved_sketch()
  expect job.wood.size() == 0 and job.wires == [Wire { x: 0, y: 0, kind: :primary }]
  expect Fs.files.keys() == ["oak.json"]
}

test "p writes the same sheet with a branch begun, or from the help" {
  run_as_written()
  Stdin.after(1s, each("epq", "e\rLLpq", "e?pq"))
  expect main() == 0
  expect Fs.files["oak-sheet.svg"] == sheet.svg(example.street_tree(), "oak")
}

test "Esc after p goes back to the branch that was being drawn" {
  run_as_written()
  Stdin.after(500ms, "e\rLLp")
  Stdin.after(1s, "\x1b")
  Stdin.after(3s, "\rq")
  expect run_with_meddling(() => { expect screen().contains("Enter ends it") }) == 0

  expect saved_sketch().wood.pieces.last()?.tip == at_feet(10, 1)
}

test "it says so if the sheet can't be written" {
  var editor = App.new(example.street_tree())
  Fs.free_bytes = 0
  print_sheet("oak", edit editor)
  expect editor.notice.starts_with("Can't write the sheet")
}
