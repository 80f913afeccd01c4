import system { FakeDisk }
import tasks
import ./example
import ./geometry { at_feet }

with Fs, Disk, FileInfo, FileControl = FakeDisk.new()

fn with_wire_at(feet: Int) -> Sketch {
  var job = Sketch.new()
  job.toggle_wire(at_feet(feet, 20))
  job
}

test "of three editors that save at once, one wins and the others are told" {
  opened = SketchFile.open("oak.json")
  results = simulate(only: [], () => tasks.map([1, 2, 3], feet => {
    var file = copy opened
    file.save("oak.json", with_wire_at(feet)) catch ChangedElsewhere(_) { return none }
    some(feet)
  }))

  winners = results.filter_map(feet => feet)
  expect winners.size == 1 and SketchFile.open("oak.json").saved == with_wire_at(winners[0])
}

test "a save that was refused gives no right to replace the same sketch from another editor" {
  var mine = SketchFile.open("oak.json"), theirs = SketchFile.open("oak.json")
  theirs.save("oak.json", with_wire_at(1))
  expect mine.save("oak.json", with_wire_at(2)) fails ChangedElsewhere {}

  theirs.save_finally("oak.json", with_wire_at(2))
  expect mine.save("oak.json", with_wire_at(3)) fails ChangedElsewhere {}
  expect SketchFile.open("oak.json").saved == with_wire_at(2)
}

// This tries every order of four saves, by two editors, of three sketches.
test "an editor replaces just the sketch that it last opened or saved" {
  var first = SketchFile.open("oak.json")
  first.save("oak.json", with_wire_at(0))

  var editors = List.filled(2, SketchFile.open("oak.json")), last_seen = [0, 0], in_file = 0
  for _ in 0..4 {
    (editor, feet) = (each(0..2), each(0..3))
    edit file = editors[editor]
    if in_file == last_seen[editor] or in_file == feet {
      file.save_finally("oak.json", with_wire_at(feet))
      (in_file, last_seen[editor]) = (feet, feet)
    } else {
      expect file.save_finally("oak.json", with_wire_at(feet)) fails ChangedElsewhere {}
    }

    expect SketchFile.open("oak.json").saved == with_wire_at(in_file)
  }
}

test "a failed save leaves a whole sketch, and doesn't stop the next one" {
  var file = SketchFile.open("oak.json")
  file.save("oak.json", with_wire_at(1))
  simulate(() => file.save("oak.json", with_wire_at(2)) catch _ {})
  expect [with_wire_at(1), with_wire_at(2)].has(SketchFile.open("oak.json").saved)

  // The first of these is an undo, back to what was last known to be saved.
  job = each(with_wire_at(1), example.street_tree())
  file.save("oak.json", job)
  expect SketchFile.open("oak.json").saved == job
}

test "saves that fail one after another don't make the file look like someone else's" {
  var file = SketchFile.open("oak.json")
  simulate(() => {
    for feet in 1..=3 {
      file.save("oak.json", with_wire_at(feet)) catch io.Error(_) {}
    }
  })

  file.save("oak.json", with_wire_at(4))
  expect SketchFile.open("oak.json").saved == with_wire_at(4)
}

test "a power cut after a save keeps it, and one during a save leaves a whole sketch" {
  var file = SketchFile.open("oak.json")
  file.save("oak.json", with_wire_at(1))

  changes = each(0..=12)
  Disk.power_loss_after = changes
  is_saved = {
    file.save("oak.json", with_wire_at(2))
    true
  } catch _ {
    false
  }

  Disk.restart(each(0..9))

  // The cuts reach from the start of the save to past its end.
  if changes is 0 | 12 { expect is_saved == (changes == 12) }

  found = SketchFile.open("oak.json").saved
  expect found == with_wire_at(2) or (not is_saved and found == with_wire_at(1))
}
