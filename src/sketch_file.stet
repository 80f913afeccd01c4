// Keeps a sketch in a JSON file.
import io
import json
import ./sketch { Sketch }

pub type SketchFile {
  pub readonly saved: Sketch,
  // What the file may hold if nobody else has changed it. A save that fails may still have been
  // written, so there can be more than one.
  own_contents: List<List<u8>>,
  has_failed: Bool = false,
}

pub data ChangedElsewhere {}

ChangedElsewhere is Shown {
  fn text(self) -> LogLine { "another program has changed the file" }
}

// A missing file stands for a blank sketch, and isn't created until there's something to save.
pub fn SketchFile.open(path: Path) -> SketchFile {
  contents = io.read(path) catch io.Error { reason: :missing, .. } {
    return SketchFile { saved: Sketch.new(), own_contents: [] }
  }

  SketchFile { saved: json.decode_saved<Sketch>(contents), own_contents: [contents] }
}

pub fn SketchFile.is_current(self, job: Sketch) -> Bool { job == @saved and not @has_failed }

pub fn SketchFile.save(edit self, path: Path, job: Sketch) {
  if not @is_current(job) { @write(path, job) }
}

// Before the sketch leaves memory, this also makes sure that the file still has what was saved.
pub fn SketchFile.save_finally(edit self, path: Path, job: Sketch) {
  if not @is_current(job) or not @is_intact(path) { @write(path, job) }
}

// If the file can't be read, a write either puts it back or says what's wrong.
fn SketchFile.is_intact(self, path: Path) -> Bool {
  @own_contents.is_empty() or (@own_contents.has(io.read(path)) catch _ { false })
}

fn SketchFile.write(edit self, path: Path, job: Sketch) {
  contents = json.encode(job).into_bytes()
  @has_failed = true  // Until the update returns.
  @own_contents.push_unique(contents)
  io.update(path, wait: 1s, found => {
    // Rule 7: what's replaced is something that this editor read or wrote.
    claim if succeeds and found is some(held) {
      any own in @own_contents { own == held }
    }

    if found is some(held) and not @own_contents.any(own => own == held) {
      fail ChangedElsewhere {}
    }

    contents
  })

  self = SketchFile { saved: job, own_contents: [contents] }
}
