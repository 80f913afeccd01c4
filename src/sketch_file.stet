// Keeps a sketch in a JSON file.
import io
import json
import ./sketch { Sketch }

pub type SketchFile {
  pub readonly saved: Sketch,
  // The last of this editor's contents that the file is known to have held.
  known: List<u8>? = none,
  // What the last write was to put there. One that fails may still have been written.
  attempted: List<u8>? = none,
  has_failed: Bool = false,
}

pub data ChangedElsewhere {}

ChangedElsewhere is Shown {
  fn text(self) -> LogLine { "another program has changed the file" }
}

// A missing file stands for a blank sketch, and isn't created until there's something to save.
pub fn SketchFile.open(path: Path) -> SketchFile {
  contents = io.read(path) catch io.Error { reason: :missing, .. } {
    return SketchFile { saved: Sketch.new() }
  }

  SketchFile { saved: json.decode_saved<Sketch>(contents), known: contents }
}

pub fn SketchFile.is_current(self, job: Sketch) -> Bool { job == @saved and not @has_failed }

pub fn SketchFile.save(edit self, path: Path, job: Sketch) {
  if not @is_current(job) { @write(path, job) }
}

// Before the sketch leaves memory, this also makes sure that the file still has what was saved.
pub fn SketchFile.save_finally(edit self, path: Path, job: Sketch) {
  if not @is_current(job) or not @is_intact(path) { @write(path, job) }
}

// If the file can't be read, a write either puts it back or says what's wrong.
fn SketchFile.is_intact(self, path: Path) -> Bool {
  known = @known else return true
  (io.read(path) == known) catch _ { false }
}

fn SketchFile.write(edit self, path: Path, job: Sketch) {
  contents = json.encode(job).into_bytes()
  @has_failed = true  // Until the update returns.
  io.update(path, wait: 1s, found => {
    claim if succeeds { SketchFile.begin_write(found: found) returned _ }

    @begin_write(found, contents)
    contents
  })

  self = SketchFile { saved: job, known: contents }
}

// Fails unless `contents` may replace what was found in the file.
fn SketchFile.begin_write(edit self, found: [u8]?, contents: [u8]) {
  // The file is changed only if it's missing, or holds what this editor read or wrote.
  claim succeeds
    == (found is none or found == old @known or found == old @attempted or found == contents)

  // A save that's refused makes nothing this editor's own.
  claim if fails { self == old self }
  claim if succeeds {
    @attempted == contents and @known == if found is none { old @known } else { found }
  }

  if found is some(held) {
    if held != @known and held != @attempted and held != contents { fail ChangedElsewhere {} }
    @known = held
  }

  @attempted = contents
}
