// What a drawing of a sketch has in it, whether it's for the terminal or for paper.
import ./geometry { Segment, foot }
import ./sketch { Sketch }
import ./viewport { Extent }

// Later inks are drawn over earlier ones.
pub type Ink = fallen | leaf | wood

// The width is in inches.
pub data Stroke { line: Segment, width: F64, ink: Ink }

// A cut is across the start of its piece. One that isn't needed is on wood that falls anyway.
pub data CutMark { piece: Segment, is_needed: Bool }

pub data Scene { strokes: List<Stroke>, cuts: List<CutMark>, extent: Extent }

pub fn Scene.new(job: Sketch) -> Scene {
  var strokes = List<Stroke>(), extent = Extent.new()
  (leaves, carried) = (job.wood.leaves(), job.wood.leaves_carried())
  has_fallen = job.wood.fallen(job.cuts)
  for piece in 0..job.wood.size() {
    line = job.wood.segment(piece)
    extent.include(line.to, foot)
    ink: Ink = if has_fallen[piece] { :fallen } else if leaves[piece] > 0 { :leaf } else { :wood }
    strokes.push(Stroke { line, width: thickness(carried[piece]), ink })
  }

  strokes.sort_by(stroke => Int(stroke.ink))
  needed = job.needed_cuts()
  cuts = job.cuts.map(cut => CutMark { piece: job.wood.segment(cut), is_needed: needed.has(cut) })
  Scene { strokes, cuts: cuts.sorted_by(cut => cut.is_needed), extent }
}

// A limb's cross-section is in proportion to the leaves that it feeds. This is only for looks, so
// it stops at a width that still leaves room for the rest of the drawing.
fn thickness(leaves_carried: Size) -> F64 { min(0.4 * F64(leaves_carried).sqrt(), 24) }
