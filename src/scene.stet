// What a drawing of a sketch has in it, whether it's for the terminal or for paper.
import ./geometry { Point, Segment, foot, mils_per_inch }
import ./leaves
import ./regrowth
import ./sketch { Sketch }
import ./viewport { Extent, Spot, Viewport }
import ./wire { Wire }
import ./zone { Zone, any_reaches }

// Later inks are drawn over earlier ones.
pub type Ink = leaf | wood | too_close

// A piece of wood as it stands today, and whether it `falls` to the cuts. The width is in inches.
pub data Stroke { line: Segment, width: F64, ink: Ink, leaf: Side?, falls: Bool }
pub type Side = left | right

const leaf_inches = 11.0

// A leaf slants forward from the start of its piece, so that it doesn't reach past the twig's end.
pub fn Stroke.leaf_tip(self, view: Viewport) -> Spot? {
  side = try @leaf
  from = view.spot(@line.from)
  way = view.spot(@line.to) - from
  across = Spot { x: -way.y, y: way.x } * if side is :left { -1.0 } else { 1.0 }
  from + (way + across) * (leaf_inches * view.scale / (way + across).length())
}

// A cut is across the start of its piece. One that isn't needed is on wood that falls anyway.
pub data CutMark { piece: Segment, is_needed: Bool }

pub data Scene {
  strokes: List<Stroke>,
  // The editor fades the wood that falls. "Before" shows it whole, and "After" has none.
  fades_what_falls: Bool,
  cuts: List<CutMark>,
  wires: List<Wire>,
  zones: List<Zone>,
  // A trail from the standing wood that will grow back first, as far as the zone that it reaches.
  regrowth: List<Point>,
  extent: Extent,
}

// Faded wood has no ink of its own, so it isn't red even inside a zone.
pub fn Scene.is_faded(self, stroke: Stroke) -> Bool { @fades_what_falls and stroke.falls }

// The stroke is along the piece, falls just if the piece does, and is red just if it's in a zone.
pub spec fn Stroke.shows(self, job: Sketch, piece: Int) -> Bool {
  @line == job.wood.line_of(piece)
    and @falls == job.wood.falls(piece, job.cuts)
    and (@ink is :too_close) == job.is_too_close(@line, 0)
}

pub spec fn show_all_wood(drawn: [Stroke], job: Sketch) -> Bool {
  drawn.size == job.wood.pieces.size
    and (every piece in 0..drawn.size {
      any stroke in drawn { stroke.shows(job, piece) }
    })
    and every stroke in drawn {
      any piece in 0..drawn.size { stroke.shows(job, piece) }
    }
}

// The tree as the editor shows it, with the cuts made.
pub fn Scene.new(job: Sketch) -> Scene {
  // All the wood is drawn, and just what grows beyond a cut is faded.
  claim show_all_wood(result.strokes, job)
  claim every stroke in result.strokes { result.is_faded(stroke) == stroke.falls }

  scene_of(job, fades_what_falls: true, regrowth: first_regrowth(job, job.cuts))
}

// The tree as it stands today, with marks where the cuts will go.
pub fn Scene.before(job: Sketch) -> Scene {
  // All the wood is drawn whole, and just what grows beyond a cut is marked as falling.
  claim show_all_wood(result.strokes, job)
  claim every stroke in result.strokes { not result.is_faded(stroke) }

  scene_of(job, fades_what_falls: false, regrowth: first_regrowth(job, cuts: []))
}

// The tree as the crew will leave it, at the same scale.
pub fn Scene.after(job: Sketch) -> Scene {
  claim every piece in 0..job.wood.pieces.size {
    job.wood.falls(piece, job.cuts) or any stroke in result.strokes { stroke.shows(job, piece) }
  }

  claim every stroke in result.strokes {
    any piece in 0..job.wood.pieces.size {
      stroke.shows(job, piece) and not job.wood.falls(piece, job.cuts)
    }
  }

  var shown = Scene.new(job)
  shown.strokes.retain(stroke => not stroke.falls)
  shown.cuts.clear()
  shown
}

fn scene_of(job: Sketch, fades_what_falls: Bool, take regrowth: List<Point>) -> Scene {
  zones = job.zones()
  var extent = Extent.new()
  for piece in job.wood.pieces { extent.include(piece.tip, foot) }
  for wire in job.wires {
    if wire.kind is :cable { extent.include(wire.place(), foot) }
  }

  for zone in zones { extent.include(zone.axis.base, zone.clearance) }

  Scene {
    strokes: strokes(job),
    fades_what_falls,
    cuts: cut_marks(job),
    wires: job.wires,
    zones,
    regrowth,
    extent,
  }
}

fn strokes(job: Sketch) -> List<Stroke> {
  claim show_all_wood(result, job)

  (is_bare, carried, zones) = (job.wood.bare_pieces(), leaves.on_each_limb(job.wood), job.zones())
  var drawn = List<Stroke>()
  for piece, falls in job.wood.fallen(job.cuts) {
    invariant drawn.size == piece and every done in 0..piece { drawn[done].shows(job, done) }

    line = job.wood.segment(piece)
    has_leaves = not is_bare[piece] and line.from != line.to
    drawn.push(Stroke {
      line,
      width: thickness(carried[piece]),
      ink: ink(any_reaches(zones, line, 0), has_leaves),
      leaf: if not has_leaves { none } else if piece % 2 == 0 { :left } else { :right },
      falls,
    })
  }

  drawn.sorted_by(stroke => Int(stroke.ink))
}

table ink(is_too_close: Bool, has_leaves: Bool) -> Ink {
  true  | _     => :too_close
  false | true  => :leaf
  false | false => :wood
}

// A limb's cross-section is in proportion to the leaves that it feeds. This is only for looks, so
// it stops at a width that still leaves room for the rest of the drawing.
fn thickness(leaves_fed: Size) -> F64 { min(0.4 * F64(leaves_fed / mils_per_inch).sqrt(), 24) }

fn cut_marks(job: Sketch) -> List<CutMark> {
  needed = job.needed_cuts()
  marks = Set.of(job.cuts)
    .map(cut => CutMark { piece: job.wood.segment(cut), is_needed: needed.has(cut) })
  marks.sorted_by(mark => mark.is_needed)
}

fn first_regrowth(job: Sketch, cuts: [Size]) -> List<Point> {
  gap = regrowth.narrowest_gap(job.wood, cuts, job.zones()) else return []
  line = job.wood.segment(gap.piece)
  target = gap.zone.axis.nearest_place(line)
  way = Segment { from: line.nearest_place(target), to: target }
  way.foot_marks().filter(mark => gap.zone.gap_to(Segment { from: mark, to: mark }) >= 0)
}
