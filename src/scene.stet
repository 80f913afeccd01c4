// What a drawing of a sketch has in it, whether it's for the terminal or for paper.
import ./geometry { Point, Segment, foot, mils_per_inch }
import ./leaves
import ./regrowth
import ./sketch { Sketch }
import ./viewport { Extent, Spot, Viewport }
import ./wire { Wire }
import ./zone { Zone, any_reaches }

// Later inks are drawn over earlier ones.
pub type Ink = fallen | leaf | wood | too_close

// The width is in inches. Wood that `comes_off` is shown standing, but a planned cut will take it.
pub data Stroke { line: Segment, width: F64, ink: Ink, leaf: Side?, comes_off: Bool }
pub type Side = left | right

const leaf_inches = 11.0

// A leaf slants forward from the start of its piece, so that it doesn't reach past the twig's end.
pub fn Stroke.leaf_tip(self, view: Viewport) -> Spot? {
  side = try @leaf
  from = view.spot(@line.from)
  way = view.spot(@line.to) - from
  across = Spot { x: -way.y, y: way.x } * if side is :left { -1.0 } else { 1.0 }
  from + (way + across) * (leaf_inches * view.scale / (way + across).length())
}

// A cut is across the start of its piece. One that isn't needed is on wood that falls anyway.
pub data CutMark { piece: Segment, is_needed: Bool }

pub data Scene {
  strokes: List<Stroke>,
  cuts: List<CutMark>,
  wires: List<Wire>,
  zones: List<Zone>,
  // A trail from the standing wood that will grow back first, as far as the zone that it reaches.
  regrowth: List<Point>,
  extent: Extent,
}

// The stroke is along the piece. It's faded just if the piece falls, red just if the piece is left
// inside a zone, and comes off just if the `planned` cuts take the piece.
pub spec fn Stroke.shows(self, job: Sketch, piece: Int, planned: [Size]) -> Bool {
  (line, falls) = (job.wood.line_of(piece), job.wood.falls(piece, job.cuts))
  @line == line
    and (@ink is :fallen) == falls
    and (@ink is :too_close) == (not falls and job.is_too_close(line, 0))
    and @comes_off == job.wood.falls(piece, planned)
}

pub spec fn show_all_wood(drawn: [Stroke], job: Sketch, planned: [Size]) -> Bool {
  drawn.size == job.wood.pieces.size
    and (every piece in 0..drawn.size {
      any stroke in drawn { stroke.shows(job, piece, planned) }
    })
    and every stroke in drawn {
      any piece in 0..drawn.size { stroke.shows(job, piece, planned) }
    }
}

// The sketch's own cuts are shown as made, and the `planned` ones as still to come.
pub fn Scene.new(job: Sketch, planned: [Size] = []) -> Scene {
  // All the wood is drawn, and just what grows beyond a cut is faded.
  claim show_all_wood(result.strokes, job, planned)

  zones = job.zones()
  var extent = Extent.new()
  for piece in job.wood.pieces { extent.include(piece.tip, foot) }
  for wire in job.wires {
    if wire.kind is :cable { extent.include(wire.place(), foot) }
  }

  for zone in zones { extent.include(zone.axis.base, zone.clearance) }

  Scene {
    strokes: strokes(job, planned),
    cuts: cut_marks(job),
    wires: job.wires,
    zones,
    regrowth: first_regrowth(job),
    extent,
  }
}

// The tree as it stands today, with marks where the cuts will go and on the wood that they'll take.
pub fn Scene.before(job: Sketch) -> Scene {
  // All the wood is whole, and just what the cuts take is marked as coming off.
  claim every piece in 0..job.wood.pieces.size {
    any stroke in result.strokes {
      stroke.line == job.wood.line_of(piece)
        and stroke.ink is not :fallen
        and stroke.comes_off == job.wood.falls(piece, job.cuts)
    }
  }

  claim every stroke in result.strokes {
    (any piece in 0..job.wood.pieces.size {
      stroke.line == job.wood.line_of(piece) and stroke.comes_off == job.wood.falls(piece, job.cuts)
    })
      and stroke.ink is not :fallen
      and (stroke.ink is :too_close) == job.is_too_close(stroke.line, 0)
  }

  var uncut = copy job
  uncut.clear_cuts()
  Scene { ..Scene.new(uncut, planned: job.cuts), cuts: cut_marks(job) }
}

// The tree as the crew will leave it, at the same scale.
pub fn Scene.after(job: Sketch) -> Scene {
  claim every piece in 0..job.wood.pieces.size {
    job.wood.falls(piece, job.cuts) or any stroke in result.strokes { stroke.shows(job, piece, []) }
  }

  claim every stroke in result.strokes {
    any piece in 0..job.wood.pieces.size {
      stroke.shows(job, piece, []) and not job.wood.falls(piece, job.cuts)
    }
  }

  var shown = Scene.new(job)
  shown.strokes.retain(stroke => stroke.ink is not :fallen)
  shown.cuts.clear()
  shown
}

fn strokes(job: Sketch, planned: [Size]) -> List<Stroke> {
  claim show_all_wood(result, job, planned)

  (is_bare, carried, zones) = (job.wood.bare_pieces(), leaves.on_each_limb(job.wood), job.zones())
  comes_off = job.wood.fallen(planned)
  var drawn = List<Stroke>()
  for piece, has_fallen in job.wood.fallen(job.cuts) {
    invariant drawn.size == piece
      and every done in 0..piece { drawn[done].shows(job, done, planned) }

    line = job.wood.segment(piece)
    is_too_close = any_reaches(zones, line, 0)
    has_leaves = not is_bare[piece] and line.from != line.to
    drawn.push(Stroke {
      line,
      width: thickness(carried[piece]),
      ink: ink(has_fallen, is_too_close, has_leaves),
      leaf: if not has_leaves { none } else if piece % 2 == 0 { :left } else { :right },
      comes_off: comes_off[piece],
    })
  }

  drawn.sorted_by(stroke => Int(stroke.ink))
}

table ink(has_fallen: Bool, is_too_close: Bool, has_leaves: Bool) -> Ink {
  true  | _     | _     => :fallen
  false | true  | _     => :too_close
  false | false | true  => :leaf
  false | false | false => :wood
}

// A limb's cross-section is in proportion to the leaves that it feeds. This is only for looks, so
// it stops at a width that still leaves room for the rest of the drawing.
fn thickness(leaves_carried: Size) -> F64 {
  min(0.4 * F64(leaves_carried / mils_per_inch).sqrt(), 24)
}

fn cut_marks(job: Sketch) -> List<CutMark> {
  needed = job.needed_cuts()
  marks = Set.of(job.cuts)
    .map(cut => CutMark { piece: job.wood.segment(cut), is_needed: needed.has(cut) })
  marks.sorted_by(mark => mark.is_needed)
}

fn first_regrowth(job: Sketch) -> List<Point> {
  gap = regrowth.narrowest_gap(job.wood, job.cuts, job.zones()) else return []
  line = job.wood.segment(gap.piece)
  target = gap.zone.axis.nearest_place(line)
  way = Segment { from: line.nearest_place(target), to: target }
  way.foot_marks().filter(mark => gap.zone.gap_to(Segment { from: mark, to: mark }) >= 0)
}
