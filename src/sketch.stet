// All that the foreman has drawn and chosen for one job.
part theorems/sketch, proofs/sketch

import json { Json }
import ./geometry { Point, Segment, distance, foot }
import ./job_settings { Settings, Years }
import ./leaf_loss { LeafLoss }
import ./leaves
import ./proposal
import ./regrowth { Visit }
import ./tree { Tree }
import ./wire { Wire }
import ./zone { Zone }

pub type Sketch {
  pub readonly wood: Tree,
  pub readonly cuts: List<Size> = [],
  pub readonly wires: List<Wire> = [],
  pub settings: Settings = Settings {},
}
  claim every cut in @cuts { cut < @wood.pieces.size }

pub Sketch is Json { is_saved = true }

// A sketch reads back from its JSON unchanged.
claim every job: Sketch { json.try_decode<Sketch>(json.encode(job)) == job }

// That's also so for the stricter reader that opens the file.
claim every job: Sketch {
  (json.decode_saved<Sketch>(json.encode(job)) == job) catch _ { false }
}

pub fn Sketch.new() -> Sketch { Sketch { wood: Tree.new() } }

pub fn Sketch.is_blank(self) -> Bool { @wood.size() == 0 and @wires.is_empty() }

pub fn Sketch.grow(edit self, parent: Size?, to: Point) {
  claim @wood.has_grown_from(old @wood, parent, to)
  claim identical(self, Sketch { ..old self, wood: @wood })

  @wood.grow(parent, to)
}

// Returns the new number of each piece that's left.
pub fn Sketch.erase(edit self, first: Size) -> List<Size?> {
  claim @wood.remains_of(old @wood, first)
  claim @wires == old @wires and @settings == old @settings

  // The cuts on the wood that's left stay on the same pieces, and no cut is added.
  claim every cut in old @cuts {
    (old @wood).is_beyond(cut, first)
      or any moved in @cuts { moved == (old @wood).count_left(cut, first) }
  }

  claim every moved in @cuts {
    any cut in old @cuts {
      not (old @wood).is_beyond(cut, first) and moved == (old @wood).count_left(cut, first)
    }
  }

  numbers = @wood.erase(first)
  @cuts = @cuts.filter_map(cut => numbers[cut])
  numbers
}

pub fn Sketch.wire_at(self, point: Point) -> Size? {
  @wires.find_where(wire => distance(wire.place(), point) < foot)
}

// Places a primary, or removes the wire that's there.
pub fn Sketch.toggle_wire(edit self, point: Point) {
  if @wire_at(point) is some(at) {
    _ = @wires.remove(at)
  } else {
    @wires.push(Wire { x: point.x, y: point.y })
  }
}

pub fn Sketch.change_kind(edit self, at: Size) { @wires[at].kind = @wires[at].kind.next() }

pub spec fn Sketch.is_too_close(self, line: Segment, margin: Int) -> Bool {
  any wire in @wires { wire.is_too_close(line, margin, @settings) }
}

pub fn Sketch.zones(self) -> List<Zone> {
  claim result.is_empty() == every wire in @wires { wire.kind is :cable }

  // Wood is too close exactly when it's inside some wire's own zone. The drawings, the warning, the
  // proposal and the next visit all go by this list.
  claim every line: Segment {
    every margin: Size {
      (any zone in result { zone.reaches(line, margin) }) == @is_too_close(line, margin)
    }
  }

  @wires.filter_map(wire => wire.zone(@settings))
}

// Cuts at the base of a piece, or takes back the cut that's there.
pub fn Sketch.toggle_cut(edit self, piece: Size) {
  require piece < @wood.pieces.size

  claim @cuts.has(piece) != (old @cuts).has(piece)
  claim every other: Size { other == piece or @cuts.has(other) == (old @cuts).has(other) }
  claim identical(self, Sketch { ..old self, cuts: @cuts })

  if @cuts.has(piece) { @cuts.retain(cut => cut != piece) } else { @cuts.push(piece) }
}

pub fn Sketch.clear_cuts(edit self) { @cuts.clear() }

// Returns the cuts that a crew would have to make, which leaves out those on wood that falls
// anyway.
pub fn Sketch.needed_cuts(self) -> List<Size> {
  claim every piece: Size {
    result.has(piece) == (@cuts.has(piece) and not @wood.falls(@wood.parent_of(piece), @cuts))
  }

  // Each is given once, though a file that was written by hand may list it twice.
  claim every at in 1..result.size { result[at - 1] < result[at] }

  // A crew that makes just these brings down the same wood as the sketch shows.
  claim every piece in 0..@wood.pieces.size {
    @wood.falls(piece, result) == @wood.falls(piece, @cuts)
  }

  needed = @wood.lowest_cuts(@wood.mark(@cuts))
  prove every piece: Int { @wood.falls(piece, needed) == @wood.falls(piece, @cuts) } by {
    tree.lowest_cuts_suffice(@wood, piece, @cuts, needed)
  }

  needed
}

// The cuts that a proposal is given to start from: the foreman's for `S`, and none for `s`.
pub fn Sketch.given_cuts(self, keeps_cuts: Bool) -> List<Size> {
  if keeps_cuts { @cuts } else { [] }
}

// Replaces the cuts with proposed ones, or with `keeps_cuts` adds what they lack. Returns the years
// that the cuts are then sure to last.
pub fn Sketch.propose_cuts(edit self, keeps_cuts: Bool = false) -> Years? {
  claim identical(self, Sketch { ..old self, cuts: @cuts })

  claim {
    given: [Size] = if keeps_cuts { old @cuts } else { [] }
    match proposal.propose(@wood, given, @zones(), @settings) {
      some(plan) => @cuts == given + plan.cuts and result == plan.years
      none => @cuts == old @cuts and result is none
    }
  }

  // The estimate that's then shown is at least the years that were promised.
  claim if result is some(years) {
    match @next_visit() {
      :not_needed => true
      :overdue => false
      :after(tenths) => tenths >= 10 * years
    }
  }

  given = @given_cuts(keeps_cuts)
  plan = try proposal.propose(@wood, given, @zones(), @settings)
  @cuts = given + plan.cuts
  plan.years
}

pub fn Sketch.leaf_loss(self) -> LeafLoss {
  claim result.lost == leaves.lost_from_tree(@wood, @cuts)
  claim result.total == leaves.on_tree(@wood)

  LeafLoss.of(@wood, @cuts)
}

// Whether any of the wood that the cuts leave is inside a zone, or within `margin` of one.
pub spec fn Sketch.stands_within(self, margin: Int) -> Bool {
  any piece in 0..@wood.pieces.size {
    not @wood.falls(piece, @cuts) and @is_too_close(@wood.line_of(piece), margin)
  }
}

// Some tenths of a year of growth, rounded up to an inch.
pub spec fn Sketch.reach(self, tenths: Int) -> Int {
  (tenths * @settings.yearly_growth).ceil_div(10)
}

pub fn Sketch.next_visit(self) -> Visit {
  // The regrowth hasn't reached a zone by the visit, and a tenth of a year later it has, or is
  // within an inch of it.
  claim match result {
    :not_needed => (every wire in @wires { wire.kind is :cable })
      or every piece in 0..@wood.pieces.size { @wood.falls(piece, @cuts) }
    :overdue => @stands_within(0)
    :after(tenths) => not @stands_within(@reach(tenths)) and @stands_within(@reach(tenths + 1))
  }

  visit = regrowth.next_visit(@wood, @cuts, @zones(), @settings.yearly_growth)
  prove if visit is :after(tenths) and regrowth.narrowest_gap(@wood, @cuts, @zones()) is some(gap) {
    gap.inches < @reach(tenths + 1) <= gap.inches + @settings.yearly_growth
      and @is_too_close(@wood.line_of(gap.piece), @reach(tenths + 1))
  }

  visit
}
