// The wood of a tree, and what a cut brings down. A branch is kept as a chain of pieces that are
// each about a foot long, so a limb can grow, and a cut can fall, at any joint between two of them.
part tree/editing, tree/forks, proofs/tree

import json { Json }
import ./geometry { Point, Segment, distance, origin }

// A piece runs from its parent's tip to its own. The first has no parent, and stands on the ground.
pub data Piece { parent: Size?, tip: Point }

pub type Tree { pub readonly pieces: List<Piece> = [] }
  // There's one trunk, and all other wood grows from wood that was drawn before it.
  claim every at, piece in @pieces {
    if piece.parent is some(parent) { parent < at } else { at == 0 }
  }

pub Tree is Json

pub fn Tree.new() -> Tree { Tree {} }

pub fn Tree.size(self) -> Size { @pieces.size }

// A cut severs a piece at its base. Wood is beyond it if its way down to the ground crosses the
// cut.
pub spec fn Tree.is_beyond(self, piece: Int, cut: Int) -> Bool {
  decreases max(piece, 0)

  if not 0 <= piece < @pieces.size { return false }
  piece == cut
    or (@pieces[piece].parent is some(parent) and parent < piece and @is_beyond(parent, cut))
}

pub spec fn Tree.falls(self, piece: Int, cuts: [Size]) -> Bool {
  any cut in cuts { @is_beyond(piece, cut) }
}

// Returns whether each piece falls.
pub fn Tree.fallen(self, cuts: [Size]) -> List<Bool> {
  // A cut removes exactly the wood that grows beyond it.
  claim result.size == @pieces.size
  claim every piece in 0..@pieces.size { result[piece] == @falls(piece, cuts) }

  is_cut = @mark(cuts)
  var has_fallen = List<Bool>()
  for at, piece in @pieces {
    has_fallen.push(is_cut[at] or (piece.parent is some(parent) and has_fallen[parent]))
  }

  has_fallen
}

// Returns whether each piece is one of those that are listed.
pub fn Tree.mark(self, listed: [Size]) -> List<Bool> {
  claim result.size == @pieces.size
  claim every piece in 0..result.size { result[piece] == listed.has(piece) }

  var is_listed = List.filled(@size(), false)
  for piece in listed {
    if piece < is_listed.size { is_listed[piece] = true }
  }

  is_listed
}

// The cuts are all on marked pieces and bring them all down, and none is on wood that falls anyway.
pub spec fn Tree.are_lowest_cuts(self, is_marked: [Bool], cuts: [Size]) -> Bool {
  (every cut in cuts {
    cut < is_marked.size and is_marked[cut] and not @falls(@parent_of(cut), cuts)
  }) and every piece in 0..is_marked.size { not is_marked[piece] or @falls(piece, cuts) }
}

// Cuts each marked piece, unless it falls with one below it.
pub fn Tree.lowest_cuts(self, is_marked: [Bool]) -> List<Size> {
  require is_marked.size == @pieces.size

  claim @are_lowest_cuts(is_marked, result)
  claim every at in 1..result.size { result[at - 1] < result[at] }

  var cuts = List<Size>(), is_gone = List<Bool>()
  for at, piece in @pieces {
    invariant is_gone.size == at

    invariant every cut in cuts {
      cut < at and is_marked[cut] and not (@pieces[cut].parent is some(below) and is_gone[below])
    }

    is_parent_gone = piece.parent is some(parent) and is_gone[parent]
    if is_marked[at] and not is_parent_gone { cuts.push(at) }
    is_gone.push(is_marked[at] or is_parent_gone)
  }

  proof gone_wood_falls(self, is_gone, cuts, is_gone.size)
  cuts
}

pub fn Tree.base(self, piece: Size) -> Point {
  if @pieces[piece].parent is some(parent) { @pieces[parent].tip } else { origin }
}

// The tip of a piece, or the foot of the trunk if there's no such piece.
pub spec fn Tree.joint(self, piece: Int) -> Point {
  if 0 <= piece < @pieces.size { @pieces[piece].tip } else { origin }
}

// This is -1 for the foot of the trunk.
pub spec fn Tree.parent_of(self, piece: Int) -> Int {
  if 0 <= piece < @pieces.size and @pieces[piece].parent is some(parent) { parent } else { -1 }
}

pub spec fn Tree.line_of(self, piece: Int) -> Segment {
  Segment { from: @joint(@parent_of(piece)), to: @joint(piece) }
}

pub fn Tree.segment(self, piece: Size) -> Segment {
  claim result == @line_of(piece)

  Segment { from: @base(piece), to: @pieces[piece].tip }
}

pub fn Tree.first_child(self, parent: Size) -> Size? {
  @pieces.find_where(piece => piece.parent == some(parent))
}

// At a joint this picks the piece that begins there, which is the one that a cut there would sever.
pub fn Tree.nearest_piece(self, point: Point) -> Size? {
  List
    .filled_by(@size(), piece => @segment(piece))
    .find_min_by(segment => (segment.distance_to(point), distance(segment.from, point)))
}
