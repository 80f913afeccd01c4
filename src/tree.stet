// The wood of a tree. A branch is kept as a chain of pieces that are each about a foot long, so a
// limb can grow, and a cut can fall, at any joint between two of them.
part proofs/tree

import json { Json }
import ./geometry { Point, Segment, distance, origin }

// A piece runs from its parent's tip to its own. The first has no parent, and stands on the ground.
pub data Piece { parent: Size?, tip: Point }

pub type Tree { pub readonly pieces: List<Piece> = [] }
  // There's one trunk, and all other wood grows from wood that was drawn before it.
  claim every at, piece in @pieces {
    if piece.parent is some(parent) { parent < at } else { at == 0 }
  }

pub Tree is Json

pub fn Tree.new() -> Tree { Tree {} }

pub fn Tree.size(self) -> Size { @pieces.size }

pub fn Tree.base(self, piece: Size) -> Point {
  if @pieces[piece].parent is some(parent) { @pieces[parent].tip } else { origin }
}

// The tip of a piece, or the foot of the trunk if there's no such piece.
pub spec fn Tree.joint(self, piece: Int) -> Point {
  if 0 <= piece < @pieces.size { @pieces[piece].tip } else { origin }
}

// This is -1 for the foot of the trunk.
pub spec fn Tree.parent_of(self, piece: Int) -> Int {
  if 0 <= piece < @pieces.size and @pieces[piece].parent is some(parent) { parent } else { -1 }
}

pub spec fn Tree.line_of(self, piece: Int) -> Segment {
  Segment { from: @joint(@parent_of(piece)), to: @joint(piece) }
}

pub fn Tree.segment(self, piece: Size) -> Segment {
  claim result == @line_of(piece)

  Segment { from: @base(piece), to: @pieces[piece].tip }
}

// The earlier wood is where it was, and the rest is one chain from the tip of `parent` to `to`.
pub spec fn Tree.has_grown_from(self, earlier: Tree, parent: Size?, to: Point) -> Bool {
  first = earlier.pieces.size
  @pieces.size > first
    and (every piece in 0..first { @pieces[piece] == earlier.pieces[piece] })
    and @pieces[first].parent == parent
    and (every piece in first + 1..@pieces.size { @parent_of(piece) == piece - 1 })
    and @joint(@pieces.size - 1) == to
}

// Draws a straight branch from the tip of `parent`. The trunk has none, and has to come first.
pub fn Tree.grow(edit self, parent: Size?, to: Point) {
  require if parent is some(piece) { piece < @pieces.size } else { @pieces.is_empty() }

  claim @has_grown_from(old self, parent, to)

  from = if parent is some(piece) { @pieces[piece].tip } else { origin }
  marks = Segment { from, to }.foot_marks()
  for at, tip in marks {
    invariant if at == 0 {
      self == old self
    } else {
      @has_grown_from(old self, parent, marks[at - 1])
    }

    @pieces.push(Piece { parent: if at == 0 { parent } else { some(@pieces.size - 1) }, tip })
  }
}

// Erasing closes up the numbers, so a piece's new one is the count of those that are left before
// it.
pub spec fn Tree.count_left(self, before: Int, erased: Int) -> Int {
  range_list(0, before).count(piece => not @is_beyond(piece, erased))
}

// The wood is just what wasn't beyond `erased`, in the same places and joined in the same way.
pub spec fn Tree.remains_of(self, earlier: Tree, erased: Int) -> Bool {
  @pieces.size == earlier.count_left(earlier.pieces.size, erased)
    and every piece in 0..earlier.pieces.size {
      (at, parent) = (earlier.count_left(piece, erased), earlier.parent_of(piece))
      earlier.is_beyond(piece, erased)
        or (at < @pieces.size
          and @line_of(at) == earlier.line_of(piece)
          and @parent_of(at) == if parent < 0 { -1 } else { earlier.count_left(parent, erased) })
    }
}

// Rubs out a piece and all that's beyond it. Returns the new number of each piece that's left.
pub fn Tree.erase(edit self, first: Size) -> List<Size?> {
  claim result.size == (old @pieces).size
  claim every piece in 0..result.size {
    (result[piece] is none) == (old self).is_beyond(piece, first)
  }

  claim every number in result { not (number is some(at) and at >= @pieces.size) }
  claim every piece, number in result {
    if number is some(at) { at == (old self).count_left(piece, first) }
  }

  claim @remains_of(old self, first)

  is_erased = @fallen([first])
  var kept = List<Piece>(), numbers = List<Size?>()
  for at, piece in @pieces {
    invariant numbers.size == at and kept.size == @count_left(at, first)
    invariant every done in 0..at {
      match numbers[done] {
        none => is_erased[done]
        some(number) => not is_erased[done]
          and number < kept.size
          and number == @count_left(done, first)
          and kept[number].tip == @pieces[done].tip
          and kept[number].parent
            == if @pieces[done].parent is some(below) { numbers[below] } else { none }
      }
    }

    if is_erased[at] {
      numbers.push(none)
      continue
    }

    parent = if piece.parent is some(below) { numbers[below] } else { none }
    numbers.push(kept.size)
    kept.push(Piece { parent, tip: piece.tip })
  }

  @pieces = kept
  numbers
}

// At a joint this picks the piece that begins there, which is the one that a cut there would sever.
pub fn Tree.nearest_piece(self, point: Point) -> Size? {
  List
    .filled_by(@size(), piece => @segment(piece))
    .find_min_by(segment => (segment.distance_to(point), distance(segment.from, point)))
}

pub spec fn Tree.child_count(self, piece: Int) -> Int {
  @pieces.count(child => child.parent is some(parent) and parent == piece)
}

// There's a fork at the tip of a piece if two or more grow from it.
pub spec fn Tree.forks_at(self, piece: Int) -> Bool { @child_count(piece) >= 2 }

// Returns how many pieces grow from the tip of each.
pub fn Tree.child_counts(self) -> List<Size> {
  claim result.size == @pieces.size
  claim every piece in 0..result.size { result[piece] == @child_count(piece) }

  var counts = List<Size>.filled(@size(), 0)
  for at, piece in @pieces {
    invariant every lower in 0..counts.size {
      counts[lower]
        == @pieces[..at].count(child => child.parent is some(parent) and parent == lower)
    }

    if piece.parent is some(parent) { counts[parent] += 1 }
  }

  counts
}

// Returns the first piece of each limb that leaves a fork.
pub fn Tree.limbs(self) -> List<Size> {
  claim every piece: Size {
    result.has(piece) == (@parent_of(piece) >= 0 and @forks_at(@parent_of(piece)))
  }

  counts = @child_counts()
  var limbs = List<Size>()
  for at, piece in @pieces {
    if piece.parent is some(parent) and counts[parent] >= 2 { limbs.push(at) }
  }

  limbs
}

pub fn Tree.first_child(self, parent: Size) -> Size? {
  @pieces.find_where(piece => piece.parent == some(parent))
}

// The crown is all the wood beyond the lowest fork, or the whole tree if it has no fork.
pub spec fn Tree.is_in_crown(self, piece: Int) -> Bool {
  (any fork in 0..@pieces.size { @forks_at(fork) and @is_beyond(@parent_of(piece), fork) })
    or every fork in 0..@pieces.size { not @forks_at(fork) }
}

pub spec fn Tree.leaves_on(self, piece: Int) -> Int {
  if @is_in_crown(piece) { @line_of(piece).length_in_mils() } else { 0 }
}

pub spec fn Tree.standing_leaves(self, piece: Int, cuts: [Size]) -> Int {
  if @falls(piece, cuts) { 0 } else { @leaves_on(piece) }
}

// The leaves that the cuts leave on a piece and on all that grows from it.
pub spec fn Tree.leaves_left(self, first: Int, cuts: [Size]) -> Int {
  range_list(0, @pieces.size)
    .sum(piece => if @is_beyond(piece, first) { @standing_leaves(piece, cuts) } else { 0 })
}

// The leaves that it was drawn with.
pub spec fn Tree.leaves_from(self, first: Int) -> Int { @leaves_left(first, []) }

// Returns the leaves on each piece, in thousandths of an inch of the crown's wood.
pub fn Tree.leaves(self) -> List<Size> {
  // A piece has only its own leaves, and none of those on the wood that grows from it.
  claim result.size == @pieces.size
  claim every piece in 0..result.size { result[piece] == @leaves_on(piece) }

  // Wood comes after what it grows from, so the pieces up to the first fork are just the trunk.
  lowest_fork = @child_counts().find_where(count => count >= 2)
  prove every piece in 0..@pieces.size {
    if lowest_fork is some(fork) { @is_in_crown(piece) == (piece > fork) }
  } by {
    if lowest_fork is some(top) { crown_follows_first_fork(self, top, piece) }
  }

  List<Size>.filled_by(@size(), at => {
    if lowest_fork is some(fork) and at <= fork { 0 } else { @segment(at).length_in_mils() }
  })
}

pub spec fn Tree.has_fork_beyond(self, piece: Int) -> Bool {
  any fork in 0..@pieces.size { @forks_at(fork) and @is_beyond(fork, piece) }
}

// Returns whether each piece is drawn without leaves, as all but the outer twigs are.
pub fn Tree.bare_pieces(self) -> List<Bool> {
  claim result.size == @pieces.size
  claim every piece in 0..result.size { result[piece] == @has_fork_beyond(piece) }

  var is_bare = @child_counts().map(count => count >= 2)
  for at, piece in reverse @pieces {
    invariant every lower in 0..is_bare.size { not is_bare[lower] or @has_fork_beyond(lower) }
    invariant every fork in 0..is_bare.size { not @forks_at(fork) or is_bare[fork] }

    // Each piece that's done has passed its bareness down to its parent.
    invariant every upper in at..is_bare.size {
      if is_bare[upper] and @pieces[upper].parent is some(below) { is_bare[below] }
    }

    proof fork_beyond_parent(self, at)
    if is_bare[at] and piece.parent is some(parent) { is_bare[parent] = true }
  }

  prove every fork in 0..is_bare.size {
    every piece in 0..is_bare.size {
      if is_bare[fork] and @is_beyond(fork, piece) { is_bare[piece] }
    }
  } by {
    bare_to_the_ground(self, is_bare, fork, piece)
  }

  is_bare
}

// Returns the leaves that the cuts leave on each piece and on all that grows from it.
pub fn Tree.leaves_carried(self, cuts: [Size] = []) -> List<Size> {
  claim result.size == @pieces.size
  claim every piece in 0..result.size { result[piece] == @leaves_left(piece, cuts) }

  prove every lower in 0..@pieces.size {
    leaves_reaching(self, cuts, lower, @pieces.size) == @standing_leaves(lower, cuts)
      and leaves_reaching(self, cuts, lower, 0) == @leaves_left(lower, cuts)
  } by {
    first_and_last_reach(self, cuts, lower)
  }

  (leaves, has_fallen) = (@leaves(), @fallen(cuts))
  var carried = List<Size>.filled_by(@size(), at => if has_fallen[at] { 0 } else { leaves[at] })
  for at, piece in reverse @pieces {
    invariant every lower in 0..carried.size {
      carried[lower] == leaves_reaching(self, cuts, lower, at)
    }

    prove every lower in 0..carried.size {
      leaves_reaching(self, cuts, lower, at)
        == carried[lower] + if lower == @parent_of(at) { carried[at] } else { 0 }
    } by {
      passing_down(self, cuts, lower, at)
    }

    if piece.parent is some(parent) { carried[parent] += carried[at] }
  }

  carried
}

// A cut severs a piece at its base. Wood is beyond it if its way down to the ground crosses the
// cut.
pub spec fn Tree.is_beyond(self, piece: Int, cut: Int) -> Bool {
  decreases max(piece, 0)

  if not 0 <= piece < @pieces.size { return false }
  piece == cut
    or (@pieces[piece].parent is some(parent) and parent < piece and @is_beyond(parent, cut))
}

pub spec fn Tree.falls(self, piece: Int, cuts: [Size]) -> Bool {
  any cut in cuts { @is_beyond(piece, cut) }
}

// Returns whether each piece falls.
pub fn Tree.fallen(self, cuts: [Size]) -> List<Bool> {
  // A cut removes exactly the wood that grows beyond it.
  claim result.size == @pieces.size
  claim every piece in 0..@pieces.size { result[piece] == @falls(piece, cuts) }

  var is_cut = List.filled(@size(), false), has_fallen = List<Bool>()
  for cut in cuts {
    if cut < is_cut.size { is_cut[cut] = true }
  }

  prove every piece in 0..is_cut.size { is_cut[piece] == cuts.has(piece) }
  for at, piece in @pieces {
    has_fallen.push(is_cut[at] or (piece.parent is some(parent) and has_fallen[parent]))
  }

  has_fallen
}
