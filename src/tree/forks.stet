// Where a tree forks, and which of its wood is in the crown or on the outer twigs.
part of tree

pub spec fn Tree.child_count(self, piece: Int) -> Int {
  @pieces.count(child => child.parent is some(parent) and parent == piece)
}

// There's a fork at the tip of a piece if two or more grow from it.
pub spec fn Tree.forks_at(self, piece: Int) -> Bool { @child_count(piece) >= 2 }

// Returns how many pieces grow from the tip of each.
pub fn Tree.child_counts(self) -> List<Size> {
  claim result.size == @pieces.size
  claim every piece in 0..result.size { result[piece] == @child_count(piece) }

  var counts = List<Size>.filled(@size(), 0)
  for at, piece in @pieces {
    invariant every lower in 0..counts.size {
      counts[lower]
        == @pieces[..at].count(child => child.parent is some(parent) and parent == lower)
    }

    if piece.parent is some(parent) { counts[parent] += 1 }
  }

  counts
}

// Returns the first piece of each limb that leaves a fork.
pub fn Tree.limbs(self) -> List<Size> {
  claim every piece: Size {
    result.has(piece) == (@parent_of(piece) >= 0 and @forks_at(@parent_of(piece)))
  }

  counts = @child_counts()
  var limbs = List<Size>()
  for at, piece in @pieces {
    if piece.parent is some(parent) and counts[parent] >= 2 { limbs.push(at) }
  }

  limbs
}

// The crown is all the wood beyond the lowest fork, or the whole tree if it has no fork.
pub spec fn Tree.is_in_crown(self, piece: Int) -> Bool {
  (any fork in 0..@pieces.size { @forks_at(fork) and @is_beyond(@parent_of(piece), fork) })
    or every fork in 0..@pieces.size { not @forks_at(fork) }
}

pub spec fn Tree.has_fork_beyond(self, piece: Int) -> Bool {
  any fork in 0..@pieces.size { @forks_at(fork) and @is_beyond(fork, piece) }
}

// Returns whether each piece is drawn without leaves, as all but the outer twigs are.
pub fn Tree.bare_pieces(self) -> List<Bool> {
  claim result.size == @pieces.size
  claim every piece in 0..result.size { result[piece] == @has_fork_beyond(piece) }

  var is_bare = @child_counts().map(count => count >= 2)
  for at, piece in reverse @pieces {
    invariant every lower in 0..is_bare.size { not is_bare[lower] or @has_fork_beyond(lower) }
    invariant every fork in 0..is_bare.size { not @forks_at(fork) or is_bare[fork] }

    // Each piece that's done has passed its bareness down to its parent.
    invariant every upper in at..is_bare.size {
      if is_bare[upper] and @pieces[upper].parent is some(below) { is_bare[below] }
    }

    proof fork_beyond_parent(self, at)
    if is_bare[at] and piece.parent is some(parent) { is_bare[parent] = true }
  }

  prove every fork in 0..is_bare.size {
    every piece in 0..is_bare.size {
      if is_bare[fork] and @is_beyond(fork, piece) { is_bare[piece] }
    }
  } by {
    bare_to_the_ground(self, is_bare, fork, piece)
  }

  is_bare
}
