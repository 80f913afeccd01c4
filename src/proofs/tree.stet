// The inductions behind the claims in tree.stet.
part of tree

proof fn fork_beyond_parent(wood: Tree, piece: Int) {
  claim if wood.has_fork_beyond(piece) and wood.parent_of(piece) >= 0 {
    wood.has_fork_beyond(wood.parent_of(piece))
  }

  prove every fork in 0..wood.pieces.size {
    if wood.is_beyond(fork, piece) and wood.parent_of(piece) >= 0 {
      wood.is_beyond(fork, wood.parent_of(piece))
    }
  }
}

proof fn bare_to_the_ground(wood: Tree, is_bare: [Bool], piece: Int, lower: Int) {
  require is_bare.size == wood.pieces.size, 0 <= piece < is_bare.size, 0 <= lower < is_bare.size
  require every upper in 0..is_bare.size {
    if is_bare[upper] and wood.pieces[upper].parent is some(below) { is_bare[below] }
  }

  decreases piece

  claim if is_bare[piece] and wood.is_beyond(piece, lower) { is_bare[lower] }

  if wood.pieces[piece].parent is some(parent) { bare_to_the_ground(wood, is_bare, parent, lower) }
}

// Leaving out the cuts on wood that falls anyway changes nothing that falls.
pub proof fn lowest_cuts_suffice(wood: Tree, piece: Int, cuts: [Size], lowest: [Size]) {
  require every cut in lowest { cuts.has(cut) }
  require every cut in cuts { lowest.has(cut) or wood.falls(wood.parent_of(cut), cuts) }
  decreases max(piece, 0)

  claim wood.falls(piece, lowest) == wood.falls(piece, cuts)

  if wood.parent_of(piece) >= 0 {
    lowest_cuts_suffice(wood, wood.parent_of(piece), cuts, lowest)
  }
}
