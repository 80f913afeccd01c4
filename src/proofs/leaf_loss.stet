// The steps behind the theorem about drawing more wood.
part of leaf_loss

// The earlier wood is beyond what it was, and the new branch is beyond its joint.
proof fn growth_keeps_the_ways_down(
  earlier: Tree,
  later: Tree,
  parent: Size,
  to: Point,
  piece: Int,
) {
  require parent < earlier.pieces.size and later.has_grown_from(earlier, parent, to)
  require 0 <= piece < later.pieces.size
  decreases piece

  claim if piece < earlier.pieces.size {
    every cut: Int { later.is_beyond(piece, cut) == earlier.is_beyond(piece, cut) }
  } else {
    later.is_beyond(piece, parent)
  }

  if later.parent_of(piece) >= 0 {
    growth_keeps_the_ways_down(earlier, later, parent, to, later.parent_of(piece))
  }
}

// A new branch can make a fork only at its joint.
proof fn growth_keeps_the_forks(
  earlier: Tree,
  later: Tree,
  parent: Size,
  to: Point,
  fork: Int,
  count: Int,
) {
  require parent < earlier.pieces.size and later.has_grown_from(earlier, parent, to)
  require earlier.pieces.size <= count <= later.pieces.size
  decreases count

  claim later.pieces[..count].count(child => child.parent is some(below) and below == fork)
    == earlier.child_count(fork)
      + if fork == parent {
        Int(count > earlier.pieces.size)
      } else {
        Int(earlier.pieces.size <= fork < count - 1)
      }

  if count > earlier.pieces.size {
    growth_keeps_the_forks(earlier, later, parent, to, fork, count - 1)
  }
}

// Some piece of a branch that leads anywhere has a length.
proof fn branch_has_length(earlier: Tree, later: Tree, parent: Size, to: Point, last: Int) {
  require parent < earlier.pieces.size and later.has_grown_from(earlier, parent, to)
  require earlier.pieces.size <= last < later.pieces.size
  decreases last

  claim later.joint(last) == earlier.joint(parent)
    or any piece in earlier.pieces.size..last + 1 { later.line_of(piece).length_in_mils() > 0 }

  if last > earlier.pieces.size { branch_has_length(earlier, later, parent, to, last - 1) }
}

// If the branch leaves the lowest fork, the whole crown falls. Otherwise that begins where it did.
proof fn growth_and_the_crown(earlier: Tree, later: Tree, parent: Size, to: Point, cuts: [Size]) {
  require earlier.falls(parent, cuts) and later.has_grown_from(earlier, parent, to)

  claim every piece in earlier.pieces.size..later.pieces.size {
    later.is_in_crown(piece) and later.falls(piece, cuts)
  }

  claim every piece in 0..earlier.pieces.size {
    later.falls(piece, cuts) == earlier.falls(piece, cuts)
  }

  claim (every piece in 0..later.pieces.size {
    not later.is_in_crown(piece) or later.falls(piece, cuts)
  })
    or every piece in 0..earlier.pieces.size {
      later.is_in_crown(piece) == earlier.is_in_crown(piece)
    }

  spec size = earlier.pieces.size
  prove every piece in 0..size { later.falls(piece, cuts) == earlier.falls(piece, cuts) } by {
    growth_keeps_the_ways_down(earlier, later, parent, to, piece)
  }

  prove every piece in size..later.pieces.size { later.falls(piece, cuts) } by {
    tree.falls_with(later, piece, parent, cuts)
  }

  prove every fork in 0..later.pieces.size {
    if fork >= size {
      not later.forks_at(fork)
    } else {
      later.child_count(fork) == earlier.child_count(fork) + Int(fork == parent)
    }
  } by {
    growth_keeps_the_forks(earlier, later, parent, to, fork, later.pieces.size)
  }

  if range_list(0, later.pieces.size).find_where(fork => later.forks_at(fork)) is some(top) {
    prove every lower in 0..top { not later.forks_at(lower) }

    // The crown is what comes after the lowest fork, which is the branch's joint or an old one.
    prove every piece in 0..later.pieces.size { later.is_in_crown(piece) == (piece > top) } by {
      // The wood up to the first fork is one chain, so all that comes later is beyond it.
      tree.crown_follows_first_fork(later, top, piece)
    }

    if top == parent {
      prove every piece in top..later.pieces.size { later.falls(piece, cuts) } by {
        tree.beyond_the_trunk(later, top, piece)
      }
    } else {
      prove every piece in 0..size { earlier.is_in_crown(piece) == (piece > top) } by {
        tree.crown_follows_first_fork(earlier, top, piece)
      }
    }
  } else {
    prove every fork in 0..later.pieces.size { not later.forks_at(fork) }
  }
}

spec fn leaves_before(wood: Tree, count: Int) -> Int {
  range_list(0, count).sum(piece => leaves.on_piece(wood, piece))
}

spec fn lost_before(wood: Tree, count: Int, cuts: [Size]) -> Int {
  range_list(0, count)
    .sum(piece => if wood.falls(piece, cuts) { leaves.on_piece(wood, piece) } else { 0 })
}

// Either all the leaves fall, or as many stand as did, among more.
proof fn growth_and_the_leaves(earlier: Tree, later: Tree, parent: Size, to: Point, cuts: [Size]) {
  require earlier.falls(parent, cuts) and later.has_grown_from(earlier, parent, to)
  require to != earlier.joint(parent)

  spec size = earlier.pieces.size
  spec (lost, total) = (leaves.lost_from_tree(earlier, cuts), leaves.on_tree(earlier))
  spec (new_lost, new_total) = (leaves.lost_from_tree(later, cuts), leaves.on_tree(later))
  claim new_total > 0
  claim new_lost == new_total or (new_total >= total and new_total - new_lost == total - lost)

  growth_and_the_crown(earlier, later, parent, to, cuts)
  branch_has_length(earlier, later, parent, to, later.pieces.size - 1)
  if every piece in 0..size { later.is_in_crown(piece) == earlier.is_in_crown(piece) } {
    prove every piece in 0..size {
      leaves.on_piece(later, piece) == leaves.on_piece(earlier, piece)
    }

    prove new_total - leaves_before(later, size) == new_lost - lost_before(later, size, cuts)
  }
}
