// Finds the cuts at suitable forks that remove some unwanted wood, and as little else as they can.
// They're added to the `given` cuts, which are the foreman's and may be at any joint.
//
// The search doesn't try cuts. It finds the doomed wood, which any answer would have to take:
// 1. Unwanted wood is doomed, unless the given cuts bring it down already.
// 2. A limb goes if it's doomed, or if a given cut takes it at a suitable fork. The piece that it
//    grows from is then doomed too, unless another limb that's big enough stays there. So doom
//    spreads down the wood until it comes to a suitable fork.
// 3. Whether a piece is doomed depends only on what's beyond it, so one pass from the tips to the
//    trunk settles them all.
// 4. If doom reaches the ground, no cuts will do. Otherwise the answer is to cut the lowest doomed
//    pieces.
part proofs/fork_cuts

import ./leaves
import ./tree { Tree }

// The cut is where its limb leaves a fork, and another limb of that fork stays that, after all the
// cuts, carries at least a ninth of the leaves that the cut one was drawn with.
pub spec fn is_at_suitable_fork(wood: Tree, cut: Int, cuts: [Size]) -> Bool {
  0 <= cut < wood.pieces.size
    and wood.pieces[cut].parent is not none
    and any other in 0..wood.pieces.size {
      other != cut
        and wood.pieces[other].parent == wood.pieces[cut].parent
        and not wood.falls(other, cuts)
        and 9 * leaves.left_on_limb(wood, other, cuts) >= leaves.on_limb(wood, cut)
    }
}

// Each added cut ends up at a suitable fork, and so does each given one that began at one. A fork
// that an added cut brings down isn't judged.
pub spec fn forks_are_suitable(wood: Tree, given: [Size], cuts: [Size]) -> Bool {
  (every cut in cuts { ends_at_suitable_fork(wood, cut, given, cuts) }) and every cut in given {
    not is_at_suitable_fork(wood, cut, given) or ends_at_suitable_fork(wood, cut, given, cuts)
  }
}

pub spec fn ends_at_suitable_fork(wood: Tree, cut: Int, given: [Size], cuts: [Size]) -> Bool {
  is_at_suitable_fork(wood, cut, given + cuts) or wood.falls(wood.parent_of(cut), cuts)
}

pub spec fn does_the_job(wood: Tree, given: [Size], unwanted: [Bool], cuts: [Size]) -> Bool {
  unwanted.size == wood.pieces.size
    and forks_are_suitable(wood, given, cuts)
    and every piece in 0..unwanted.size { not unwanted[piece] or wood.falls(piece, given + cuts) }
}

// Returns the cuts to add, or none if no cuts at suitable forks can remove all of the unwanted
// pieces that still stand.
pub fn find(wood: Tree, given: [Size], unwanted: [Bool]) -> List<Size>? {
  require unwanted.size == wood.pieces.size

  claim if result is some(cuts) { does_the_job(wood, given, unwanted, cuts) }
  claim if result is some(cuts) {
    every cut in cuts { is_at_suitable_fork(wood, cut, given + cuts) }
  }

  claim if result is some(cuts) {
    every at in 1..cuts.size { cuts[at - 1] < cuts[at] }
  }

  // If any other cuts do the job, these are found, and they take no wood that those would spare.
  claim every other: [Size] {
    if does_the_job(wood, given, unwanted, other) {
      result is some(cuts) and every piece in 0..wood.pieces.size {
        not wood.falls(piece, cuts) or wood.falls(piece, other)
      }
    }
  }

  doomed = doomed_pieces(wood, given, unwanted)
  prove every other: [Size] {
    if does_the_job(wood, given, unwanted, other) {
      every piece in 0..doomed.size { not doomed[piece] or wood.falls(piece, other) }
    }
  } by {
    doomed_wood_falls(wood, given, unwanted, doomed, other, 0)
  }

  if doomed.first() == true { return none }

  cuts = wood.lowest_cuts(doomed)

  // The piece below a lowest cut isn't doomed, so a limb that's big enough stays there.
  prove every cut in cuts { is_at_suitable_fork(wood, cut, given + cuts) } by {
    a_limb_is_left(wood, given, unwanted, doomed, cuts, cut)
  }

  prove every cut in given {
    not is_at_suitable_fork(wood, cut, given) or ends_at_suitable_fork(wood, cut, given, cuts)
  } by {
    a_limb_is_left(wood, given, unwanted, doomed, cuts, cut)
  }

  cuts
}

// Returns whether each piece is doomed.
fn doomed_pieces(wood: Tree, given: [Size], unwanted: [Bool]) -> List<Bool> {
  require unwanted.size == wood.pieces.size

  claim is_doomed_list(wood, given, unwanted, result, 0)

  (drawn, has_fallen) = (leaves.on_each_limb(wood), wood.fallen(given))
  is_suitable_cut = suitable_cuts(wood, given)

  // `left` gathers the leaves on each piece and on the limbs that stay on it.
  var doomed = List.filled(wood.size(), false), left = leaves.on_each_piece(wood)

  // For each piece, the most leaves that a limb which goes was drawn with, and the most that are
  // left on one which stays.
  var largest_going = List<Size?>.filled(wood.size(), none)
  var largest_staying = List<Size?>.filled(wood.size(), none)
  for at, piece in reverse wood.pieces {
    invariant are_largest_going(wood, given, doomed, at, largest_going)
    invariant are_largest_staying(wood, given, doomed, at, largest_staying)
    invariant every lower in 0..doomed.size {
      left[lower] == spared(wood, given, doomed, lower, at)
    }

    // A piece's limbs all come after it, so they're settled by the time that it's judged.
    invariant is_doomed_list(wood, given, unwanted, doomed, at)

    spec before = doomed
    doomed[at] = not has_fallen[at]
      and (unwanted[at]
        or (largest_going[at] is some(going) and not is_big_enough(largest_staying[at], going)))
    proof spared_looks_outward(wood, given, before, doomed, at + 1)
    parent = piece.parent else continue
    if doomed[at] or is_suitable_cut[at] {
      largest_going[parent] = max(largest_going[parent] else 0, drawn[at])
    } else if not has_fallen[at] {
      largest_staying[parent] = max(largest_staying[parent] else 0, left[at])
      left[parent] += left[at]
    }
  }

  doomed
}

// A limb that's a third as thick as another carries a ninth of the leaves.
fn is_big_enough(staying: Size?, going: Size) -> Bool {
  staying is some(left) and 9 * left >= going
}

// Returns whether each piece is severed by one of the cuts, at a suitable fork.
fn suitable_cuts(wood: Tree, cuts: [Size]) -> List<Bool> {
  claim result.size == wood.pieces.size
  claim every piece in 0..result.size {
    result[piece] == (wood.falls(piece, cuts) and is_at_suitable_fork(wood, piece, cuts))
  }

  (drawn, left, has_fallen) =
    (leaves.on_each_limb(wood), leaves.left_on_each_limb(wood, cuts), wood.fallen(cuts))
  var largest_staying = List<Size?>.filled(wood.size(), none)
  for at, piece in reverse wood.pieces {
    invariant are_largest_standing(wood, cuts, at, largest_staying)

    if piece.parent is some(parent) and not has_fallen[at] {
      largest_staying[parent] = max(largest_staying[parent] else 0, left[at])
    }
  }

  List.filled_by(wood.size(), at => {
    has_fallen[at]
      and wood.pieces[at].parent is some(parent)
      and is_big_enough(largest_staying[parent], drawn[at])
  })
}
