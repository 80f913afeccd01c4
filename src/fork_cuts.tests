import ./geometry { Point, at_feet }
import ./plain_model { crosses_a_cut, falling_pieces, plain_leaves }
import ./samples { Branches, forked_tree, grown_tree, piece_numbers, uneven_tree }

fn cuts_to_remove(wood: Tree, pieces: [Size], given: [Size] = []) -> List<Size>? {
  find(wood, given, List.filled_by(wood.size(), piece => pieces.has(piece)))
}

test "a limb is cut back to the nearest fork" {
  expect cuts_to_remove(forked_tree(), []) == some([])
  expect cuts_to_remove(forked_tree(), [39]) == some([35])
  expect cuts_to_remove(forked_tree(), [15, 39]) == some([10, 35])
}

test "if both limbs of a fork have to go, the cut moves down to the next fork" {
  expect cuts_to_remove(forked_tree(), [34, 39]) == some([20])
}

test "wood that falls anyway gets no cut of its own" {
  expect cuts_to_remove(forked_tree(), [25, 39]) == some([20])
}

test "the trunk is never cut, and nor is every limb" {
  expect cuts_to_remove(forked_tree(), [5]) is none
  expect cuts_to_remove(forked_tree(), [19, 25]) is none
  expect cuts_to_remove(Tree.new(), []) == some([])
}

test "a bend is no place for a cut" {
  var wood = forked_tree()
  wood.grow(39, at_feet(15, 15))
  expect cuts_to_remove(wood, [44]) == some([35])
}

// Pieces 10 to 28 are a 19 ft stem, and two side limbs leave it at its foot.
fn stem_with_limbs(first: Point, second: Point) -> Tree {
  var wood = Tree.new()
  wood.grow(none, at_feet(0, 10))
  for end in [at_feet(0, 29), first, second] { wood.grow(9, end) }
  wood
}

test "small limbs aren't added together, and one that goes too doesn't count" {
  expect cuts_to_remove(stem_with_limbs(at_feet(2, 10), at_feet(-2, 10)), [28]) is none

  wood = stem_with_limbs(at_feet(3, 10), at_feet(-2, 10))
  expect cuts_to_remove(wood, [28]) == some([10])
  expect cuts_to_remove(wood, [28, 33]) == some([10, 32])
  expect cuts_to_remove(wood, [28, 31]) is none
}

test "a limb that's drawn along another counts like any other" {
  expect cuts_to_remove(stem_with_limbs(at_feet(0, 13), at_feet(1, 10)), [28]) == some([10])
  expect cuts_to_remove(stem_with_limbs(at_feet(0, 12), at_feet(1, 10)), [28]) is none
}

test "wood that a given cut brings down needs no other cut, wherever that cut is" {
  expect cuts_to_remove(forked_tree(), [39], given: [each(0, 5, 20, 25, 35, 39)]) == some([])
  expect cuts_to_remove(forked_tree(), [15, 39], given: [37]) == some([10])
}

test "if a given cut doesn't go far enough, its limb is cut back to the fork" {
  expect cuts_to_remove(forked_tree(), [36, 39], given: [37]) == some([35])
}

test "a limb that a given cut takes off isn't left at its fork, but one that it shortens is" {
  expect cuts_to_remove(forked_tree(), [39], given: [30]) == some([20])
  expect cuts_to_remove(forked_tree(), [39], given: [30, 10]) is none
  expect cuts_to_remove(forked_tree(), [39], given: [31]) == some([35])
}

test "given cuts don't have to leave a limb, or one that's big enough" {
  expect cuts_to_remove(forked_tree(), [34, 39], given: [30, 35]) == some([])

  wood = stem_with_limbs(at_feet(2, 10), at_feet(-2, 10))
  expect cuts_to_remove(wood, [28, 30], given: [10]) == some([29])
}

test "a given cut at a suitable fork keeps its limb, or else the whole fork is brought down" {
  // Cutting 35 would leave 15 ft of the limb that cutting 10 has left, which is enough.
  expect cuts_to_remove(forked_tree(), [39], given: [10]) == some([35])

  // Here it would leave 1 ft beside a 19 ft stem.
  var wood = stem_with_limbs(at_feet(3, 10), at_feet(-1, 10))
  expect cuts_to_remove(wood, [31], given: [10]) is none
  wood.grow(4, at_feet(-4, 5))
  expect cuts_to_remove(wood, [31], given: [10]) == some([5])
}

fn plain_carried(wood: Tree, limb: Size, cuts: [Size] = []) -> Int {
  var carried = 0
  for piece, count in plain_leaves(wood) {
    if crosses_a_cut(wood, piece, [limb]) and not crosses_a_cut(wood, piece, cuts) {
      carried += count
    }
  }

  carried
}

fn leaves_a_limb(wood: Tree, cut: Size, cuts: [Size]) -> Bool {
  piece_numbers(wood).any(other => {
    wood.pieces[other].parent == wood.pieces[cut].parent
      and not crosses_a_cut(wood, other, cuts)
      and 9 * plain_carried(wood, other, cuts) >= plain_carried(wood, cut)
  })
}

// Returns the pieces that fall, if the cuts that are added are allowed and all of `pieces` go.
fn felled_if_allowed(wood: Tree, given: [Size], cuts: [Size], pieces: [Size]) -> List<Size>? {
  all_cuts = given + cuts
  felled = falling_pieces(wood, all_cuts)
  if not pieces.all(piece => felled.has(piece)) { return none }

  still_judged = given.filter(cut => {
    leaves_a_limb(wood, cut, given)
      and not (wood.pieces[cut].parent is some(fork) and crosses_a_cut(wood, fork, cuts))
  })

  if (cuts + still_judged).all(cut => leaves_a_limb(wood, cut, all_cuts)) { felled } else { none }
}

// Tries every choice of forks, to remove the pieces that are picked.
fn expect_best_cuts(wood: Tree, picks: [u8], given: [Size] = []) {
  pieces = picks.map(pick => Size(wood.size() - 1 - pick % wood.size()))[..]
  found = cuts_to_remove(wood, pieces, given)
  least = if found is some(cuts) { felled_if_allowed(wood, given, cuts, pieces) } else { none }
  expect (least is none) == (found is none)

  limbs = wood.limbs()
  for choice in 0..1 << limbs.size {
    var other = List<Size>()
    for bit, limb in limbs {
      if (choice >> bit) % 2 == 1 { other.push(limb) }
    }

    felled = felled_if_allowed(wood, given, other, pieces) else continue
    expect least is some(needed) and needed.all(piece => felled.has(piece))
  }
}

test "no other choice of forks removes less" (branches: Branches, picks: (u8, u8, u8)) {
  expect_best_cuts(grown_tree(branches.first_items(4)), [picks.0, picks.1, picks.2])
}

test "however uneven the forks, each cut leaves a ninth, and it gives up only if it must" (
  branches: Branches,
  picks: (u8, u8),
) {
  expect_best_cuts(uneven_tree(branches.first_items(4)), [picks.0, picks.1][..each(1, 2)])
}

test "whatever cuts are given, no other choice of forks adds less" (
  branches: Branches,
  picks: (u8, u8),
  marks: (u8, u8),
) {
  wood = each(grown_tree(branches.first_items(4)), uneven_tree(branches.first_items(4)))

  // One is at any joint, and the other is at a fork if there is one.
  var given: List<Size> = [wood.size() - 1 - marks.0 % wood.size()]
  limbs = wood.limbs()
  if not limbs.is_empty() { given.push(limbs[marks.1 % limbs.size]) }
  expect_best_cuts(wood, [picks.0, picks.1], given[each(0, 1)..])
}

// Random trees seldom have a limb that's only just big enough, and this has several. A 19 ft stem,
// a 1 ft twig and a limb leave one fork, and that limb forks again 1 or 2 ft along.
test "on a tree of close calls, any one given cut and any wood to remove get the best cuts" {
  var wood = Tree.new()
  wood.grow(none, at_feet(0, 2))
  wood.grow(0, at_feet(-3, 1))
  for end in [at_feet(0, 21), at_feet(-1, 2), at_feet(4, 2)] { wood.grow(1, end) }
  wood.grow(each(25, 26), at_feet(1, 3))

  // Counting back from the last piece, these are the ends of the four branches above the lowest.
  ends: List<u8> = [0, 1, 5, 6]
  given: List<Size> = each([], [2], [5], [6], [23], [24], [25], [26], [27], [28], [29])
  expect_best_cuts(wood, [ends[each(0..4)], ends[each(0..4)]], given)
}
