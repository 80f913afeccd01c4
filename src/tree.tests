import ./geometry { at_feet }
import ./samples { Branches, forked_tree, grown_tree, piece_numbers }

test "a branch is a chain of pieces from its parent's tip" {
  wood = forked_tree()
  expect wood.size() == 40
  expect wood.segment(0) == Segment { from: origin, to: at_feet(0, 1) }
  expect wood.pieces[20] == Piece { parent: 9, tip: at_feet(1, 10) }
  expect wood.pieces[29] == Piece { parent: 28, tip: at_feet(10, 10) }
}

test "the nearest piece to a joint is the one that begins there" {
  expect forked_tree().nearest_piece(at_feet(4, 9)) == 24
  expect forked_tree().nearest_piece(at_feet(0, 30)) == 19
  expect Tree.new().nearest_piece(origin) is none
}

test "only the wood between each twig's end and its fork is drawn with leaves" (
  branches: Branches,
) {
  wood = grown_tree(branches)
  var expected = List.filled(wood.size(), true)
  for end in 0..wood.size() {
    if wood.first_child(end) is not none { continue }

    var next: Size? = end
    while next is some(at) and wood.pieces.count(piece => piece.parent == some(at)) < 2 {
      expected[at] = false
      next = wood.pieces[at].parent
    }
  }

  expect wood.bare_pieces() == expected
}

fn fallen_pieces(wood: Tree, cuts: [Size]) -> List<Size> {
  has_fallen = wood.fallen(cuts)
  piece_numbers(wood).filter(piece => has_fallen[piece])
}

test "a cut takes what's beyond it, and not the other limb of its fork" {
  expect fallen_pieces(forked_tree(), []).is_empty()
  expect fallen_pieces(forked_tree(), [30]) == [30, 31, 32, 33, 34]
  expect fallen_pieces(forked_tree(), [18, 38]) == [18, 19, 38, 39]
  expect fallen_pieces(forked_tree(), [20]) == List.filled_by(20, piece => Size(20 + piece))
  expect fallen_pieces(forked_tree(), [0]).size == 40
}
