import ./geometry { at_feet, foot, mils_per_inch }
import ./samples { forked_tree }

const leafy_foot = foot * mils_per_inch

test "every foot of the crown has the same leaves, and the trunk has none" {
  for at, leaves in on_each_piece(forked_tree()) {
    expect leaves == if at >= 10 { leafy_foot } else { 0 }
  }

  carried = on_each_limb(forked_tree())
  expect (carried[0], carried[20], carried[37])
    == (30 * leafy_foot, 20 * leafy_foot, 3 * leafy_foot)
}

test "a branch has as many leaves as its mirror image" {
  (right, up) = (each(1..=15), each(1..=15))
  var wood = Tree.new(), mirrored = Tree.new()
  wood.grow(none, at_feet(right, up))
  mirrored.grow(none, at_feet(-right, up))
  expect on_each_piece(wood) == on_each_piece(mirrored)
}

test "a bend isn't a fork" {
  var wood = Tree.new()
  wood.grow(none, at_feet(0, 2))
  wood.grow(1, at_feet(2, 2))
  expect on_each_piece(wood) == List.filled(4, leafy_foot)
}
