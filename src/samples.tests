// Trees for the tests of several modules.
import ./geometry { at_feet }
import ./tree { Tree }

// Pieces 0 to 9 are the trunk. From its top, 10 to 19 go straight up, and 20 to 29 go right. That
// limb forks in turn: 30 to 34 go up, and 35 to 39 go on to the right.
pub fn forked_tree() -> Tree {
  var wood = Tree.new()
  wood.grow(none, at_feet(0, 10))
  wood.grow(9, at_feet(0, 20))
  wood.grow(9, at_feet(10, 10))
  wood.grow(29, at_feet(10, 15))
  wood.grow(29, at_feet(15, 10))
  wood
}
