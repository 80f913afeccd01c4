test "a step lands on a whole foot" {
  expect Point { x: -17, y: 31 }.stepped(1, 0) == at_feet(0, 3)
  expect at_feet(2, 3).stepped(-5, 5) == at_feet(-3, 8)
}

test "a step stops at the ground and at the paper's edge" {
  expect at_feet(0, 2).stepped(0, -5) == origin
  expect at_feet(-499, 499).stepped(-5, 5) == at_feet(-500, 500)
}
