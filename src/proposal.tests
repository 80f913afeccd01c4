import ./geometry { Point, at_feet, foot }
import ./regrowth { next_visit }
import ./samples { Branches, Step, circles, forked_tree, grown_tree, piece_numbers }

// The clearance is 10 ft, and the tree grows 2 ft a year.
fn proposal_for(wire: Point, years_wanted: Years, given: [Size] = []) -> Proposal? {
  propose(forked_tree(), given, circles([wire], 10 * foot), Settings { years_wanted })
}

test "the more years are wanted, the further back the cuts go" {
  expect proposal_for(at_feet(25, 10), 0) == Proposal { cuts: [], years: 0 }
  expect proposal_for(at_feet(25, 10), 1) == Proposal { cuts: [35], years: 1 }
  expect proposal_for(at_feet(25, 10), 3) == Proposal { cuts: [20], years: 3 }
}

test "if the trunk is too near for the years wanted, it settles for fewer" {
  expect proposal_for(at_feet(25, 10), 20) == Proposal { cuts: [20], years: 7 }
  expect proposal_for(at_feet(10, 5), 1) == Proposal { cuts: [20], years: 0 }
}

test "nothing is proposed if the trunk is inside the clearance" {
  expect proposal_for(at_feet(9, 5), 1) is none
}

test "a wire over the crown takes the limb below it" {
  expect proposal_for(at_feet(-3, 27), 0) == Proposal { cuts: [10], years: 0 }
}

test "a given cut is enough until more years are wanted than it lasts" {
  // It leaves the limb 12 ft from the wire.
  expect proposal_for(at_feet(25, 10), 1, given: [38]) == Proposal { cuts: [], years: 1 }
  expect proposal_for(at_feet(25, 10), 2, given: [38]) == Proposal { cuts: [35], years: 2 }
}

test "if a given cut takes the limb that would be left, it settles for fewer years or gives up" {
  expect proposal_for(at_feet(25, 10), 3, given: [10]) == Proposal { cuts: [35], years: 2 }
  expect proposal_for(at_feet(10, 5), 1, given: [10]) is none
}

test "a given cut can clear wood that no cut at a fork could" {
  expect proposal_for(at_feet(9, 9), 1) is none
  expect proposal_for(at_feet(9, 9), 1, given: [1]) == Proposal { cuts: [], years: 1 }
}

test "a proposal lasts as long as it says, and leaves some leaves" (
  branches: Branches,
  places: (Step, Step, Step, Step),
) {
  wood = grown_tree(branches)
  wires = [at_feet(2 * places.0, 12 + places.1), at_feet(3 * places.2, 9 + places.3)]
  zones = circles(wires, 2 * foot)
  settings = Settings { yearly_growth: foot, years_wanted: 3 }
  plan = propose(wood, [], zones, settings) else return
  expect next_visit(wood, plan.cuts, zones, settings.yearly_growth) is :after(tenths)
    and tenths >= 10 * plan.years

  // Some twig is still whole.
  (has_fallen, child_counts) = (wood.fallen(plan.cuts), wood.child_counts())
  expect piece_numbers(wood).any(piece => child_counts[piece] == 0 and not has_fallen[piece])
}
