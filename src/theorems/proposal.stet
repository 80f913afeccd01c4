// How one proposal compares with the next.
part of proposal

// A second proposal has nothing to add, once it's given all the cuts that the first one left.
pub proof fn a_proposal_is_complete(
  wood: Tree,
  given: [Size],
  zones: [Zone],
  settings: Settings,
  after_first: [Size],
  after_second: [Size],
) {
  claim if propose(wood, given, zones, settings) is some(plan)
      and after_first == given + plan.cuts
      and propose(wood, after_first, zones, settings) is some(again)
      and after_second == after_first + again.cuts {
    again.cuts.is_empty()
  }

  if propose(wood, given, zones, settings) is some(plan)
      and after_first == given + plan.cuts
      and propose(wood, after_first, zones, settings) is some(again)
      and after_second == after_first + again.cuts {
    // Any cuts that the second could add would have served the first, along with its own.
    spec both = after_second[given.size..]
    prove keeps_clear(wood, given, zones, settings, both, again.years)
    prove keeps_clear(wood, after_first, zones, settings, [], plan.years)
    prove every cut in again.cuts { not wood.falls(cut, again.cuts) }
  }
}
