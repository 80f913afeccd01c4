// How one proposal compares with the next.
part of proposal

// Once a proposal's cuts are among the `kept` ones, another has nothing to add.
pub proof fn a_proposal_is_complete(
  wood: Tree,
  given: [Size],
  zones: [Zone],
  settings: Settings,
  kept: [Size],
  last: [Size],
) {
  claim if propose(wood, given, zones, settings) is some(plan)
      and kept == given + plan.cuts
      and propose(wood, kept, zones, settings) is some(again)
      and last == kept + again.cuts {
    again.cuts.is_empty()
  }

  if propose(wood, given, zones, settings) is some(plan)
      and kept == given + plan.cuts
      and propose(wood, kept, zones, settings) is some(again)
      and last == kept + again.cuts {
    // Any cuts that the second could add would have served the first, along with its own.
    spec both = last[given.size..]
    prove keeps_clear(wood, given, zones, settings, both, again.years)
    prove keeps_clear(wood, kept, zones, settings, [], plan.years)
    prove every cut in again.cuts { not wood.falls(cut, again.cuts) }
  }
}
