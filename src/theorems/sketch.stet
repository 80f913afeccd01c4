// How the answers for one sketch compare with another's.
part of sketch

// With the same cuts, larger clearances or more overhang never put the visit later.
pub proof fn larger_zones_never_delay_the_visit(before: Sketch, after: Sketch) {
  require after.wood == before.wood, after.cuts == before.cuts, after.wires == before.wires
  require after.settings.yearly_growth == before.settings.yearly_growth
  require after.settings.has_zones_as_large_as(before.settings)

  claim match before.next_visit() {
    :not_needed => after.next_visit() is :not_needed
    :overdue => after.next_visit() is :overdue
    :after(tenths) =>
      after.next_visit() is :overdue or (after.next_visit() is :after(sooner) and sooner <= tenths)
  }

  if before.next_visit() is :overdue {
    still_stands_within(before, after, 0, 0)
    if after.next_visit() is :after(sooner) {
      still_stands_within(before, after, 0, after.reach(sooner))
    }
  }

  if before.next_visit() is :after(tenths)
      and after.next_visit() is :after(sooner)
      and sooner > tenths {
    still_stands_within(before, after, before.reach(tenths + 1), after.reach(sooner))
  }
}

// The two sketches are the same, except that the first has a cable somewhere among its wires.
pub spec fn Sketch.adds_a_cable_to(self, other: Sketch, at: Int) -> Bool {
  0 <= at < @wires.size
    and @wires[at].kind is :cable
    and other.wires == @wires[..at] + @wires[at + 1..]
    and other.wood == @wood
    and other.cuts == @cuts
    and other.settings == @settings
}

// Adding or removing a cable never changes a proposed cut.
pub proof fn a_cable_changes_no_proposal(job: Sketch, plain: Sketch, at: Int) {
  require job.adds_a_cable_to(plain, at)

  claim job.zones() == plain.zones()
  claim every keeps_cuts: Bool {
    proposal.propose(job.wood, job.given_cuts(keeps_cuts), job.zones(), job.settings)
      == proposal.propose(plain.wood, plain.given_cuts(keeps_cuts), plain.zones(), plain.settings)
  }
}
