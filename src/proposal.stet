// Proposes the cuts that clear the wires, along with any `given` cuts that the foreman is keeping.
part theorems/proposal

import ./fork_cuts { is_at_suitable_fork, forks_are_suitable }
import ./job_settings { Settings, Years }
import ./tree { Tree }
import ./zone { Zone, any_reaches }

// The cuts to add. With the given ones, they keep the wires clear for at least this many years.
pub data Proposal { cuts: List<Size>, years: Years }

// The cuts are at suitable forks, and with the given ones leave no wood in a zone for `years`.
pub spec fn keeps_clear(
  wood: Tree,
  given: [Size],
  zones: [Zone],
  settings: Settings,
  cuts: [Size],
  years: Int,
) -> Bool {
  forks_are_suitable(wood, given, cuts) and every piece in 0..wood.pieces.size {
    every zone in zones {
      wood.falls(piece, given + cuts)
        or not zone.reaches(wood.line_of(piece), years * settings.yearly_growth)
    }
  }
}

// Aims for the years that the foreman wants, and settles for fewer if no suitable forks allow that
// many. Returns none if no cuts at suitable forks can even clear the wires for today.
pub fn propose(wood: Tree, given: [Size], zones: [Zone], settings: Settings) -> Proposal? {
  // Each proposed cut is at a suitable fork, once all the cuts are made.
  claim if result is some(plan) {
    every cut in plan.cuts { is_at_suitable_fork(wood, cut, given + plan.cuts) }
  }

  // A given cut that was at a suitable fork still is, unless that fork is brought down.
  claim if result is some(plan) {
    every cut in given {
      not is_at_suitable_fork(wood, cut, given)
        or is_at_suitable_fork(wood, cut, given + plan.cuts)
        or wood.falls(wood.parent_of(cut), plan.cuts)
    }
  }

  // The wood that stands is outside every zone, with room for the years of growth.
  claim if result is some(plan) {
    every piece in 0..wood.pieces.size {
      every zone in zones {
        wood.falls(piece, given + plan.cuts)
          or zone.gap_to(wood.line_of(piece)) >= plan.years * settings.yearly_growth
      }
    }
  }

  // The harm that a proposal must never do is to fell the tree.
  claim if result is some(plan) { not wood.falls(0, plan.cuts) }

  // It lasts as long as it says, and aims for no more years than are wanted.
  claim if result is some(plan) {
    plan.years <= settings.years_wanted
      and keeps_clear(wood, given, zones, settings, plan.cuts, plan.years)
  }

  // It lasts as many of those years as any suitable cuts could. With 0 years, this says that it
  // gives up only if the zones themselves can't be cleared.
  claim every years in 0..=settings.years_wanted {
    every other: [Size] {
      if keeps_clear(wood, given, zones, settings, other, years) {
        result is some(plan) and plan.years >= years
      }
    }
  }

  // It takes no wood that other cuts would spare, if those last as long.
  claim if result is some(plan) {
    every other: [Size] {
      if keeps_clear(wood, given, zones, settings, other, plan.years) {
        every piece in 0..wood.pieces.size {
          not wood.falls(piece, plan.cuts) or wood.falls(piece, other)
        }
      }
    }
  }

  // The crew is never sent to make a cut twice, or to cut wood that the given cuts bring down.
  claim if result is some(plan) {
    every cut in plan.cuts { not wood.falls(cut, given) }
  }

  claim if result is some(plan) {
    every at in 1..plan.cuts.size { plan.cuts[at - 1] < plan.cuts[at] }
  }

  for years in reverse 0..settings.years_wanted + 1 {
    // No cuts could last any of the longer times that were tried, so the first answer is the best.
    invariant every more in years..settings.years_wanted + 1 {
      every other: [Size] { not keeps_clear(wood, given, zones, settings, other, more) }
    }

    too_close = pieces_within(wood, zones, years * settings.yearly_growth)
    if fork_cuts.find(wood, given, too_close) is some(cuts) { return Proposal { cuts, years } }
  }

  none
}

fn pieces_within(wood: Tree, zones: [Zone], margin: Size) -> List<Bool> {
  claim result.size == wood.pieces.size
  claim every piece in 0..result.size {
    result[piece] == any zone in zones { zone.gap_to(wood.line_of(piece)) < margin }
  }

  claim every piece in 0..result.size {
    result[piece] == any zone in zones { zone.reaches(wood.line_of(piece), margin) }
  }

  List.filled_by(wood.size(), piece => any_reaches(zones, wood.segment(piece), margin))
}
