// Proposes the cuts that clear the wires.
import ./fork_cuts { is_at_suitable_fork }
import ./geometry { Point }
import ./job_settings { Settings, Years }
import ./tree { Tree }

// The cuts keep the wires clear for at least this many years.
pub data Proposal { cuts: List<Size>, years: Years }

// The cuts are all at suitable forks, and leave no wood inside the clearance for `years`.
pub spec fn keeps_clear(
  wood: Tree,
  wires: [Point],
  settings: Settings,
  cuts: [Size],
  years: Int,
) -> Bool {
  (every cut in cuts { is_at_suitable_fork(wood, cut, cuts) })
    and every piece in 0..wood.pieces.size {
      every wire in wires {
        wood.falls(piece, cuts)
          or not wood.line_of(piece)
            .comes_within(settings.clearance + years * settings.yearly_growth, wire)
      }
    }
}

// Aims for the years that the foreman wants, and settles for fewer if no suitable forks allow that
// many. Returns none if no cuts at suitable forks can even clear the wires for today.
pub fn propose(wood: Tree, wires: [Point], settings: Settings) -> Proposal? {
  // Rule 3.
  claim if result is some(plan) {
    every cut in plan.cuts { is_at_suitable_fork(wood, cut, plan.cuts) }
  }

  // Rule 4.
  claim if result is some(plan) {
    every piece in 0..wood.pieces.size {
      every wire in wires {
        wood.falls(piece, plan.cuts)
          or wood.distance_to(piece, wire)
            >= settings.clearance + plan.years * settings.yearly_growth
      }
    }
  }

  // The harm that a proposal must never do is to fell the tree.
  claim if result is some(plan) { not wood.falls(0, plan.cuts) }

  // It gives up only if the clearance itself can't be met.
  claim if result is none {
    every other: [Size] {
      not fork_cuts.does_the_job(wood, pieces_within(wood, wires, settings.clearance), other)
    }
  }

  // It lasts as many of the wanted years as any suitable cuts could, and aims for no more.
  claim if result is some(plan) {
    plan.years <= settings.years_wanted
      and keeps_clear(wood, wires, settings, plan.cuts, plan.years)
  }

  claim every years in 0..=settings.years_wanted {
    every other: [Size] {
      if keeps_clear(wood, wires, settings, other, years) {
        result is some(plan) and plan.years >= years
      }
    }
  }

  // It takes no wood that other cuts would spare, if those last as long.
  claim if result is some(plan) {
    every other: [Size] {
      if keeps_clear(wood, wires, settings, other, plan.years) {
        every piece in 0..wood.pieces.size {
          not wood.falls(piece, plan.cuts) or wood.falls(piece, other)
        }
      }
    }
  }

  // The crew is never sent to make a cut twice.
  claim if result is some(plan) {
    every at in 1..plan.cuts.size { plan.cuts[at - 1] < plan.cuts[at] }
  }

  for years in reverse 0..settings.years_wanted + 1 {
    invariant every more in years..settings.years_wanted + 1 {
      every other: [Size] { not keeps_clear(wood, wires, settings, other, more) }
    }

    invariant years > 0
      or fork_cuts.find(wood, pieces_within(wood, wires, settings.clearance)) is none

    reach = settings.clearance + years * settings.yearly_growth
    too_close = pieces_within(wood, wires, reach)

    if fork_cuts.find(wood, too_close) is some(cuts) { return Proposal { cuts, years } }
  }

  none
}

fn pieces_within(wood: Tree, wires: [Point], inches: Int) -> List<Bool> {
  claim result.size == wood.pieces.size
  claim every piece in 0..result.size {
    result[piece] == any wire in wires { wood.distance_to(piece, wire) < inches }
  }

  claim every piece in 0..result.size {
    result[piece] == any wire in wires { wood.line_of(piece).comes_within(inches, wire) }
  }

  List.filled_by(wood.size(), piece => wood.is_within(piece, inches, wires))
}
