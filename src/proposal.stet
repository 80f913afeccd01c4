// Proposes the cuts that clear the wires.
import ./fork_cuts { is_at_suitable_fork }
import ./geometry { Point }
import ./job_settings { Settings, Years }
import ./tree { Tree }

// The cuts keep the wires clear for at least this many years.
pub data Proposal { cuts: List<Size>, years: Years }

// Aims for the years that the foreman wants, and settles for fewer if no forks allow that many.
// Returns none if no cuts at forks can even clear the wires for today.
pub fn propose(wood: Tree, wires: [Point], settings: Settings) -> Proposal? {
  // Rule 3.
  claim if result is some(plan) {
    every cut in plan.cuts { is_at_suitable_fork(wood, cut, plan.cuts) }
  }

  // Rule 4.
  claim if result is some(plan) {
    every piece in 0..wood.pieces.size {
      every wire in wires {
        wood.falls(piece, plan.cuts)
          or wood.distance_to(piece, wire)
            >= settings.clearance + plan.years * settings.yearly_growth
      }
    }
  }

  // The harm that a proposal must never do is to fell the tree.
  claim if result is some(plan) { not wood.falls(0, plan.cuts) }

  // It gives up only if the clearance itself can't be met.
  claim if result is none {
    every other: [Size] {
      not fork_cuts.does_the_job(wood, pieces_within(wood, wires, settings.clearance), other)
    }
  }

  for years in reverse 0..settings.years_wanted + 1 {
    invariant years > 0
      or fork_cuts.find(wood, pieces_within(wood, wires, settings.clearance)) is none

    reach = settings.clearance + years * settings.yearly_growth
    if fork_cuts.find(wood, pieces_within(wood, wires, reach)) is some(cuts) {
      return Proposal { cuts, years }
    }
  }

  none
}

fn pieces_within(wood: Tree, wires: [Point], inches: Int) -> List<Bool> {
  claim result.size == wood.pieces.size
  claim every piece in 0..result.size {
    result[piece] == any wire in wires { wood.distance_to(piece, wire) < inches }
  }

  List.filled_by(wood.size(), piece => wood.is_within(piece, inches, wires))
}
