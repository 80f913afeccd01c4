// How soon the wood that's left standing grows back into the clearance.
import ./geometry { Point }
import ./job_settings { Settings }
import ./tree { Tree }

// The space between a piece of wood and a wire.
pub data Gap { piece: Size, wire: Point, inches: Size }

// Returns none if there's no wire, or no wood left standing.
pub fn narrowest_gap(wood: Tree, cuts: [Size], wires: [Point]) -> Gap? {
  claim if result is some(gap) {
    gap.piece < wood.pieces.size
      and not wood.falls(gap.piece, cuts)
      and wires.has(gap.wire)
      and gap.inches == wood.distance_to(gap.piece, gap.wire)
  }

  claim every piece in 0..wood.pieces.size {
    every wire in wires {
      wood.falls(piece, cuts)
        or (result is some(gap) and gap.inches <= wood.distance_to(piece, wire))
    }
  }

  var narrowest: Gap? = none
  for piece, has_fallen in wood.fallen(cuts) {
    if has_fallen { continue }
    for wire in wires {
      inches = wood.distance_to(piece, wire)
      if not (narrowest is some(gap) and gap.inches <= inches) {
        narrowest = Gap { piece, wire, inches }
      }
    }
  }

  narrowest
}

pub type Visit = not_needed | overdue | after(tenths_of_years: Size)

pub fn next_visit(wood: Tree, cuts: [Size], wires: [Point], settings: Settings) -> Visit {
  // Rule 6: until the visit, no standing wood can grow into any wire's clearance.
  claim every piece in 0..wood.pieces.size {
    every wire in wires {
      wood.falls(piece, cuts) or match result {
        :not_needed => false
        :overdue => true
        :after(tenths) => tenths * settings.yearly_growth
          <= 10 * (wood.distance_to(piece, wire) - settings.clearance)
      }
    }
  }

  // Nor is the crew sent early: within a tenth of a year more, the nearest wood is inside.
  claim if narrowest_gap(wood, cuts, wires) is some(gap) {
    match result {
      :not_needed => false
      :overdue => gap.inches < settings.clearance
      :after(tenths) =>
        (tenths + 1) * settings.yearly_growth > 10 * (gap.inches - settings.clearance)
    }
  } else {
    result is :not_needed
  }

  gap = narrowest_gap(wood, cuts, wires) else return :not_needed
  if gap.inches < settings.clearance { return :overdue }
  :after(10 * (gap.inches - settings.clearance) / settings.yearly_growth)
}
