// How soon the wood that's left standing grows back into a zone.
import ./job_settings { Growth }
import ./tree { Tree }
import ./zone { Zone }

// The space between a piece of wood and the edge of a zone. It's negative if the wood is inside.
pub data Gap { piece: Size, zone: Zone, inches: Int }

// Returns none if there's no zone, or no wood left standing.
pub fn narrowest_gap(wood: Tree, cuts: [Size], zones: [Zone]) -> Gap? {
  claim if result is some(gap) {
    gap.piece < wood.pieces.size
      and not wood.falls(gap.piece, cuts)
      and zones.has(gap.zone)
      and gap.inches == gap.zone.gap_to(wood.line_of(gap.piece))
  }

  claim every piece in 0..wood.pieces.size {
    every zone in zones {
      wood.falls(piece, cuts)
        or (result is some(gap) and gap.inches <= zone.gap_to(wood.line_of(piece)))
    }
  }

  var narrowest: Gap? = none
  for piece, has_fallen in wood.fallen(cuts) {
    if has_fallen { continue }
    line = wood.segment(piece)
    for zone in zones {
      inches = zone.gap_to(line)
      if not (narrowest is some(gap) and gap.inches <= inches) {
        narrowest = Gap { piece, zone, inches }
      }
    }
  }

  narrowest
}

pub type Visit = not_needed | overdue | after(tenths_of_years: Size)

pub fn next_visit(wood: Tree, cuts: [Size], zones: [Zone], yearly_growth: Growth) -> Visit {
  // Until the visit, no standing wood can grow into any zone.
  claim every piece in 0..wood.pieces.size {
    every zone in zones {
      wood.falls(piece, cuts) or match result {
        :not_needed => false
        :overdue => true
        :after(tenths) => tenths * yearly_growth <= 10 * zone.gap_to(wood.line_of(piece))
      }
    }
  }

  // Nor is the crew sent early: within a tenth of a year more, the nearest wood is inside.
  claim if narrowest_gap(wood, cuts, zones) is some(gap) {
    match result {
      :not_needed => false
      :overdue => gap.inches < 0
      :after(tenths) => (tenths + 1) * yearly_growth > 10 * gap.inches
    }
  } else {
    result is :not_needed
  }

  gap = narrowest_gap(wood, cuts, zones) else return :not_needed
  if gap.inches < 0 { return :overdue }
  :after(10 * gap.inches / yearly_growth)
}
