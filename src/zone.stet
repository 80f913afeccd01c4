// The space around a wire that has to be kept clear of wood.
import ./geometry { Segment, Upright }
import ./job_settings { Clearance }

// A zone is every place that's nearer to its axis than the clearance. The axis rises from the wire,
// and if its height is 0, the zone is a circle.
pub data Zone { axis: Upright, clearance: Clearance }

// Whether any part of `line` is inside the zone, once that's widened all around by `margin`.
pub spec fn Zone.reaches(self, line: Segment, margin: Int) -> Bool {
  @axis.comes_within(@clearance + margin, line)
}

// Returns the inches from the zone's edge to `line`, rounded down. They're negative if it's inside.
pub fn Zone.gap_to(self, line: Segment) -> Int {
  claim every margin: Size { (result < margin) == @reaches(line, margin) }

  // This is for the proofs that add growth to a gap, and use the sum as a margin.
  claim result < 1 << 32

  @axis.distance_to(line) - @clearance
}

pub fn any_reaches(zones: [Zone], line: Segment, margin: Size) -> Bool {
  claim result == any zone in zones { zone.reaches(line, margin) }

  zones.any(zone => zone.gap_to(line) < margin)
}
