// The wires on a pole, and the zone that each kind needs.
import ./geometry { Across, Height, Point, Segment, Upright }
import ./job_settings { Settings }
import ./zone { Zone }

pub table Kind | title: Str  | danger: Int {
  primary      | "Primary"   | 2
  secondary    | "Secondary" | 1
  cable        | "Cable"     | 0
}

pub fn Kind.next(self) -> Kind { Kind.all[(Int(self) + 1) % Kind.all.size] }

// The sketch looks along the line, so a wire is a point. Older files give it no kind.
pub data Wire { x: Across, y: Height, kind: Kind = :primary }

pub fn Wire.place(self) -> Point { Point { x: @x, y: @y } }

// Whether any part of `line` is inside the wire's own zone, or within `margin` of it.
pub spec fn Wire.is_too_close(self, line: Segment, margin: Int, settings: Settings) -> Bool {
  place = Point { x: @x, y: @y }
  match @kind {
    :primary => Upright { base: place, height: settings.overhang.inches }.comes_within(
      settings.clearance + margin,
      line,
    )
    :secondary => line.comes_within(settings.secondary_clearance + margin, place)
    :cable => false
  }
}

pub fn Wire.zone(self, settings: Settings) -> Zone? {
  claim (result is none) == (@kind is :cable)
  claim every line: Segment {
    every margin: Size {
      (result is some(zone) and zone.reaches(line, margin)) == @is_too_close(line, margin, settings)
    }
  } by {
    geometry.no_height_is_a_point(@place(), line, settings.secondary_clearance + margin)
  }

  base = @place()
  match @kind {
    :primary => Zone {
      axis: Upright { base, height: settings.overhang.inches },
      clearance: settings.clearance,
    }
    :secondary => Zone {
      axis: Upright { base, height: 0 },
      clearance: settings.secondary_clearance,
    }
    :cable => none
  }
}
