// The numbers that the foreman sets for a job.
import ./geometry { Height, foot, paper_size }
import ./leaf_loss { Percent }

pub type Clearance = Int where 6 <= it <= paper_size
pub type Growth = Int where 3 <= it <= paper_size
pub type Years = Int where 0 <= it <= 99

// How far a primary's zone is slid upward, since limbs fall. At `sky` it has no top.
pub table Overhang | inches: Height? {
  ft_0             | 0
  ft_5             | 5 * foot
  ft_10            | 10 * foot
  ft_15            | 15 * foot
  ft_20            | 20 * foot
  ft_25            | 25 * foot
  ft_30            | 30 * foot
  sky              | none
}

// Lengths are in inches.
pub data Settings {
  // The first two are for primaries.
  clearance: Clearance = 10 * foot,
  overhang: Overhang = :ft_0,
  secondary_clearance: Clearance = 3 * foot,
  yearly_growth: Growth = 2 * foot,
  allowed_percent: Percent = 25,
  // Proposed cuts leave room for this much regrowth outside each zone.
  years_wanted: Years = 1,
}

pub spec fn Settings.has_zones_as_large_as(self, other: Settings) -> Bool {
  @clearance >= other.clearance
    and @secondary_clearance >= other.secondary_clearance
    and Int(@overhang) >= Int(other.overhang)
}

// The screen has room for only a short title.
pub table Setting     | title: Str    | printed_title: Str {
  clearance           | "Clearance"   | "Clearance"
  overhang            | "Overhang"    | "Overhang"
  secondary_clearance | "Secondary"   | "Secondary clearance"
  yearly_growth       | "Growth/year" | "Growth/year"
  allowed_percent     | "Leaf limit"  | "Leaf limit"
  years_wanted        | "Should last" | "Should last"
}

// Moves a setting up or down by steps of its own size. It stays put at the end of its range.
pub fn Settings.adjust(edit self, setting: Setting, steps: Int) {
  match setting {
    :clearance => @clearance = stepped_clearance(@clearance, steps)
    :overhang => @overhang = Overhang.all.get(Int(@overhang) + steps) else @overhang
    :secondary_clearance => @secondary_clearance = stepped_clearance(@secondary_clearance, steps)
    :yearly_growth => @yearly_growth = Growth.of(@yearly_growth + 3 * steps) else @yearly_growth
    :allowed_percent =>
      @allowed_percent = Percent.of(@allowed_percent + steps) else @allowed_percent
    :years_wanted => @years_wanted = Years.of(@years_wanted + steps) else @years_wanted
  }
}

fn stepped_clearance(inches: Clearance, steps: Int) -> Clearance {
  Clearance.of(inches + 6 * steps) else inches
}

pub fn Settings.value_text(self, setting: Setting) -> Text {
  match setting {
    :clearance => length_text(@clearance)
    :overhang => if @overhang.inches is some(inches) { "{inches / foot} ft" } else { "sky" }
    :secondary_clearance => length_text(@secondary_clearance)
    :yearly_growth => length_text(@yearly_growth)
    :allowed_percent => "{@allowed_percent}%"
    :years_wanted => @years_wanted.with_noun("year", "years")
  }
}

pub fn length_text(inches: Size) -> Text {
  if inches < foot { return "{inches} in" }
  if inches % foot == 0 { "{inches / foot} ft" } else { "{inches / foot} ft {inches % foot} in" }
}

test length_text {
  9   => "9 in"
  24  => "2 ft"
  126 => "10 ft 6 in"
}

test "a setting stops at the end of its range" {
  var settings = Settings {}
  for _ in 0..200 {
    for setting in Setting.all { settings.adjust(setting, -1) }
  }

  expect settings == Settings {
    clearance: 6,
    secondary_clearance: 6,
    yearly_growth: 3,
    allowed_percent: 0,
    years_wanted: 0,
  }
}
