// Fits a sketch into a rectangle of dots or pixels, at one scale in both directions.
import ./geometry { Point, foot }
import ./zone { Zone }

// A position in that rectangle, from its top left corner.
pub data Spot { x: F64, y: F64 }
pub Spot is vector

pub fn Spot.length(self) -> F64 { (@x * @x + @y * @y).sqrt() }

// The part of the paper to show, in inches. It always begins at the ground. It starts with room for
// a garden tree, and grows in steps so that the picture doesn't shift at every key.
pub type Extent { left: Int = -20 * foot, right: Int = 30 * foot, top: Int = 40 * foot }

const extent_step = 5 * foot

pub fn Extent.new() -> Extent { Extent {} }

pub fn Extent.include(edit self, point: Point, margin: Size) {
  @left = min(@left, -(margin - point.x).round_up(extent_step))
  @right = max(@right, (point.x + margin).round_up(extent_step))
  @top = max(@top, (point.y + margin).round_up(extent_step))
}

// `scale` is the size of an inch, and `trunk` is where the trunk meets the ground.
pub data Viewport { scale: F64, trunk: Spot }

// Centers the extent from side to side, with the ground along the bottom.
pub fn Extent.fit(self, width: F64, height: F64) -> Viewport {
  scale = min(width / F64(@right - @left), height / F64(@top))
  Viewport { scale, trunk: Spot { x: (width - scale * F64(@left + @right)) / 2, y: height } }
}

pub fn Viewport.spot(self, point: Point) -> Spot {
  @trunk + Spot { x: F64(point.x), y: -F64(point.y) } * @scale
}

// A zone as it's drawn: a circle whose center slides up from `center` until its y is `top`. That
// may be above the rectangle, and it's minus infinity for a zone that has no top.
pub data Shape { center: Spot, radius: F64, top: F64 }

pub fn Viewport.shape(self, zone: Zone) -> Shape {
  center = @spot(zone.axis.base)
  rise = if zone.axis.height is some(height) { F64(height) * @scale } else { F64.infinity() }
  Shape { center, radius: F64(zone.clearance) * @scale, top: center.y - rise }
}

// Returns the feet from the trunk and the x of each tick on a ruler, at least `spacing` apart.
pub fn Viewport.ticks(self, width: F64, spacing: F64) -> List<(Int, F64)> {
  foot_size = @scale * F64(foot)
  step = [10, 20, 50, 100, 200].first_where(feet => F64(feet) * foot_size >= spacing) else return []
  var ticks = List<(Int, F64)>()
  for feet in -1000..=1000 by step {
    x = @trunk.x + F64(feet) * foot_size
    if 0 <= x < width { ticks.push((feet, x)) }
  }

  ticks
}
