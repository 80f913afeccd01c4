// The printed sheet: before and after drawings on one page, as an SVG file.
import markup
import ./job_settings { Setting }
import ./report
import ./scene { Ink, Scene, Stroke }
import ./sketch { Sketch }
import ./viewport { Shape, Spot, Viewport }
import ./wire { Wire }

// The page is US Letter on its side, and lengths on it are in hundredths of an inch.
const drawing_width = 480.0
const drawing_height = 430.0
const line_height = 24

// Wood that falls is hollow. Even a twig has a white middle between two edges.
const hollow_edge = 1.0
const least_hollow_middle = 1.4

const wire_color = "#1565c0"
const regrowth_color = "#8e24aa"
const warning_color = "#c62828"

table color_of(ink: Ink) -> Str {
  :leaf      => "#3f8f3a"
  :wood      => "#6d4c2f"
  :too_close => warning_color
}

pub fn svg(job: Sketch, name: Str) -> Text {
  // The years wanted are left out, so that a homeowner can't take them for the estimate.
  settings = Setting.all
    .filter(setting => setting is not :years_wanted)
    .map(setting => "{setting.printed_title}: {job.settings.value_text(setting)}")
  warnings = report.warnings(job).map(warning => warning.sentence(job))
  page: Html = """
    <svg xmlns="http://www.w3.org/2000/svg" width="11in" height="8.5in" viewBox="0 0 1100 850" font-family="sans-serif" font-size="16" stroke-linecap="round">
    <rect width="1100" height="850" fill="#ffffff"/>
    <text x="50" y="70" font-size="26" font-weight="bold">Pruning plan: {name}</text>
    <g transform="translate(50 150)">{drawing("Before", Scene.before(job))}</g>
    <g transform="translate(570 150)">{drawing("After", Scene.after(job))}</g>
    <g transform="translate(50 645)">{text_lines(settings)}</g>
    <g transform="translate(570 645)" font-weight="bold">{text_lines(report.figures(job))}</g>
    <g transform="translate(570 717)" fill="{warning_color}">{text_lines(warnings)}</g>
    <text x="50" y="764" font-size="13">Blue dots are wires seen end on. A primary carries high voltage. We keep its shaded zone clear, with any overhang above it, since limbs fall.</text>
    <text x="50" y="780" font-size="13">A secondary carries low voltage to homes, and has a round zone. A cable is for phone or TV. It has no zone, and we don't trim for it.</text>
    <text x="50" y="796" font-size="13">Red wood is too close. Black bars are cuts. The next visit is an estimate of when the first regrowth (purple dots) reaches a zone.</text>
    <text x="50" y="812" font-size="13">In Before, wood that's drawn hollow comes off, and solid wood stays.</text>
    </svg>
    """
  page.xml()
}

fn text_lines(lines: [Text]) -> List<Html> {
  var elements = List<Html>()
  for at, line in lines {
    elements.push("<text y='{at * line_height}'>{line}</text>\n")
  }

  elements
}

fn drawing(title: Str, shown: Scene) -> List<Html> {
  view = shown.extent.fit(drawing_width, drawing_height)
  var parts: List<Html> = ["<text y='-25' font-size='20' font-weight='bold'>{title}</text>\n"]

  // The edges come after all the shading, so that a small zone still shows inside a large one.
  zones = shown.zones.map(zone => zone_path(view.shape(zone)))
  parts.push("<g fill='#dcebfa'>{zones}</g>\n")
  parts.push("<g fill='none' stroke='#8ab4e0'>{zones}</g>\n")
  parts.append(ground(view))

  parts.append(wood(shown.strokes, view))

  for cut in shown.cuts {
    if cut.is_needed {
      parts.push(cut_bar(view.spot(cut.piece.from), view.spot(cut.piece.to)))
    }
  }

  for point in shown.regrowth { parts.push(disk(view.spot(point), 2, regrowth_color)) }
  for wire in shown.wires { parts.push(disk(view.spot(wire.place()), 4, wire_color)) }
  parts + wire_names(shown.wires, view)
}

// All the edges of hollow wood come before its middles, so that no joint shows. The wood that stays
// comes last, so that a middle can't break it.
fn wood(strokes: [Stroke], view: Viewport) -> List<Html> {
  var edges = List<Html>(), middles = List<Html>(), solid = List<Html>()
  for stroke in strokes {
    color = color_of(stroke.ink)
    for (from, to, width) in lines_of(stroke, view) {
      if stroke.falls {
        middle = max(width - 2 * hollow_edge, least_hollow_middle)
        edges.push(line(from, to, middle + 2 * hollow_edge, color))
        middles.push(line(from, to, middle, "#ffffff"))
      } else {
        solid.push(line(from, to, width, color))
      }
    }
  }

  edges + middles + solid
}

// Returns the ends and the width of a stroke's leaf, if it has one, and then of its wood.
fn lines_of(stroke: Stroke, view: Viewport) -> List<(Spot, Spot, F64)> {
  from = view.spot(stroke.line.from)
  var lines = List<(Spot, Spot, F64)>()
  if stroke.leaf_tip(view) is some(tip) { lines.push(((from + tip) / 2, tip, 5 * view.scale)) }
  lines.push((from, view.spot(stroke.line.to), max(stroke.width * view.scale, 1)))
  lines
}

// The room that a name or a dot takes up. `half` is from its middle to a corner.
data Room { middle: Spot, half: Spot }

fn Room.overlaps(self, other: Room) -> Bool {
  (apart, reach) = (@middle - other.middle, @half + other.half)
  apart.x.abs() < reach.x and apart.y.abs() < reach.y
}

// Wires on one pole are close together, so each name goes on the first side of its dot that's free.
fn wire_names(wires: [Wire], view: Viewport) -> List<Html> {
  var taken = wires.map(wire => Room { middle: view.spot(wire.place()), half: Spot { x: 4, y: 4 } })
  var names = List<Html>()
  for wire in wires {
    (dot, name) = (view.spot(wire.place()), wire.kind.name)
    half = Spot { x: 3.3 * F64(name.size), y: 6 }
    sides = [(half.x + 7, 0.0), (-half.x - 7, 0.0), (0.0, -12.0), (0.0, 12.0)]
      .map(((x, y)) => Room { middle: dot + Spot { x, y }, half })
      .filter(side => half.x <= side.middle.x <= drawing_width - half.x)
    room = sides.min_by(side => taken.count(other => side.overlaps(other)))
      else panic("a drawing is wider than two names")
    taken.push(room)
    names.push(
      "<text x='{number(room.middle.x)}' y='{number(room.middle.y + 4)}' font-size='12' text-anchor='middle' fill='{wire_color}'>{name}</text>\n"
    )
  }

  names
}

// Goes down the zone's left side and up its right. One that's too tall for the drawing is cut off
// there, below the headings, and its edge is left open.
fn zone_path(shape: Shape) -> Html {
  (x, y, radius, top) = (shape.center.x, shape.center.y, shape.radius, max(shape.top, 0))
  cap = min(top, radius)
  opening = (radius * radius - cap * cap).sqrt()
  arc = "A {number(radius)} {number(radius)} 0 0 0"
  steps = [
    ("M", x - opening, top - cap),
    (arc, x - radius, top),
    ("L", x - radius, y),
    (arc, x, y + radius),
    (arc, x + radius, y),
    ("L", x + radius, top),
    (arc, x + opening, top - cap),
  ]
  path = steps.map(((how, across, down)) => "{how} {number(across)} {number(down)}").join(" ")
  "<path d='{path}'/>\n"
}

// The white rectangle hides any zone that reaches below the ground.
fn ground(view: Viewport) -> List<Html> {
  (left, right) = (Spot { x: 0, y: drawing_height }, Spot { x: drawing_width, y: drawing_height })
  var parts: List<Html> = [
    "<rect y='{number(drawing_height)}' width='{number(drawing_width)}' height='270' fill='#ffffff'/>\n",
    line(left, right, 1.5, "#444444"),
  ]
  for (feet, x) in view.ticks(drawing_width, 50) {
    parts.push(line(Spot { x, y: drawing_height }, Spot { x, y: drawing_height + 6 }, 1, "#444444"))
    parts.push(
      "<text x='{number(x)}' y='{number(drawing_height + 22)}' font-size='12' text-anchor='middle'>{feet.abs()} ft</text>\n"
    )
  }

  parts
}

// The bar is a little way along its piece, to show which limb of the fork goes.
fn cut_bar(from: Spot, to: Spot) -> Html {
  length = (to - from).length()
  way = if length == 0 { Spot { x: 0, y: -1 } } else { (to - from) / length }
  (middle, half) = (from + way * 6, Spot { x: -way.y, y: way.x } * 8)
  line(middle - half, middle + half, 3, "#000000")
}

fn line(from: Spot, to: Spot, width: F64, color: Str) -> Html {
  "<line x1='{number(from.x)}' y1='{number(from.y)}' x2='{number(to.x)}' y2='{number(to.y)}' stroke-width='{number(width)}' stroke='{color}'/>\n"
}

fn disk(center: Spot, radius: F64, color: Str) -> Html {
  "<circle cx='{number(center.x)}' cy='{number(center.y)}' r='{number(radius)}' fill='{color}'/>\n"
}

fn number(value: F64) -> Text { value.to_fixed(1) }
