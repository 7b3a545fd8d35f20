// The pointed arch, its stone and its border of lotus buds and four-petaled prajam yam flowers.
import markup
import random
import ./glass { chip, piece }
import ./shapes { Point, fraction, pair, point }

pub const width: F64 = 1000
pub const height: F64 = 2600
pub const middle: F64 = width / 2

const margin: F64 = 30
const border_width: F64 = 60

// The edges of the picture inside the border.
pub const left: F64 = margin + border_width
pub const right: F64 = width - left
pub const bottom: F64 = height - left

// Each side of the arch is an arc of this radius, whose center is level with the top of the jambs.
const radius: F64 = 802
const spring: F64 = 760

// How far the left arc turns, in radians, before it meets the right one.
fn sweep(inset: F64) -> F64 { ((margin + radius - middle) / (radius - inset)).acos() }

fn on_arch(inset: F64, share: F64) -> Point {
  angle = sweep(inset) * share
  point(margin + radius, spring) - point(angle.cos(), angle.sin()) * (radius - inset)
}

// The window's outline, moved inward by `inset`.
fn outline(inset: F64) -> Text {
  edge = margin + inset
  arc = "A{radius - inset} {radius - inset} 0 0 1"
  apex = pair(on_arch(inset, 1))
  "M{edge} {height - edge}V{spring}{arc} {apex}{arc} {width - edge} {spring}V{height - edge}Z"
}

const sill_tiles = 6
const jamb_tiles = 24
const arch_tiles = 12

// The joints of the border's left half, from the middle of the sill to the apex.
fn joints(inset: F64) -> List<Point> {
  corner = point(margin + inset, height - margin - inset)
  List.filled_by(sill_tiles, at => point(middle, corner.y).mix(corner, fraction(at, sill_tiles)))
    + List.filled_by(jamb_tiles, at => corner.mix(on_arch(inset, 0), fraction(at, jamb_tiles)))
    + List.filled_by(arch_tiles + 1, at => on_arch(inset, fraction(at, arch_tiles)))
}

// The joints are square to the border, except at the corner, which is mitered.
fn squared(inset: F64) -> List<Point> {
  var points = joints(inset)
  for at, guide in joints(border_width / 2) {
    if at < sill_tiles { points[at].x = guide.x }
    if sill_tiles < at < sill_tiles + jamb_tiles { points[at].y = guide.y }
  }

  points
}

fn lotus_bud(center: Point, up: Point) -> Html {
  base = center - up * 22
  side = up.perpendicular()
  glass.leaded(2, [
    chip(shapes.petal(base, center + side * 19 + up * 8, 16), glass.emerald.lighter(0.12)),
    chip(shapes.petal(base, center - side * 19 + up * 8, 16), glass.emerald.lighter(0.12)),
    piece(shapes.petal(base, center + up * 27, 27), glass.rose),
  ])
}

fn prajam_yam(center: Point, up: Point) -> Html {
  turn = up.x.atan2(-up.y).to_degrees()
  glass.leaded(2, [
    chip(shapes.flower(center, 20, 4, turn + 45), glass.amber),
    chip(shapes.flower(center, 23, 4, turn), glass.gold),
    chip(shapes.circle(center, 5.5), glass.emerald),
  ])
}

fn half_border() -> Html {
  var rng = random.new(13), parts = List<Html>()
  outer = squared(0)
  inner = squared(border_width - 12)
  pearls = squared(border_width - 6)
  for at in 1..outer.size {
    tile = shapes.polygon([outer[at - 1], outer[at], inner[at], inner[at - 1]])
    from = outer[at - 1].mix(inner[at - 1], 0.5)
    to = outer[at].mix(inner[at], 0.5)
    up = (to - from).normalize_or_zero()
    is_lotus = at % 2 == 1
    parts.push(piece(tile, (if is_lotus { glass.sapphire } else { glass.ruby }).varied(edit rng)))
    parts.push(
      if is_lotus { lotus_bud(from.mix(to, 0.5), up) } else { prajam_yam(from.mix(to, 0.5), up) }
    )

    // A string of jasmine buds runs along the inner edge.
    for bud in 0..6 {
      center = pearls[at - 1].mix(pearls[at], (F64(bud) + 0.5) / 6)
      parts.push(glass.leaded(0, [chip(shapes.circle(center, 4.2), glass.ivory)]))
    }
  }

  glass.leaded(4, parts)
}

// Draws `half`, and its reflection across the middle of the window.
pub fn both_sides(half: Html) -> Html {
  "{half}<g transform='translate({width} 0) scale(-1 1)'>{half}</g>"
}

// Sets the picture in its border and stone.
pub fn around(picture: [Html]) -> Html {
  inside = glass.clipped("opening", outline(border_width), picture)
  texture = glass.clipped("all-glass", outline(0), [glass.ripple(outline(0))])
  """
    <path d="{shapes.box(0, 0, width, height)}" fill="#221e26"/>
    <path d="{outline(-13)}" fill="{glass.lead}" stroke="#4a434d" stroke-width="18"/>
    {inside}{glass.stroke(outline(border_width), 5)}{both_sides(half_border())}{texture}
    """
}
