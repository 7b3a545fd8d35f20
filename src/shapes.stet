// Points, curves and the outlines that glass is cut to. An outline is the data of an SVG path.
import vectors { Vec2 }

pub type Point = Vec2<F64>

pub fn point(x: F64, y: F64) -> Point { Vec2 { x, y } }

// A unit vector, with 0 degrees pointing up and 90 to the right.
pub fn toward(degrees: F64) -> Point {
  point(degrees.to_radians().sin(), -degrees.to_radians().cos())
}

pub fn fraction(part: Int, whole: Int) -> F64 { F64(part) / F64(whole) }

pub fn mix(from: F64, to: F64, share: F64) -> F64 { from + (to - from) * share }

pub fn short(number: F64) -> F64 { number.round_to(2) }

pub fn pair(at: Point) -> Text { "{short(at.x)} {short(at.y)}" }

pub fn line(points: [Point]) -> Text { "M" + points.map(at => pair(at)).join(" ") }

pub fn polygon(points: [Point]) -> Text { line(points) + "Z" }

pub fn box(left: F64, top: F64, right: F64, bottom: F64) -> Text {
  polygon([point(left, top), point(right, top), point(right, bottom), point(left, bottom)])
}

pub fn circle(center: Point, radius: F64) -> Text {
  half = "a{short(radius)} {short(radius)} 0 1 0"
  across = short(2 * radius)
  "M{pair(center - point(radius, 0))}{half} {across} 0{half} -{across} 0Z"
}

// A leaf, a petal or a drop: round at its base and pointed at its tip.
pub fn petal(base: Point, tip: Point, width: F64) -> Text {
  side = (tip - base).normalize_or_zero().perpendicular() * width
  shoulder = base.mix(tip, 0.6)
  out = "C{pair(base + side * 0.75)} {pair(shoulder + side * 0.5)} {pair(tip)}"
  back = "C{pair(shoulder - side * 0.5)} {pair(base - side * 0.75)} {pair(base)}"
  "M{pair(base)}{out}{back}Z"
}

// Petals in a ring, the first of them pointing at `turn` degrees.
pub fn flower(center: Point, radius: F64, petals: Size, turn: F64 = 0) -> Text {
  List
    .filled_by(petals, at => {
      direction = toward(turn + 360 * fraction(at, petals)) * radius
      petal(center + direction * 0.2, center + direction, radius * 2.9 / F64(petals))
    })
    .join("")
}

// A cubic Bézier curve.
pub data Curve { start: Point, leaving: Point, arriving: Point, end: Point }

pub fn Curve.at(self, share: F64) -> Point {
  rest = 1 - share
  @start * rest.powi(3)
    + @leaving * (3 * rest * rest * share)
    + @arriving * (3 * rest * share * share)
    + @end * share.powi(3)
}

expect box(0, 0, 1.006, 2) == "M0 0 1.01 0 1.01 2 0 2Z"
expect circle(point(5, 5), 2) == "M3 5a2 2 0 1 0 4 0a2 2 0 1 0 -4 0Z"

// A bar with round ends.
pub fn limb(from: Point, to: Point, width: F64) -> Text {
  side = (to - from).normalize_or_zero().perpendicular() * (width / 2)
  cap = "A{short(width / 2)} {short(width / 2)} 0 0 0"
  "M{pair(from + side)} {pair(to + side)}{cap} {pair(to - side)}L{pair(from - side)}{cap} {pair(from + side)}Z"
}
