// The glazier's materials: colored glass, lead and paint.
import colors { Color }
import markup
import random { Rng }
import ./shapes { Point, point, short }

// A color in OKLCH, where equal steps look equal. The hue is in degrees.
pub data Tint { lightness: F64, chroma: F64, hue: F64 }

pub fn tint(lightness: F64, chroma: F64, hue: F64) -> Tint { Tint { lightness, chroma, hue } }

pub const lead = "#17131c"
pub const ruby = tint(0.52, 0.2, 22)
pub const gold = tint(0.84, 0.16, 86)
pub const amber = tint(0.72, 0.17, 60)
pub const emerald = tint(0.56, 0.14, 155)
pub const sapphire = tint(0.42, 0.18, 264)
pub const aqua = tint(0.78, 0.13, 215)
pub const rose = tint(0.76, 0.14, 0)
pub const ivory = tint(0.96, 0.035, 90)

pub fn Tint.color(self) -> Color {
  angle = @hue.to_radians()
  colors.oklab(@lightness, @chroma * angle.cos(), @chroma * angle.sin())
}

pub fn Tint.lighter(self, step: F64) -> Tint { Tint { ..self, lightness: @lightness + step } }

// No two pieces of handmade glass are quite alike.
pub fn Tint.varied(self, edit rng: Rng) -> Tint {
  tint(@lightness + (rng.float() - 0.5) * 0.09, @chroma, @hue + (rng.float() - 0.5) * 16)
}

// A piece of glass, brightest in its middle. Its lead is as wide as the enclosing `leaded` says.
pub fn piece(outline: Str, shade: Tint) -> Html {
  "<path d='{outline}' fill='{shade.color()}'/><path d='{outline}' fill='url(#glow)'/>"
}

// A piece that's too small to glow.
pub fn chip(outline: Str, shade: Tint) -> Html { "<path d='{outline}' fill='{shade.color()}'/>" }

pub fn leaded(width: F64, parts: [Html]) -> Html {
  "<g stroke='{lead}' stroke-width='{short(width)}'>{parts}</g>"
}

// A line of lead, or of dark paint if it's thin.
pub fn stroke(path: Str, width: F64) -> Html {
  "<path d='{path}' fill='none' stroke='{lead}' stroke-width='{short(width)}'/>"
}

// No other clip in the window may have the same `id` and `number`.
pub fn clipped(id: Literal, outline: Str, parts: [Html], number: Int = 0) -> Html {
  "<clipPath id='{id}{number}'><path d='{outline}'/></clipPath><g clip-path='url(#{id}{number})'>{parts}</g>"
}

// Fills a rectangle with irregular diamonds about `size` across, each tinted by where it is.
pub fn quarries(from: Point, to: Point, size: F64, shade: fn(Point) -> Tint) -> Html {
  var rng = random.new(i128((from.x + to.y).bits()))
  columns = count_to_cover(to.x - from.x, size / 2) + 3
  rows = count_to_cover(to.y - from.y, size * 0.7) + 3
  corners = List.filled_by(rows * columns, at => {
    step = point(F64(at % columns - 1) * 0.5, F64(at / columns - 1) * 0.7)
    from + (step + (point(rng.float(), rng.float()) - 0.5) * 0.3) * size
  })

  var parts = List<Html>()
  for row in 1..rows - 1 {
    for column in 1 + row % 2..columns - 1 by 2 {
      at = row * columns + column
      around = [corners[at - columns], corners[at + 1], corners[at + columns], corners[at - 1]]
      parts.push(piece(shapes.polygon(around), shade(corners[at]).varied(edit rng)))
    }
  }

  "{parts}"
}

pub fn count_to_cover(length: F64, step: F64) -> Size {
  (length / step).ceil().to_int(0, 10_000) else panic("the window's sizes are modest")
}

// The gradient that `piece` uses, and the streaks that `ripple` lays over the finished glass.
pub fn definitions() -> Html {
  """
    <defs>
    <radialGradient id="glow" cx=".45" cy=".42" r=".72">
    <stop offset="0" stop-color="#fff" stop-opacity=".24"/>
    <stop offset=".55" stop-color="#fff" stop-opacity="0"/>
    <stop offset=".56" stop-color="#103" stop-opacity="0"/>
    <stop offset="1" stop-color="#103" stop-opacity=".3"/>
    </radialGradient>
    <filter id="ripple" x="0" y="0" width="1" height="1">
    <feTurbulence type="fractalNoise" baseFrequency=".05 .018" numOctaves="3" seed="13"/>
    <feColorMatrix values="0 0 0 0 .02 0 0 0 0 0 0 0 0 0 .05 .4 0 0 0 -.17"/>
    </filter>
    </defs>
    """
}

// A viewer that has no filters draws nothing here, since the rectangle is transparent.
pub fn ripple(outline: Str) -> Html {
  "<path d='{outline}' fill-opacity='0' filter='url(#ripple)' pointer-events='none'/>"
}

// Draws parts that were made around the origin.
pub fn placed(origin: Point, scale: F64, parts: [Html]) -> Html {
  "<g transform='translate({shapes.pair(origin)}) scale({scale.round_to(5)})'>{parts}</g>"
}

pub const jewels: List<Tint> = [
  tint(0.6, 0.22, 20),
  tint(0.76, 0.14, 195),
  tint(0.8, 0.17, 80),
  tint(0.62, 0.22, 310),
  tint(0.7, 0.19, 150),
  tint(0.7, 0.19, 48),
  tint(0.68, 0.16, 245),
  tint(0.68, 0.22, 352),
  tint(0.8, 0.19, 122),
]
