// Reads a finished window back as a viewer would see it. It knows SVG, and none of the code that
// draws, so a test can say where things ended up and not only that they were drawn.
import colors
import ./shapes { Point, point }

// Each whole group whose opening tag starts with `attributes`.
pub fn groups(svg: Str, attributes: Str) -> List<Text> {
  svg.split_text("<g {attributes}").list()[1..].map(rest => {
    var depth = 1, end = 0
    for tag in rest.split('<') {
      if tag.starts_with("g ") { depth += 1 }
      if tag.starts_with("/g>") { depth -= 1 }
      if depth == 0 { break }
      end += tag.size + 1
    }

    "<g {attributes}{rest[..end]}/g>"
  })
}

pub fn only_group(svg: Str, attributes: Str) -> Text {
  [group] = groups(svg, attributes) else panic("there should be just one such group")
  group
}

// The values of an attribute, in the order that they're drawn.
pub fn values(part: Str, attribute: Str) -> List<Text> {
  part.split_text(" {attribute}='").list()[1..].map(rest => Text(rest.cut('\'').0))
}

pub fn title(part: Str) -> Text {
  rest = part.cut_text("<title>").1 else panic("it has no title")
  rest.cut('<').0
}

// The first text that's painted in a part, or else "".
pub fn painted(part: Str) -> Text {
  (before, some(_)) = part.cut_text("</text>") else return ""
  before.cut_last('>').1 else ""
}

const separators = ascii_set_where(c => c is not '0'..='9' | '.' | '-')

pub fn numbers(text: Str) -> List<F64> {
  text.replace("-", " -").split_in(separators).filter_map(word => word.to_float())
}

// The points of a path that has only absolute pairs.
pub fn corners(path: Str) -> List<Point> {
  numbers(path).chunks(2).map(pair => point(pair[0], pair[1]))
}

pub fn center(path: Str) -> Point {
  points = corners(path)
  var total = point(0, 0)
  for corner in points { total = total + corner }
  total / F64(points.size)
}

pub data Placement { origin: Point, scale: F64 }

// Where a part's outermost transform puts it.
pub fn placement(part: Str) -> Placement {
  [x, y, scale] = numbers(values(part, "transform")[0]) else panic("it isn't moved and scaled")
  Placement { origin: point(x, y), scale }
}

// The part of a window that draws this commuter.
pub fn commuter(svg: Str, name: Str) -> Text { only_group(svg, "class='commuter'><title>{name}: ") }

// What the pointer shows on a commuter, after their name.
pub fn summary_of(svg: Str, name: Str) -> Text {
  title(commuter(svg, name)).trim_prefix("{name}: ")
}

// The commuters' names, in the order in which they stand.
pub fn names_in(svg: Str) -> List<Text> {
  groups(svg, "class='commuter'").map(figure => Text(title(figure).cut(':').0))
}

// A color as it's seen. The hue is a unit vector.
pub data Shade { lightness: F64, chroma: F64, hue: Point }

// The plain colors that a part is filled with, in the order that they're drawn.
pub fn shades(part: Str) -> List<Shade> {
  values(part, "fill").filter_map(fill => colors.parse(fill)).map(color => {
    (lightness, a, b) = color.to_oklab()
    Shade { lightness, chroma: point(a, b).length(), hue: point(a, b).normalize_or_zero() }
  })
}

// A figure's own glass, without its puddle, splash or name. One that's drying has a second layer.
pub fn bodies(figure: Str) -> List<Text> { groups(figure, "stroke='#17131c' stroke-width='3'>") }

fn coloring(body: Str) -> Str {
  glass = shades(body)
  if glass.all(shade => shade.chroma < 0.02 and shade.lightness > 0.9) { return "clear" }
  if glass.all(shade => shade.chroma < 0.115 and shade.lightness > 0.45) { return "pale" }
  if glass.count(shade => shade.chroma > 0.12) >= 4 { "jeweled" } else { "dull" }
}

// The height of a drying figure's waterline, from -300 at its crown to 0 at its feet. Its colors
// show from there down.
pub fn waterline(svg: Str, name: Str) -> F64 {
  figure = commuter(svg, name)
  id = values(figure, "id")[0]
  expect only_group(figure, "clip-path='url(#{id})'").contains(bodies(figure)[1])

  // A viewer takes the first clip with that id, wherever in the window it is.
  clip = svg.cut_text("<clipPath id='{id}'>").1 else panic("the clip is defined")
  [left, level, .., bottom, _] = numbers(values(clip.cut('/').0, "d")[0]) else panic("it's a band")
  expect left < -60 and bottom > max(level, 0)
  level
}

// How a commuter looks. Any mixture that README.md doesn't describe is "wrong".
pub fn look_of(svg: Str, name: Str) -> Str {
  figure = commuter(svg, name)
  has_face = figure.contains("class='face'")
  has_puddle = figure.contains("d='M-54-5C")
  match (bodies(figure).map(body => coloring(body)).join(" ")[..], has_face, has_puddle) {
    ("jeweled", true, true) => "drenched"
    ("pale", true, false) => "pale"
    ("clear jeweled", false, false) => if waterline(svg, name) > 5 {
      "clear to the feet"
    } else {
      "drying"
    }
    ("clear pale", false, false) => "drying from pale"
    else => "wrong"
  }
}

expect groups("<g a><g b></g><path/></g><g c></g><g a></g>", "a")
  == ["<g a><g b></g><path/></g>", "<g a></g>"]

expect numbers("M-1.5-2 3q4") == [-1.5, -2, 3, 4]
