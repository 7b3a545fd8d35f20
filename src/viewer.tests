// Reads a finished window back as a viewer would see it. It knows SVG, and none of the code that
// draws, so a test can say where things ended up and not only that they were drawn.
import ./shapes { Point, point }

// Each whole group whose opening tag starts with `attributes`.
pub fn groups(svg: Str, attributes: Str) -> List<Text> {
  svg.split_text("<g {attributes}").list()[1..].map(rest => {
    var depth = 1, end = 0
    for tag in rest.split('<') {
      if tag.starts_with("g ") { depth += 1 }
      if tag.starts_with("/g>") { depth -= 1 }
      if depth == 0 { break }
      end += tag.size + 1
    }

    "<g {attributes}{rest[..end]}/g>"
  })
}

pub fn only_group(svg: Str, attributes: Str) -> Text {
  [group] = groups(svg, attributes) else panic("there should be just one such group")
  group
}

// The values of an attribute, in the order that they're drawn.
pub fn values(part: Str, attribute: Str) -> List<Text> {
  part.split_text(" {attribute}='").list()[1..].map(rest => Text(rest.cut('\'').0))
}

pub fn title(part: Str) -> Text {
  rest = part.cut_text("<title>").1 else panic("it has no title")
  rest.cut('<').0
}

const separators = ascii_set_where(c => c is not '0'..='9' | '.' | '-')

pub fn numbers(text: Str) -> List<F64> {
  text.replace("-", " -").split_in(separators).filter_map(word => word.to_float())
}

// The points of a path that has only absolute pairs.
pub fn corners(path: Str) -> List<Point> {
  numbers(path).chunks(2).map(pair => point(pair[0], pair[1]))
}

pub fn center(path: Str) -> Point {
  points = corners(path)
  var total = point(0, 0)
  for corner in points { total = total + corner }
  total / F64(points.size)
}

pub data Placement { origin: Point, scale: F64 }

// Where a part's outermost transform puts it.
pub fn placement(part: Str) -> Placement {
  [x, y, scale] = numbers(values(part, "transform")[0]) else panic("it isn't moved and scaled")
  Placement { origin: point(x, y), scale }
}

// The part of a window that draws this commuter.
pub fn commuter(svg: Str, name: Str) -> Text { only_group(svg, "class='commuter'><title>{name}: ") }

expect groups("<g a><g b></g><path/></g><g c></g><g a></g>", "a")
  == ["<g a><g b></g><path/></g>", "<g a></g>"]

expect numbers("M-1.5-2 3q4") == [-1.5, -2, 3, 4]
