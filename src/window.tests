import ./samples { crowd_of, neighbors, on_days }
import ./shapes { Point, point }
import ./viewer { center, commuter, corners, groups, only_group, placement, values }
import ./times

test "the elephant's line of sight is drawn only if someone is overdue" {
  expect draw(crowd_of(neighbors())).count("line-of-sight") == 1
  expect draw(crowd_of(on_days("Ann", [0, 1, 2]))).count("line-of-sight") == 0
}

test "every clip and gradient that's used is defined just once" {
  svg = draw(crowd_of(neighbors())).replace("\"", "'")
  for id in Set.of(svg.split_text("url(#").list()[1..].map(rest => Text(rest.cut(')').0))) {
    expect svg.count(" id='{id}'") == 1
  }
}

fn name_at(lane: Int) -> Text { "n{lane.zero_pad(2)}" }

// Everyone has stopped coming but the last, and the one in `lane` stopped first.
fn window_watching(lane: Int, people: Int) -> Text {
  log = List.filled_by(people, at => {
    latest = if at == lane { 1 } else if at == people - 1 { 20 } else { 10 }
    on_days(name_at(at), [latest - 1, latest])
  })

  draw(crowd_of(log.join([]), 20 * times.day))
}

// `turn` is from the middle of the eye to its iris.
data Eye { iris: Point, turn: Point }

fn eyes_in(svg: Str) -> List<Eye> {
  [0, 1].map(number => {
    before = svg.cut_text("<clipPath id='eye{number}'>").0
    socket = placement("<{before.cut_last('<').1 else ""}").origin
    outlines = values(only_group(svg, "clip-path='url(#eye{number})'"), "d")
    [left, y, radius, ..] = viewer.numbers(outlines[1]) else panic("an iris is a circle")
    turn = point(left + radius, y)
    Eye { iris: socket + turn, turn }
  })
}

test "the eyes, the thread, the sunlight and the scroll all point at the most overdue" {
  (lane, people) = each((0, 1), (0, 2), (1, 2), (0, 5), (2, 5), (3, 5), (11, 12), (7, 40), (30, 40))
  svg = window_watching(lane, people)
  figure = placement(commuter(svg, name_at(lane)))
  feet = figure.origin
  crown = feet.y - 300 * figure.scale

  halo = placement(only_group(svg, "class='sunlight'")).origin
  expect halo.x == feet.x and crown < halo.y < crown + 50 * figure.scale

  // Both eyes turn down, and to the figure's side.
  eyes = eyes_in(svg)
  expect eyes[0].turn == eyes[1].turn and eyes[0].turn.y > 10
  expect (eyes[0].turn.x > 0, eyes[0].turn.x < 0) == (feet.x > 500, feet.x < 500)

  // The thread runs straight from the nearer iris, and stops just above the figure's head.
  sparks = values(only_group(svg, "class='line-of-sight'"), "d").map(path => center(path))
  iris = eyes[if feet.x > 500 { 1 } else { 0 }].iris
  above_head = point(feet.x, crown - 35 * figure.scale)
  across = (above_head - iris).normalize_or_zero().perpendicular()
  for spark in sparks { expect (spark - iris).dot(across).abs() < 0.1 }
  expect (sparks[0] - iris).length() < 60
  expect (sparks[sparks.size - 1] - above_head).length() < 30

  // They stand in the front row, with their own words underfoot.
  expect groups(svg, "class='commuter'").all(other => placement(other).origin.y <= feet.y)
  tip = corners(values(only_group(svg, "class='pointer'"), "d")[0]).min_by(corner => corner.y)
  expect tip?.x == feet.x
  scroll = only_group(svg, "class='scroll'")
  paper = corners(values(scroll, "d")[0])
  expect paper[0].x < feet.x < paper[1].x and paper[0].y > feet.y
  expect scroll.contains(">“{name_at(lane)} on day 1”</text>")
}

test "with nobody overdue, the eyes look straight out and nothing points at anyone" {
  svg = draw(crowd_of(on_days("Ann", [28, 29, 30]) + on_days("Bo", [0])))
  expect eyes_in(svg).all(eye => eye.turn == point(0, 0))
  expect groups(svg, each("class='sunlight'", "class='line-of-sight'", "class='pointer'")) == []
}

test "the scenery is behind the ribbons, and the commuters are in front of it all" {
  svg = draw(crowd_of(neighbors()))
  back_to_front = ["id='roof0'", "id='eye1'"]
    + ["ribbon", "line-of-sight", "sunlight", "commuter"].map(class => "class='{class}'")
  expect back_to_front.map(mark => svg.bytes.find_bytes(mark) else panic("it's drawn")).is_sorted()
}
