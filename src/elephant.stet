// Draws a white elephant in festival dress, facing us. Most of it is drawn as a left half, and
// reflected.
import markup
import random
import ./frame { both_sides }
import ./glass { Tint, chip, leaded, piece, stroke, tint }
import ./places
import ./shapes { Curve, Point, circle, flower, fraction, mix, petal, point }
import ./spray

const hide = tint(0.83, 0.04, 310)
const shadow = tint(0.66, 0.06, 300)

// `watching` is the head of the most overdue figure. Without one, the elephant looks at you.
pub fn draw(watching: Point?) -> Html {
  leaded(4.5, [body(), ears(), head(), both_sides(tusk()), trunk(), headdress(), eyes(watching)])
}

// A shape that's too large for one sheet of glass.
fn mosaic(id: Literal, half: Str, from: Point, to: Point, shade: Tint) -> Html {
  pieces = leaded(1.8, [glass.quarries(from, to, 105, _ => shade)])
  clip: Html = "<clipPath id='{id}'><path d='{half}'/></clipPath>"
  "{clip}{both_sides("<g clip-path='url(#{id})'>{pieces}</g>")}{both_sides(stroke(half, 5))}"
}

fn body() -> Html {
  shoulder =
    "M500 560C300 560 250 720 262 870C270 990 318 1080 322 1290H462C462 1200 452 1120 500 1090"
  toes =
    [345.0, 391, 437].map(x => piece("M{x - 19} 1290c0-38 38-38 38 0Z", glass.ivory.lighter(-0.1)))
  anklet = piece("M318 1208Q390 1226 460 1208L461 1232Q390 1250 320 1232Z", glass.amber)
  cloth = piece("M360 620C285 660 240 770 250 905Q330 930 500 915V620Z", glass.ruby)
  seams = stroke("M278 720Q370 745 500 720M253 805Q370 830 500 800M345 733V900", 2)
  hem = piece("M249 880Q330 905 500 890V917Q330 932 251 907Z", glass.gold)
  flowers = [point(304, 772), point(298, 853), point(400, 858)].map(
    center => chip(flower(center, 24, 4), glass.gold)
  )
  dress = both_sides(leaded(3, toes + [anklet, cloth, seams, hem, leaded(1.8, flowers)]))
  "{mosaic("body", shoulder, point(240, 550), point(510, 1300), shadow)}{dress}"
}

// Each ear is a fan of panes, pink toward the head.
fn ears() -> Html {
  root = point(400, 500)
  rim = [
    Curve {
      start: point(400, 392),
      leaving: point(330, 325),
      arriving: point(215, 345),
      end: point(188, 440),
    },
    Curve {
      start: point(188, 440),
      leaving: point(170, 520),
      arriving: point(235, 575),
      end: point(248, 630),
    },
    Curve {
      start: point(248, 630),
      leaving: point(280, 760),
      arriving: point(350, 700),
      end: point(392, 610),
    },
  ]
  var rng = random.new(4), outer = List<Html>(), inner = List<Html>()
  for curve in rim {
    for third in 0..3 {
      edge = List.filled_by(7, at => curve.at(fraction(third * 6 + at, 18)))
      outer.push(piece(shapes.polygon(edge + [root]), hide.lighter(-0.06).varied(edit rng)))
      fold = edge.map(at => root.mix(at, 0.74))
      inner.push(piece(shapes.polygon(fold + [root]), glass.rose.varied(edit rng)))
    }
  }

  both_sides(leaded(3, outer + inner))
}

fn head() -> Html {
  temple = "M500 345C478 312 410 308 380 365C362 402 364 440 356 480Q420 440 500 470Z"
  brow = "M356 480Q420 440 500 470V600Q420 600 358 570Q350 525 356 480Z"
  cheek = "M358 570Q420 600 500 600V735Q440 730 410 680C382 655 364 615 358 570Z"
  blossom = leaded(1.4, [
    chip(flower(point(400, 618), 21, 6), glass.rose),
    chip(circle(point(400, 618), 6), glass.gold),
  ])
  both_sides(leaded(3, [
    piece(temple, hide.lighter(0.03)),
    piece(brow, hide),
    piece(cheek, hide.lighter(-0.03)),
    blossom,
  ]))
}

fn tusk() -> Html {
  ivory = piece("M408 672C396 735 372 785 318 812C385 815 432 760 448 690Z", glass.ivory)
  "{ivory}{piece("M408 660L452 678 446 704 402 688Z", glass.gold)}"
}

const trunk_curves: [Curve; 2] = [
  Curve {
    start: point(500, 560),
    leaving: point(500, 690),
    arriving: point(552, 735),
    end: point(548, 815),
  },
  Curve {
    start: point(548, 815),
    leaving: point(544, 895),
    arriving: point(496, 905),
    end: spray.nozzle,
  },
]

// The share of the way down the trunk at which the last trunkful is held.
const held_at: F64 = 0.56

fn trunk_center(along: F64) -> Point {
  if along < 0.5 { trunk_curves[0].at(along * 2) } else { trunk_curves[1].at(along * 2 - 1) }
}

// `side` is -1 at the trunk's left edge and 1 at its right.
fn on_trunk(along: F64, side: F64) -> Point {
  swelling = 27 * (-((along - held_at) / 0.13).powi(2)).exp()
  half_width = mix(62, 29, along.pow(0.7)) + swelling
  flow = (trunk_center(along + 0.02) - trunk_center(along - 0.02)).normalize_or_zero()
  trunk_center(along) - flow.perpendicular() * (side * half_width) + flow * ((1 - side * side) * 11)
}

fn trunk_ring(from: F64, to: F64) -> Text {
  var points = List<Point>()
  for at in 0..8 { points.push(on_trunk(from, mix(-1, 1, fraction(at, 8)))) }
  for at in 0..12 { points.push(on_trunk(mix(from, to, fraction(at, 12)), 1)) }
  for at in 0..8 { points.push(on_trunk(to, mix(1, -1, fraction(at, 8)))) }
  for at in 0..12 { points.push(on_trunk(mix(to, from, fraction(at, 12)), -1)) }
  shapes.polygon(points)
}

fn trunk() -> Html {
  var rng = random.new(7)
  rings = List.filled_by(14, at => {
    piece(trunk_ring(fraction(at, 15), fraction(at + 1, 15)), hide.lighter(0.03).varied(edit rng))
  })

  bands = [0.36, 0.73].map(along => piece(trunk_ring(along, along + 0.03), glass.gold))
  lip = piece(
    "M470 975Q500 990 531 975Q560 1000 545 1012Q500 992 455 1012Q440 1000 470 975Z",
    glass.rose,
  )
  bridge =
    piece("M438 561C440 520 462 490 500 470C538 490 560 520 562 561L500 590Z", hide.lighter(0.05))
  leaded(3, [bridge] + rings + [trunkful()] + bands + [lip])
}

// The trunk swells with the water that's kept back, which shows through it in waves.
fn trunkful() -> Html {
  outline = trunk_ring(0.39, 0.73)
  middle = on_trunk(held_at, 0)
  waves = List.filled_by(5, at => {
    start = middle + point(F64(at % 2) * 18 - 110, F64(at) * 27 - 58)
    crests = "q18 20 36 0".repeat(6)
    piece(
      "M{shapes.pair(start)}{crests}v120h-216Z",
      tint(0.92 - 0.055 * F64(at), 0.13, 200 + 9 * F64(at)),
    )
  })

  drop = piece(petal(middle + point(0, 32), middle - point(0, 44), 58), tint(0.99, 0.02, 200))
  water = glass.clipped("trunkful", outline, [chip(outline, glass.ivory), leaded(1.6, waves)])
  "{water}{leaded(2, [drop])}{stroke(outline, 4)}"
}

fn headdress() -> Html {
  trim =
    piece("M500 338C470 318 420 325 392 372C420 400 425 430 448 462Q475 520 500 590Z", glass.gold)
  cloth =
    piece("M500 356C472 338 432 342 412 372C434 398 442 428 463 456Q484 500 500 545Z", glass.ruby)
  tassel = [
    stroke("M392 372Q352 400 342 470", 3),
    piece(petal(point(338, 600), point(342, 462), 44), glass.ivory),
    piece(circle(point(342, 474), 12), glass.gold),
  ]
  leaves = [
    piece(petal(point(500, 345), point(432, 282), 38), glass.emerald.lighter(0.08)),
    piece(petal(point(500, 345), point(462, 250), 40), glass.rose),
  ]
  jewel = point(500, 412)
  leaded(3, [
    both_sides(leaded(3, leaves + [trim, cloth] + tassel)),
    piece(petal(point(500, 350), point(500, 222), 58), glass.rose.lighter(0.08)),
    leaded(2, [
      piece(flower(jewel, 38, 4, 45), glass.amber),
      piece(flower(jewel, 54, 4), glass.gold),
      piece(circle(jewel, 13), glass.emerald.lighter(0.1)),
    ]),
  ])
}

const left_eye = point(408, 522)
const right_eye = point(frame.width - left_eye.x, left_eye.y)

// How far the irises move from the middle of the eyes. Everyone is far below, so the turn to the
// side is exaggerated, or nobody could see it.
fn glance(watching: Point?) -> Point {
  target = watching else return point(0, 0)
  point((target.x - frame.middle) / places.half_breadth * 17, 16)
}

fn eyes(watching: Point?) -> Html {
  Html.join([left_eye, right_eye].map(center => glass.placed(center, 1, eye(watching, center))))
}

fn eye(watching: Point?, center: Point) -> List<Html> {
  is_left = center.x < frame.middle
  iris = glance(watching)
  white = "M-33 2C-22-30 22-30 33 2C22 33-22 33-33 2Z"

  // The lids are lowered to look down, and the brows rise in the middle.
  lid = if watching is none {
    "M-33 2C-22-30 22-30 33 2C22-24-22-24-33 2Z"
  } else {
    "M-33 2C-22-30 22-30 33 2C18-1-18-1-33 2Z"
  }

  tilt: F64 = if watching is none { 0 } else if is_left { 7 } else { -7 }
  ball = leaded(0, [
    chip(white, tint(0.99, 0.01, 90)),
    leaded(1.5, [chip(circle(iris, 16), tint(0.56, 0.13, 58))]),
    chip(circle(iris + iris * 0.15, 9), tint(0.15, 0.02, 300)),
    chip(circle(iris - point(5, 5), 3.6), tint(1, 0, 0)),
  ])
  [
    glass.clipped("eye", white, [ball], if is_left { 0 } else { 1 }),
    stroke(white, 3),
    leaded(3.5, [chip(lid, shadow)]),
    stroke("M-27 {tilt - 30}Q0-46 27 {-tilt - 30}M-18 36Q0 43 18 36", 2),
  ]
}

// A thread of gold from the nearer eye, since a glance alone can't pick one figure from a crowd.
pub fn line_of_sight(target: Point) -> Html {
  from = (if target.x <= frame.middle { left_eye } else { right_eye }) + glance(target)
  length = (target - from).length()
  sparks = List.filled_by(glass.count_to_cover(length - 50, 27), at => {
    center = from.mix(target, (50 + F64(at) * 27) / length)
    chip(flower(center, if at % 3 == 0 { 11 } else { 7 }, 4), glass.gold.lighter(0.08))
  })

  "<g class='line-of-sight'>{leaded(1, sparks)}</g>"
}
