// Draws what stands behind everyone: the April sun, golden shower blossom, and a bus shelter in the
// form of a roadside sala.
import markup
import random
import ./frame { both_sides, left, middle, right }
import ./glass { chip, leaded, piece, quarries, stroke, tint }
import ./places { Places }
import ./shapes { box, circle, fraction, mix, petal, point, toward }

pub fn backdrop(layout: Places) -> Html {
  leaded(3, [
    sky(),
    sun(),
    both_sides(blossom()),
    hill(),
    shelter(),
    bench(layout),
    pavement(layout),
  ])
}

fn sky() -> Html {
  quarries(point(left, 90), point(right, 1400), 90, _ => glass.sapphire)
}

// Songkran is the day on which the sun passes into Aries.
fn sun() -> Html {
  var rng = random.new(1), parts = List<Html>()
  center = point(middle, 500)
  for at in 0..36 {
    angle = F64(at) * 10
    reach: F64 = if at % 2 == 0 { 385 } else { 335 }
    flame = petal(center + toward(angle) * 215, center + toward(angle) * reach, 60)
    parts.push(
      piece(
        flame,
        (if at % 2 == 0 { glass.amber } else { glass.ruby.lighter(0.08) }).varied(edit rng),
      )
    )
  }

  for at in 0..24 {
    rim = List.filled_by(4, step => center + toward(F64(at * 15 + step * 5)) * 272)
    parts.push(piece(shapes.polygon(rim + [center]), glass.gold.lighter(0.04).varied(edit rng)))
  }

  "{parts}"
}

// The ratchaphruek flowers in the hottest weeks of the year.
fn blossom() -> Html {
  var rng = random.new(2), parts = List<Html>()
  for (top, count) in [(point(126, 745), 11), (point(186, 765), 7)] {
    parts.push(stroke(shapes.line([top, top + point(0, F64(count) * 21)]), 3))
    for at in 0..count {
      taper = 1 - fraction(at, count) * 0.55
      center = top + point((if at % 2 == 0 { 13.0 } else { -13 }) * taper, 22 + F64(at) * 21)
      petals = shapes.flower(center, 22 * taper, 5, rng.float() * 72)
      parts.push(chip(circle(center, 7 * taper), glass.amber))
      parts.push(chip(petals, tint(0.91, 0.18, 100).varied(edit rng)))
    }
  }

  parts.push(stroke("M90 735Q140 735 205 770", 7))
  for at, base in [point(100, 736), point(128, 742), point(160, 750), point(190, 763)] {
    angle = F64(15 + at * 12)
    parts.push(
      piece(
        petal(base, base + toward(angle) * 58, 32),
        glass.emerald.lighter(0.08).varied(edit rng),
      )
    )
  }

  leaded(1.8, parts)
}

// The elephant stands on a rise behind the shelter.
fn hill() -> Html {
  outline = "M{left} 1350C260 1265 740 1265 {right} 1350V1900H{left}Z"
  grass = quarries(
    point(left, 1270),
    point(right, 1900),
    90,
    at => tint(0.44 - (at.y - 1270) / 6000, 0.1, 165),
  )
  "{glass.clipped("hill", outline, [grass])}{stroke(outline, 5)}"
}

const ridge: F64 = 1745
const eaves: F64 = 1850
const timber = tint(0.45, 0.1, 45)

fn shelter() -> Html {
  wall = quarries(
    point(left, eaves),
    point(right, places.bottom),
    70,
    _ => glass.sapphire.lighter(-0.07),
  )
  post = piece(box(104, eaves, 126, places.bottom), timber)
  bracket = piece("M126 {eaves}H196Q136 {eaves + 14} 126 {eaves + 84}Z", glass.amber)
  inside = glass.clipped("shelter", box(left, eaves, right, places.bottom), [wall])
  "{inside}{roof_tiles()}{both_sides(leaded(3, [bracket, post] + roof_trim()))}"
}

fn roof_tiles() -> Html {
  var rng = random.new(3), tiles = List<Html>()
  for row in reverse 0..4 {
    for column in -12..=12 {
      start = point(middle + F64(column * 36 + row % 2 * 18), ridge + F64(row) * 24)
      shade = if row == 3 { glass.emerald } else { tint(0.62, 0.17, 42) }
      tiles.push(piece("M{shapes.pair(start)}m18 0v16q-18 26-36 0v-16Z", shade.varied(edit rng)))
    }
  }

  slope = "M96 {eaves}Q170 {eaves - 30} 205 {ridge}H795Q830 {eaves - 30} 904 {eaves}Z"
  glass.clipped("roof", slope, [leaded(2, tiles)])
}

fn roof_trim() -> List<Html> {
  finial = "M212 {ridge + 6}C180 {ridge} 196 {ridge - 34} 168 {ridge - 58}C214 {ridge - 44} 204 {ridge - 16} 232 {ridge - 6}Z"
  [
    piece("M205 {ridge}Q170 {eaves - 30} 96 {eaves}H122Q188 {eaves - 28} 219 {ridge}Z", glass.gold),
    piece(finial, glass.gold),
    piece(box(205, ridge - 7, middle, ridge + 7), glass.gold),
    piece(box(96, eaves - 4, middle, eaves + 10), glass.gold),
  ]
}

// The bench is as high as the people in front of it need.
fn bench(layout: Places) -> Html {
  board = box(126, -9 * layout.scale(), middle, 9 * layout.scale())
  slats = [150.0, 120, 75].map(height => {
    glass.placed(point(0, layout.ground(0) - height * layout.scale()), 1, [piece(board, timber)])
  })

  seat = layout.ground(0) - 66 * layout.scale()
  legs =
    [190.0, 400].map(x => piece(box(x, seat, x + 16 * layout.scale(), layout.ground(0)), timber))
  both_sides(leaded(3 * layout.scale(), legs + slats))
}

// Each row has a step of red and white curb, as on a Thai street.
fn pavement(layout: Places) -> Html {
  var parts = List<Html>()
  for row in 0..layout.rows {
    top = layout.ground(row) - 16 * layout.scale()
    edge = layout.ground(row) + 6 * layout.scale()
    bottom = layout.ground(row) + places.plate_height * layout.scale()
    for at in 0..16 {
      (from, to) = (mix(left, right, fraction(at, 16)), mix(left, right, fraction(at + 1, 16)))
      parts.push(piece(box(from, top, to, edge), tint(0.5 + 0.04 * F64(at % 3), 0.03, 70)))
      parts.push(
        piece(
          box(from, edge, to, bottom),
          if at % 2 == 0 { glass.ruby } else { tint(0.78, 0.02, 80) },
        )
      )
    }
  }

  leaded(2.5 * layout.scale(), parts)
}

// The sign is on the corner post, in front of the water.
pub fn bus_sign() -> Html {
  blue = tint(0.55, 0.17, 252)
  glass.placed(point(142, 1822), 1, [
    leaded(3, [piece(circle(point(0, 0), 46), glass.ivory), piece(circle(point(0, 0), 39), blue)]),
    leaded(1.6, [
      chip("M-18 16h9v11h-9ZM9 16h9v11h-9Z", tint(0.25, 0, 0)),
      chip("M-21-19q0-7 7-7h28q7 0 7 7V19H-21Z", glass.ivory),
      chip("M-17-16H17V1H-17Z", glass.aqua),
      chip(circle(point(-13, 10), 3.6) + circle(point(13, 10), 3.6), glass.gold),
      stroke("M-8-21H8M-4 10H4", 2),
    ]),
  ])
}

// The sun catches the head of the figure whom the elephant is waiting for. It stays large
// enough to find in a great crowd.
pub fn sunlight(layout: Places, lane: Size) -> Html {
  head = point(0, 0)
  rays = List.filled_by(16, at => {
    direction = toward(22.5 * F64(at))
    piece(petal(head + direction * 30, head + direction * 66, 24), glass.gold.lighter(0.04))
  })

  halo = glass.placed(layout.above(lane, 272), max(layout.scale(), 0.42), [
    leaded(2, rays + [piece(circle(head, 44), glass.amber)]),
  ])
  "<g class='sunlight'>{halo}</g>"
}
