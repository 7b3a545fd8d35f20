// Draws the people at the bus stop, as wet or as dry as they are.
import markup
import ./crowd { Crowd, Person, Standing }
import ./glass { Tint, chip, leaded, piece, tint }
import ./lettering
import ./overdue
import ./places { Places }
import ./rhythm { Dryness }
import ./shapes { point }
import ./times
import ./wardrobe { Cut }

pub fn draw(everyone: Crowd, layout: Places) -> Html {
  var parts = List<Html>()
  for lane, person in everyone.people {
    cuts = wardrobe.dress(person.shown_name(), layout.jewel(lane))
    body = figure(cuts, everyone.standing(person), lane, was_seen: not person.seen.is_empty())
    plate = name_plate(person, min(layout.room() / layout.scale() - 8, 170))
    placed = glass.placed(layout.feet(lane), layout.scale(), body + [plate])
    parts.push("<g class='commuter'><title>{summary(person)}</title>{placed}</g>\n")
  }

  "{parts}"
}

// What a viewer shows when the pointer rests on a figure.
fn summary(person: Person) -> Text {
  habit = overdue.describe_habit(person) else "one visit"
  last_seen = if person.seen.last() is some(time) {
    "last seen {times.describe(time)} UTC"
  } else {
    "never seen"
  }

  leaving = if person.rhythm.has_left { ", has left" } else { "" }
  "{lettering.plain(person.shown_name())}: {event_count(person)}, {habit}, {last_seen}{leaving}"
}

fn event_count(person: Person) -> Text { person.seen.size.with_noun("event", "events") }

fn name_plate(person: Person, width: F64) -> Html {
  leaded(2.5, [
    piece(shapes.box(-width / 2, 5, width / 2, places.plate_height), glass.ivory),
    lettering.paint(person.shown_name(), point(0, 19), 22, width - 8),
    lettering.paint(event_count(person), point(0, 37), 12.5, width - 8),
  ])
}

// Someone who was never seen stays pale below their waterline, or drying would make them look
// wetter.
fn figure(cuts: [Cut], standing: Standing, lane: Size, was_seen: Bool = true) -> List<Html> {
  match standing {
    :drenched => [puddle(), glazed(cuts, shade => shade), face(), splash()]
    :pale => [glazed(cuts, faded), face()]
    :drying(dryness) => {
      colored = glazed(cuts, shade => if was_seen { shade } else { faded(shade) })
      [dried(cuts), still_wet(colored, waterline(dryness), lane)]
    }
  }
}

fn glazed(cuts: [Cut], recolor: fn(Tint) -> Tint) -> Html {
  leaded(3, cuts.map(cut => {
    shade = recolor(cut.shade)
    if cut.is_fine { leaded(1.2, [chip(cut.outline, shade)]) } else { piece(cut.outline, shade) }
  }))
}

fn faded(shade: Tint) -> Tint {
  tint(0.3 + shade.lightness * 0.62, shade.chroma * 0.5, shade.hue)
}

// Clear glass, through which the bus stop shows a little.
fn dried(cuts: [Cut]) -> Html {
  clear = glazed(cuts, shade => tint(0.95 + shade.lightness * 0.05, 0.012, 200))
  "<g opacity='.84'>{clear}</g>"
}

// The height above which a figure is clear. The whole head goes at once, so that it's plain who
// is overdue.
fn waterline(dryness: Dryness) -> F64 { shapes.mix(-232, 12, shapes.fraction(dryness - 1, 99)) }

fn still_wet(colored: Html, level: F64, lane: Size) -> Html {
  below = "M-70 {shapes.short(level)}q10-7 20 0t20 0 20 0 20 0 20 0 20 0 20 0V30H-70Z"
  glass.clipped("wet", below, [colored], lane)
}

// Closed, smiling eyes, and cheeks daubed with white din so phong clay.
fn face() -> Html {
  features = glass.stroke("M-16-267q5-6 11 0M5-267q6-6 11 0M-2-258q2 2 4 0M-8-252q8 8 16 0", 2.2)
  clay = "M-17-258l2 1M17-258l-2 1"
  "<g class='face'>{features}<path d='{clay}' stroke='#fffaf0' stroke-width='7' opacity='.75'/></g>"
}

fn puddle() -> Html {
  leaded(2.5, [piece("M-54-5C-54-22 54-22 54-5C54 6-54 6-54-5Z", glass.aqua)])
}

// Water bursts over the head, and runs down the clothes.
fn splash() -> Html {
  crown = [-74.0, -50, -26, 26, 50, 74].map(degrees => {
    direction = shapes.toward(degrees)
    shapes.petal(point(0, -280) + direction * 58, point(0, -280) + direction * 35, 13)
  })

  runs = [point(-24, -212), point(26, -108), point(-17, -74), point(-50, -92), point(51, -52)].map(
    top => shapes.petal(top + point(0, 18), top, 11)
  )
  leaded(1.4, [chip((crown + runs).join(""), glass.aqua.lighter(0.12))])
}
