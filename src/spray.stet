// Draws the spray: one ribbon for each person. The log begins at the trunk, and now is at the
// bottom, where a stream goes on to the person's head.
import markup
import random { Rng }
import ./crowd { Crowd }
import ./frame
import ./glass { Tint, leaded, piece, tint }
import ./lettering
import ./panes { Pane }
import ./places { Places }
import ./shapes { Curve, Point, fraction, mix, pair, point, short }

pub const nozzle = Point { x: frame.middle, y: 1010 }
const burst_radius: F64 = 62
const bottom: F64 = 1690

const smoke = tint(0.48, 0.022, 30)
const water = tint(0.87, 0.1, 208)

// The water shows along both edges of the panes, by this share of their width.
const hem: F64 = 0.19

data Ribbon { layout: Places, lane: Size }

// `across` goes from 0 at the panes' left edge to 1 at their right, and `along` from 0 at the trunk
// to 1 at the bottom.
fn Ribbon.at(self, across: F64, along: F64) -> Point {
  lane_width = @layout.lane_width()
  breadth = min(lane_width * 0.72, 20 + lane_width * mix(0.1, 0.34, along))
  x = @layout.feet(@lane).x - frame.middle + (across - 0.5) * breadth
  spread = x / places.half_breadth
  direction = shapes.toward(180 - 112 * spread)
  path = Curve {
    start: nozzle + direction * burst_radius,
    leaving: nozzle + direction * (burst_radius + 210 + 70 * spread.abs()),
    arriving: point(frame.middle + x * 1.06, 1480 - 230 * spread * spread),
    end: point(frame.middle + x, bottom),
  }

  path.at(along)
}

fn Ribbon.width(self, along: F64) -> F64 { (@at(1, along) - @at(0, along)).length() }

// One end of the lead that comes before `slot`. The leads slant each way in turn, as facets do.
fn Ribbon.joint(self, across: F64, slot: Size) -> Point {
  slant = if slot == 0 or slot == panes.slots { 0.0 } else if slot % 2 == 0 { 0.42 } else { -0.42 }
  @at(across, (F64(slot) + slant * (across - 0.5)) / F64(panes.slots))
}

// The stretch of ribbon over the slots `first..end`, widened on each side by `margin`.
fn Ribbon.outline(self, first: Size, end: Size, margin: F64 = 0) -> Text {
  down = List.filled_by(end - first + 1, at => @joint(-margin, first + at))
  up = List.filled_by(end - first + 1, at => @joint(1 + margin, end - at))
  shapes.polygon(down + up)
}

fn Ribbon.pane(self, pane: Pane, busiest: Size, edit rng: Rng) -> Html {
  outline = @outline(pane.first, pane.end)
  if pane.events == 0 { return smoky(outline, smoke.varied(edit rng)) }

  // The more events a pane holds, the more light it lets through.
  glare = F64(pane.events).ln() / F64(max(busiest, 4)).ln()
  bright = piece(outline, @layout.jewel(@lane).lighter(0.03 + 0.1 * glare).varied(edit rng))
  count = pane.events.with_noun("event", "events")
  "<g data-events='{pane.events}'><title>{count}</title>{bright}{@numeral(pane)}</g>"
}

// A merged pane has its count painted on its wide side, if there's room to read it.
fn Ribbon.numeral(self, pane: Pane) -> Html {
  wide_side: F64 = if pane.first % 2 == 0 { 0.32 } else { 0.68 }
  center = @joint(wide_side, pane.first).mix(@joint(wide_side, pane.end), 0.5)
  room = @width(fraction(pane.first, panes.slots)) * 0.55
  count = "{pane.events}"
  if pane.events == 1 or room < 7 * lettering.measure(count) + 3 { return "" }
  lettering.paint(count, center, 10, room)
}

// The water narrows to a thread, which falls between the people on the steps behind.
fn Ribbon.stream(self) -> Html {
  head = @layout.above(@lane, 296)
  thread = min(@width(1) * 0.11, 6)
  (left, right) = (@at(-hem, 1), @at(1 + hem, 1))
  (near, far) = (short(head.x - thread), short(head.x + thread))
  (bend, neck) = (bottom + 55, places.top - 10)
  down = "C{short(left.x)} {bend} {near} {bend} {near} {neck}V{short(head.y)}"
  up = "V{neck}C{far} {bend} {short(right.x)} {bend} {pair(right)}"
  piece("M{pair(left)}{down}H{far}{up}Z", water)
}

// For someone whom the water no longer reaches, the ribbon ends in a swallow's tail.
fn Ribbon.stub(self) -> Html {
  (left, right) = (@at(0, 1), @at(1, 1))
  drop = point(0, @width(1) * 0.4 + 8)
  smoky(shapes.polygon([left, left + drop * 2, @at(0.5, 1) + drop, right + drop * 2, right]), smoke)
}

fn smoky(outline: Str, shade: Tint) -> Html { "<g fill-opacity='.94'>{piece(outline, shade)}</g>" }

// Stray drops beside the wet part of a ribbon, if there's room for them.
fn Ribbon.drops(self, wet_slots: Size, edit rng: Rng) -> Html {
  var outlines = ""
  for slot in 9..wet_slots by 8 {
    for side in [-1.0, 1] {
      along = fraction(slot - rng.below(3), panes.slots) + side * 0.03
      across = 0.5 + side * 0.93
      tip = @at(across, along)
      flow = (@at(across, along + 0.01) - tip).normalize_or_zero()
      size = mix(0.2, 0.3, rng.float()) * @width(along)
      outlines.add(shapes.petal(tip + flow * size * 2, tip, size))
    }
  }

  if @layout.lane_width() < 80 { "" } else { leaded(1.5, [glass.chip(outlines, water)]) }
}

// The water runs all the way to someone who's drenched. For anyone else, it stops at their last
// pane, and someone who was never seen has none.
fn Ribbon.draw(self, cut: [Pane], is_drenched: Bool, edit rng: Rng) -> Html {
  latest = cut.last_where(pane => pane.events > 0)
  busiest = cut.max_by(pane => pane.events) else panic("a ribbon has panes")
  wet_slots = if is_drenched { panes.slots } else { latest?.end else 0 }

  var pieces: List<Html> = [if is_drenched { @stream() } else { @stub() }]
  if wet_slots > 0 { pieces.push(piece(@outline(0, wet_slots, hem), water)) }
  for pane in cut { pieces.push(@pane(pane, busiest.events, edit rng)) }
  if wet_slots > 0 { pieces.push(@drops(wet_slots, edit rng)) }
  leaded(min(@layout.lane_width() * 0.045, 2.4), pieces)
}

pub fn draw(everyone: Crowd, layout: Places) -> Html {
  var rng = random.new(13), parts = List<Html>()
  for lane, person in everyone.people {
    cut = panes.cut(person.seen, everyone.start, everyone.now)
    ribbon = Ribbon { layout, lane }.draw(cut, everyone.standing(person) is :drenched, edit rng)
    parts.push(
      "<g class='ribbon'><title>{lettering.plain(person.shown_name())}</title>{ribbon}</g>\n"
    )
  }

  "{parts}{burst()}"
}

// The white water at the trunk's tip, before it parts into ribbons.
fn burst() -> Html {
  drops = List.filled_by(9, at => {
    direction = shapes.toward(180 + 27 * F64(at - 4))
    piece(shapes.petal(nozzle + direction * (burst_radius + 1), nozzle, 34), water.lighter(0.07))
  })

  leaded(2, drops)
}
