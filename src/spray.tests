import ./events { Event }
import ./samples { Visit, crowd_of, layer_of, neighbors, on_days }
import ./times { day }
import ./viewer { center, commuter, corners, groups, only_group, placement, shades, values }
import ./window

test "each name's ribbon shows all of its events" (visits: List<Visit>) {
  if visits.is_empty() { return }
  text = layer_of(visits.map(visit => visit.event()), draw)
  ribbons = text.split_text("class='ribbon'><title>").list()[1..]
  expect ribbons.size == Set.of(visits.map(visit => visit.name.text)).size
  for ribbon in ribbons {
    counts = ribbon.split_text("data-events='").filter_map(rest => rest.cut('\'').0.to_int())
    expect counts.sum() == visits.count(visit => visit.name.text == ribbon.cut('<').0)
  }
}

test "a ribbon stays in the window, and ends above its own person" {
  layout = places.arrange(each(1, 4, 11, 30, 200), none)
  for lane in 0..layout.people {
    ribbon = Ribbon { layout, lane }
    expect ribbon.at(0.5, 1).x.is_near(layout.feet(lane).x, 0.001)
    for slot in 0..=panes.slots {
      along = fraction(slot, panes.slots)
      expect frame.left < ribbon.at(0, along).x and ribbon.at(1, along).x < frame.right
    }
  }
}

test "a merged pane shows its count, and a single one doesn't" {
  ribbon = Ribbon { layout: places.arrange(3, none), lane: 1 }
  expect ribbon.numeral(Pane { first: 40, end: 41, events: 12 }).text().contains(">12</text>")
  expect ribbon.numeral(Pane { first: 40, end: 41, events: 1 }).text() == ""
}

fn ribbon_of(svg: Str, name: Str) -> Text { only_group(svg, "class='ribbon'><title>{name}<") }

fn bright_panes(ribbon: Str) -> List<Text> { groups(ribbon, "data-events=") }

test "each event is drawn on its own ribbon, as far down as its time is through the log" {
  // The slots are a day long. Neither the first event nor the last is Bo's.
  days: List<(Text, List<Int>)> = [("Ann", [0, 40]), ("Bo", [5, 6, 30]), ("Chai", [44])]
  svg = window.draw(crowd_of(days.flat_map(((name, seen)) => on_days(name, seen)), 48 * day))
  for lane, (name, seen) in days {
    course = Ribbon { layout: places.arrange(3, none), lane }
    middles = List.filled_by(48, slot => course.at(0.5, (F64(slot) + 0.5) / 48))
    drawn = bright_panes(ribbon_of(svg, name)).map(pane => center(values(pane, "d")[0]))
    expect drawn.size == seen.size
    for at, spot in drawn {
      expect middles.find_min_by(middle => (middle - spot).length()) == Size.of(seen[at])
      expect (middles[seen[at]] - spot).length() < course.width(fraction(seen[at], 48)) / 2
    }
  }
}

test "time falls from the trunk to the roof" {
  ribbon = Ribbon { layout: places.arrange(5, none), lane: each(0..5) }
  expect (ribbon.at(0.5, 0) - nozzle).length() < 70 and ribbon.at(0.5, 1).y > 1680
}

test "events are bright in their commuter's color, and silences are smoky" {
  svg = window.draw(crowd_of(neighbors()))
  name = each("Ann", "Bo", "Chai")
  ribbon = ribbon_of(svg, name)
  worn = shades(viewer.bodies(commuter(svg, name)).last() else "")
  for pane in bright_panes(ribbon) {
    glass = shades(pane)[0]
    expect glass.lightness > 0.55 and glass.chroma > 0.1
    expect worn.count(cloth => cloth.chroma > 0.1 and cloth.hue.dot(glass.hue) > 0.95) >= 3
  }

  silences = groups(ribbon, "fill-opacity=").flat_map(pane => shades(pane))
  expect silences.size > 0 and silences.all(glass => glass.lightness < 0.55 and glass.chroma < 0.04)
}

test "a merged pane is brighter, and tells its count" {
  crowded = List.filled(30, Event { time: 40 * day, name: "Ann", words: "" })
  svg = window.draw(crowd_of(on_days("Ann", [0]) + crowded, 48 * day))
  [single, merged] = bright_panes(ribbon_of(svg, "Ann")) else panic("there should be two")
  expect (viewer.title(single), viewer.painted(single)) == ("1 event", "")
  expect (viewer.title(merged), viewer.painted(merged)) == ("30 events", "30")
  expect shades(merged)[0].lightness > shades(single)[0].lightness
}

test "the water reaches the heads of the drenched, and stops at anyone else's last event" {
  svg = window.draw(crowd_of(neighbors()))
  (name, is_drenched) = each(("Ann", true), ("Bo", false), ("Chai", true), ("Dao", false))
  ribbon = ribbon_of(svg, name)
  figure = placement(commuter(svg, name))

  // Each piece is drawn twice. The ribbon's end comes first, and then the water under its panes.
  [ending, _, wet, ..] = values(ribbon, "d") else panic("a ribbon has more than that")
  water_reach = corners(wet).max_by(corner => corner.y)?.y else 0
  if is_drenched {
    expect water_reach == bottom
    [y, x, ..] = viewer.numbers(ending.cut('V').1 else "") else panic("a stream falls straight")
    expect (point(x, y) - figure.origin + point(0, 300 * figure.scale)).length() < 10
  } else {
    latest = center(values(bright_panes(ribbon).last() else "", "d")[0])
    expect water_reach < latest.y + 30
    expect corners(ending).all(corner => corner.y < places.top)
  }
}

test "someone who was never seen has a wholly smoky ribbon, be they pale or drying" {
  svg = window.draw(crowd_of(neighbors(), roster: ["expect Zed {each("1d", "99d")}"]))
  ribbon = ribbon_of(svg, "Zed")
  expect bright_panes(ribbon) == []
  expect shades(ribbon).size > 10
  expect shades(ribbon).all(glass => glass.lightness < 0.55 and glass.chroma < 0.04)
}
