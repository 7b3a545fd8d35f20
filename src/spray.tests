import ./samples { Visit, crowd_of }

test "each name's ribbon shows all of its events" (visits: List<Visit>) {
  if visits.is_empty() { return }
  everyone = crowd_of(visits.map(visit => visit.event()))
  text = draw(everyone, places.arrange(everyone.people.size, everyone.watched)).into_text()
  ribbons = text.split_text("class='ribbon'><title>").list()[1..]
  expect ribbons.size == Set.of(visits.map(visit => visit.name.text)).size
  for ribbon in ribbons {
    counts = ribbon.split_text("data-events='").filter_map(rest => rest.cut('\'').0.to_int())
    expect counts.sum() == visits.count(visit => visit.name.text == ribbon.cut('<').0)
  }
}

test "a ribbon stays in the window, and ends above its own person" {
  layout = places.arrange(each(1, 4, 11, 30, 200), none)
  for lane in 0..layout.people {
    ribbon = Ribbon { layout, lane }
    expect ribbon.at(0.5, 1).x.is_near(layout.feet(lane).x, 0.001)
    for slot in 0..=panes.slots {
      along = fraction(slot, panes.slots)
      expect frame.left < ribbon.at(0, along).x and ribbon.at(1, along).x < frame.right
    }
  }
}

test "a merged pane shows its count, and a single one doesn't" {
  ribbon = Ribbon { layout: places.arrange(3, none), lane: 1 }
  expect ribbon.numeral(Pane { first: 40, end: 41, events: 12 }).text().contains(">12</text>")
  expect ribbon.numeral(Pane { first: 40, end: 41, events: 1 }).text() == ""
}
