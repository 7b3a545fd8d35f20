// Draws the foot of the window: a scroll with the last words of the most overdue, and a line that
// says what time the ribbons cover.
import markup
import ./crowd { Crowd, Person }
import ./encodings
import ./frame { left, middle, right }
import ./glass { leaded, piece }
import ./lettering
import ./overdue
import ./places { Places }
import ./shapes { box, point }
import ./times

const top: F64 = places.bottom + 16
const bottom: F64 = frame.bottom - 42

// The room for the words.
const widest: F64 = 680
const tallest: F64 = 86

const footnote_size: F64 = 17
const smallest_size: F64 = 17

data Scroll { words: Text, footnote: Text }

fn scroll_for(person: Person) -> Scroll {
  Scroll {
    words: if person.seen.is_empty() {
      "(never seen)"
    } else if person.last_words.is_empty() {
      "(no words were logged)"
    } else {
      "“{encodings.spell(person.last_words)}”"
    },
    footnote: overdue.line_for(person),
  }
}

const greeting = Scroll {
  words: "Sawatdi pi mai",
  footnote: "Nobody is overdue. This last trunkful is for you.",
}

// Returns the largest size at which the words fit, and their rows. Words that are too long even at
// the smallest size lose their end.
fn typeset(words: Str) -> (F64, List<Text>) {
  for size in [38.0, 32, 27, 23, 20] {
    rows = lettering.wrap(words, widest / size)
    if F64(rows.size) * size * 1.14 <= tallest { return (size, rows) }
  }

  var rows = lettering.wrap(words, widest / smallest_size)
  if rows.size > 4 {
    rows.truncate(4)
    rows[3].add(" …")
  }

  (smallest_size, rows)
}

// The scroll is as near to `under` as the border allows.
fn Scroll.draw(self, under: F64) -> Html {
  (size, rows) = typeset(@words)
  var room = min(lettering.measure(@footnote) * footnote_size, widest)
  for row in rows { room = max(room, min(lettering.measure(row) * size, widest)) }
  half = room / 2 + 18
  x = under.clamp(left + half + 26, right - half - 26)

  var parts: List<Html> = [piece(box(x - half, top, x + half, bottom), glass.ivory)]
  for end in [x - half - 8, x + half + 8] {
    parts.push(piece(shapes.limb(point(end, top + 6), point(end, bottom - 6), 22), glass.gold))
  }

  for at, row in rows {
    y = top + 8 + tallest / 2 + (F64(at) - F64(rows.size - 1) / 2) * size * 1.14
    parts.push("<g font-style='italic'>{lettering.paint(row, point(x, y), size, widest)}</g>")
  }

  parts.push(lettering.paint(@footnote, point(x, bottom - 18), footnote_size, widest))
  "<g class='scroll'><title>{lettering.plain(@words)}</title>{parts}</g>"
}

fn caption(everyone: Crowd) -> Html {
  events = everyone.event_count().with_noun("event", "events")
  (start, now) = (times.describe(everyone.start), times.describe(everyone.now))
  text = "{events}, falling from {start} at the trunk to {now} UTC at the roof"
  strip = piece(box(left, bottom + 12, right, frame.bottom), glass.gold)
  "{strip}{lettering.paint(text, point(middle, bottom + 27), 17, right - left - 30)}"
}

pub fn draw(everyone: Crowd, layout: Places) -> Html {
  (from, to) = (point(left, places.bottom), point(right, frame.bottom))
  panel = glass.quarries(from, to, 60, _ => glass.ruby.lighter(-0.12))
  var parts: List<Html> = [glass.clipped("panel", box(left, from.y, right, to.y), [panel])]
  if everyone.watched is some(lane) {
    x = layout.feet(lane).x
    pointer = [point(x - 26, top + 2), point(x, places.bottom + 1), point(x + 26, top + 2)]
    parts.push("<g class='pointer'>{piece(shapes.polygon(pointer), glass.gold)}</g>")
    parts.push(scroll_for(everyone.people[lane]).draw(x))
  } else {
    parts.push(greeting.draw(middle))
  }

  leaded(3, parts + [caption(everyone)])
}
