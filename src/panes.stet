// Cuts a name's history into panes. Every ribbon has the same slots of time, and the events in one
// slot share a pane.
import ./times { Time }

pub const slots = 48

// A silence is cut into pieces, since no sheet of glass is that long.
const longest_pane = 5

pub type Slot = Int where 0 <= it < slots

// It covers the slots `first..end`, and is smoky if it has no events.
pub data Pane { first: Size, end: Size, events: Size }

// In a log of a single instant, everything has just happened.
pub fn slot_of(time: Time, start: Time, now: Time) -> Slot {
  require start <= time <= now

  if time == now { slots - 1 } else { (time - start) * slots / (now - start) }
}

fn tally(seen: [Time], start: Time, now: Time) -> List<Size> {
  claim result.size == slots and result.sum() == seen.size

  var counts = List<Size>.filled(slots, 0)
  for time in seen { counts[slot_of(time, start, now)] += 1 }

  counts
}

pub fn cut(seen: [Time], start: Time, now: Time) -> List<Pane> {
  // Every event is counted, even when crowded panes merge.
  claim result.sum(pane => pane.events) == seen.size

  // A bright pane never spreads over a silence.
  claim every pane in result { pane.events == 0 or pane.end == pane.first + 1 }

  counts = tally(seen, start, now)
  var panes = List<Pane>(), first = 0
  for slot, events in counts {
    invariant panes.sum(pane => pane.events) == counts[..slot].sum()
    invariant 0 <= first <= slot and (first == slot or counts.get(slot) == 0)

    end = slot + 1
    if events == 0 and counts.get(end) == 0 and end - first < longest_pane { continue }
    panes.push(Pane { first, end, events })
    first = end
  }

  panes
}
