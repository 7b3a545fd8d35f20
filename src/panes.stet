// Cuts a name's history into panes. Every ribbon has the same slots of time, and the events in one
// slot share a pane.
import ./times { Time }

pub const slots = 48

// A silence is cut into pieces, since no sheet of glass is that long.
const longest_pane = 5

pub type Slot = Int where 0 <= it < slots

// It covers the slots `first..end`, and is smoky if it has no events.
pub data Pane { first: Size, end: Size, events: Size }

// Whether `time` is in the slots `first..end`, when `start..=now` is cut into equal slots. The last
// one also has `now` itself.
spec fn falls_in(time: Int, first: Int, end: Int, start: Int, now: Int) -> Bool {
  if time == now { return first < slots <= end }
  first * (now - start) <= slots * (time - start) < end * (now - start)
}

// In a log of a single instant, everything has just happened.
pub fn slot_of(time: Time, start: Time, now: Time) -> Slot {
  require start <= time <= now
  claim every first: Int, end: Int {
    falls_in(time, first, end, start, now) == (first <= result < end)
  }

  if time == now { slots - 1 } else { (time - start) * slots / (now - start) }
}

fn tally(seen: [Time], start: Time, now: Time) -> List<Size> {
  claim result.size == slots and result.sum() == seen.size
  claim every slot, events in result {
    events == seen.count(time => falls_in(time, slot, slot + 1, start, now))
  }

  var counts = List<Size>.filled(slots, 0)
  for time in seen { counts[slot_of(time, start, now)] += 1 }

  counts
}

pub fn cut(seen: [Time], start: Time, now: Time) -> List<Pane> {
  // Every event is counted, even when crowded panes merge.
  claim result.sum(pane => pane.events) == seen.size

  // The panes fill the ribbon, with no gap and no overlap.
  claim result.first()?.first == 0 and result.last()?.end == slots
  claim every pane in result { pane.first < pane.end }
  claim every at in 1..result.size { result[at].first == result[at - 1].end }

  // Each holds just the events of its own time, so smoky glass never hides one.
  claim every pane in result {
    every slot in pane.first..pane.end {
      pane.events == seen.count(time => falls_in(time, slot, slot + 1, start, now))
    }
  }

  // A bright pane never spreads over a silence.
  claim every pane in result { pane.events == 0 or pane.end == pane.first + 1 }

  counts = tally(seen, start, now)
  var panes = List<Pane>(), first = 0
  for slot, events in counts {
    invariant panes.sum(pane => pane.events) == counts[..slot].sum()
    invariant 0 <= first <= slot and (first == slot or counts.get(slot) == 0)
    invariant every quiet in first..slot { counts[quiet] == 0 }
    invariant first == (panes.last()?.end else 0) and (panes.first()?.first else 0) == 0

    end = slot + 1
    if events == 0 and counts.get(end) == 0 and end - first < longest_pane { continue }
    panes.push(Pane { first, end, events })
    first = end
  }

  panes
}
