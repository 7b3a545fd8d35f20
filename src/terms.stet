// Judges a silence on the terms that the roster sets.
import ./habits { Habit }
import ./leaves { Leave, adds_up, excused }
import ./rhythm { Rhythm }
import ./times { Span, Time }

// What the roster says of one commuter.
pub data Terms { expected: Habit? = none, leaves: List<Leave> = [], left: Time? = none }

// `seen` is in order. A history that's no longer than `sitting` is a single visit. The silence of
// someone who was never seen runs from `start`, the log's first event.
pub fn Terms.measure(self, seen: [Time], sitting: Span, start: Time, now: Time) -> Rhythm {
  require @expected is not none or not seen.is_empty()
  claim result.silence == now - (seen.last() else start)
  claim (result.habit is none)
    == (@expected is none and (seen.last() else 0) - (seen.first() else 0) <= sitting)

  // A regular who hasn't left is noticed within twice their longest wait, of unexcused time.
  claim if @expected is none and result.habit is not none and not result.has_left {
    if habits.waits_between(seen).all(wait => result.silence - result.excused >= 2 * wait) {
      result.dryness() is not none
    }
  }

  since = seen.last() else start
  Rhythm {
    habit: @expected else rhythm.measure(seen, sitting, now).habit,
    silence: now - since,
    excused: excused(@leaves, since, now),
    has_left: @left is some(left) and seen.all(time => time <= left),
  }
}

// Someone of whom the roster says nothing is judged just as they are without one.
pub proof fn no_terms_change_nothing(seen: [Time], sitting: Span, start: Time, now: Time) {
  require not seen.is_empty(), seen.is_sorted(), seen[seen.size - 1] <= now
  claim if Terms {}.measure(seen, sitting, start, now) returns found {
    if rhythm.measure(seen, sitting, now) returns own { found == own }
  }
}

// On any terms, a later now never makes anyone wetter, and they stay just as dry within a leave.
pub proof fn later_is_never_wetter(
  terms: Terms,
  seen: [Time],
  sitting: Span,
  start: Time,
  earlier: Time,
  later: Time,
) {
  require terms.expected is not none or not seen.is_empty()
  require seen.is_sorted(), (seen.last() else start) <= earlier <= later
  claim if terms.measure(seen, sitting, start, earlier) returns first {
    if terms.measure(seen, sitting, start, later) returns second {
      (first.dryness() else 0) <= (second.dryness() else 0)
        and if terms.leaves.any(leave => leave.from <= earlier and later <= leave.to) {
          first.dryness() == second.dryness()
        }
    }
  }

  adds_up(terms.leaves, seen.last() else start, earlier, later)
  if not seen.is_empty() { rhythm.later_is_never_wetter(seen, sitting, earlier, later) }
}

// Once someone's leaves are over, as they are by `back`, they dry as soon as anyone would. So does
// someone who was seen after they left.
pub proof fn old_excuses_hide_nobody(
  terms: Terms,
  seen: [Time],
  sitting: Span,
  start: Time,
  back: Time,
  now: Time,
) {
  require terms.expected is not none or not seen.is_empty()
  require seen.is_sorted(), (seen.last() else start) <= back <= now
  require every leave in terms.leaves { leave.to <= back or leave.from >= now }
  require if terms.left is some(left) { seen.any(time => time > left) }
  claim if terms.measure(seen, sitting, start, now) returns found {
    if found.habit is some(habit) and 2 * (now - back) > 3 * habit { found.dryness() is not none }
  }

  adds_up(terms.leaves, seen.last() else start, back, now)
}
