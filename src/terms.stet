// Judges a silence on the terms that the roster sets.
import ./leaves { Leave, excused }
import ./rhythm { Habit, Rhythm }
import ./times { Span, Time }

// What the roster says of one commuter.
pub data Terms { expected: Habit? = none, leaves: List<Leave> = [], left: Time? = none }

// `seen` is in order. A history that's no longer than `sitting` is a single visit. The silence of
// someone who was never seen runs from `start`, the log's first event.
pub fn Terms.measure(self, seen: [Time], sitting: Span, start: Time, now: Time) -> Rhythm {
  require @expected is not none or not seen.is_empty()
  claim (result.habit is none)
    == (@expected is none and (seen.last() else 0) - (seen.first() else 0) <= sitting)

  // A regular who hasn't left is noticed within twice their longest wait, of unexcused time.
  claim if @expected is none and result.habit is not none and not result.has_left {
    if rhythm.waits_between(seen).all(wait => result.silence - result.excused >= 2 * wait) {
      result.dryness() is not none
    }
  }

  since = seen.last() else start
  Rhythm {
    habit: @expected else rhythm.measure(seen, sitting, now).habit,
    silence: now - since,
    excused: excused(@leaves, since, now),
    has_left: @left is some(left) and seen.all(time => time <= left),
  }
}

// The words for the wait that someone is allowed.
pub fn Terms.describe(self, wait: Habit) -> Text {
  lead = if @expected is none { "usually back within" } else { "expected every" }
  "{lead} {times.describe_span(wait)}"
}
