// Judges a silence on the terms that the roster sets.
import ./rhythm { Habit, Rhythm }
import ./times { Span, Time }

// What the roster says of one commuter.
pub data Terms { expected: Habit? = none }

// `seen` is in order. A history that's no longer than `sitting` is a single visit.
pub fn Terms.measure(self, seen: [Time], sitting: Span, now: Time) -> Rhythm {
  require not seen.is_empty()

  own = rhythm.measure(seen, sitting, now)
  Rhythm { ..own, habit: @expected else own.habit }
}

// The words for the wait that someone is allowed.
pub fn Terms.describe(self, wait: Habit) -> Text {
  lead = if @expected is none { "usually back within" } else { "expected every" }
  "{lead} {times.describe_span(wait)}"
}
