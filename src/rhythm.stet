// Judges a name's silence, which is the time since its last event, against its own habit.
import ./habits { Habit, is_habit_or_break, is_outage, is_usually_away, waits_between }
import ./times { Span, Time }

// How far down a figure has dried, from the head (1) to the feet (100).
pub type Dryness = Int where 1 <= it <= 100

// `habit` is none for a name that has come only once. A regular break may have taken its place.
// `excused` is the part of the silence that the roster excuses.
pub data Rhythm { habit: Habit?, silence: Span, excused: Span = 0, has_left: Bool = false }
  where excused <= silence

// The part of the silence that counts toward drying.
pub fn Rhythm.unexcused(self) -> Span { @silence - @excused }

// `seen` is in order. A history that's no longer than `sitting` is a single visit.
pub fn measure(seen: [Time], sitting: Span, now: Time) -> Rhythm {
  require not seen.is_empty()
  claim result.silence == now - seen[seen.size - 1]
  claim result.excused == 0 and not result.has_left
  claim (result.habit is none) == (seen[seen.size - 1] - seen[0] <= sitting)

  // A habit is a wait that this name really had, so one who comes like clockwork has their period.
  claim if result.habit is some(habit) { is_habit_or_break(habit, seen) }

  // The rest name harms, in case that rule is itself wrong.
  spec waits = waits_between(seen)

  // A regular who stops is noticed within a third of the time that their outage took.
  claim every at, wait in waits {
    if is_outage(waits, at) and result.habit is not none and 3 * result.silence >= wait {
      result.dryness() is not none
    }
  }

  // And within twice their longest wait.
  claim if result.habit is not none and waits.all(wait => result.silence >= 2 * wait) {
    result.dryness() is not none
  }

  // Nobody dries during a wait that they've had before, if it was over half of their history.
  claim every wait in waits {
    if 2 * wait > waits.sum() and result.silence <= wait { result.dryness() is none }
  }

  // Nor before they've been away for as long as they always are.
  claim if waits.all(wait => wait == 0 or result.silence <= wait) { result.dryness() is none }

  // Nor during a break that they took at this time on the last two days, or in the last two weeks.
  claim if is_usually_away(seen, result.silence) { result.dryness() is none }

  latest = seen[seen.size - 1]
  silence = now - latest
  if latest - seen[0] <= sitting { return Rhythm { habit: none, silence } }

  habit = habits.habit_of(seen)
  Rhythm { habit: habits.regular_break(seen, habit) else habit, silence }
}

// Whether the silence would dry someone who hadn't left. Anyone may be late by half their habit.
pub fn Rhythm.is_quiet_too_long(self) -> Bool {
  @habit is some(habit) and 2 * @unexcused() > 3 * habit
}

// To be overdue is to be drying. Whoever has left never is, however long they're quiet.
pub fn Rhythm.is_overdue(self) -> Bool { @is_quiet_too_long() and not @has_left }

// Returns none for someone who isn't drying.
pub fn Rhythm.dryness(self) -> Dryness? {
  // Nobody dries within one and a half of their own habits, and everybody does after that, unless
  // they've left.
  claim (result is not none)
    == (not @has_left and @habit is some(habit) and 2 * @unexcused() > 3 * habit)

  // They're dry to the feet after six.
  claim (result == 100) == (not @has_left and @habit is some(habit) and @unexcused() >= 6 * habit)

  if not @is_overdue() { return none }
  habit = try @habit
  min(1 + 11 * (2 * @unexcused() - 3 * habit) / habit, 100)
}

// Staying away never makes anyone wetter.
pub proof fn drying_only_goes_on(earlier: Rhythm, later: Rhythm) {
  require earlier.habit == later.habit, earlier.has_left == later.has_left
  require earlier.unexcused() <= later.unexcused()
  claim (earlier.dryness() else 0) <= (later.dryness() else 0)
}

// Nor does a later now, since it changes neither a habit nor a regular break.
pub proof fn later_is_never_wetter(seen: [Time], sitting: Span, earlier: Time, later: Time) {
  require not seen.is_empty(), seen.is_sorted(), seen[seen.size - 1] <= earlier <= later
  claim if measure(seen, sitting, earlier) returns first {
    if measure(seen, sitting, later) returns second {
      first.habit == second.habit and (first.dryness() else 0) <= (second.dryness() else 0)
    }
  }

  if measure(seen, sitting, earlier) returns first {
    if measure(seen, sitting, later) returns second { drying_only_goes_on(first, second) }
  }
}
