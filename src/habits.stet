// Finds a name's habit, and any regular break, from its waits. A wait is the time from one of its
// events to the next. The spec functions and lemmas that the claims use come last.
import ./times { Span, Time, day, hour }

pub type Habit = Span where it > 0

// Returns the habit of a name that has come more than once, whatever the time of day.
pub fn habit_of(seen: [Time]) -> Habit {
  require not seen.is_empty()

  spec waits = waits_between(seen)
  claim is_habit(result, waits)
  claim every at, wait in waits {
    if is_outage(waits, at) { wait > 5 * result }
  }

  claim every wait in waits {
    if 2 * wait > waits.sum() { wait <= result }
  }

  usual_wait(without_outage(list_waits(seen)))
}

// The claims say `waits_between`, which is kept apart from this so that it can check it.
fn list_waits(seen: [Time]) -> List<Span> {
  require not seen.is_empty()
  claim result.size == seen.size - 1
  claim every at, wait in result { wait == seen[at + 1] - seen[at] }
  claim result == waits_between(seen)

  List<Span>.filled_by(seen.size - 1, at => seen[at + 1] - seen[at])
}

// Leaves out the longest wait if it dwarfs each of the others. It stays if it's longer than all of
// them together, as the week between a weekly visitor's first two visits is.
fn without_outage(take waits: List<Span>) -> List<Span> {
  at = waits.find_max_by(wait => wait) else return waits
  var others = copy waits
  longest = others.remove(at)
  if others.all(wait => longest > 5 * wait) and longest <= others.sum() { others } else { waits }
}

// Returns the shortest wait that accounts for four fifths of the time spent between events.
//
// The waits are weighed by their length and not by their number. Otherwise a weekly visitor who
// chatters for an hour would have a habit of seconds, and an office worker would dry every weekend.
fn usual_wait(waits: [Span]) -> Span {
  claim result == 0 or waits.has(result)
  claim 5 * time_in_waits_over(waits, result) <= waits.sum()
  claim result == 0 or 5 * time_in_waits_over(waits, result - 1) > waits.sum()

  rising = waits.sorted()
  total = rising.sum()
  var covered = 0
  for at, wait in rising {
    invariant covered == rising[..at].sum() and (at == 0 or 5 * covered < 4 * total)

    covered += wait
    if 5 * covered >= 4 * total {
      proof splits_at(rising, at)
      proof permutation_sum(waits, rising, other => if other > wait { other } else { 0 })
      proof permutation_sum(waits, rising, other => if other > wait - 1 { other } else { 0 })
      return wait
    }
  }

  0
}

// Returns the break that a name takes, each day or each week, at the time of its last event. It
// doesn't depend on now, or staying away could bring a longer break into play.
pub fn regular_break(seen: [Time], habit: Habit) -> Habit? {
  require not seen.is_empty()
  claim (result is not none) == is_usually_away(seen, 3 * habit / 2 + 1)
  claim if result is some(rest) {
    2 * rest > 3 * habit and is_usually_away(seen, rest) and not is_usually_away(seen, rest + 1)
  }

  // It's a wait that the name really had, and another was as long, so it's never the one outage.
  spec waits = waits_between(seen)
  claim if result is some(rest) {
    any one in 0..waits.size {
      waits[one] == rest and any other in 0..waits.size { other != one and waits[other] >= rest }
    }
  }

  latest = seen[seen.size - 1]
  daily = min(longest_wait_near(seen, latest - day), longest_wait_near(seen, latest - 2 * day))
  weekly =
    min(longest_wait_near(seen, latest - 7 * day), longest_wait_near(seen, latest - 14 * day))
  longer = max(daily, weekly)
  prove every at in 1..seen.size { waits_between(seen)[at - 1] == seen[at] - seen[at - 1] }
  if 2 * longer > 3 * habit { longer } else { none }
}

// Returns the longest wait that began within an hour of `moment`, or 0 if none did.
fn longest_wait_near(seen: [Time], moment: Int) -> Span {
  claim not waited_near(seen, moment, result + 1)
  claim result == 0 or any at in 1..seen.size {
    moment - hour <= seen[at - 1] <= moment + hour and result == seen[at] - seen[at - 1]
  }

  var longest: Span = 0
  for at in 1..seen.size {
    if moment - hour <= seen[at - 1] <= moment + hour {
      longest = max(longest, seen[at] - seen[at - 1])
    }
  }

  longest
}

spec fn time_in_waits_over(waits: [Int], length: Int) -> Int {
  waits.sum(wait => if wait > length { wait } else { 0 })
}

// Whether the wait at `at` is over five times each of the others, and no longer than all of them.
pub spec fn is_outage(waits: [Int], at: Int) -> Bool {
  0 <= at < waits.size
    and waits[at] <= waits.without(at).sum()
    and every other in 0..waits.size { other == at or waits[at] > 5 * waits[other] }
}

// Whether `wait` is the shortest that accounts for four fifths of the time in `waits`.
spec fn is_usual(wait: Int, waits: [Int]) -> Bool {
  5 * time_in_waits_over(waits, wait) <= waits.sum() < 5 * time_in_waits_over(waits, wait - 1)
}

// Whether `habit` is one of these waits, and is the usual one of them all, or of all but an outage.
pub spec fn is_habit(habit: Int, waits: [Int]) -> Bool {
  waits.has(habit)
    and if any at in 0..waits.size { is_outage(waits, at) } {
      every at in 0..waits.size {
        if is_outage(waits, at) { is_usual(habit, waits.without(at)) }
      }
    } else {
      is_usual(habit, waits)
    }
}

pub spec fn waits_between(seen: [Time]) -> [Int] {
  range_list(1, seen.size).map(at => seen[at] - seen[at - 1])
}

// Whether a wait of at least `length` began within an hour of `moment`.
spec fn waited_near(seen: [Time], moment: Int, length: Int) -> Bool {
  any at in 1..seen.size {
    moment - hour <= seen[at - 1] <= moment + hour and seen[at] - seen[at - 1] >= length
  }
}

// Whether a name was away for at least `length`, from about the time of its last event, on both of
// the two days before or in both of the two weeks before.
pub spec fn is_usually_away(seen: [Time], length: Int) -> Bool {
  last = seen.last() else 0
  (waited_near(seen, last - day, length) and waited_near(seen, last - 2 * day, length))
    or (waited_near(seen, last - 7 * day, length) and waited_near(seen, last - 14 * day, length))
}

// Whether `wait` is the longest that a name is usually away at this time, if that's over one and a
// half habits, and otherwise is its habit.
pub spec fn is_habit_or_break(wait: Int, seen: [Time]) -> Bool {
  waits = waits_between(seen)
  waits.has(wait) and any habit in waits {
    is_habit(habit, waits)
      and if is_usually_away(seen, 3 * habit / 2 + 1) {
        is_usually_away(seen, wait) and not is_usually_away(seen, wait + 1)
      } else {
        wait == habit
      }
  }
}

// In a sorted list, the longer waits come after `at`, and the shorter ones before it.
proof fn splits_at(rising: [Span], at: Int) {
  require 0 <= at < rising.size, rising.is_sorted()
  claim time_in_waits_over(rising, rising[at]) <= rising.sum() - rising[..at + 1].sum()
  claim time_in_waits_over(rising, rising[at] - 1) >= rising.sum() - rising[..at].sum()

  prove rising == rising[..at + 1] + rising[at + 1..]
  prove time_in_waits_over(rising[at + 1..], rising[at]) <= rising[at + 1..].sum()
  prove time_in_waits_over(rising[..at], rising[at] - 1) >= 0
}
