// Judges a silence against a name's own habit.
import ./times { Span, Time, day, hour }

// How far down a figure has dried, from the head (1) to the feet (100).
pub type Dryness = Int where 1 <= it <= 100

pub type Habit = Span where it > 0

// `habit` is none for a name that has come only once. A regular break may have taken its place.
// `excused` is the part of the silence that the roster excuses.
pub data Rhythm { habit: Habit?, silence: Span, excused: Span = 0, has_left: Bool = false }
  where excused <= silence

// The part of the silence that counts toward drying.
pub fn Rhythm.unexcused(self) -> Span { @silence - @excused }

spec fn time_in_waits_over(waits: [Int], length: Int) -> Int {
  waits.sum(wait => if wait > length { wait } else { 0 })
}

// Returns the shortest wait that accounts for four fifths of the time spent between events.
//
// The waits are weighed by their length and not by their number. Otherwise a weekly visitor who
// chatters for an hour would have a habit of seconds, and an office worker would dry every weekend.
pub fn usual_wait(waits: [Span]) -> Span {
  claim result == 0 or waits.has(result)
  claim 5 * time_in_waits_over(waits, result) <= waits.sum()
  claim result == 0 or 5 * time_in_waits_over(waits, result - 1) > waits.sum()

  rising = waits.sorted()
  total = rising.sum()
  var covered = 0
  for at, wait in rising {
    invariant covered == rising[..at].sum() and (at == 0 or 5 * covered < 4 * total)

    covered += wait
    if 5 * covered >= 4 * total {
      proof splits_at(rising, at)
      proof permutation_sum(waits, rising, other => if other > wait { other } else { 0 })
      proof permutation_sum(waits, rising, other => if other > wait - 1 { other } else { 0 })
      return wait
    }
  }

  0
}

// In a sorted list, the longer waits come after `at`, and the shorter ones before it.
proof fn splits_at(rising: [Span], at: Int) {
  require 0 <= at < rising.size, rising.is_sorted()
  claim time_in_waits_over(rising, rising[at]) <= rising.sum() - rising[..at + 1].sum()
  claim time_in_waits_over(rising, rising[at] - 1) >= rising.sum() - rising[..at].sum()

  prove rising == rising[..at + 1] + rising[at + 1..]
  prove time_in_waits_over(rising[at + 1..], rising[at]) <= rising[at + 1..].sum()
  prove time_in_waits_over(rising[..at], rising[at] - 1) >= 0
}

// Whether the wait at `at` is over five times each of the others, and no longer than all of them.
spec fn is_outage(waits: [Int], at: Int) -> Bool {
  0 <= at < waits.size
    and waits[at] <= waits.without(at).sum()
    and every other in 0..waits.size { other == at or waits[at] > 5 * waits[other] }
}

// Whether `wait` is the shortest that accounts for four fifths of the time in `waits`.
spec fn is_usual(wait: Int, waits: [Int]) -> Bool {
  5 * time_in_waits_over(waits, wait) <= waits.sum() < 5 * time_in_waits_over(waits, wait - 1)
}

// Whether `habit` is one of these waits, and is the usual one of them all, or of all but an outage.
spec fn is_habit(habit: Int, waits: [Int]) -> Bool {
  waits.has(habit)
    and if any at in 0..waits.size { is_outage(waits, at) } {
      every at in 0..waits.size {
        if is_outage(waits, at) { is_usual(habit, waits.without(at)) }
      }
    } else {
      is_usual(habit, waits)
    }
}

pub spec fn waits_between(seen: [Time]) -> [Int] {
  range_list(1, seen.size).map(at => seen[at] - seen[at - 1])
}

// Whether a wait of at least `length` began within an hour of `moment`.
spec fn waited_near(seen: [Time], moment: Int, length: Int) -> Bool {
  any at in 1..seen.size {
    moment - hour <= seen[at - 1] <= moment + hour and seen[at] - seen[at - 1] >= length
  }
}

// Whether a name was away for at least `length`, from about the time of its last event, on both of
// the two days before or in both of the two weeks before.
pub spec fn is_usually_away(seen: [Time], length: Int) -> Bool {
  last = seen.last() else 0
  (waited_near(seen, last - day, length) and waited_near(seen, last - 2 * day, length))
    or (waited_near(seen, last - 7 * day, length) and waited_near(seen, last - 14 * day, length))
}

// Whether `wait` is the longest that a name is usually away at this time, if that's over one and a
// half habits, and otherwise is its habit.
pub spec fn is_habit_or_break(wait: Int, seen: [Time]) -> Bool {
  waits = waits_between(seen)
  waits.has(wait) and any habit in waits {
    is_habit(habit, waits)
      and if is_usually_away(seen, 3 * habit / 2 + 1) {
        is_usually_away(seen, wait) and not is_usually_away(seen, wait + 1)
      } else {
        wait == habit
      }
  }
}

// The claims say `waits_between`, which is kept apart from this so that it can check it.
fn list_waits(seen: [Time]) -> List<Span> {
  require not seen.is_empty()
  claim result.size == seen.size - 1
  claim every at, wait in result { wait == seen[at + 1] - seen[at] }
  claim result == waits_between(seen)

  List<Span>.filled_by(seen.size - 1, at => seen[at + 1] - seen[at])
}

// Leaves out the longest wait if it dwarfs each of the others. It stays if it's longer than all of
// them together, as the week between a weekly visitor's first two visits is.
fn without_outage(take waits: List<Span>) -> List<Span> {
  at = waits.find_max_by(wait => wait) else return waits
  var others = copy waits
  longest = others.remove(at)
  if others.all(wait => longest > 5 * wait) and longest <= others.sum() { others } else { waits }
}

// Returns the habit of a name that has come more than once, whatever the time of day.
fn habit_of(seen: [Time]) -> Habit {
  require not seen.is_empty()

  spec waits = waits_between(seen)
  claim is_habit(result, waits)
  claim every at, wait in waits {
    if is_outage(waits, at) { wait > 5 * result }
  }

  claim every wait in waits {
    if 2 * wait > waits.sum() { wait <= result }
  }

  usual_wait(without_outage(list_waits(seen)))
}

// Returns the longest wait that began within an hour of `moment`, or 0 if none did.
fn longest_wait_near(seen: [Time], moment: Int) -> Span {
  claim not waited_near(seen, moment, result + 1)
  claim result == 0 or any at in 1..seen.size {
    moment - hour <= seen[at - 1] <= moment + hour and result == seen[at] - seen[at - 1]
  }

  var longest: Span = 0
  for at in 1..seen.size {
    if moment - hour <= seen[at - 1] <= moment + hour {
      longest = max(longest, seen[at] - seen[at - 1])
    }
  }

  longest
}

// Returns the break that a name takes, each day or each week, at the time of its last event. It
// doesn't depend on now, or staying away could bring a longer break into play.
fn regular_break(seen: [Time], habit: Habit) -> Habit? {
  require not seen.is_empty()
  claim (result is not none) == is_usually_away(seen, 3 * habit / 2 + 1)
  claim if result is some(rest) {
    2 * rest > 3 * habit and is_usually_away(seen, rest) and not is_usually_away(seen, rest + 1)
  }

  // It's a wait that the name really had, and another was as long, so it's never the one outage.
  spec waits = waits_between(seen)
  claim if result is some(rest) {
    any one in 0..waits.size {
      waits[one] == rest and any other in 0..waits.size { other != one and waits[other] >= rest }
    }
  }

  latest = seen[seen.size - 1]
  daily = min(longest_wait_near(seen, latest - day), longest_wait_near(seen, latest - 2 * day))
  weekly =
    min(longest_wait_near(seen, latest - 7 * day), longest_wait_near(seen, latest - 14 * day))
  longer = max(daily, weekly)
  prove every at in 1..seen.size { waits_between(seen)[at - 1] == seen[at] - seen[at - 1] }
  if 2 * longer > 3 * habit { longer } else { none }
}

// `seen` is in order. A history that's no longer than `sitting` is a single visit.
pub fn measure(seen: [Time], sitting: Span, now: Time) -> Rhythm {
  require not seen.is_empty()
  claim result.silence == now - seen[seen.size - 1]
  claim result.excused == 0 and not result.has_left
  claim (result.habit is none) == (seen[seen.size - 1] - seen[0] <= sitting)

  // A habit is a wait that this name really had, so one who comes like clockwork has their period.
  claim if result.habit is some(habit) {
    any at in 1..seen.size { habit == seen[at] - seen[at - 1] }
  }

  spec waits = waits_between(seen)
  claim if result.habit is some(habit) { is_habit_or_break(habit, seen) }

  // A regular who stops is noticed within a third of the time that their outage took.
  claim every at, wait in waits {
    if is_outage(waits, at) and result.habit is not none and 3 * result.silence >= wait {
      result.dryness() is not none
    }
  }

  // And within twice their longest wait.
  claim if result.habit is not none and waits.all(wait => result.silence >= 2 * wait) {
    result.dryness() is not none
  }

  // Nobody dries during a wait that they've had before, if it was over half of their history.
  claim every wait in waits {
    if 2 * wait > waits.sum() and result.silence <= wait { result.dryness() is none }
  }

  // Nor before they've been away for as long as they always are.
  claim if waits.all(wait => wait == 0 or result.silence <= wait) { result.dryness() is none }

  // Nor during a break that they took at this time on the last two days, or in the last two weeks.
  claim if is_usually_away(seen, result.silence) { result.dryness() is none }

  latest = seen[seen.size - 1]
  silence = now - latest
  if latest - seen[0] <= sitting { return Rhythm { habit: none, silence } }

  habit = habit_of(seen)
  Rhythm { habit: regular_break(seen, habit) else habit, silence }
}

// Whether the silence would dry someone who hadn't left. Anyone may be late by half their habit.
pub fn Rhythm.is_quiet_too_long(self) -> Bool {
  @habit is some(habit) and 2 * @unexcused() > 3 * habit
}

// To be overdue is to be drying. Whoever has left never is, however long they're quiet.
pub fn Rhythm.is_overdue(self) -> Bool { @is_quiet_too_long() and not @has_left }

// Returns none for someone who isn't drying.
pub fn Rhythm.dryness(self) -> Dryness? {
  // Nobody dries within one and a half of their own habits, and everybody does after that, unless
  // they've left.
  claim (result is not none)
    == (not @has_left and @habit is some(habit) and 2 * @unexcused() > 3 * habit)

  // They're dry to the feet after six.
  claim (result == 100) == (not @has_left and @habit is some(habit) and @unexcused() >= 6 * habit)

  if not @is_overdue() { return none }
  habit = try @habit
  min(1 + 11 * (2 * @unexcused() - 3 * habit) / habit, 100)
}

// Staying away never makes anyone wetter.
pub proof fn drying_only_goes_on(earlier: Rhythm, later: Rhythm) {
  require earlier.habit == later.habit, earlier.has_left == later.has_left
  require earlier.unexcused() <= later.unexcused()
  claim (earlier.dryness() else 0) <= (later.dryness() else 0)
}

// Nor does a later now, since it changes neither a habit nor a regular break.
pub proof fn later_is_never_wetter(seen: [Time], sitting: Span, earlier: Time, later: Time) {
  require not seen.is_empty(), seen.is_sorted(), seen[seen.size - 1] <= earlier <= later
  claim if measure(seen, sitting, earlier) returns first {
    if measure(seen, sitting, later) returns second {
      first.habit == second.habit and (first.dryness() else 0) <= (second.dryness() else 0)
    }
  }

  if measure(seen, sitting, earlier) returns first {
    if measure(seen, sitting, later) returns second { drying_only_goes_on(first, second) }
  }
}

// Whether `a` has been quiet for more multiples of its habit than `b`.
fn has_missed_more(a: Rhythm, b: Rhythm) -> Bool {
  claim if a.habit is some(a_habit) and b.habit is some(b_habit) {
    result == (a.unexcused() * b_habit > b.unexcused() * a_habit)
  }

  a.habit is some(a_habit)
    and b.habit is some(b_habit)
    and i128(a.unexcused()) * b_habit > i128(b.unexcused()) * a_habit
}

// Whether nobody has missed more habits than the one at `at`, and nobody before them as many.
// Those who have left don't count.
pub spec fn is_most_overdue(rhythms: [Rhythm], at: Int) -> Bool {
  0 <= at < rhythms.size and rhythms[at].habit is some(habit) and every position, other in rhythms {
    if not other.has_left and other.habit is some(other_habit) {
      if position < at {
        other.unexcused() * habit < rhythms[at].unexcused() * other_habit
      } else {
        other.unexcused() * habit <= rhythms[at].unexcused() * other_habit
      }
    }
  }
}

// Returns the position of the most overdue. The first wins a tie.
pub fn most_overdue(rhythms: [Rhythm]) -> Size? {
  claim (result is none) == rhythms.all(rhythm => rhythm.dryness() is none)
  claim if result is some(at) { at < rhythms.size and rhythms[at].dryness() is not none }
  claim if result is some(at) {
    every other in rhythms { other.has_left or not has_missed_more(other, rhythms[at]) }
  }

  claim if result is some(at) { is_most_overdue(rhythms, at) }

  // The elephant never passes over someone who has more unexcused silence and no longer a habit.
  claim if result is some(at) and rhythms[at].habit is some(watched_habit) {
    every other in rhythms {
      if not other.has_left and other.habit is some(habit) and habit <= watched_habit {
        other.unexcused() <= rhythms[at].unexcused()
      }
    }
  }

  var found: Size? = none
  for at, rhythm in rhythms {
    if not rhythm.is_overdue() { continue }
    if found is some(best) and not has_missed_more(rhythm, rhythms[best]) { continue }
    found = at
  }

  found
}

// Whether the one at `first` has missed more habits than the one at `second`, or as many and stands
// before them.
pub spec fn ranks_above(rhythms: [Rhythm], first: Int, second: Int) -> Bool {
  a = rhythms.get(first) else return false
  b = rhythms.get(second) else return false
  a.habit is some(a_habit)
    and b.habit is some(b_habit)
    and if first < second {
      a.unexcused() * b_habit >= b.unexcused() * a_habit
    } else {
      a.unexcused() * b_habit > b.unexcused() * a_habit
    }
}

// Returns the positions of all who are overdue, from the most to the least. Ties stay in order.
pub fn rank_overdue(rhythms: [Rhythm]) -> List<Size> {
  claim every at in result { at < rhythms.size and rhythms[at].dryness() is not none }
  claim every at, rhythm in rhythms { rhythm.dryness() is none or result.has(at) }
  claim every line in 0..result.size {
    every above in 0..line { ranks_above(rhythms, result[above], result[line]) }
  }

  var ranked = List<Size>()
  for at, rhythm in rhythms {
    invariant every line in 0..ranked.size {
      every above in 0..line { ranked[above] < ranked[line] }
    }

    if rhythm.is_overdue() { ranked.push(at) }
  }

  prove is_strict_weak_order(ranked, (a, b) => has_missed_more(rhythms[a], rhythms[b]))

  ranked.sort_with((a, b) => has_missed_more(rhythms[a], rhythms[b]))
  ranked
}
