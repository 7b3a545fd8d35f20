import ./times { day, hour, minute }

// Events at these offsets into each of `count` periods.
fn repeating(period: Int, count: Int, offsets: [Int]) -> List<Time> {
  var seen = List<Time>()
  for round in 0..count {
    for offset in offsets { seen.push(round * period + offset) }
  }

  seen
}

fn after_silence(seen: [Time], silence: Int) -> Rhythm {
  measure(seen, 0, seen[seen.size - 1] + silence)
}

test "a weekly visitor isn't a ghost after two days, however much they chatter" {
  chatter = each(1, 2, 50)
  seen = repeating(7 * day, each(2, 3, 20), List.filled_by(chatter, at => at * minute))
  expect after_silence(seen, each(2, 7, 10) * day).dryness() is none
  expect after_silence(seen, 11 * day).dryness() is not none
}

test "an office worker doesn't dry over the weekend" {
  week = List.filled_by(5 * 9, at => at / 9 * day + at % 9 * hour)
  expect after_silence(repeating(7 * day, each(2, 10), week), 3 * day).dryness() is none
}

test "a server that beats each minute dries in minutes, despite one old outage" {
  seen = repeating(minute, 24 * 60, [0]).filter(time => not (hour < time < 3 * hour))
  expect after_silence(seen, 90_000) == Rhythm { habit: minute, silence: 90_000 }
  expect after_silence(seen, 90_000).dryness() is none
  expect after_silence(seen, 90_001).dryness() == 1
  expect after_silence(seen, 6 * minute).dryness() == 100
}

// The habit, in hours, of a name whose events are these hours apart.
fn habit_from(waits: [Int]) -> Int? {
  seen = List<Time>.filled_by(waits.size + 1, at => waits[..at].sum() * hour)
  after_silence(seen, 0).habit.map(habit => habit / hour)
}

test "an outage is left out wherever it falls" {
  var waits = List.filled(6, 1)
  waits.insert(each(0..=6), 6)
  expect habit_from(waits) == 1
}

test "the four-fifths rule applies to the waits that remain" {
  expect habit_from(List.filled(12, 1) + [3, 3, 16]) == 3
  expect habit_from(List.filled(16, 1) + [3, 16]) == 1
}

test "at most one wait is left out, and neither of two that are alike" {
  expect habit_from(List.filled(30, 1) + [8, 8]) == 8
  expect habit_from(List.filled(36, 1) + [9, 45]) == 45
  expect habit_from(List.filled(39, 1) + [10, 10, 51]) == 10
}

test "the only real wait stays, among events at the same time" {
  expect habit_from([6]) == 6
  expect habit_from([0, 6, 0]) == 6
}

// A weekly visitor who writes hourly for `hours` on each visit.
fn weekly_stays(visits: Int, hours: Int) -> List<Time> {
  repeating(7 * day, visits, List.filled_by(hours + 1, at => at * hour))
}

test "a weekly visitor who stays for days isn't a ghost after two more" {
  expect after_silence(weekly_stays(2, each(12, 48, 55)), 2 * day).dryness() is none
  expect after_silence(weekly_stays(each(3, 10), each(55, 56, 96)), 2 * day).dryness() is none
}

// README.md has this among its limits. It's the same log as a server's that had one outage.
test "the wait between just two stays of 56 hours is taken for an outage" {
  expect after_silence(weekly_stays(2, 56), 0).habit == hour
}

type Beat = Int where 5 <= it <= 60
type Rest = Int where 2 <= it <= 4

// A generated server. It beats every so many minutes, and ends each day or week with a break that
// takes under a fifth of it, so the four-fifths rule alone would overlook it.
data Timetable { start: u32, beat: Beat, rest: Rest, is_weekly: Bool }

fn Timetable.period(self) -> Int {
  if @is_weekly { 7 * day } else { day }
}

// Its events in `rounds` days or weeks, up to the start of the last break.
fn Timetable.events(self, rounds: Int) -> List<Time> {
  working = @period() - @period() / 24 * @rest
  step = @beat * minute
  repeating(@period(), rounds, List.filled_by(working / step + 1, at => Int(@start) + at * step))
}

test "nobody dries during a regular break, from its third time on" (timetable: Timetable) {
  seen = timetable.events(each(3, 4))
  back = Int(timetable.start) + (seen[seen.size - 1] - seen[0]).round_up(timetable.period())
  expect measure(seen, 0, back).dryness() is none
  expect measure(seen, 0, back + timetable.period()).dryness() is not none
}

test "one who stops at another hour is noticed within two beats" (timetable: Timetable, at: u16) {
  whole = timetable.events(4)
  last_round = whole[whole.size / 4 * 3..]
  others =
    last_round.filter(time => time < whole[whole.size - 1] - hour and time > last_round[0] + hour)
  stop = others[Int(at) % others.size]
  seen = whole.filter(time => time <= stop)
  expect after_silence(seen, 2 * timetable.beat * minute).dryness() is not none
}

// The habit, in minutes, of a name that has come each ten minutes for 15 days, but for these
// breaks. Each is the minutes before the last event at which it began, and its own minutes.
fn habit_despite(breaks: [(Int, Int)]) -> Int? {
  last = 15 * day
  var seen = repeating(10 * minute, 15 * 144 + 1, [0])
  for (ago, length) in breaks {
    (from, to) = (last - ago * minute, last - (ago - length) * minute)
    seen = seen.filter(time => not (from <= time <= to)) + [from, to]
  }

  after_silence(seen.sorted(), 0).habit.map(habit => habit / minute)
}

const a_day = 24 * 60

test "a regular break is the shorter of two waits that are over one and a half habits" {
  period = each(a_day, 7 * a_day)
  (first, second, habit) =
    each((90, 40, 40), (40, 90, 40), (16, 90, 16), (15, 90, 10), (90, 15, 10))
  expect habit_despite([(2 * period, first), (period, second)]) == habit
}

test "a break has to begin within an hour of the same time, on both days or in both weeks" {
  period = each(a_day, 7 * a_day)
  (shift, habit) = each((60, 90), (-60, 90), (61, 10), (-61, 10))
  expect habit_despite([(2 * period + shift, 90), (period, 90)]) == habit
  expect habit_despite([(2 * period, 90), (period + shift, 90)]) == habit
  expect habit_despite([(period, 90), (each(3 * a_day, 8 * a_day - period), 90)]) == 10
}

test "the longest wait near each moment counts, and the longer of a daily and a weekly break" {
  (one, other) = each((30, 50), (50, 30))
  expect habit_despite([(a_day + 60, one), (a_day, other), (2 * a_day, 90)]) == 50
  expect habit_despite([(a_day, one), (2 * a_day, one), (7 * a_day, other), (14 * a_day, other)])
    == 50
}

test "one visit isn't a habit" {
  expect measure([5], 0, day).habit is none
  expect measure([5, 5, 5], 0, day).habit is none
  expect measure([0, minute], minute, day).habit is none
  expect measure([0, minute + 1], minute, day).habit == minute + 1
}
