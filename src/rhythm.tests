import ./times { day, hour, minute }

// Events at these offsets into each of `count` periods.
fn repeating(period: Int, count: Int, offsets: [Int]) -> List<Time> {
  var seen = List<Time>()
  for round in 0..count {
    for offset in offsets { seen.push(round * period + offset) }
  }

  seen
}

fn after_silence(seen: [Time], silence: Int) -> Rhythm {
  measure(seen, 0, seen[seen.size - 1] + silence)
}

test "a weekly visitor isn't a ghost after two days, however much they chatter" {
  chatter = each(1, 2, 50)
  seen = repeating(7 * day, each(2, 3, 20), List.filled_by(chatter, at => at * minute))
  expect after_silence(seen, each(2, 7, 10) * day).dryness() is none
  expect after_silence(seen, 11 * day).dryness() is not none
}

test "an office worker doesn't dry over the weekend" {
  week = List.filled_by(5 * 9, at => at / 9 * day + at % 9 * hour)
  expect after_silence(repeating(7 * day, each(2, 10), week), 3 * day).dryness() is none
}

test "a server that beats each minute dries in minutes, despite one old outage" {
  seen = repeating(minute, 24 * 60, [0]).filter(time => not (hour < time < 3 * hour))
  expect after_silence(seen, 90_000) == Rhythm { habit: minute, silence: 90_000 }
  expect after_silence(seen, 90_000).dryness() is none
  expect after_silence(seen, 90_001).dryness() == 1
  expect after_silence(seen, 6 * minute).dryness() == 100
}

test "one visit isn't a habit" {
  expect measure([5], 0, day).habit is none
  expect measure([5, 5, 5], 0, day).habit is none
  expect measure([0, minute], minute, day).habit is none
  expect measure([0, minute + 1], minute, day).habit == minute + 1
}

test "the ends of time can be judged" {
  first = -62_167_219_200_000
  last = 253_402_300_799_999
  rhythms = [measure([first, last], 0, last), measure([first, first + 1], 0, last)]
  expect most_overdue(rhythms) == 1
}

test "the most overdue has missed the most habits, and not the most time" {
  friend = Rhythm { habit: 7 * day, silence: 30 * day }
  server = Rhythm { habit: minute, silence: hour }
  stranger = Rhythm { habit: none, silence: 900 * day }
  expect most_overdue([stranger, friend, server, server]) == 2
  expect most_overdue([stranger, Rhythm { habit: day, silence: day }]) is none
}
