import ./rhythm { measure }
import ./times { day, hour, minute }

test "the ends of time can be judged" {
  first = -62_167_219_200_000
  last = 253_402_300_799_999
  rhythms = [measure([first, last], 0, last), measure([first, first + 1], 0, last)]
  expect most_overdue(rhythms) == 1
}

test "the most overdue has missed the most habits, and not the most time" {
  friend = Rhythm { habit: 7 * day, silence: 30 * day }
  server = Rhythm { habit: minute, silence: hour }
  stranger = Rhythm { habit: none, silence: 900 * day }
  expect most_overdue([stranger, friend, server, server]) == 2
  expect most_overdue([stranger, Rhythm { habit: day, silence: day }]) is none
}
