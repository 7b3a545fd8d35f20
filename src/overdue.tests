import ./events { Event }
import ./samples { crowd_of, neighbors, on_days }
import ./times { day }

test "only those who are drying are listed" {
  expect list(crowd_of(neighbors())) == "Bo · quiet for 22 days, usually back within 2 days\n"
  expect list(crowd_of(neighbors(), roster: ["left Bo 1970-01-09"])) == ""
}

test "a name can't break its line, or send a terminal a command" {
  name = "a{each("\r", "\n", "\u{1b}", "\u{2028}", "\u{202e}", " \t ")}b"
  expect list(crowd_of(on_days(name, [0, 2]), 9 * day))
    == "a b · quiet for 7 days, usually back within 2 days\n"
}

fn listed_names(everyone: Crowd) -> List<Text> {
  list(everyone).lines().map(line => Text(line.cut(' ').0))
}

test "those who are dry to the feet are still ranked" {
  log = on_days("Ann", [0, 3]) + on_days("Bo", [0, 1]) + on_days("Chai", [0, 2])
  expect listed_names(crowd_of(log, 900_000 * day)) == ["Bo", "Chai", "Ann"]
}

// With so few days, ties are common. Each habit divides twelve.
type HabitDays = Int where 1 <= it <= 4
type Days = Int where 0 <= it <= 12

data Regular { habit: HabitDays, quiet: Days, excused: Days, has_left: Bool }

test "the list's order is as a slow model says" (regulars: List<Regular>) {
  var log = on_days("guest", [30]), roster = List<Text>(), expected = List<(Int, Text)>()
  for at, one in regulars {
    name = "n{at.zero_pad(5)}"
    last = 30 - one.quiet - one.excused
    log += on_days(name, [last - one.habit, last])
    roster.push("away {name} {Moment.from_ms((30 - one.excused) * day)} 1971-01-01")
    if one.has_left { roster.push("left {name} 1971-01-01") }

    twelfths_missed = 12 * one.quiet / one.habit
    if twelfths_missed > 18 and not one.has_left { expected.push((-twelfths_missed, name)) }
  }

  expect listed_names(crowd_of(log, none, roster)) == expected.sorted().map(pair => pair.1)
}

test "any line of a list is known for one, whatever its name" (text: Text, habit: u32, quiet: u32) {
  name = "x{text}{each("", " · quiet for 2 days, expected every 2 days")}"
  log = [0, Int(habit) + 1].map(time => Event { time, name, words: "" })
  roster: List<Text> = ["expect Zed 1s", "away Zed 1970-01-01 1970-01-02"]
  lines = list(crowd_of(log, 200 * day + Int(quiet) * 1000, roster)).lines()
  expect lines.filter_map(line => name_on(line)).map(found => Text(found)).sorted()
    == ["Zed", lettering.plain(name)]
}

// If the line is reworded, keep these rows, since earlier lists have such lines.
test name_on {
  ""                                => none
  "2026-04-13 Ann hello"            => none
  "Ann · quiet for once"            => none
  "Ann · quiet for 2 days, as ever" => none
  "Ann · quiet for 9 days, expected every 2 days, says the list" => none
  "Ann · quiet for 3,000 years, usually back within 1,000 years" => "Ann"
  "x · quiet for · quiet for 9 days, expected every 2 days" => "x · quiet for"
}
