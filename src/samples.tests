// Small logs for the tests of several modules.
import markup
import zone
import ./crowd { Crowd }
import ./entries
import ./events { Event }
import ./places { Places }
import ./roll { Roll }
import ./times { Time, day }

pub const songkran = 1_776_070_800_000  // 13 April 2026, 09:00 UTC

pub table Name | text: Str {
  ann          | "Ann"
  bo           | "Bo"
  chai         | "Chai"
  dao          | "Dao"
}

// A generated event. With so few names and days, ties are common.
pub data Visit { name: Name, day_number: u8, words: Text }

pub fn Visit.event(self) -> Event {
  Event { time: Int(@day_number) * day, name: @name.text, words: @words }
}

// One event on each of these days.
pub fn on_days(name: Str, days: [Int]) -> List<Event> {
  days.map(number => Event { time: number * day, name, words: "{name} on day {number}" })
}

pub fn crowd_of(log: [Event], now: Time? = none, roster: [Text] = []) -> Crowd {
  var roll = Roll.new(entries.read(roster))
  for event in log { roll.add(event) }
  crowd.judge(roll, now)
}

// The layer of a log's window that `draw` makes.
pub fn layer_of(log: [Event], draw: fn(Crowd, Places) -> Html) -> Text {
  everyone = crowd_of(log)
  draw(everyone, places.arrange(everyone.people.size, everyone.watched)).into_text()
}

// Ann comes daily, Bo has stopped, Chai is between weekly visits and Dao came once.
pub fn neighbors() -> List<Event> {
  on_days("Ann", List.filled_by(31, number => number))
    + on_days("Bo", [0, 2, 4, 6, 8])
    + on_days("Chai", [0, 7, 14, 21, 28])
    + on_days("Dao", [3])
}

const iso_time = "%FT%T.000Z "

// The text of `count` lines that are `step` apart. `pattern` writes the time and what follows it.
pub fn beats(first: Str, count: Int, step: Int, rest: Str, pattern: Str = iso_time) -> Text {
  start = times.parse(first) else panic("not a time")
  List
    .filled_by(count, at => "{zone.format(pattern, Moment.from_ms(start + at * step))}{rest}\n")
    .join("")
}

// The same, for several names that each come on so many days from `first`.
pub fn daily(first: Str, stays: [(Str, Int)], pattern: Str = iso_time) -> Text {
  stays.map(((rest, days)) => beats(first, days, day, rest, pattern)).join("")
}
