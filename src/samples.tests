// Small logs for the tests of several modules.
import ./crowd { Crowd, Roll }
import ./entries
import ./events { Event }
import ./times { Time, day }

pub table Name | text: Str {
  ann          | "Ann"
  bo           | "Bo"
  chai         | "Chai"
  dao          | "Dao"
}

// A generated event. With so few names and days, ties are common.
pub data Visit { name: Name, day_number: u8, words: Text }

pub fn Visit.event(self) -> Event {
  Event { time: Int(@day_number) * day, name: @name.text, words: @words }
}

// One event on each of these days.
pub fn on_days(name: Str, days: [Int]) -> List<Event> {
  days.map(number => Event { time: number * day, name, words: "{name} on day {number}" })
}

pub fn crowd_of(log: [Event], now: Time? = none, roster: [Text] = []) -> Crowd {
  var roll = Roll.new(entries.read(roster))
  for event in log { roll.add(event) }
  roll.judge(now)
}

// Ann comes daily, Bo has stopped, Chai is between weekly visits and Dao came once.
pub fn neighbors() -> List<Event> {
  on_days("Ann", List.filled_by(31, number => number))
    + on_days("Bo", [0, 2, 4, 6, 8])
    + on_days("Chai", [0, 7, 14, 21, 28])
    + on_days("Dao", [3])
}
