// Holds what the log can't know.
import ./habits { Habit }
import ./leaves { Leave }
import ./names { name_key }
import ./terms { Terms }
import ./times { Time }

// What one line of a roster says.
pub type Entry = same(List<Text>) | expected(Text, Habit) | away(Text, Leave) | left(Text, Time)

pub data Line { number: Int, entry: Entry }

pub table Problem | message: LogLine {
  no_form         | "it should begin with same, expect, away or left"
  bad_name        | "a name is one word, or is in double quotes or <>"
  bad_same        | "the form is: same NAME NAME…"
  bad_expect      | "the form is: expect NAME SPAN"
  bad_away        | "the form is: away NAME FROM TO"
  bad_left        | "the form is: left NAME TIME"
  bad_time        | "a time is one word, such as 2026-04-13 or 2026-04-13T09:00"
  backward_leave  | "FROM has to be before TO"
  bad_span        | "a span is a whole number and s, m, h or d, from 1s to 3650d"
  run_together    | "it has several lines, with only carriage returns between them"
  second_same     | "a name is already on another same line"
  second_expect   | "this commuter already has an expect line"
  second_left     | "this commuter already has a left line"
}

pub data Mistake { line_number: Int, problem: Problem }

pub data Expectation { name: Text, span: Habit }

// `first_names` has the first name on a `same` line, for the key of each name on that line. The
// rest is kept by the key of that first name, if there is one.
pub type Roster {
  first_names: Map<Text, Text> = Map(),
  pub readonly expected: Map<Text, Expectation> = Map(),
  leaves: Map<Text, List<Leave>> = Map(),
  left: Map<Text, Time> = Map(),
}
  claim every key, one in @expected { key == name_key(one.name) }

pub fn Roster.empty() -> Roster { Roster {} }

// The `same` lines go first, since any other line may use their names.
pub fn Roster.new(lines: [Line]) -> Roster {
  var roster = Roster.empty()
  for line in lines.sorted_by(line => line.entry is not :same(_)) {
    roster.add(line.entry) catch problem { fail Mistake { line_number: line.number, problem } }
  }

  roster
}

fn Roster.add(edit self, entry: Entry) {
  match entry {
    :same(names) => {
      if names.any(name => @first_names.has(name_key(name))) { fail Problem.second_same }
      for name in names { @first_names[name_key(name)] = names[0] }
    }
    :expected(name, span) => {
      expectation = Expectation { name: @commuter(name), span }
      key = name_key(expectation.name)
      if @expected.has(key) { fail Problem.second_expect }
      @expected[key] = expectation
    }
    :away(name, leave) => @leaves.get_or_insert(name_key(@commuter(name)), []).push(leave)
    :left(name, time) => {
      key = name_key(@commuter(name))
      if @left.has(key) { fail Problem.second_left }
      @left[key] = time
    }
  }
}

// The name of the commuter who goes by `name`.
pub fn Roster.commuter(self, name: Str) -> Str {
  // This spares most logs from finding each event's key twice.
  if @first_names.is_empty() { return name }
  @first_names.get(name_key(name)) else name
}

// `name` is a commuter's own, and not another on their `same` line.
pub fn Roster.terms(self, name: Str) -> Terms {
  key = name_key(name)
  Terms {
    expected: @expected.get(key)?.span,
    leaves: @leaves.get(key) else [],
    left: @left.get(key),
  }
}
