// Holds what the log can't know.
import ./names { name_key }

// What one line of a roster says.
pub type Entry = same(List<Text>)

pub data Line { number: Int, entry: Entry }

pub table Problem | message: LogLine {
  no_form         | "it should begin with same"
  bad_name        | "a name is one word, or is in double quotes or <>"
  bad_same        | "expected same NAME NAME…"
  run_together    | "it has several lines, with only carriage returns between them"
  second_same     | "a name is already on another same line"
}

pub data Mistake { line_number: Int, problem: Problem }

// `first_names` has the first name on a `same` line, for the key of each name on that line.
pub type Roster { first_names: Map<Text, Text> = Map() }

pub fn Roster.empty() -> Roster { Roster {} }

// The lines may say things in any order.
pub fn Roster.new(lines: [Line]) -> Roster {
  var roster = Roster.empty()
  for line in lines {
    :same(names) = line.entry
    if names.any(name => roster.first_names.has(name_key(name))) {
      fail Mistake { line_number: line.number, problem: :second_same }
    }

    for name in names { roster.first_names[name_key(name)] = names[0] }
  }

  roster
}

// The name of the commuter who goes by `name`.
pub fn Roster.commuter(self, name: Str) -> Str {
  // This spares most logs from finding each event's key twice.
  if @first_names.is_empty() { return name }
  @first_names.get(name_key(name)) else name
}
