// Words the line for someone who's overdue, which the list and the scroll share, and reads it back:
//
//     Mali · quiet for 9 days (7 days excused), usually back within 24 hours
//
// Last night's list has to stay recognizable. With a piped log or roster, --overdue only replaces a
// file whose every line `name_on` knows, so a nightly job would be refused until its list was
// removed by hand. If you reword the line, have `name_on` accept the old wording too.
import ./crowd { Crowd, Person }
import ./lettering
import ./times

const quiet_for = "· quiet for "
const own_habit = "usually back within "
const expected_habit = "expected every "

pub fn list(everyone: Crowd) -> Text {
  var text = ""
  for at in everyone.overdue() {
    text.add("{lettering.plain(line_for(everyone.people[at]))}\n")
  }

  text
}

pub fn line_for(person: Person) -> Text {
  habit = describe_habit(person) else panic("whoever is overdue has a habit")
  var silence = times.describe_span(person.rhythm.silence)
  if person.rhythm.excused > 0 {
    silence.add(" ({times.describe_span(person.rhythm.excused)} excused)")
  }

  "{person.shown_name()} {quiet_for}{silence}, {habit}"
}

// Returns none for someone who has no habit.
pub fn describe_habit(person: Person) -> Text? {
  lead = if person.terms.expected is none { own_habit } else { expected_habit }
  "{lead}{times.describe_span(try person.rhythm.habit)}"
}

// Returns the name on a line of a list, or none if no list has a line of that shape.
pub fn name_on(line: Str) -> Str? {
  // A name may have these words too. With a space at both ends, two matches could overlap.
  parts = line.split_text(quiet_for).list()
  [_, .., ending] = parts else return none
  (_, some(habit)) = ending.cut_text(", ") else return none
  span = try (habit.strip_prefix(own_habit) else habit.strip_prefix(expected_habit))
  if span.words().count() != 2 { return none }
  line.strip_suffix(" {quiet_for}{ending}")
}
