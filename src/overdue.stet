// The plain list of who is overdue.
import ./crowd { Crowd }
import ./inscription
import ./lettering

pub fn list(everyone: Crowd) -> Text {
  var text = ""
  for at in everyone.overdue() {
    text.add("{lettering.plain(inscription.footnote_for(everyone.people[at]))}\n")
  }

  text
}

// Returns the name on a line of a list, or none if no list has a line of that shape.
pub fn name_on(line: Str) -> Str? {
  // A name may have these words too. With a space at both ends, two matches could overlap.
  parts = line.split_text("· quiet for ").list()
  [_, .., ending] = parts else return none
  (_, some(allowed)) = ending.cut_text(", ") else return none
  wait =
    try (allowed.strip_prefix("usually back within ") else allowed.strip_prefix("expected every "))
  if wait.words().count() != 2 { return none }
  line.strip_suffix(" · quiet for {ending}")
}
