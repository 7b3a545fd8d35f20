// The plain list of who is overdue.
import ./crowd { Crowd }
import ./inscription
import ./lettering

pub fn list(everyone: Crowd) -> Text {
  var text = ""
  for at in everyone.overdue() {
    text.add("{lettering.plain(inscription.footnote_for(everyone.people[at]))}\n")
  }

  text
}
