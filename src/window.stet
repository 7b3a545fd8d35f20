// Puts the whole window together.
import markup
import ./commuters
import ./crowd { Crowd }
import ./elephant
import ./frame
import ./glass
import ./inscription
import ./places
import ./scenery
import ./spray

// How every window begins.
pub const opening = "<svg xmlns="

pub fn draw(everyone: Crowd) -> Text {
  svg: Html = """
    <svg xmlns="http://www.w3.org/2000/svg" viewBox="0 0 {frame.width} {frame.height}" role="img"
    stroke-linejoin="round" stroke-linecap="round" text-anchor="middle" font-weight="bold"
    font-family="Georgia, 'Liberation Serif', serif">
    <title>The Ones Still Dry</title>
    <desc>{description(everyone)}</desc>
    {glass.definitions()}
    {frame.around(layers(everyone))}
    </svg>
    """
  svg.xml() + "\n"
}

// From back to front.
fn layers(everyone: Crowd) -> List<Html> {
  layout = places.arrange(everyone.people.size, everyone.watched)
  watching = everyone.watched.map(lane => layout.above(lane, places.figure_height))
  var parts: List<Html> = [
    scenery.backdrop(layout),
    elephant.draw(watching),
    spray.draw(everyone, layout),
    scenery.bus_sign(),
  ]
  if watching is some(head) { parts.push(elephant.line_of_sight(head)) }
  if everyone.watched is some(lane) { parts.push(scenery.sunlight(layout, lane)) }

  parts.push(commuters.draw(everyone, layout))
  parts.push(inscription.draw(everyone, layout))
  parts
}

fn description(everyone: Crowd) -> Text {
  events = everyone.event_count().with_noun("event", "events")
  names = everyone.people.size.with_noun("name", "names")
  gaze = if everyone.watched is some(at) { everyone.people[at].shown_name() } else { "you" }
  "A stained glass Songkran window of {events} from {names}. The elephant looks at {gaze}."
}
