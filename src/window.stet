// Puts the whole window together.
import markup
import ./commuters
import ./crowd { Crowd }
import ./elephant
import ./frame
import ./glass
import ./places
import ./shapes { point }
import ./spray

pub fn draw(everyone: Crowd) -> Text {
  sky = glass.quarries(
    point(frame.left, 90),
    point(frame.right, frame.bottom),
    90,
    _ => glass.sapphire,
  )
  layout = places.arrange(everyone.people.size, everyone.watched)
  watching = everyone.watched.map(lane => layout.above(lane, places.figure_height))
  sight: Html = if watching is some(head) { elephant.line_of_sight(head) } else { "" }
  picture = frame.around([
    glass.leaded(3, [sky]),
    elephant.draw(watching),
    spray.draw(everyone, layout),
    sight,
    commuters.draw(everyone, layout),
  ])
  svg: Html = """
    <svg xmlns="http://www.w3.org/2000/svg" viewBox="0 0 {frame.width} {frame.height}" role="img"
    stroke-linejoin="round" stroke-linecap="round">
    <title>The Ones Still Dry</title>
    <desc>{description(everyone)}</desc>
    {glass.definitions()}
    {picture}
    </svg>
    """
  svg.xml() + "\n"
}

fn description(everyone: Crowd) -> Text {
  events = everyone.event_count().with_noun("event", "events")
  names = everyone.people.size.with_noun("name", "names")
  gaze = if everyone.watched is some(at) { everyone.people[at].name } else { "you" }
  "A stained glass Songkran window of {events} from {names}. The elephant looks at {gaze}."
}
