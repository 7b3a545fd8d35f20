// Tries generated rosters on generated logs, from the roster's text to how everyone stands.
import ./crowd { Crowd, Standing }
import ./events { Event }
import ./overdue
import ./samples { Name, crowd_of }
import ./times { day }
import ./viewer
import ./window

// With so few days, events and the roster's times often meet.
type Day = Int where 0 <= it <= 12

data Sighting { name: Name, on: Day }

type Note = expected(Name, Day) | away(Name, Day, Day) | left(Name, Day)

// If it `is_merged`, Ann and Chai are one commuter, called Zoe.
data Story { first: Sighting, rest: List<Sighting>, notes: List<Note>, is_merged: Bool, wait: Day }

fn date(number: Int) -> Text { "1970-01-{(number + 1).zero_pad(2)}" }

fn Note.name(self) -> Name {
  match self {
    :expected(name, _) | :away(name, _, _) | :left(name, _) => name
  }
}

fn Note.line(self) -> Text {
  match self {
    :expected(name, days) => "expect {name.text} {days + 1}d"
    :away(name, from, more) => "away {name.text.upper_ascii()} {date(from)} {date(from + more)}"
    :left(name, on) => "left <{name.text}> {date(on)}"
  }
}

fn Story.commuter(self, name: Name) -> Text {
  if @is_merged and name is :ann | :chai { "Zoe" } else { name.text }
}

fn Story.sightings(self) -> List<Sighting> { @rest + [@first] }

fn Story.log(self) -> List<Event> {
  @sightings().map(one => Event { time: one.on * day, name: one.name.text, words: "" })
}

fn Story.today(self) -> Int { (@sightings().map(one => one.on).max() else 0) + @wait }

// Leaves out each second `expect` or `left` for a commuter, which a roster refuses.
fn Story.allowed_notes(self) -> List<Note> {
  var taken = Set<(Bool, Text)>(), allowed = List<Note>()
  for note in @notes {
    slot = (note is :left(_, _), @commuter(note.name()))
    if note is not :away(_, _, _) {
      if taken.has(slot) { continue }
      taken.add(slot)
    }

    allowed.push(note)
  }

  allowed
}

fn Story.lines(self) -> List<Text> {
  @allowed_notes().map(note => note.line()) + if @is_merged { ["same Zoe Ann Chai"] } else { [] }
}

fn Story.judge(self, today: Int) -> Crowd { crowd_of(@log(), today * day, @lines()) }

fn standing_of(found: Crowd, name: Str) -> Standing? {
  found.standing(try found.people.first_where(person => person.name == name))
}

// How someone looks by README.md's rules, counting a day at a time. Only their own habit is taken
// from the program, as it is with no roster.
fn Story.look(self, commuter: Str) -> Text {
  notes = @allowed_notes().filter(note => @commuter(note.name()) == commuter)
  days = @sightings().filter(one => @commuter(one.name) == commuter).map(one => one.on)
  edited =
    @sightings().map(one => Event { time: one.on * day, name: @commuter(one.name), words: "" })
  plain = crowd_of(edited, @today() * day)

  var habit = plain.people.first_where(person => person.name == commuter)?.rhythm.habit
  for note in notes {
    if note is :expected(_, span) { habit = (span + 1) * day }
  }

  wait = habit else return match standing_of(plain, commuter) {
    none => "not drawn"
    some(standing) => look_of(standing)
  }

  var counted = 0
  for on in (days.max() else plain.start / day)..@today() {
    if not notes.any(note => note is :away(_, from, more) and from <= on <= from + more) {
      counted += day
    }
  }

  if 2 * counted <= 3 * wait {
    return if days.is_empty() { "pale" } else { "drenched" }
  }

  has_left = notes.any(note => note is :left(_, on) and days.all(seen => seen <= on + 1))
  if has_left { "pale" } else { "drying" }
}

fn look_of(standing: Standing) -> Text {
  match standing {
    :drenched => "drenched"
    :pale => "pale"
    :drying(_) => "drying"
  }
}

fn dryness_of(standing: Standing) -> Int {
  match standing {
    :drenched => -1
    :pale => 0
    :drying(dryness) => dryness
  }
}

test "everyone looks as a slow model says" (story: Story) {
  found = story.judge(story.today())
  for name in Name.all {
    commuter = story.commuter(name)
    expect (standing_of(found, commuter).map(standing => look_of(standing)) else "not drawn")
      == story.look(commuter)
  }
}

test "a roster's lines come in any order" (story: Story) {
  found = story.judge(story.today())
  other = crowd_of(story.log(), found.now, each(story.lines().reversed(), story.lines().sorted()))
  expect other.people.map(one => (one.name, one.rhythm))
    == found.people.map(one => (one.name, one.rhythm))
}

test "a roster loses no event, and changes nobody whom it doesn't name" (story: Story) {
  found = story.judge(story.today())
  plain = crowd_of(story.log(), found.now)
  expect found.people.flat_map(one => one.seen).sorted()
    == story.log().map(event => event.time).sorted()
  for name in Name.all {
    if story.lines().any(line => line.lower_ascii().contains(name.name)) { continue }
    expect standing_of(found, name.text) == standing_of(plain, name.text)
  }
}

test "a later now never makes anyone wetter" (story: Story, more: Day) {
  (earlier, later) = (story.judge(story.today()), story.judge(story.today() + more))
  expect earlier.people.size == later.people.size
  for at, person in earlier.people {
    expect dryness_of(earlier.standing(person)) <= dryness_of(later.standing(later.people[at]))
  }
}

test "no old excuse hides someone who comes back and stops again" (story: Story, name: Name) {
  log = story.log() + samples.on_days(name.text, [30, 31])
  found = crowd_of(log, 300 * day, story.lines())
  expect standing_of(found, story.commuter(name)) == :drying(100)
}

test "the overdue list has just the faceless, and starts as the scroll ends" (story: Story) {
  set_time_limit(120s)
  found = story.judge(story.today())
  (svg, lines) = (window.draw(found), overdue.list(found).lines().map(line => Text(line)))
  faceless = viewer.groups(svg, "class='commuter'").filter(one => not one.contains("class='face'"))
  expect lines.map(line => Text(line.cut(' ').0)).sorted()
    == faceless.map(one => Text(viewer.title(one).cut(':').0))
  first = lines.first() else "Nobody is overdue. This last trunkful is for you."
  expect viewer.only_group(svg, "class='scroll'").contains(">{first}</text>")
}
