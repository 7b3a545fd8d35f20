// Gathers a log's events by name, and says how each name stands.
import unicode
import ./events { Event }
import ./rhythm { Dryness, Rhythm }
import ./times { Span, Time }

type Attendance { name: Text, seen: List<Time> = [], last_spoke: Event? = none }

// The events read so far, in any order.
pub type Roll { by_name: Map<Text, Attendance> = Map() }

pub type Standing =
  | drenched
  | passerby  // came once, and not lately
  | drying(Dryness)

pub data Person { name: Text, seen: List<Time>, last_words: Text, rhythm: Rhythm }

// `watched` is the position of the person whom the elephant looks at.
pub type Crowd {
  pub readonly start: Time,
  pub readonly now: Time,
  pub readonly people: List<Person>,
  pub readonly watched: Size?,
}
  // Each person's events are in order, and their rhythm is measured from those, as of `now`.
  claim every person in @people { not person.seen.is_empty() and person.seen.is_sorted() }
  claim every person in @people {
    every time in person.seen { @start <= time <= @now }
  }
  claim every person in @people { person.rhythm.silence == absence(person, @now) }
  claim every person in @people {
    if person.rhythm.habit is some(habit) {
      rhythm.is_habit(habit, rhythm.waits_between(person.seen))
    }
  }

  // Nobody dries before they've been away for as long as they always are.
  claim every person in @people {
    if rhythm.waits_between(person.seen).all(wait => wait == 0 or absence(person, @now) <= wait) {
      person.rhythm.dryness() is none
    }
  }

  // A regular who has been away for twice as long as they ever were is drying.
  claim every person in @people {
    if rhythm.waits_between(person.seen).all(wait => absence(person, @now) >= 2 * wait) {
      came_once(person, @people) or person.rhythm.dryness() is not none
    }
  }

  // The elephant watches the most overdue, if anyone is drying.
  claim (@watched is none) == @people.all(person => person.rhythm.dryness() is none)
  claim if @watched is some(at) {
    at < @people.size and @people[at].rhythm.dryness() is not none
  }

  claim if @watched is some(at) {
    rhythm.is_most_overdue(@people.map(person => person.rhythm), at)
  }

  // Everyone has a habit except those who came only once, and they never take the elephant's eye.
  claim every person in @people { (person.rhythm.habit is none) == came_once(person, @people) }
  claim if @watched is some(at) { at < @people.size and not came_once(@people[at], @people) }

spec fn absence(person: Person, now: Int) -> Int { now - (person.seen.last() else 0) }

// The time from the first event of `from` to the last event of `to`.
spec fn time_spanned(from: Person, to: Person) -> Int {
  (to.seen.last() else 0) - (from.seen.first() else 0)
}

spec fn came_once(person: Person, people: [Person]) -> Bool {
  history = time_spanned(person, person)
  is_brief = history <= 30 * times.minute or (person.seen.size < 100 and history <= 12 * times.hour)
  is_brief and any from in people {
    any to in people { 100 * history <= time_spanned(from, to) }
  }
}

pub type Refusal = no_events | event_after_now(Time)

pub fn Roll.new() -> Roll { Roll {} }

pub fn Roll.add(edit self, event: Event) {
  edit attendance =
    @by_name.get_or_insert_by(unicode.name_key(event.name), () => Attendance { name: event.name })
  attendance.seen.push(event.time)
  is_superseded = attendance.last_spoke is some(other) and other.time > event.time
  if not event.words.is_empty() and not is_superseded { attendance.last_spoke = event }
}

// A name's whole history is one visit if it's this short. It's less for a name with many events, or
// in a brief log, where a few hours could be a long and steady record.
fn sitting(event_count: Size, log_span: Span) -> Span {
  min(log_span / 100, if event_count < 100 { 12 * times.hour } else { 30 * times.minute })
}

// Judges everyone as of `chosen_now`, or else as of the last event.
pub fn Roll.judge(self, chosen_now: Time?) -> Crowd {
  var everyone = @by_name.entry_list().sorted_by(entry => entry.key[..]).map(entry => entry.value)
  for edit attendance in everyone { attendance.seen.sort() }
  start = everyone.filter_map(one => one.seen.first()).min() else fail Refusal.no_events
  end = everyone.filter_map(one => one.seen.last()).max() else fail Refusal.no_events
  now = chosen_now else end
  if now < end { fail Refusal.event_after_now(end) }

  people = everyone.map(one => Person {
    name: one.name,
    seen: one.seen,
    last_words: one.last_spoke?.words else "",
    rhythm: rhythm.measure(one.seen, sitting(one.seen.size, end - start), now),
  })

  prove any from in people { from.seen.first() == start }
  prove any to in people { to.seen.last() == end }
  prove every one in people {
    start <= (one.seen.first() else 0) and (one.seen.last() else 0) <= end
  }

  Crowd { start, now, people, watched: rhythm.most_overdue(people.map(person => person.rhythm)) }
}

pub fn Crowd.standing(self, person: Person) -> Standing {
  claim (result is :drying(_)) == (person.rhythm.dryness() is not none)
  claim if result is :drying(dryness) { dryness == person.rhythm.dryness() }

  // Only someone who came once, and before the last tenth of the ribbons' time, is a passerby.
  claim (result is :passerby)
    == (person.rhythm.habit is none and 10 * person.rhythm.silence > @now - @start)

  if person.rhythm.dryness() is some(dryness) { return :drying(dryness) }
  came_lately = 10 * person.rhythm.silence <= @now - @start
  if person.rhythm.habit is none and not came_lately { :passerby } else { :drenched }
}

pub fn Crowd.event_count(self) -> Int { @people.sum(person => person.seen.size) }
