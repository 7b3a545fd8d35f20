// Gathers a log's events by name, and says how each name stands.
import ./encodings
import ./events { Event }
import ./leaves { time_away }
import ./names { name_key }
import ./rhythm { Dryness, Rhythm }
import ./roster { Roster }
import ./terms { Terms }
import ./times { Span, Time }

type Attendance { name: Text, seen: List<Time> = [], last_spoke: Event? = none }

// The events read so far, in any order of time. Only proofs keep `log`, which has them as read.
pub type Roll {
  pub readonly roster: Roster,
  by_name: Map<Text, Attendance> = Map(),
  pub readonly log: ProofOnly<List<Event>> = proof_only([]),
}
  claim every event in @log { @by_name.has(owner(event, @roster)) }
  claim every key, _ in @roster.expected { @by_name.has(key) }
  claim every key, one in @by_name { key == name_key(one.name) }
  claim every key, one in @by_name {
    is_spelling(one.name, events_of(@log, @roster, key), @roster)
  }
  claim every key, one in @by_name {
    one.seen == events_of(@log, @roster, key).map(event => event.time)
  }
  claim @by_name.values().sum(one => one.seen.size) == @log.size
  claim every key, one in @by_name { spoke_last(one.last_spoke, events_of(@log, @roster, key)) }

// The key of the commuter whose event this is.
spec fn owner(event: Event, known: Roster) -> Text { name_key(known.commuter(event.name)) }

spec fn events_of(log: [Event], known: Roster, key: Str) -> [Event] {
  log.filter(event => owner(event, known) == key)
}

// Whether `name` is spelled as on the first of these events, or as on its `same` line. With no
// events, it has to be a name that the roster expects.
spec fn is_spelling(name: Str, own: [Event], known: Roster) -> Bool {
  opaque
  first = own.first() else return known.expected.get(name_key(name))?.name == name
  known.commuter(first.name) == name
}

// Whether `seen` has the time of each of this name's events, and it's spelled rightly.
spec fn is_history(name: Str, seen: [Time], log: [Event], known: Roster) -> Bool {
  opaque
  own = events_of(log, known, name_key(name))
  is_spelling(name, own, known) and is_permutation(seen, own.map(event => event.time))
}

// Whether no other of these events has words and is later, or is as late and on a later line.
spec fn is_last_spoken(events: [Event], at: Int) -> Bool {
  0 <= at < events.size and not events[at].words.is_empty() and every line, other in events {
    other.words.is_empty()
      or other.time < events[at].time
      or (other.time == events[at].time and line <= at)
  }
}

spec fn spoke_last(found: Event?, events: [Event]) -> Bool {
  opaque
  event = found else return events.all(other => other.words.is_empty())
  any at in 0..events.size { is_last_spoken(events, at) and events[at] == event }
}

// Someone's last words are empty only if they never had any.
spec fn are_last_words(words: Str, events: [Event]) -> Bool {
  opaque
  if words.is_empty() { return events.all(other => other.words.is_empty()) }
  any at in 0..events.size { is_last_spoken(events, at) and events[at].words == words }
}

pub type Standing =
  | drenched
  | pale  // came once and not lately, was never seen, or has left and would be drying
  | drying(Dryness)

pub data Person { name: Text, seen: List<Time>, last_words: Text, terms: Terms, rhythm: Rhythm }

pub fn Person.shown_name(self) -> Text { encodings.spell(@name) }

// `watched` is the position of the person whom the elephant looks at.
pub type Crowd {
  pub readonly start: Time,
  pub readonly now: Time,
  pub readonly people: List<Person>,
  pub readonly watched: Size?,
}
  // Each person's events are in order, and their rhythm is measured from those, as of `now`.
  claim every person in @people { person.seen.is_sorted() }
  claim every person in @people {
    not person.seen.is_empty() or person.terms.expected is not none
  }
  claim every person in @people {
    every time in person.seen { @start <= time <= @now }
  }
  claim every person in @people { person.rhythm.silence == absence(person, @start, @now) }
  claim every person in @people {
    person.rhythm.excused == time_away(person.terms.leaves, person.seen.last() else @start, @now)
  }
  claim every person in @people {
    person.rhythm.has_left
      == (person.terms.left is some(left) and person.seen.all(time => time <= left))
  }
  claim every person in @people {
    if person.terms.expected is some(span) {
      person.rhythm.habit == span
    } else if person.rhythm.habit is some(habit) {
      rhythm.is_habit_or_break(habit, person.seen)
    }
  }

  // Unless they're expected, nobody dries before they've been away for as long as they always are.
  claim every person in @people {
    if rhythm.waits_between(person.seen)
        .all(wait => wait == 0 or absence(person, @start, @now) <= wait) {
      person.terms.expected is not none or person.rhythm.dryness() is none
    }
  }

  // Nor during a break that they took at this time on the last two days, or weeks.
  claim every person in @people {
    if rhythm.is_usually_away(person.seen, absence(person, @start, @now)) {
      person.terms.expected is not none or person.rhythm.dryness() is none
    }
  }

  // A regular who hasn't left is drying once they've been away, unexcused, for twice as long as
  // they ever were.
  claim every person in @people {
    if person.terms.expected is none
        and person.rhythm.habit is not none
        and not person.rhythm.has_left {
      if rhythm.waits_between(person.seen)
          .all(wait => person.rhythm.silence - person.rhythm.excused >= 2 * wait) {
        person.rhythm.dryness() is not none
      }
    }
  }

  // The elephant watches the most overdue, if anyone is drying.
  claim (@watched is none) == @people.all(person => person.rhythm.dryness() is none)
  claim if @watched is some(at) {
    at < @people.size and @people[at].rhythm.dryness() is not none
  }

  claim if @watched is some(at) {
    rhythm.is_most_overdue(@people.map(person => person.rhythm), at)
  }

  // Whoever has left never takes its eye.
  claim if @watched is some(at) { at < @people.size and not @people[at].rhythm.has_left }

  // Everyone has a habit except guests, and they never take the elephant's eye.
  claim every person in @people { (person.rhythm.habit is none) == is_guest(person, @people) }
  claim if @watched is some(at) { at < @people.size and not is_guest(@people[at], @people) }

spec fn absence(person: Person, start: Int, now: Int) -> Int {
  now - (person.seen.last() else start)
}

// The time from the first event of `from` to the last event of `to`.
spec fn time_spanned(from: Person, to: Person) -> Int {
  (to.seen.last() else 0) - (from.seen.first() else 0)
}

spec fn came_once(person: Person, people: [Person]) -> Bool {
  history = time_spanned(person, person)
  is_brief = history <= 30 * times.minute or (person.seen.size < 100 and history <= 12 * times.hour)
  is_brief and any from in people {
    any to in people {
      not from.seen.is_empty()
        and not to.seen.is_empty()
        and 100 * history <= time_spanned(from, to)
    }
  }
}

spec fn is_guest(person: Person, people: [Person]) -> Bool {
  person.terms.expected is none and came_once(person, people)
}

pub type Refusal = no_events | event_after_now(Time)

pub fn Roll.new(take known: Roster) -> Roll {
  claim result.log.is_empty() and identical(result.roster, known)

  var by_name = Map<Text, Attendance>()
  for key, one in known.expected { by_name[key] = Attendance { name: one.name } }
  Roll { roster: known, by_name }
}

pub fn Roll.add(edit self, event: Event) {
  claim @log == old @log + [event] and identical(@roster, old @roster)

  spec earlier = events_of(@log, @roster, owner(event, @roster))
  prove events_of(@log + [event], @roster, owner(event, @roster)) == earlier + [event]
  prove every key, _ in @by_name {
    key == owner(event, @roster)
      or events_of(@log + [event], @roster, key) == events_of(@log, @roster, key)
  }

  prove @by_name.has(owner(event, @roster)) or earlier.is_empty()

  @log = proof_only(@log + [event])
  name = @roster.commuter(event.name)
  edit attendance = @by_name.get_or_insert_by(name_key(name), () => Attendance { name })
  proof one_more_event(attendance.last_spoke, earlier, event)
  prove attendance.seen.is_empty() == earlier.is_empty()
  proof spelling_stays(attendance.name, earlier, event, @roster)

  // The log's spelling replaces that of an `expect` line.
  if attendance.seen.is_empty() { attendance.name = name }
  attendance.seen.push(event.time)
  is_superseded = attendance.last_spoke is some(other) and other.time > event.time
  if not event.words.is_empty() and not is_superseded { attendance.last_spoke = event }
}

proof fn spelling_stays(name: Str, events: [Event], event: Event, known: Roster) {
  require events.is_empty() or is_spelling(name, events, known)
  claim is_spelling(
    if events.is_empty() { known.commuter(event.name) } else { name },
    events + [event],
    known,
  )
}

proof fn one_more_event(found: Event?, events: [Event], event: Event) {
  require spoke_last(found, events)
  claim if event.words.is_empty() or (found is some(other) and other.time > event.time) {
    spoke_last(found, events + [event])
  } else {
    spoke_last(event, events + [event])
  }
}

proof fn words_of_last_spoken(found: Event?, events: [Event]) {
  require spoke_last(found, events)
  claim are_last_words(found?.words else "", events)
}

// A name's whole history is one visit if it's this short. It's less for a name with many events, or
// in a brief log, where a few hours could be a long and steady record.
fn sitting(event_count: Size, log_span: Span) -> Span {
  min(log_span / 100, if event_count < 100 { 12 * times.hour } else { 30 * times.minute })
}

proof fn one_visit(person: Person, people: [Person], start: Time, end: Time) {
  require start <= end
  require any from in people { from.seen.first() == start }
  require any to in people { to.seen.last() == end }
  require every one in people {
    start <= (one.seen.first() else start) and (one.seen.last() else end) <= end
  }

  claim came_once(person, people)
    == (time_spanned(person, person) <= sitting(person.seen.size, end - start))
}

// Everyone in order of name, each with their events in order of time.
fn Roll.in_order(self) -> List<Attendance> {
  claim every one in result { is_history(one.name, one.seen, @log, @roster) }
  claim every one in result { one.seen.is_sorted() }
  claim every one in result {
    not one.seen.is_empty() or @roster.expected.has(name_key(one.name))
  }

  claim every key, _ in @roster.expected { result.any(one => name_key(one.name) == key) }
  claim every one in result {
    every time in one.seen { @log.any(event => event.time == time) }
  }

  claim every event in @log { result.any(one => one.seen.has(event.time)) }
  claim every at in 1..result.size { name_key(result[at - 1].name) < name_key(result[at].name) }
  claim result.sum(one => one.seen.size) == @log.size
  claim every one in result {
    spoke_last(one.last_spoke, events_of(@log, @roster, name_key(one.name)))
  }

  entries = @by_name.entry_list().sorted_by(entry => entry.key[..])
  prove every entry in entries {
    @by_name.get(entry.key) is some(one) and identical(one, entry.value)
  }

  prove every at in 1..entries.size { entries[at - 1].key < entries[at].key }

  prove every event in @log { entries.any(entry => entry.key == owner(event, @roster)) }

  var everyone = entries.map(entry => entry.value)
  for edit attendance in everyone { attendance.seen.sort() }
  prove every at, one in everyone {
    one.name == entries[at].value.name and is_permutation(one.seen, entries[at].value.seen)
  }

  prove every one in everyone { is_history(one.name, one.seen, @log, @roster) }
  prove every one in everyone {
    every time in one.seen { @log.any(event => event.time == time) }
  } by {
    history_has_own_times(one.name, one.seen, @log, @roster)
  }

  prove every one in everyone {
    not one.seen.is_empty() or @roster.expected.has(name_key(one.name))
  } by {
    never_seen_is_expected(one.name, one.seen, @log, @roster)
  }

  prove every event in @log { entries.any(entry => entry.value.seen.has(event.time)) } by {
    prove events_of(@log, @roster, owner(event, @roster)).has(event)
    prove @by_name[owner(event, @roster)].seen.has(event.time)
  }

  prove every at, entry in entries {
    every time in entry.value.seen { everyone[at].seen.has(time) }
  }

  everyone
}

proof fn history_has_own_times(name: Str, seen: [Time], log: [Event], known: Roster) {
  require is_history(name, seen, log, known)
  claim every time in seen { log.any(event => event.time == time) }

  own = events_of(log, known, name_key(name))
  prove every time in seen { own.any(event => event.time == time) }
}

proof fn never_seen_is_expected(name: Str, seen: [Time], log: [Event], known: Roster) {
  require is_history(name, seen, log, known)
  claim not seen.is_empty() or known.expected.has(name_key(name))
}

// The times of the first event and the last.
fn extent(everyone: [Attendance]) -> (Time, Time)? {
  proved require every one in everyone { one.seen.is_sorted() }
  claim (result is none) == everyone.all(one => one.seen.is_empty())
  claim if result is some((start, end)) {
    everyone.any(one => one.seen.first() == start) and everyone.any(one => one.seen.last() == end)
  }

  claim if result is some((start, end)) {
    every one in everyone {
      every time in one.seen { start <= time <= end }
    }
  }

  start = try everyone.filter_map(one => one.seen.first()).min()
  end = try everyone.filter_map(one => one.seen.last()).max()
  prove every one in everyone {
    one.seen.is_empty() or (start <= one.seen[0] and one.seen[one.seen.size - 1] <= end)
  }

  (start, end)
}

// Judges everyone as of `chosen_now`, or else as of the last event.
pub fn Roll.judge(self, chosen_now: Time?) -> Crowd {
  claim fails
    == (@log.is_empty() or (chosen_now is some(time) and @log.any(event => event.time > time)))

  // The ribbons run from the log's first event to the chosen time, or else to its last.
  claim if succeeds { @log.any(event => event.time == result.start) }
  claim if succeeds and chosen_now is some(time) { result.now == time }
  claim if succeeds and chosen_now is none { @log.any(event => event.time == result.now) }

  // People stand in order of name, and no name is there twice.
  claim if succeeds {
    every at in 1..result.people.size {
      name_key(result.people[at - 1].name) < name_key(result.people[at].name)
    }
  }

  // Each has all of their own events and no others. Those add up to the log, so no name is lost.
  claim if succeeds {
    every person in result.people { is_history(person.name, person.seen, @log, @roster) }
  }

  claim if succeeds { result.people.sum(person => person.seen.size) == @log.size }

  // Their last words are their own, and the latest that they had.
  claim if succeeds {
    every person in result.people {
      are_last_words(person.last_words, events_of(@log, @roster, name_key(person.name)))
    }
  }

  // Everyone who's expected is there, even with no events.
  claim if succeeds {
    every key, _ in @roster.expected { result.people.any(person => name_key(person.name) == key) }
  }

  // Each is judged on the roster's terms for their own name.
  claim if succeeds {
    every person in result.people { person.terms == @roster.terms(person.name) }
  }

  everyone = @in_order()
  (start, end) = extent(everyone) else fail Refusal.no_events
  prove @log.any(event => event.time == start) and @log.any(event => event.time == end)
  prove every event in @log { event.time <= end }

  now = chosen_now else end
  if now < end { fail Refusal.event_after_now(end) }

  people = everyone.map(one => Person {
    name: one.name,
    seen: one.seen,
    last_words: one.last_spoke?.words else "",
    terms: @roster.terms(one.name),
    rhythm: @roster.terms(one.name)
      .measure(one.seen, sitting(one.seen.size, end - start), start, now),
  })

  prove every at, one in everyone { people[at].seen == one.seen }
  prove every one in people { one.rhythm.silence == absence(one, start, now) }
  prove every one in everyone {
    are_last_words(one.last_spoke?.words else "", events_of(@log, @roster, name_key(one.name)))
  } by {
    words_of_last_spoken(one.last_spoke, events_of(@log, @roster, name_key(one.name)))
  }

  prove any from in people { from.seen.first() == start }
  prove any to in people { to.seen.last() == end }
  prove every one in people {
    start <= (one.seen.first() else start) and (one.seen.last() else end) <= end
  }

  prove every one in people {
    (one.rhythm.habit is none)
      == (one.terms.expected is none
        and time_spanned(one, one) <= sitting(one.seen.size, end - start))
  }

  prove every one in people { (one.rhythm.habit is none) == is_guest(one, people) } by {
    one_visit(one, people, start, end)
  }

  Crowd { start, now, people, watched: rhythm.most_overdue(people.map(person => person.rhythm)) }
}

pub fn Crowd.standing(self, person: Person) -> Standing {
  claim (result is :drying(_)) == (person.rhythm.dryness() is not none)
  claim if result is :drying(dryness) { dryness == person.rhythm.dryness() }

  // The pale are those who were never seen, guests who came before the last tenth of the ribbons'
  // time, and those who would be drying if they hadn't left.
  claim if result is not :drying(_) {
    (result is :pale)
      == (person.seen.is_empty()
        or (person.rhythm.habit is none and 10 * person.rhythm.silence > @now - @start)
        or Rhythm { ..person.rhythm, has_left: false }.dryness() is not none)
  }

  if person.rhythm.dryness() is some(dryness) { return :drying(dryness) }
  if person.seen.is_empty() or person.rhythm.is_late() { return :pale }
  came_lately = 10 * person.rhythm.silence <= @now - @start
  if person.rhythm.habit is none and not came_lately { :pale } else { :drenched }
}

// The positions of everyone who's drying, with the most overdue first.
pub fn Crowd.overdue(self) -> List<Size> {
  // Everyone who's drying is there once, and nobody else is.
  claim every at in result { at < @people.size }
  claim every at, person in @people { result.has(at) == (@standing(person) is :drying(_)) }
  claim result.all_distinct(at => at)

  // The first is whoever the elephant watches, and nobody comes before someone more overdue.
  claim result.first() == @watched
  claim every line in 0..result.size {
    every above in 0..line {
      rhythm.ranks_above(@people.map(person => person.rhythm), result[above], result[line])
    }
  }

  rhythm.rank_overdue(@people.map(person => person.rhythm))
}

pub fn Crowd.event_count(self) -> Int { @people.sum(person => person.seen.size) }
