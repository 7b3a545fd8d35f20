// Judges everyone on a roll, and says how each stands and whom the elephant watches. The spec
// functions and the lemma that its claims use come last.
import ./encodings
import ./habits
import ./leaves { time_away }
import ./names { name_key }
import ./ranking
import ./rhythm { Dryness, Rhythm }
import ./roll { Roll, are_last_words, events_of, extent, is_history, words_of_last_spoken }
import ./terms { Terms }
import ./times { Span, Time }

pub type Standing =
  | drenched
  | pale  // came once and not lately, was never seen, or has left and would be drying
  | drying(Dryness)

pub data Person { name: Text, seen: List<Time>, last_words: Text, terms: Terms, rhythm: Rhythm }

pub fn Person.shown_name(self) -> Text { encodings.spell(@name) }

// `watched` is the position of the person whom the elephant looks at.
pub type Crowd {
  pub readonly start: Time,
  pub readonly now: Time,
  pub readonly people: List<Person>,
  pub readonly watched: Size?,
}
  // Each person's events are in order, and their rhythm is measured from those, as of `now`.
  claim every person in @people { person.seen.is_sorted() }
  claim every person in @people {
    not person.seen.is_empty() or person.terms.expected is not none
  }
  claim every person in @people {
    every time in person.seen { @start <= time <= @now }
  }
  claim every person in @people { person.rhythm.silence == silence_of(person, @start, @now) }
  claim every person in @people {
    person.rhythm.excused == time_away(person.terms.leaves, person.seen.last() else @start, @now)
  }
  claim every person in @people {
    person.rhythm.has_left
      == (person.terms.left is some(left) and person.seen.all(time => time <= left))
  }
  claim every person in @people {
    if person.terms.expected is some(span) {
      person.rhythm.habit == span
    } else if person.rhythm.habit is some(habit) {
      habits.is_habit_or_break(habit, person.seen)
    }
  }

  // Unless they're expected, nobody dries before they've been away for as long as they always are.
  claim every person in @people {
    if habits.waits_between(person.seen)
        .all(wait => wait == 0 or silence_of(person, @start, @now) <= wait) {
      person.terms.expected is not none or person.rhythm.dryness() is none
    }
  }

  // Nor during a break that they took at this time on the last two days, or weeks.
  claim every person in @people {
    if habits.is_usually_away(person.seen, silence_of(person, @start, @now)) {
      person.terms.expected is not none or person.rhythm.dryness() is none
    }
  }

  // A regular who hasn't left is drying once they've been away, unexcused, for twice as long as
  // they ever were.
  claim every person in @people {
    if person.terms.expected is none
        and person.rhythm.habit is not none
        and not person.rhythm.has_left {
      if habits.waits_between(person.seen)
          .all(wait => person.rhythm.silence - person.rhythm.excused >= 2 * wait) {
        person.rhythm.dryness() is not none
      }
    }
  }

  // The elephant watches the most overdue, if anyone is drying.
  claim (@watched is none) == @people.all(person => person.rhythm.dryness() is none)
  claim if @watched is some(at) {
    at < @people.size and @people[at].rhythm.dryness() is not none
  }

  claim if @watched is some(at) {
    ranking.is_most_overdue(@people.map(person => person.rhythm), at)
  }

  // Whoever has left never takes its eye.
  claim if @watched is some(at) { at < @people.size and not @people[at].rhythm.has_left }

  // Everyone has a habit except guests, and they never take the elephant's eye.
  claim every person in @people { (person.rhythm.habit is none) == is_guest(person, @people) }
  claim if @watched is some(at) { at < @people.size and not is_guest(@people[at], @people) }

pub type Refusal = no_events | event_after_now(Time)

// Judges everyone as of `chosen_now`, or else as of the last event.
pub fn judge(roll: Roll, chosen_now: Time?) -> Crowd {
  claim fails
    == (roll.log.is_empty()
      or (chosen_now is some(time) and roll.log.any(event => event.time > time)))

  // The ribbons run from the log's first event to the chosen time, or else to its last.
  claim if succeeds { roll.log.any(event => event.time == result.start) }
  claim if succeeds and chosen_now is some(time) { result.now == time }
  claim if succeeds and chosen_now is none { roll.log.any(event => event.time == result.now) }

  // People stand in order of name, and no name is there twice.
  claim if succeeds {
    every at in 1..result.people.size {
      name_key(result.people[at - 1].name) < name_key(result.people[at].name)
    }
  }

  // Each has all of their own events and no others. Those add up to the log, so no name is lost.
  claim if succeeds {
    every person in result.people { is_history(person.name, person.seen, roll.log, roll.roster) }
  }

  claim if succeeds {
    result.people.sum(person => person.seen.size) == roll.log.size
  }

  // Their last words are their own, and the latest that they had.
  claim if succeeds {
    every person in result.people {
      are_last_words(person.last_words, events_of(roll.log, roll.roster, name_key(person.name)))
    }
  }

  // Everyone who's expected is there, even with no events.
  claim if succeeds {
    every key, _ in roll.roster.expected {
      result.people.any(person => name_key(person.name) == key)
    }
  }

  // Each is judged on the roster's terms for their own name.
  claim if succeeds {
    every person in result.people { person.terms == roll.roster.terms(person.name) }
  }

  everyone = roll.in_order()
  (start, end) = extent(everyone) else fail Refusal.no_events
  prove roll.log.any(event => event.time == start) and roll.log.any(event => event.time == end)
  prove every event in roll.log { event.time <= end }

  now = chosen_now else end
  if now < end { fail Refusal.event_after_now(end) }

  people = everyone.map(one => Person {
    name: one.name,
    seen: one.seen,
    last_words: one.last_spoke?.words else "",
    terms: roll.roster.terms(one.name),
    rhythm: roll.roster.terms(one.name)
      .measure(one.seen, sitting(one.seen.size, end - start), start, now),
  })

  prove every at, one in everyone { people[at].seen == one.seen }
  prove every one in people { one.rhythm.silence == silence_of(one, start, now) }
  prove every one in everyone {
    are_last_words(
      one.last_spoke?.words else "",
      events_of(roll.log, roll.roster, name_key(one.name)),
    )
  } by {
    words_of_last_spoken(one.last_spoke, events_of(roll.log, roll.roster, name_key(one.name)))
  }

  prove any from in people { from.seen.first() == start }
  prove any to in people { to.seen.last() == end }
  prove every one in people {
    start <= (one.seen.first() else start) and (one.seen.last() else end) <= end
  }

  prove every one in people {
    (one.rhythm.habit is none)
      == (one.terms.expected is none
        and time_spanned(one, one) <= sitting(one.seen.size, end - start))
  }

  prove every one in people { (one.rhythm.habit is none) == is_guest(one, people) } by {
    one_visit(one, people, start, end)
  }

  Crowd { start, now, people, watched: ranking.most_overdue(people.map(person => person.rhythm)) }
}

// A name's whole history is one visit if it's this short. It's less for a name with many events, or
// in a brief log, where a few hours could be a long and steady record.
fn sitting(event_count: Size, log_span: Span) -> Span {
  min(log_span / 100, if event_count < 100 { 12 * times.hour } else { 30 * times.minute })
}

pub fn Crowd.standing(self, person: Person) -> Standing {
  claim (result is :drying(_)) == (person.rhythm.dryness() is not none)
  claim if result is :drying(dryness) { dryness == person.rhythm.dryness() }

  // The pale are those who were never seen, guests who came before the last tenth of the ribbons'
  // time, and those who would be drying if they hadn't left.
  claim if result is not :drying(_) {
    (result is :pale)
      == (person.seen.is_empty()
        or (person.rhythm.habit is none and 10 * person.rhythm.silence > @now - @start)
        or Rhythm { ..person.rhythm, has_left: false }.dryness() is not none)
  }

  if person.rhythm.dryness() is some(dryness) { return :drying(dryness) }
  if person.seen.is_empty() or person.rhythm.is_quiet_too_long() { return :pale }
  came_lately = 10 * person.rhythm.silence <= @now - @start
  if person.rhythm.habit is none and not came_lately { :pale } else { :drenched }
}

// The positions of everyone who's drying, with the most overdue first.
pub fn Crowd.overdue(self) -> List<Size> {
  // Everyone who's drying is there once, and nobody else is.
  claim every at in result { at < @people.size }
  claim every at, person in @people { result.has(at) == (@standing(person) is :drying(_)) }
  claim result.all_distinct(at => at)

  // The first is whoever the elephant watches, and nobody comes before someone more overdue.
  claim result.first() == @watched
  claim every line in 0..result.size {
    every above in 0..line {
      ranking.ranks_above(@people.map(person => person.rhythm), result[above], result[line])
    }
  }

  ranking.rank_overdue(@people.map(person => person.rhythm))
}

pub fn Crowd.event_count(self) -> Int { @people.sum(person => person.seen.size) }

spec fn silence_of(person: Person, start: Int, now: Int) -> Int {
  now - (person.seen.last() else start)
}

// The time from the first event of `from` to the last event of `to`.
spec fn time_spanned(from: Person, to: Person) -> Int {
  (to.seen.last() else 0) - (from.seen.first() else 0)
}

spec fn came_once(person: Person, people: [Person]) -> Bool {
  history = time_spanned(person, person)
  is_brief = history <= 30 * times.minute or (person.seen.size < 100 and history <= 12 * times.hour)
  is_brief and any from in people {
    any to in people {
      not from.seen.is_empty()
        and not to.seen.is_empty()
        and 100 * history <= time_spanned(from, to)
    }
  }
}

spec fn is_guest(person: Person, people: [Person]) -> Bool {
  person.terms.expected is none and came_once(person, people)
}

proof fn one_visit(person: Person, people: [Person], start: Time, end: Time) {
  require start <= end
  require any from in people { from.seen.first() == start }
  require any to in people { to.seen.last() == end }
  require every one in people {
    start <= (one.seen.first() else start) and (one.seen.last() else end) <= end
  }

  claim came_once(person, people)
    == (time_spanned(person, person) <= sitting(person.seen.size, end - start))
}
