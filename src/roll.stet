// Gathers a log's events by name. The spec functions and lemmas that its claims use come last.
import ./events { Event }
import ./names { name_key }
import ./roster { Roster }
import ./times { Time }

// One commuter's share of the log.
pub data Attendance { name: Text, seen: List<Time> = [], last_spoke: Event? = none }

// The events read so far, in any order of time. Only proofs keep `log`, which has them as read.
pub type Roll {
  pub readonly roster: Roster,
  by_name: Map<Text, Attendance> = Map(),
  pub readonly log: ProofOnly<List<Event>> = proof_only([]),
}
  claim every event in @log { @by_name.has(owner(event, @roster)) }
  claim every key, _ in @roster.expected { @by_name.has(key) }
  claim every key, one in @by_name { key == name_key(one.name) }
  claim every key, one in @by_name {
    is_spelling(one.name, events_of(@log, @roster, key), @roster)
  }
  claim every key, one in @by_name {
    one.seen == events_of(@log, @roster, key).map(event => event.time)
  }
  claim @by_name.values().sum(one => one.seen.size) == @log.size
  claim every key, one in @by_name { spoke_last(one.last_spoke, events_of(@log, @roster, key)) }

pub fn Roll.new(take known: Roster) -> Roll {
  claim result.log.is_empty() and identical(result.roster, known)

  var by_name = Map<Text, Attendance>()
  for key, one in known.expected { by_name[key] = Attendance { name: one.name } }
  Roll { roster: known, by_name }
}

pub fn Roll.add(edit self, event: Event) {
  claim @log == old @log + [event] and identical(@roster, old @roster)

  spec earlier = events_of(@log, @roster, owner(event, @roster))
  prove events_of(@log + [event], @roster, owner(event, @roster)) == earlier + [event]
  prove every key, _ in @by_name {
    key == owner(event, @roster)
      or events_of(@log + [event], @roster, key) == events_of(@log, @roster, key)
  }

  prove @by_name.has(owner(event, @roster)) or earlier.is_empty()

  @log = proof_only(@log + [event])
  name = @roster.commuter(event.name)
  edit attendance = @by_name.get_or_insert_by(name_key(name), () => Attendance { name })
  proof one_more_event(attendance.last_spoke, earlier, event)
  prove attendance.seen.is_empty() == earlier.is_empty()
  proof spelling_stays(attendance.name, earlier, event, @roster)

  // The log's spelling replaces that of an `expect` line.
  if attendance.seen.is_empty() { attendance.name = name }
  attendance.seen.push(event.time)
  is_superseded = attendance.last_spoke is some(other) and other.time > event.time
  if not event.words.is_empty() and not is_superseded { attendance.last_spoke = event }
}

// Everyone in order of name, each with their events in order of time.
pub fn Roll.in_order(self) -> List<Attendance> {
  claim every one in result { is_history(one.name, one.seen, @log, @roster) }
  claim every one in result { one.seen.is_sorted() }
  claim every one in result {
    not one.seen.is_empty() or @roster.expected.has(name_key(one.name))
  }

  claim every key, _ in @roster.expected { result.any(one => name_key(one.name) == key) }
  claim every one in result {
    every time in one.seen { @log.any(event => event.time == time) }
  }

  claim every event in @log { result.any(one => one.seen.has(event.time)) }
  claim every at in 1..result.size { name_key(result[at - 1].name) < name_key(result[at].name) }
  claim result.sum(one => one.seen.size) == @log.size
  claim every one in result {
    spoke_last(one.last_spoke, events_of(@log, @roster, name_key(one.name)))
  }

  entries = @by_name.entry_list().sorted_by(entry => entry.key[..])
  prove every entry in entries {
    @by_name.get(entry.key) is some(one) and identical(one, entry.value)
  }

  prove every at in 1..entries.size { entries[at - 1].key < entries[at].key }

  prove every event in @log { entries.any(entry => entry.key == owner(event, @roster)) }

  var everyone = entries.map(entry => entry.value)
  for edit attendance in everyone { attendance.seen.sort() }
  prove every at, one in everyone {
    one.name == entries[at].value.name and is_permutation(one.seen, entries[at].value.seen)
  }

  prove every one in everyone { is_history(one.name, one.seen, @log, @roster) }
  prove every one in everyone {
    every time in one.seen { @log.any(event => event.time == time) }
  } by {
    history_has_own_times(one.name, one.seen, @log, @roster)
  }

  prove every one in everyone {
    not one.seen.is_empty() or @roster.expected.has(name_key(one.name))
  } by {
    never_seen_is_expected(one.name, one.seen, @log, @roster)
  }

  prove every event in @log { entries.any(entry => entry.value.seen.has(event.time)) } by {
    prove events_of(@log, @roster, owner(event, @roster)).has(event)
    prove @by_name[owner(event, @roster)].seen.has(event.time)
  }

  prove every at, entry in entries {
    every time in entry.value.seen { everyone[at].seen.has(time) }
  }

  everyone
}

// The times of the first event and the last.
pub fn extent(everyone: [Attendance]) -> (Time, Time)? {
  proved require every one in everyone { one.seen.is_sorted() }
  claim (result is none) == everyone.all(one => one.seen.is_empty())
  claim if result is some((start, end)) {
    everyone.any(one => one.seen.first() == start) and everyone.any(one => one.seen.last() == end)
  }

  claim if result is some((start, end)) {
    every one in everyone {
      every time in one.seen { start <= time <= end }
    }
  }

  start = try everyone.filter_map(one => one.seen.first()).min()
  end = try everyone.filter_map(one => one.seen.last()).max()
  prove every one in everyone {
    one.seen.is_empty() or (start <= one.seen[0] and one.seen[one.seen.size - 1] <= end)
  }

  (start, end)
}

// The key of the commuter whose event this is.
spec fn owner(event: Event, known: Roster) -> Text { name_key(known.commuter(event.name)) }

pub spec fn events_of(log: [Event], known: Roster, key: Str) -> [Event] {
  log.filter(event => owner(event, known) == key)
}

// Whether `name` is spelled as on the first of these events, or as on its `same` line. With no
// events, it has to be a name that the roster expects.
spec fn is_spelling(name: Str, own: [Event], known: Roster) -> Bool {
  opaque
  first = own.first() else return known.expected.get(name_key(name))?.name == name
  known.commuter(first.name) == name
}

// Whether `seen` has the time of each of this name's events, and it's spelled rightly.
pub spec fn is_history(name: Str, seen: [Time], log: [Event], known: Roster) -> Bool {
  opaque
  own = events_of(log, known, name_key(name))
  is_spelling(name, own, known) and is_permutation(seen, own.map(event => event.time))
}

// Whether no other of these events has words and is later, or is as late and on a later line.
spec fn is_last_spoken(events: [Event], at: Int) -> Bool {
  0 <= at < events.size and not events[at].words.is_empty() and every line, other in events {
    other.words.is_empty()
      or other.time < events[at].time
      or (other.time == events[at].time and line <= at)
  }
}

pub spec fn spoke_last(found: Event?, events: [Event]) -> Bool {
  opaque
  event = found else return events.all(other => other.words.is_empty())
  any at in 0..events.size { is_last_spoken(events, at) and events[at] == event }
}

// Someone's last words are empty only if they never had any.
pub spec fn are_last_words(words: Str, events: [Event]) -> Bool {
  opaque
  if words.is_empty() { return events.all(other => other.words.is_empty()) }
  any at in 0..events.size { is_last_spoken(events, at) and events[at].words == words }
}

proof fn spelling_stays(name: Str, events: [Event], event: Event, known: Roster) {
  require events.is_empty() or is_spelling(name, events, known)
  claim is_spelling(
    if events.is_empty() { known.commuter(event.name) } else { name },
    events + [event],
    known,
  )
}

proof fn one_more_event(found: Event?, events: [Event], event: Event) {
  require spoke_last(found, events)
  claim if event.words.is_empty() or (found is some(other) and other.time > event.time) {
    spoke_last(found, events + [event])
  } else {
    spoke_last(event, events + [event])
  }
}

pub proof fn words_of_last_spoken(found: Event?, events: [Event]) {
  require spoke_last(found, events)
  claim are_last_words(found?.words else "", events)
}

proof fn history_has_own_times(name: Str, seen: [Time], log: [Event], known: Roster) {
  require is_history(name, seen, log, known)
  claim every time in seen { log.any(event => event.time == time) }

  own = events_of(log, known, name_key(name))
  prove every time in seen { own.any(event => event.time == time) }
}

proof fn never_seen_is_expected(name: Str, seen: [Time], log: [Event], known: Roster) {
  require is_history(name, seen, log, known)
  claim not seen.is_empty() or known.expected.has(name_key(name))
}
