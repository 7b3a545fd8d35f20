import ./samples { Visit, crowd_of, on_days }
import ./times { day }

test "a name is the same in any case" {
  found = crowd_of(on_days("Ann", [0]) + on_days("ANN", [1]))
  expect found.people.map(person => (person.name, person.seen.size)) == [("Ann", 2)]
}

// The claims say who is one person by `name_key`, as the code does, so only this tests that choice.
fn are_one_person(first: Str, second: Str) -> Bool {
  crowd_of(on_days(first, [0]) + on_days(second, [1])).people.size == 1
}

test are_one_person {
  "Émile", "éMILE"        => true
  "Émile", "E\u{301}mile" => true
  "Émile", "Emile"        => false
  "น้อย", "นอย"            => false
  "db-1", "db-10"         => false
  "db-1", "db1"           => false
}

test "names that look the same are one person, and names that don't are two" {
  name = each("Auntie Noi", "ป้า น้อย", "Émile ❤")
  letters = name.char_list().map(c => "{c}")
  at = each(0..=letters.size)
  (before, after) = (letters[..at].join(""), letters[at..].join(""))
  unseen = each("\u{200b}", "\u{200d}", "\u{200e}", "\u{2060}", "\u{feff}", "\u{ad}", "\u{fe0f}")
  expect are_one_person(name, "{before}{unseen}{after}")
  expect not are_one_person(name, "{before}{unseen}-{after}")
}

test "any gap in a name is the same as a space, and isn't the same as none" {
  gap = each("  ", "\t", "\u{a0}", "\u{202f}", "\u{3000}", " \u{200b} ", "\u{1}")
  expect are_one_person("Ann Lee", "Ann{gap}Lee")
  expect not are_one_person("AnnLee", "Ann{gap}Lee")
}

// The flags of England and Scotland differ only in characters that are invisible by themselves.
expect not are_one_person(
  "🏴\u{e0067}\u{e0062}\u{e0065}\u{e006e}\u{e0067}\u{e007f}",
  "🏴\u{e0067}\u{e0062}\u{e0073}\u{e0063}\u{e0074}\u{e007f}",
)

test "the last words are the latest in time, skipping events that have none" {
  log = [(2, "first"), (2, "last"), (1, "earlier"), (3, "")].map(((time, words)) => Event {
    time,
    name: "Ann",
    words,
  })

  expect crowd_of(log).people[0].last_words == "last"
}

test "every event goes to its own name, in whatever order the log is" (visits: List<Visit>) {
  if visits.is_empty() { return }
  log = visits.map(visit => visit.event())
  found = crowd_of(log)
  expect found.event_count() == log.size
  expect found.people.map(person => person.name)
    == Set.of(log.map(event => event.name)).keys().sorted()
  for person in found.people {
    expect person.seen == log.filter(event => event.name == person.name).map(e => e.time).sorted()
  }

  backward = crowd_of(log.reversed())
  expect backward.people.map(person => person.rhythm) == found.people.map(person => person.rhythm)
  expect backward.watched == found.watched
}

test "the same names' events are judged together, and the later line's words win a tie" {
  log = on_days("noi_w", [2, 3]) + on_days("Mali", [4]) + on_days("Auntie", [0, 1, 3])
  found = crowd_of(log, roster: ["same Noi auntie NOI_W", "same Pim pim_w"])
  expect found.people.map(person => person.name) == ["Mali", "Noi"]
  noi = found.people[1]
  expect noi.seen == [0, 1, 2, 3, 3].map(number => number * day)
  expect (noi.rhythm.habit, noi.last_words) == (day, "Auntie on day 3")
}

test "an expected name is spelled as on its same line, or else in the log, or else as expected" {
  roster: List<Text> = ["expect ANN 1d", "expect bo_w 1d", "same Bo bo_w", "expect CHAI 1d"]
  found = crowd_of(on_days("Ann", [0]) + on_days("ann", [1]), none, roster)
  expect found.people.map(person => person.name) == ["Ann", "Bo", "CHAI"]
}
