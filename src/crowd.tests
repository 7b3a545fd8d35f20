import ./events { Event }
import ./samples { crowd_of, neighbors, on_days }
import ./times { day, hour, minute }

test "each name is judged by its own rhythm" {
  found = crowd_of(neighbors())
  expect found.people.map(person => found.standing(person))
    == [:drenched, :drying(100), :drenched, :pale]
  expect found.watched == 1
  expect found.people[1].last_words == "Bo on day 8"
}

test "the most overdue is judged by a regular break, where there is one" {
  hours = List.filled_by(50, at => at)
  log = hours.map(at => Event { time: at * hour, name: "Bo", words: "" })
    + hours
      .filter(at => at % 24 is not 2..=4)
      .map(at => Event { time: at * hour, name: "Ann", words: "" })
  found = crowd_of(log, 60 * hour)
  expect found.people.map(person => person.rhythm.habit else 0) == [4 * hour, hour]
  expect found.people.all(person => person.rhythm.is_overdue()) and found.watched == 1
}

test "a newcomer is drenched" {
  found = crowd_of(on_days("Ann", [0, 30]) + on_days("Bo", [29]))
  expect found.standing(found.people[1]) == :drenched
}

test "one visit is lately if it was in the last tenth of the ribbons' time" {
  (visit, standing) = each((90 * day, Standing.drenched), (90 * day - 1, Standing.pale))
  log = on_days("Ann", [0, 50]) + [Event { time: visit, name: "Bo", words: "" }]
  found = crowd_of(log, 100 * day)
  expect found.standing(found.people[1]) == standing
}

test "a stranger's one burst of chatter doesn't take the elephant's eye from a regular" {
  burst = [0, 1, 2].map(at => Event { time: at * minute, name: "Zed", words: "buy now" })
  expect crowd_of(neighbors() + burst).watched == 1
}

// Zed's `count` events take `history` from first to last, in a log that takes `log_span`. It's
// judged long afterward, which doesn't make the log any longer.
fn is_one_visit(count: Int, history: Int, log_span: Int) -> Bool {
  zed = List.filled_by(count, at => Event {
    time: history * at / (count - 1),
    name: "Zed",
    words: "",
  })

  found = crowd_of(zed + [Event { time: log_span, name: "Ann", words: "" }], 900 * day)
  found.people[1].rhythm.habit is none
}

test is_one_visit {
  99, 12 * hour, 50 * day         => true
  99, 12 * hour, 50 * day - 1     => false
  2, 12 * hour + 1, 365 * day     => false
  100, 30 * minute, 50 * hour     => true
  100, 30 * minute, 50 * hour - 1 => false
  100, 30 * minute + 1, 365 * day => false
}

test "now can be later than the log, but not earlier" {
  log = on_days("Ann", [0, 1, 2])
  expect crowd_of(log).watched is none
  expect crowd_of(log, 9 * day).watched == 0
  expect crowd_of(log, day) fails :event_after_now(_)
  expect crowd_of([]) fails :no_events
}

test "what's expected takes the place of a habit, a regular break or a single visit" {
  nightly = List.filled_by(50, at => at).filter(at => at % 24 is not 2..=4)
  log = nightly.map(at => Event { time: at * hour, name: "db", words: "" }) + on_days("cron", [0])
  (now, looks) = each(
    (52 * hour, [Standing.drenched, Standing.drenched]),
    (52 * hour + 1, [Standing.drenched, Standing.drying(1)]),
    (72 * hour + 1, [Standing.drying(1), Standing.drying(100)]),
  )
  found = crowd_of(log, now, ["expect db 2h", "expect cron 2d"])
  expect found.people.map(person => found.standing(person)) == looks
}

test "someone who was never seen is pale from the log's first event until they dry" {
  (now, standing) =
    each((10 * day, Standing.pale), (13 * day, Standing.pale), (13 * day + 1, Standing.drying(1)))
  found = crowd_of(on_days("Ann", [10]), now, ["expect Zed 2d"])
  expect found.standing(found.people[1]) == standing
}

test "someone who was already drying stays as dry through a leave, and then goes on" {
  log = on_days("Ann", [0, 1])
  roster: List<Text> = ["away Ann 1970-01-04 1970-01-13"]
  dryness = crowd_of(log, 3 * day).people[0].rhythm.dryness()
  expect dryness is not none
  expect crowd_of(log, each(3, 8, 13) * day, roster).people[0].rhythm.dryness() == dryness
  expect crowd_of(log, 14 * day, roster).people[0].rhythm.dryness()
    == crowd_of(log, 4 * day).people[0].rhythm.dryness()
}

test "a leave changes neither a habit nor who came lately" {
  log = on_days("Ann", [0, 1, 30]) + on_days("Bo", [3])
  found = crowd_of(log, none, ["away Ann 1970-01-02 1970-01-30", "away Bo 1970-01-01 1971-01-01"])
  expect found.people[0].rhythm.habit == 29 * day
  expect found.standing(found.people[1]) == :pale
}

test "someone who was never seen is excused only from the log's first event on" {
  found =
    crowd_of(on_days("Ann", [5, 9]), none, ["away Zed 1970-01-01 1970-01-08", "expect Zed 1d"])
  expect found.people[1].rhythm == Rhythm { habit: day, silence: 4 * day, excused: 3 * day }
}

test "only an event that's later than the time of leaving cancels it, whatever now is" {
  (time, standing) = each(
    ("1970-01-02T23:59:59.999", Standing.drying(100)),
    ("1970-01-02", Standing.pale),
    ("9999-12-31", Standing.pale),
  )
  found = crowd_of(on_days("Ann", [0, 1, 2]), 30 * day, ["left Ann {time}"])
  expect found.standing(found.people[0]) == standing
  expect (found.watched is none) == (standing is :pale)
}

test "someone who has left turns pale just when they would have begun to dry" {
  (now, standing) = each((7 * day, Standing.drenched), (7 * day + 1, Standing.pale))
  roster: List<Text> = ["left Ann 1970-01-03", "away Ann 1970-01-04 1970-01-05"]
  found = crowd_of(on_days("Ann", [0, 2]), now, roster)
  expect found.standing(found.people[0]) == standing
}

test "someone who was never seen can have left, even before the log began" {
  found = crowd_of(on_days("Ann", [5, 30]), none, ["expect Zed 1h", "left Zed 1970-01-01"])
  expect found.standing(found.people[1]) == :pale and found.watched is none
}
