// Adds up excused time.
import ./times { Span, Time }

// It has `from`, and everything after that up to `to`.
pub data Leave { from: Time, to: Time } where from < to

spec fn is_away(leaves: [Leave], moment: Int) -> Bool {
  any leave in leaves { leave.from <= moment < leave.to }
}

// The milliseconds of `since..now` that are in any of these leaves.
pub spec fn time_away(leaves: [Leave], since: Int, now: Int) -> Int {
  range_list(since, now).count(moment => is_away(leaves, moment))
}

// The leaves may overlap, and be in any order.
pub fn excused(leaves: [Leave], since: Time, now: Time) -> Span {
  require since <= now
  claim result == time_away(leaves, since, now)

  var total = 0, reached = since
  for leave in leaves.sorted_by(leave => leave.from) {
    (from, to) = (max(leave.from, reached), min(leave.to, now))
    if from < to {
      total += to - from
      reached = to
    }
  }

  total
}
