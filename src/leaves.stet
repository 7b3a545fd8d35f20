// Adds up excused time.
import ./times { Span, Time }

// It has `from`, and everything after that up to `to`.
pub data Leave { from: Time, to: Time } where from < to

spec fn is_away(leaves: [Leave], moment: Int) -> Bool {
  any leave in leaves { leave.from <= moment < leave.to }
}

// The milliseconds of `since..now` that are in any of these leaves.
pub spec fn time_away(leaves: [Leave], since: Int, now: Int) -> Int {
  range_list(since, now).count(moment => is_away(leaves, moment))
}

// The leaves may overlap, and be in any order.
pub fn excused(leaves: [Leave], since: Time, now: Time) -> Span {
  require since <= now
  claim result == time_away(leaves, since, now)

  rising = leaves.sorted_by(leave => leave.from)
  var total = 0, reached = since
  for at, leave in rising {
    invariant since <= reached <= now and total == time_away(leaves, since, reached)
    invariant every done in rising[..at] { done.from >= now or min(done.to, now) <= reached }

    (from, to) = (max(leave.from, reached), min(leave.to, now))
    if from < to {
      // Earlier leaves end by `reached`, and later ones begin no sooner than this one.
      proof none_away(leaves, reached, from)
      proof all_away(leaves, leave, from, to)
      total += to - from
      reached = to
    }
  }

  proof none_away(leaves, reached, now)
  total
}

pub proof fn adds_up(leaves: [Leave], since: Int, middle: Int, now: Int) {
  require since <= middle <= now
  claim time_away(leaves, since, now)
    == time_away(leaves, since, middle) + time_away(leaves, middle, now)
  claim 0 <= time_away(leaves, since, middle) <= middle - since
  claim 0 <= time_away(leaves, middle, now) <= now - middle
}

proof fn none_away(leaves: [Leave], since: Int, now: Int) {
  require since >= now or every leave in leaves { leave.to <= since or leave.from >= now }
  claim time_away(leaves, since, now) == 0
}

proof fn all_away(leaves: [Leave], leave: Leave, since: Int, now: Int) {
  require leaves.has(leave), leave.from <= since <= now <= leave.to
  claim time_away(leaves, since, now) == now - since
}
