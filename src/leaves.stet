// Adds up excused time.
import ./times { Span, Time }

// It has `from`, and everything after that up to `to`.
pub data Leave { from: Time, to: Time } where from < to

spec fn is_away(leaves: [Leave], moment: Int) -> Bool {
  any leave in leaves { leave.from <= moment < leave.to }
}

// The milliseconds of `since..now` that are in any of these leaves.
pub spec fn time_away(leaves: [Leave], since: Int, now: Int) -> Int {
  range_list(since, now).count(moment => is_away(leaves, moment))
}

// The leaves may overlap, and be in any order.
pub fn excused(leaves: [Leave], since: Time, now: Time) -> Span {
  require since <= now
  claim result == time_away(leaves, since, now)

  rising = leaves.sorted_by(leave => leave.from)
  var total = 0, reached = since
  for at, leave in rising {
    invariant since <= reached <= now and total == time_away(leaves, since, reached)
    invariant every done in rising[..at] { done.from >= now or min(done.to, now) <= reached }

    (from, to) = (max(leave.from, reached), min(leave.to, now))
    if from < to {
      prove every other in rising {
        other.to <= reached or other.from >= leave.from or other.from >= now
      }

      prove every other in leaves {
        other.to <= reached or other.from >= leave.from or other.from >= now
      }

      prove leaves.has(leave)
      proof none_away(leaves, reached, from)
      proof all_away(leaves, leave, from, to)
      proof adds_up(leaves, since, reached, from)
      proof adds_up(leaves, since, from, to)
      total += to - from
      reached = to
    }
  }

  proof none_away(leaves, reached, now)
  proof adds_up(leaves, since, reached, now)
  total
}

pub proof fn adds_up(leaves: [Leave], since: Int, middle: Int, now: Int) {
  require since <= middle <= now
  claim time_away(leaves, since, now)
    == time_away(leaves, since, middle) + time_away(leaves, middle, now)
  claim 0 <= time_away(leaves, since, middle) <= middle - since
  claim 0 <= time_away(leaves, middle, now) <= now - middle

  range_list_join(since, middle, now)
  count_join(range_list(since, middle), range_list(middle, now), moment => is_away(leaves, moment))
}

pub proof fn none_away(leaves: [Leave], since: Int, now: Int) {
  require since >= now or every leave in leaves { leave.to <= since or leave.from >= now }
  claim time_away(leaves, since, now) == 0

  count_range(range_list(since, now), moment => is_away(leaves, moment))
}

pub proof fn all_away(leaves: [Leave], leave: Leave, since: Int, now: Int) {
  require leaves.has(leave), leave.from <= since <= now <= leave.to
  claim time_away(leaves, since, now) == now - since

  prove every moment in range_list(since, now) { is_away(leaves, moment) }
}
