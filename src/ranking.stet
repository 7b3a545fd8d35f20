// Ranks those who are overdue by how many habits they've missed.
import ./rhythm { Rhythm }

// Whether `a` has been quiet for more multiples of its habit than `b`.
fn has_missed_more(a: Rhythm, b: Rhythm) -> Bool {
  claim if a.habit is some(a_habit) and b.habit is some(b_habit) {
    result == (a.unexcused() * b_habit > b.unexcused() * a_habit)
  }

  a.habit is some(a_habit)
    and b.habit is some(b_habit)
    and i128(a.unexcused()) * b_habit > i128(b.unexcused()) * a_habit
}

// Whether nobody has missed more habits than the one at `at`, and nobody before them as many.
// Those who have left don't count.
pub spec fn is_most_overdue(rhythms: [Rhythm], at: Int) -> Bool {
  0 <= at < rhythms.size and rhythms[at].habit is some(habit) and every position, other in rhythms {
    if not other.has_left and other.habit is some(other_habit) {
      if position < at {
        other.unexcused() * habit < rhythms[at].unexcused() * other_habit
      } else {
        other.unexcused() * habit <= rhythms[at].unexcused() * other_habit
      }
    }
  }
}

// Returns the position of the most overdue. The first wins a tie.
pub fn most_overdue(rhythms: [Rhythm]) -> Size? {
  claim (result is none) == rhythms.all(rhythm => rhythm.dryness() is none)
  claim if result is some(at) { at < rhythms.size and rhythms[at].dryness() is not none }
  claim if result is some(at) { is_most_overdue(rhythms, at) }

  // The elephant never passes over someone who has more unexcused silence and no longer a habit.
  // This names the harm, in case `is_most_overdue` is itself wrong.
  claim if result is some(at) and rhythms[at].habit is some(watched_habit) {
    every other in rhythms {
      if not other.has_left and other.habit is some(habit) and habit <= watched_habit {
        other.unexcused() <= rhythms[at].unexcused()
      }
    }
  }

  var found: Size? = none
  for at, rhythm in rhythms {
    if not rhythm.is_overdue() { continue }
    if found is some(best) and not has_missed_more(rhythm, rhythms[best]) { continue }
    found = at
  }

  found
}

// Whether the one at `first` has missed more habits than the one at `second`, or as many and stands
// before them.
pub spec fn ranks_above(rhythms: [Rhythm], first: Int, second: Int) -> Bool {
  a = rhythms.get(first) else return false
  b = rhythms.get(second) else return false
  a.habit is some(a_habit)
    and b.habit is some(b_habit)
    and if first < second {
      a.unexcused() * b_habit >= b.unexcused() * a_habit
    } else {
      a.unexcused() * b_habit > b.unexcused() * a_habit
    }
}

// Returns the positions of all who are overdue, from the most to the least. Ties stay in order.
pub fn rank_overdue(rhythms: [Rhythm]) -> List<Size> {
  claim every at in result { at < rhythms.size and rhythms[at].dryness() is not none }
  claim every at, rhythm in rhythms { rhythm.dryness() is none or result.has(at) }
  claim every line in 0..result.size {
    every above in 0..line { ranks_above(rhythms, result[above], result[line]) }
  }

  var ranked = List<Size>()
  for at, rhythm in rhythms {
    invariant every line in 0..ranked.size {
      every above in 0..line { ranked[above] < ranked[line] }
    }

    if rhythm.is_overdue() { ranked.push(at) }
  }

  prove is_strict_weak_order(ranked, (a, b) => has_missed_more(rhythms[a], rhythms[b]))

  ranked.sort_with((a, b) => has_missed_more(rhythms[a], rhythms[b]))
  ranked
}
