// The fast method for a total whose values may be negative. That can't be made into ties, since
// either process may have to move on to bring it about. Instead each of the two is swept through
// its messages, to find how far the other has to be at each, and the two sweeps are compared.
//
// An *answer* is a snapshot that the ties allow and in which the parts hold. A sweep *stops* at the
// earliest answer that has passed more of its messages, so the states between them cost nothing.
import ./budget { Budget, Exhausted }
import ./conjunction { is_answer, is_within, move_on }
import ./counts { Count, Tally }
import ./formula { Part }
import ./history { History, includes }
import ./ties { Ties }

// A stop takes a binary search or two, and may be kept in a window.
const units_per_stop = 4

// Proposes a snapshot that the ties allow, and in which the parts and the count hold. Returns none
// only if there's no such snapshot.
internal fn propose(
  history: History,
  parts: [read Part],
  ties: Ties,
  count: Count,
  edit budget: Budget,
) -> List<Int>? fails Exhausted {
  proved require ties.fit(history) and every part in parts { part.fits(history.end) }
  proved require count.can_read(history.end) and count.has_negative and count.is_simple()
  claim budget.left <= old budget.left
  claim if succeeds and result is some(cut) { history.is_snapshot(cut) }
  claim if succeeds and result is none {
    every cut: List<Int> {
      if is_answer(history, parts, ties, cut) { not count.holds(cut) }
    }
  }

  // A lead that's out of reach takes no step, just like a count of more messages than there are.
  (ahead, behind, lead) = count.as_lead(count.channels[0])
  budget.spend(history.end.size + ahead.states.size)
  if ahead.highest() < behind.lowest() + lead { return none }

  var cut = history.start()
  if not move_on(history, parts, ties, edit cut, ties.first, edit budget) { return none }
  find_lead(history, parts, ties, cut, ahead, behind, lead, edit budget)
}

// Sweeps on from the earliest answer, until it comes to one with one tally `lead` ahead of another.
fn find_lead(
  history: History,
  parts: [read Part],
  ties: Ties,
  start: [Int],
  ahead: Tally,
  behind: Tally,
  lead: i128,
  edit budget: Budget,
) -> List<Int>? fails Exhausted {
  proved require ties.fit(history) and every part in parts { part.fits(history.end) }
  proved require is_answer(history, parts, ties, start) and -(1 << 64) <= lead <= 1 << 64
  proved require 0 <= ahead.process < history.end.size and 0 <= behind.process < history.end.size
  claim budget.left <= old budget.left
  claim if succeeds and result is some(cut) { history.is_snapshot(cut) }
  claim if succeeds and result is none {
    every answer: List<Int> {
      if is_answer(history, parts, ties, answer) and is_within(start, answer) {
        ahead.total(answer) < behind.total(answer) + lead
      }
    }
  }

  // `high` sweeps the tally that's to be ahead, and `low` the other. The stops of `low` that can be
  // in one answer with `high` are a range, which only moves forward.
  var high = copy start, low = copy start, has_low = true, window = Window {}
  loop {
    decreases budget.left

    budget.spend(units_per_stop)
    high_passed = ahead.count_passed(high)
    next_high = ahead.step_to(high_passed + 1, history)
    while has_low and low[ahead.process] < next_high.state {
      decreases budget.left

      budget.spend(units_per_stop)
      low_passed = behind.count_passed(low)
      window.add(behind, low_passed)
      next_low = behind.step_to(low_passed + 1, history)
      has_low = move_on(history, parts, ties, edit low, [next_low], edit budget)
    }

    if window.least_from(behind.count_passed(high)) is some(least)
        and ahead.weight_of_first(high_passed) >= behind.weight_of_first(least) + lead {
      // Two answers make a third, with the later state of each process, so this comes to both
      // stops. That isn't proved, and the caller checks what's proposed.
      var joined = copy high
      target = behind.step_to(least, history)
      return if move_on(history, parts, ties, edit joined, [target], edit budget) {
        joined
      } else {
        high
      }
    }

    if not move_on(history, parts, ties, edit high, [next_high], edit budget) { return none }
  }
}

// A range of stops, each given by how many of a tally's messages it has passed. From `first` on, it
// has those whose totals are less than all that follow them in the range, so the least comes first.
data Window { stops: List<Int> = [], first: Size = 0 }

fn Window.add(edit self, tally: Tally, stop: Int) {
  // The new stop stands in for any that's dropped, since it's later and no larger.
  while @stops.size > @first
      and tally.weight_of_first(@stops[@stops.size - 1]) >= tally.weight_of_first(stop) {
    @stops.pop()
  }

  @stops.push(stop)
}

// Drops the stops that come before that one, and returns the one with the least total.
fn Window.least_from(edit self, earliest: Int) -> Int? {
  while @first < @stops.size and @stops[@first] < earliest { @first += 1 }
  @stops.get(@first)
}
