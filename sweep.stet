// The fast method for a signed bound. That can't be made into ties, since
// either process may have to move on to bring it about. Instead each of the two is swept through
// its messages, to find how far the other has to be at each, and the two sweeps are compared.
//
// A sweep *stops* at the earliest solution (see conjunction.stet) that has passed more of its
// messages, so the states between them cost nothing.
import ./budget { Budget, Exhausted }
import ./conjunction { is_solution, is_within, move_on }
import ./bounds { Bound, Tally }
import ./formula { Part }
import ./history { History, includes }
import ./ties { Ties }

// A stop takes a binary search or two, and may be kept in a window.
const units_per_stop = 4

// Proposes a solution in which the bound holds. Returns none only if there's no such solution.
internal fn propose(
  history: History,
  parts: [read Part],
  ties: Ties,
  bound: Bound,
  edit budget: Budget,
) -> List<Int>? fails Exhausted {
  proved require ties.fit(history) and every part in parts { part.fits(history.end) }
  proved require bound.can_read(history.end) and bound.is_signed and bound.is_simple()
  claim budget.left <= old budget.left
  claim if succeeds and result is some(cut) { history.is_snapshot(cut) }
  claim if succeeds and result is none {
    every cut: List<Int> {
      if is_solution(history, parts, ties, cut) { not bound.holds(cut) }
    }
  }

  // A lead that's out of reach takes no step, just like a count of more messages than there are.
  (ahead, behind, lead) = bound.as_lead(bound.channels[0])
  budget.spend(history.end.size + ahead.states.size)
  if ahead.highest() < behind.lowest() + lead { return none }

  var cut = history.start()
  if not move_on(history, parts, ties, edit cut, ties.first, edit budget) { return none }
  find_lead(history, parts, ties, cut, ahead, behind, lead, edit budget)
}

// Sweeps on from the earliest solution, until it comes to one with one tally `lead` ahead of
// another.
fn find_lead(
  history: History,
  parts: [read Part],
  ties: Ties,
  start: [Int],
  ahead: Tally,
  behind: Tally,
  lead: i128,
  edit budget: Budget,
) -> List<Int>? fails Exhausted {
  proved require ties.fit(history) and every part in parts { part.fits(history.end) }
  proved require is_solution(history, parts, ties, start) and -(1 << 64) <= lead <= 1 << 64
  proved require 0 <= ahead.process < history.end.size and 0 <= behind.process < history.end.size
  claim budget.left <= old budget.left
  claim if succeeds and result is some(cut) { history.is_snapshot(cut) }
  claim if succeeds and result is none {
    every solution: List<Int> {
      not is_wanted(history, parts, ties, start, ahead, behind, lead, solution)
    }
  }

  // `high` sweeps the tally that's to be ahead, and `low` the other. The stops of `low` that can be
  // in one solution with `high` are a range, which only moves forward.
  var high = copy start, low = copy start, has_low = true, window = Window {}
  loop {
    invariant window.fits(behind)
      and if has_low {
        every stop in window.stops { stop <= behind.passed(low) }
      }

    // `high` has passed no solution with the lead, and the window covers any that `low` has passed.
    invariant every solution: List<Int> {
      if is_wanted(history, parts, ties, start, ahead, behind, lead, solution) {
        is_within(high, solution)
          and ((has_low and is_within(low, solution))
            or window.covers(behind, behind.passed(solution)))
      }
    }

    decreases budget.left

    budget.spend(units_per_stop)
    high_passed = ahead.count_passed(high)
    next_high = ahead.step_to(high_passed + 1, history)
    while has_low and low[ahead.process] < next_high.state {
      invariant if has_low { is_solution(history, parts, ties, low) }
      invariant window.fits(behind)
        and if has_low {
          every stop in window.stops { stop <= behind.passed(low) }
        }

      invariant every solution: List<Int> {
        if is_wanted(history, parts, ties, start, ahead, behind, lead, solution) {
          (has_low and is_within(low, solution)) or window.covers(behind, behind.passed(solution))
        }
      }

      decreases budget.left

      budget.spend(units_per_stop)
      low_passed = behind.count_passed(low)
      window.add(behind, low_passed)
      next_low = behind.step_to(low_passed + 1, history)
      has_low = move_on(history, parts, ties, edit low, [next_low], edit budget)
    }

    proof later_cuts_pass_more(behind, high)
    proof later_cuts_pass_more(ahead, high)
    if window.least_from(behind, behind.count_passed(high)) is some(least)
        and ahead.weight_of_first(high_passed) >= behind.weight_of_first(least) + lead {
      // Two solutions make a third, with the later state of each process, so this comes to both
      // stops. That isn't proved, and the caller checks what's proposed.
      var joined = copy high
      target = behind.step_to(least, history)
      return if move_on(history, parts, ties, edit joined, [target], edit budget) {
        joined
      } else {
        high
      }
    }

    prove every solution: List<Int> {
      if is_wanted(history, parts, ties, start, ahead, behind, lead, solution) {
        includes(solution, next_high)
      }
    }

    if not move_on(history, parts, ties, edit high, [next_high], edit budget) { return none }
  }
}

// A range of stops, each given by how many of a tally's messages it has passed. From `first` on, it
// has those whose sums are less than all that follow them in the range, so the least comes first.
data Window { stops: List<Int> = [], first: Size = 0 }

fn Window.add(edit self, tally: Tally, stop: Int) {
  proved require @fits(tally) and 0 <= stop <= tally.states.size
  proved require every earlier in @stops { earlier <= stop }
  claim @fits(tally) and @covers(tally, stop) and every each in @stops { each <= stop }
  claim every other: Int {
    if (old self).covers(tally, other) { @covers(tally, other) }
  }

  while @stops.size > @first
      and tally.weight_of_first(@stops[@stops.size - 1]) >= tally.weight_of_first(stop) {
    // The new stop stands in for any that's dropped, since it's later and no larger.
    invariant every other: Int {
      if (old self).covers(tally, other) { @covers(tally, other) or stands_in(tally, stop, other) }
    }

    @stops.pop()
  }

  @stops.push(stop)
}

// Drops the stops that come before that one, and returns the one with the least sum.
fn Window.least_from(edit self, tally: Tally, earliest: Int) -> Int? {
  proved require @fits(tally)
  claim @fits(tally) and @stops == old @stops
  claim if result is some(least) { 0 <= least <= tally.states.size }
  claim every other: Int {
    if other >= earliest and (old self).covers(tally, other) {
      @covers(tally, other)
        and result is some(least)
        and tally.weight_of_first(least) <= tally.weight_of_first(other)
    }
  }

  while @first < @stops.size and @stops[@first] < earliest { @first += 1 }
  @stops.get(@first)
}

// The claims are written in terms of these definitions, which are never compiled.

// Whether this is a solution, from `start` on, that has the lead.
spec fn is_wanted(
  history: History,
  parts: [read Part],
  ties: Ties,
  start: [Int],
  ahead: Tally,
  behind: Tally,
  lead: Int,
  cut: [Int],
) -> Bool {
  is_solution(history, parts, ties, cut)
    and is_within(start, cut)
    and ahead.sum_at(cut) >= behind.sum_at(cut) + lead
}

spec fn Window.fits(self, tally: Tally) -> Bool {
  @first <= @stops.size
    and (every stop in @stops { 0 <= stop <= tally.states.size })
    and every i in @first..@stops.size {
      every j in i..@stops.size {
        tally.weight_of_first(@stops[i]) <= tally.weight_of_first(@stops[j])
      }
    }
}

spec fn Window.covers(self, tally: Tally, other: Int) -> Bool {
  any at in @first..@stops.size { stands_in(tally, @stops[at], other) }
}

// Whether one stop is as late as another, and its sum no larger.
spec fn stands_in(tally: Tally, stop: Int, other: Int) -> Bool {
  0 <= other <= stop <= tally.states.size
    and tally.weight_of_first(stop) <= tally.weight_of_first(other)
}

proof fn later_cuts_pass_more(tally: Tally, cut: [Int]) {
  claim every later: List<Int> {
    if is_within(cut, later) { tally.passed(cut) <= tally.passed(later) }
  }
}
