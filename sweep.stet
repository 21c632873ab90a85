// The fast method for a total whose values may be negative. That can't be made into ties, since
// either process may have to move on to bring it about. Instead each of the two is swept through
// its log, to find how far the other has to be at each state, and the two lists are then compared.
import ./budget { Budget, Exhausted }
import ./conjunction { is_answer, is_within, move_on }
import ./counts { Count, Tally, Weight }
import ./formula { Part }
import ./history { Event, History }
import ./ties { Ties }

// A state that a process has in some answer, with its tally there and the earliest state that the
// other process has in such an answer.
data Stop { state: Int, total: Weight, other: Int }

// A stop is kept in two lists, and takes a binary search.
const units_per_stop = 24

// Proposes a snapshot that the ties allow, and in which the parts and the count hold. Returns none
// only if there's no such snapshot.
internal fn propose(
  history: History,
  parts: [read Part],
  ties: Ties,
  count: Count,
  edit budget: Budget,
) -> List<Int>? fails Exhausted {
  proved require ties.fit(history) and every part in parts { part.fits(history.end) }
  proved require count.can_read(history.end) and count.has_negative and count.is_simple()
  claim budget.left <= old budget.left
  claim if succeeds and result is some(cut) { history.is_snapshot(cut) }
  claim if succeeds and result is none {
    every cut: List<Int> {
      if is_answer(history, parts, ties, cut) { not count.holds(cut) }
    }
  }

  budget.spend(history.end.size)
  var cut = history.start()
  if not move_on(history, parts, ties, edit cut, ties.first, edit budget) { return none }

  (ahead, behind, lead) = count.as_lead(count.channels[0])
  highs = sweep(history, parts, ties, cut, ahead, behind.process, edit budget)
  lows = sweep(history, parts, ties, cut, behind, ahead.process, edit budget)
  (high, low) = try find_lead(highs, lows, lead)

  // Two answers make a third, with the later state of each process, so this comes to both stops.
  // That isn't proved, and the caller checks what's proposed.
  targets = [
    Event { process: ahead.process, state: high.state },
    Event { process: behind.process, state: low.state },
  ]

  var joined = copy cut
  if move_on(history, parts, ties, edit joined, targets, edit budget) { joined } else { cut }
}

// Returns the stops of the tally's process, starting from the earliest answer.
fn sweep(
  history: History,
  parts: [read Part],
  ties: Ties,
  take cut: List<Int>,
  tally: Tally,
  other: Int,
  edit budget: Budget,
) -> List<Stop> fails Exhausted {
  proved require ties.fit(history) and every part in parts { part.fits(history.end) }
  proved require is_answer(history, parts, ties, cut)
  proved require 0 <= tally.process < history.end.size and 0 <= other < history.end.size
  claim budget.left <= old budget.left
  claim if succeeds {
    are_in_order(result) and every stop in result { stop.state >= 0 }
  }

  claim if succeeds {
    every answer: List<Int> {
      if is_answer(history, parts, ties, answer) and is_within(old cut, answer) {
        has_stop(result, tally, other, answer)
      }
    }
  }

  var stops = List<Stop>()
  loop {
    invariant every stop in stops {
      stop.state <= cut[tally.process] and stop.other <= cut[other]
    }

    invariant every answer: List<Int> {
      if is_answer(history, parts, ties, answer) and is_within(old cut, answer) {
        has_stop(stops, tally, other, answer) or is_within(cut, answer)
      }
    }

    decreases budget.left

    budget.spend(units_per_stop)
    stops.push(Stop { state: cut[tally.process], total: tally.look_up(cut), other: cut[other] })
    next = Event { process: tally.process, state: cut[tally.process] + 1 }
    if not move_on(history, parts, ties, edit cut, [next], edit budget) { return stops }
  }
}

// Returns a stop from each list, such that they can be in one answer and the first is at least
// `lead` ahead.
fn find_lead(highs: [Stop], lows: [Stop], lead: i128) -> (Stop, Stop)? {
  proved require are_in_order(highs) and are_in_order(lows) and -(1 << 64) <= lead <= 1 << 64
  claim if result is some((high, low)) { highs.has(high) and lows.has(low) }
  claim if result is none {
    every high in highs {
      every low in lows { not has_lead(high, low, lead) }
    }
  }

  // The lows that go with a high are a range, which only moves forward. From `first` on, the window
  // has those whose totals are less than all that follow them in the range, so the least comes
  // first.
  var window = List<Stop>(), first = 0, next = 0
  for done, high in highs {
    invariant 0 <= next <= lows.size and is_window(window, first, lows[..next])

    // No high so far has the lead, and no low has been dropped that a later high could need.
    invariant every at in 0..done {
      every low in lows { not has_lead(highs[at], low, lead) }
    }

    invariant every at in done..highs.size {
      (every low in lows[..next] { low.other <= highs[at].state })
        and covers(window, first, lows[..next], highs[at].other)
    }

    while next < lows.size and lows[next].other <= high.state {
      invariant every low in lows[..next] { low.other <= high.state }
      invariant covers(window, first, lows[..next], high.other)

      while window.size > first and window[window.size - 1].total >= lows[next].total {
        invariant is_window(window, first, lows[..next])

        // The new low stands in for any that's dropped, since it's later and no larger.
        invariant every low in lows[..next] {
          low.state < high.other or low.total >= lows[next].total or is_covered(low, window, first)
        }

        window.pop()
      }

      window.push(lows[next])
      next += 1
    }

    while first < window.size and window[first].state < high.other { first += 1 }

    if first < window.size and high.total >= window[first].total + lead {
      return (high, window[first])
    }
  }

  none
}

// The claims are written in terms of these definitions, which are never compiled.

spec fn are_in_order(stops: [Stop]) -> Bool {
  every i in 0..stops.size {
    every j in i..stops.size {
      stops[i].state <= stops[j].state and stops[i].other <= stops[j].other
    }
  }
}

spec fn has_stop(stops: [Stop], tally: Tally, other: Int, answer: [Int]) -> Bool {
  0 <= tally.process < answer.size and 0 <= other < answer.size and any stop in stops {
    stop.state == answer[tally.process]
      and stop.total == tally.total(answer)
      and stop.other <= answer[other]
  }
}

spec fn has_lead(high: Stop, low: Stop, lead: Int) -> Bool {
  high.other <= low.state and low.other <= high.state and high.total >= low.total + lead
}

spec fn is_window(window: [Stop], first: Int, lows: [Stop]) -> Bool {
  0 <= first <= window.size
    and (every stop in window { lows.has(stop) })
    and every i in first..window.size {
      every j in i..window.size {
        window[i].total <= window[j].total and window[i].state <= window[j].state
      }
    }
}

// For each low from that state on, the window has one that's as late and no larger.
spec fn covers(window: [Stop], first: Int, lows: [Stop], state: Int) -> Bool {
  every low in lows { low.state < state or is_covered(low, window, first) }
}

spec fn is_covered(low: Stop, window: [Stop], first: Int) -> Bool {
  any at in max(first, 0)..window.size {
    window[at].state >= low.state and window[at].total <= low.total
  }
}
