// The fast method for a list of parts that must all hold at once, after Garg and Waldecker. It only
// ever moves forward through the logs, so it never lists combinations of states.
import ./budget { Budget, Exhausted }
import ./formula { Part }
import ./history { Event, History, includes }

// Returns the earliest snapshot in which every part holds. A part that's false in the current
// snapshot is false in any answer until its next true state, so the snapshot can skip to there.
internal fn earliest(history: History, parts: [read Part], edit budget: Budget) -> List<Int>?
    fails Exhausted {
  proved require every part in parts { part.fits(history.end) }
  claim budget.left <= old budget.left
  claim if succeeds and result is some(cut) { history.is_snapshot(cut) and all_hold(parts, cut) }
  claim if succeeds and result is none {
    every cut: List<Int> {
      if history.is_snapshot(cut) { not all_hold(parts, cut) }
    }
  }

  budget.spend(history.end.size)
  var cut = history.start()
  loop {
    invariant history.is_snapshot(cut) and precedes_answers(history, parts, cut)
    decreases budget.left

    budget.spend(parts.size)
    if parts.all(part => part.holds[cut[part.process]]) { return cut }
    for part in parts {
      state = next_state(part, cut[part.process], true, edit budget)
      if state == part.holds.size { return none }
      advance(history, edit cut, Event { process: part.process, state }, edit budget)
    }
  }
}

// Returns the first state from `start` on in which the part's truth is `wanted`, or else the number
// of states.
internal fn next_state(part: Part, start: Int, wanted: Bool, edit budget: Budget) -> Int
    fails Exhausted {
  proved require 0 <= start <= part.holds.size
  claim if succeeds {
    start <= result <= part.holds.size
      and (result == part.holds.size or part.holds[result] == wanted)
      and every state in start..result { part.holds[state] != wanted }
  }

  skipped = part.holds[start..].find(wanted) else { part.holds.size - start }
  budget.spend(1 + skipped)
  start + skipped
}

// Moves a snapshot forward as little as it can, so that it includes the target.
internal fn advance(history: History, edit cut: List<Int>, target: Event, edit budget: Budget)
    fails Exhausted {
  proved require history.is_snapshot(cut) and includes(history.end, target)
  claim if succeeds { history.is_snapshot(cut) and includes(cut, target) }
  claim if succeeds { is_forced(history, old cut, target, cut, []) }
  claim budget.left <= old budget.left

  var needed: List<Event> = [target]
  while needed.last() is some(event) {
    invariant history.is_cut(cut) and every each in needed { includes(history.end, each) }
    invariant includes(cut, target) or needed.has(target)
    invariant every link in history.links {
      if includes(cut, link.received) { includes(cut, link.sent) or needed.has(link.sent) }
    }

    invariant is_forced(history, old cut, target, cut, needed)
    decreases (budget.left, needed.size)

    if cut[event.process] >= event.state {
      needed.pop()
      continue
    }

    cut[event.process] += 1
    arrivals = history.arrivals_at(event.process, cut[event.process])
    budget.spend(1 + arrivals.size)
    spec waiting = needed
    for done, position in arrivals {
      invariant needed == waiting + arrivals[..done].map(each => history.links[each].sent)

      needed.push(history.links[position].sent)
    }
  }
}

// The claims are written in terms of these definitions, which are never compiled.

internal spec fn all_hold(parts: [read Part], cut: [Int]) -> Bool {
  every part in parts { part.is_true(cut) }
}

internal spec fn is_within(cut: [Int], later: [Int]) -> Bool {
  cut.size == later.size and every process, state in cut { state <= later[process] }
}

spec fn precedes_answers(history: History, parts: [read Part], cut: [Int]) -> Bool {
  every answer: List<Int> {
    if history.is_snapshot(answer) and all_hold(parts, answer) { is_within(cut, answer) }
  }
}

// Every snapshot from `start` on that includes the target also includes the cut and the events.
internal spec fn is_forced(
  history: History,
  start: [Int],
  target: Event,
  cut: [Int],
  events: [Event],
) -> Bool {
  every later: List<Int> {
    if history.is_snapshot(later) and is_within(start, later) and includes(later, target) {
      is_within(cut, later) and every event in events { includes(later, event) }
    }
  }
}
