// The fast method for a list of parts that must all hold at once, after Garg and Waldecker. It only
// ever moves forward through the logs, so it never lists combinations of states.
//
// A *solution* is a snapshot that the ties allow, and in which every part holds.
import ./budget { Budget, Exhausted }
import ./formula { Part }
import ./history { Event, History, includes }
import ./ties { Ties, units_per_lookup }

// A part keeps a byte for each state, and this many are scanned in about the time of a unit.
const states_per_unit = 256

// Returns the earliest solution.
internal fn earliest(
  history: History,
  parts: [read Part],
  ties: Ties,
  edit budget: Budget,
) -> List<Int>? fails Exhausted {
  proved require ties.fit(history) and every part in parts { part.fits(history.end) }
  claim budget.left <= old budget.left
  claim if succeeds and result is some(cut) {
    history.is_snapshot(cut) and ties.allow(cut) and all_hold(parts, cut)
  }

  claim if succeeds and result is none {
    every cut: List<Int> {
      if history.is_snapshot(cut) and ties.allow(cut) { not all_hold(parts, cut) }
    }
  }

  budget.spend(history.end.size)
  var cut = history.start()
  if move_on(history, parts, ties, edit cut, ties.first, edit budget) { cut } else { none }
}

// Whether there's a solution, for a caller that has paid for one cut and has no use for it.
internal fn has_solution(
  history: History,
  parts: [read Part],
  ties: Ties,
  edit budget: Budget,
) -> Bool fails Exhausted {
  proved require ties.fit(history) and every part in parts { part.fits(history.end) }
  claim budget.left <= old budget.left
  claim if succeeds and not result {
    every cut: List<Int> { not is_solution(history, parts, ties, cut) }
  }

  var cut = history.start()
  move_on(history, parts, ties, edit cut, ties.first, edit budget)
}

// Moves a snapshot forward as little as it can, so that it includes the targets, follows the ties
// and has every part hold. A part that's false in the current snapshot is false in any solution
// until its next true state, so the snapshot can skip to there. Returns false if there's no such
// snapshot.
internal fn move_on(
  history: History,
  parts: [read Part],
  ties: Ties,
  edit cut: List<Int>,
  targets: [Event],
  edit budget: Budget,
) -> Bool fails Exhausted {
  proved require ties.fit(history) and every part in parts { part.fits(history.end) }
  proved require history.is_snapshot(cut) and ties.are_followed(cut)
  proved require every target in targets { history.has_process_of(target) }
  claim budget.left <= old budget.left
  claim if succeeds and result { is_goal(history, parts, ties, old cut, targets, cut) }
  claim if succeeds {
    every goal: List<Int> {
      if is_goal(history, parts, ties, old cut, targets, goal) { result and is_within(cut, goal) }
    }
  }

  for done, target in targets {
    invariant history.is_snapshot(cut) and ties.are_followed(cut) and is_within(old cut, cut)
    invariant precedes_goals(history, parts, ties, old cut, targets, cut)
    invariant every at in 0..done { includes(cut, targets[at]) }

    if not advance(history, ties, edit cut, target, edit budget) { return false }
  }

  loop {
    invariant history.is_snapshot(cut) and ties.are_followed(cut) and is_within(old cut, cut)
    invariant precedes_goals(history, parts, ties, old cut, targets, cut)
    invariant every target in targets { includes(cut, target) }
    decreases budget.left

    budget.spend(parts.size)
    if parts.all(part => part.holds[cut[part.process]]) { return true }
    for part in parts {
      state = next_state(part, cut[part.process], true, edit budget)
      if not advance(history, ties, edit cut, Event { process: part.process, state }, edit budget) {
        return false
      }
    }
  }
}

// Returns the first state from `start` on in which the part's truth is `wanted`, or else the number
// of states.
internal fn next_state(part: Part, start: Int, wanted: Bool, edit budget: Budget) -> Int
    fails Exhausted {
  proved require 0 <= start <= part.holds.size
  claim if succeeds {
    start <= result <= part.holds.size
      and (result == part.holds.size or part.holds[result] == wanted)
      and every state in start..result { part.holds[state] != wanted }
  }

  skipped = part.holds[start..].find(wanted) else { part.holds.size - start }
  budget.spend(1 + skipped / states_per_unit)
  start + skipped
}

// Moves a snapshot forward as little as it can, so that it includes the target and follows the
// ties. Returns false if that would take a step beyond the end of a log.
internal fn advance(
  history: History,
  ties: Ties,
  edit cut: List<Int>,
  target: Event,
  edit budget: Budget,
) -> Bool fails Exhausted {
  proved require history.is_snapshot(cut) and history.has_process_of(target)
  proved require ties.fit(history) and ties.are_followed(cut)
  claim if succeeds and result {
    history.is_snapshot(cut)
      and ties.are_followed(cut)
      and includes(cut, target)
      and is_within(old cut, cut)
  }

  claim if succeeds and result { is_forced(history, ties, old cut, target, cut, []) }
  claim if succeeds and not result {
    every later: List<Int> {
      if history.is_snapshot(later) and ties.are_followed(later) and is_within(old cut, later) {
        not includes(later, target)
      }
    }
  }

  claim if succeeds and ties.later.is_empty() and includes(history.end, target) { result }
  claim budget.left <= old budget.left

  var needed: List<Event> = [target]
  while needed.last() is some(event) {
    invariant history.is_cut(cut) and every each in needed { history.has_process_of(each) }
    invariant is_within(old cut, cut)
    invariant if ties.later.is_empty() and includes(history.end, target) {
      every each in needed { includes(history.end, each) }
    }

    invariant includes(cut, target) or needed.has(target)
    invariant every link in history.links {
      if includes(cut, link.received) { includes(cut, link.sent) or needed.has(link.sent) }
    }

    invariant every step, events in ties.later {
      if includes(cut, step) {
        every each in events { includes(cut, each) or needed.has(each) }
      }
    }

    invariant is_forced(history, ties, old cut, target, cut, needed)
    decreases (budget.left, needed.size)

    if cut[event.process] >= event.state {
      needed.pop()
      continue
    }

    if event.state > history.end[event.process] { return false }

    // A step that receives nothing and has no ties needs no other, so a run of those is passed
    // over.
    state = cut[event.process]
    limit = min(event.state, history.next_receipt(event.process, state))
    cut[event.process] = ties.next_tied(event.process, state, limit)
    arrivals = history.arrivals_at(event.process, cut[event.process])
    budget.spend(1 + arrivals.size)
    spec waiting = needed
    for done, position in arrivals {
      invariant needed == waiting + arrivals[..done].map(each => history.links[each].sent)

      needed.push(history.links[position].sent)
    }

    if ties.later.is_empty() { continue }
    budget.spend(units_per_lookup)
    if ties.later.get(Event { process: event.process, state: cut[event.process] }) is some(tied) {
      needed.extend(tied)
    }
  }

  true
}

// The claims are written in terms of these definitions, which are never compiled.

internal spec fn all_hold(parts: [read Part], cut: [Int]) -> Bool {
  every part in parts { part.is_true(cut) }
}

internal spec fn is_within(cut: [Int], later: [Int]) -> Bool {
  cut.size == later.size and every process, state in cut { state <= later[process] }
}

internal spec fn is_solution(history: History, parts: [read Part], ties: Ties, cut: [Int]) -> Bool {
  history.is_snapshot(cut) and ties.allow(cut) and all_hold(parts, cut)
}

// Whether a move from `start` to the targets could end at this cut.
spec fn is_goal(
  history: History,
  parts: [read Part],
  ties: Ties,
  start: [Int],
  targets: [Event],
  cut: [Int],
) -> Bool {
  history.is_snapshot(cut)
    and ties.are_followed(cut)
    and all_hold(parts, cut)
    and is_within(start, cut)
    and every target in targets { includes(cut, target) }
}

spec fn precedes_goals(
  history: History,
  parts: [read Part],
  ties: Ties,
  start: [Int],
  targets: [Event],
  cut: [Int],
) -> Bool {
  every goal: List<Int> {
    if is_goal(history, parts, ties, start, targets, goal) { is_within(cut, goal) }
  }
}

// Every snapshot from `start` on that follows the ties and includes the target also includes the
// cut and the events.
internal spec fn is_forced(
  history: History,
  ties: Ties,
  start: [Int],
  target: Event,
  cut: [Int],
  events: [Event],
) -> Bool {
  every later: List<Int> {
    if history.is_snapshot(later)
        and ties.are_followed(later)
        and is_within(start, later)
        and includes(later, target) {
      is_within(cut, later) and every event in events { includes(later, event) }
    }
  }
}
