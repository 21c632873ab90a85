// Puts the steps of the logs in an order that sends each message before it's received. An ordering
// is a list of processes, each of which takes its next step in turn.
part proofs/cycles

import ./history { Event, History, Link, includes, stepped, zeros }

// Each of these links is received before the next one is sent, and the last before the first.
internal data Cycle { links: List<Int> }

// Returns an ordering that reaches each milestone in turn, by taking only the steps that it depends
// on, and then takes the steps that are left.
internal fn ordering_through(history: History, milestones: [Event]) -> List<Int> fails Cycle {
  proved require every milestone in milestones { includes(history.end, milestone) }
  claim if succeeds { is_ordering(history, result) }
  claim if fails Cycle { links } { is_cycle(history, links) }

  var steps = List<Int>(), cut = history.start(), passed = List.filled(cut.size, 0)
  for milestone in milestones { reach(history, milestone, edit steps, edit cut, edit passed) }

  for process, state in history.end {
    invariant every done in 0..process { cut[done] == history.end[done] }

    reach(history, Event { process, state }, edit steps, edit cut, edit passed)
  }

  steps
}

// The number of steps in each ordering.
internal fn step_count(history: History) -> Size {
  proved require any steps: List<Int> { is_ordering(history, steps) }
  claim never panics
  claim result == history.end.sum() and result <= 1 << 48

  prove every steps: List<Int> {
    if is_ordering(history, steps) { history.end.sum() == steps.size }
  } by {
    steps_add_up(history, steps)
  }

  history.end.sum()
}

// A goal that can't be reached until a link has been sent.
data Blocked { goal: Event, link: Int }

// Takes the steps that the target depends on, and then the target itself. For each process,
// `passed` counts the arrivals at its next step that have been found to be sent.
fn reach(
  history: History,
  target: Event,
  edit steps: List<Int>,
  edit cut: List<Int>,
  edit passed: List<Int>,
) fails Cycle {
  proved require includes(history.end, target)
  proved require is_walk(history, steps) and cut == after(history, steps)
  proved require keeps_places(history, cut, passed)
  claim keeps_places(history, cut, passed)
  claim is_walk(history, steps) and cut == after(history, steps)
  claim every process, state in old cut { state <= cut[process] }
  claim if succeeds { includes(cut, target) }
  claim if fails Cycle { links } { is_cycle(history, links) }

  var goal = target, blocked = List<Blocked>()
  loop {
    invariant is_walk(history, steps) and cut == after(history, steps)
    invariant includes(history.end, goal)
    invariant every each in blocked { includes(history.end, each.goal) }
    invariant target == if blocked.is_empty() { goal } else { blocked[0].goal }
    invariant blocked.size < cut.size
    invariant are_blocked(history, blocked, goal, cut)
    invariant keeps_places(history, cut, passed)

    // Between steps, the list of blocked goals first shrinks and then grows.
    decreases (
      steps_left(history, cut),
      if includes(cut, goal) { cut.size + 1 + blocked.size } else { cut.size - blocked.size },
    )

    if cut[goal.process] >= goal.state {
      goal = (blocked.pop() else return).goal
    } else if history.awaited(cut, goal.process, edit passed[goal.process]) is some(link) {
      blocked.push(Blocked { goal, link })
      goal = history.links[link].sent

      // With a goal for every process, the new one makes two for some process.
      if blocked.size == cut.size {
        fail cycle_in(history, blocked.reversed().map(each => each.link))
      }
    } else {
      proof one_step_further(history, steps, goal.process)
      steps.push(goal.process)
      cut[goal.process] += 1
      passed[goal.process] = 0
    }
  }
}

// Follows a chain of links, each received before the next one is sent, until it comes back to a
// process that it has left.
fn cycle_in(history: History, chain: [Int]) -> Cycle {
  proved require chain.size == history.end.size and chain.size > 0 and is_chain(history, chain)
  claim is_cycle(history, result.links)

  var left_by: List<Int?> = List.filled(history.end.size, none)
  for last, position in chain {
    invariant left_by.count(each => each is not none) == last
    invariant every process, each in left_by {
      if each is some(first) {
        0 <= first < last and history.links[chain[first]].sent.process == process
      }
    }

    invariant last == 0 or left_by[history.links[chain[last - 1]].received.process] is none

    link = history.links[position]
    left_by[link.sent.process] = last
    if left_by[link.received.process] is some(first) { return Cycle { links: chain[first..=last] } }
  }

  never
}

// Each link is received before the next one is sent, and the last before the first.
internal spec fn is_cycle(history: History, links: [Int]) -> Bool {
  links.size > 0
    and (every position in links {
      0 <= position < history.links.size and delays(history.links[position])
    })
    and (every at in 1..links.size {
      leads_to(history.links[links[at - 1]], history.links[links[at]])
    })
    and leads_to(history.links[links[links.size - 1]], history.links[links[0]])
}

// The second link is sent by the step that receives the first, or by a later step of that process.
internal spec fn leads_to(first: Link, second: Link) -> Bool {
  first.received.process == second.sent.process and first.received.state <= second.sent.state
}

// The link is received by a step, and isn't one that its process has sent itself by then.
internal spec fn delays(link: Link) -> Bool {
  link.received.state > 0
    and (link.sent.process != link.received.process or link.sent.state > link.received.state)
}

// The cut that some steps lead to.
internal spec fn after(history: History, steps: [Int]) -> [Int] {
  claim result.size == history.end.size

  last = steps.last() else return zeros(history.end.size)
  stepped(after(history, steps[..steps.size - 1]), last)
}

// Each process's count is only of arrivals at its next step that have been sent.
spec fn keeps_places(history: History, cut: [Int], passed: [Int]) -> Bool {
  passed.size == cut.size
    and every process, count in passed { history.are_sent(cut, process, count) }
}

spec fn steps_left(history: History, cut: [Int]) -> Int { max(0, history.end.sum() - cut.sum()) }

// Each step is by one of the processes, and leads to a snapshot.
internal spec fn is_walk(history: History, steps: [Int]) -> Bool {
  (every process in steps { 0 <= process < history.end.size })
    and every taken in 0..=steps.size { history.is_snapshot(after(history, steps[..taken])) }
}

// An ordering that's consistent with the logs is a walk that takes every step.
internal spec fn is_ordering(history: History, steps: [Int]) -> Bool {
  is_walk(history, steps) and after(history, steps) == history.end
}

internal proof fn one_step_further(history: History, steps: [Int], process: Int) {
  require is_walk(history, steps) and 0 <= process < history.end.size
  require history.is_snapshot(stepped(after(history, steps), process))
  claim is_walk(history, steps + [process])
  claim after(history, steps + [process]) == stepped(after(history, steps), process)
}

internal proof fn steps_add_up(history: History, steps: [Int]) {
  require every process in steps { 0 <= process < history.end.size }
  claim after(history, steps).sum() == steps.size
}

internal proof fn step_taken(history: History, steps: [Int], taken: Int) {
  require 1 <= taken <= steps.size
  claim after(history, steps[..taken])
    == stepped(after(history, steps[..taken - 1]), steps[taken - 1])
}
