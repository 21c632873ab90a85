// Why goals that block one another make a cycle, and why no ordering is consistent with a cycle.
part of orderings

// The link holds up the next step of its receiver.
spec fn holds_up(history: History, position: Int, goal: Event, cut: [Int]) -> Bool {
  0 <= position < history.links.size
    and 0 <= goal.process < cut.size
    and delays(history.links[position])
    and history.links[position].received.process == goal.process
    and history.links[position].received.state <= min(goal.state, cut[goal.process] + 1)
}

// Each goal after the first is the sending of the link that the one before it waits for.
spec fn are_blocked(history: History, blocked: [Blocked], goal: Event, cut: [Int]) -> Bool {
  (every each in blocked { holds_up(history, each.link, each.goal, cut) })
    and (every at in 1..blocked.size {
      blocked[at].goal == history.links[blocked[at - 1].link].sent
    })
    and (blocked.size == 0 or goal == history.links[blocked[blocked.size - 1].link].sent)
    and every later in 0..blocked.size {
      every earlier in 0..=later {
        is_in_order(history.links[blocked[earlier].link], history.links[blocked[later].link])
      }
    }
}

// If one process receives the first link and sends the second, it does so in that order.
spec fn is_in_order(first: Link, second: Link) -> Bool {
  first.received.process != second.sent.process or leads_to(first, second)
}

// Each link leads to the next, and closes a cycle if it comes back to an earlier one's sender.
spec fn is_chain(history: History, chain: [Int]) -> Bool {
  (every position in chain {
    0 <= position < history.links.size and delays(history.links[position])
  })
    and (every at in 1..chain.size {
      leads_to(history.links[chain[at - 1]], history.links[chain[at]])
    })
    and every last in 0..chain.size {
      every first in 0..=last {
        is_in_order(history.links[chain[last]], history.links[chain[first]])
      }
    }
}

proof fn cycle_is_never_sent(history: History, links: [Int], steps: [Int], taken: Int) {
  require is_cycle(history, links) and is_walk(history, steps) and 0 <= taken <= steps.size
  claim every position in links {
    not includes(after(history, steps[..taken]), history.links[position].sent)
  }

  decreases taken

  if taken > 0 {
    cycle_is_never_sent(history, links, steps, taken - 1)
    step_taken(history, steps, taken)
  }

  // To send a link, a process has to have received the one before it, which no earlier step sent.
  prove every at in 0..links.size {
    not includes(after(history, steps[..taken]), history.links[links[at]].sent)
  } by {
    previous = history.links[links[if at == 0 { links.size - 1 } else { at - 1 }]]
    prove leads_to(previous, history.links[links[at]]) and delays(previous)
  }
}

internal proof fn cycle_has_no_ordering(history: History, links: [Int]) {
  require is_cycle(history, links)
  claim every steps: List<Int> { not is_ordering(history, steps) }

  prove every steps: List<Int> {
    if is_walk(history, steps) { after(history, steps) != history.end }
  } by {
    cycle_is_never_sent(history, links, steps, steps.size)
  }
}
