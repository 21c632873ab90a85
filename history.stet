// The shape of some logs: how long each is, and which steps the messages link. It knows nothing of
// what the states hold.
//
// Processes and states are numbered from 0. A *cut* picks one state of each process, and a
// *snapshot* is a cut that includes the sending of every message whose receipt it includes.

// The step that takes a process into a state. State 0 is where the process begins, so every cut
// includes it.
internal data Event { process: Int, state: Int }

// A message's two steps. One that never arrived is received `beyond` the end of its receiver's log.
// No cut includes that step, so the link orders nothing, and is in flight from its sending on.
internal data Link { sent: Event, received: Event }

// A step after the last of a process, which no cut includes.
internal fn beyond(end: [Int], process: Int) -> Event { Event { process, state: end[process] + 1 } }

internal type History {
  // The last state of each process.
  pub readonly end: List<Int>,
  pub readonly links: List<Link>,
  // For each process and state, the positions of the links that are received there.
  arrivals: List<List<List<Int>>>,
  // For each process and state, the next state in which a link is received, or else the number of
  // states.
  receipts: List<List<Int>>,
}
  claim every last in @end { last >= 0 }
  claim every link in @links { fits(link, @end) }
  claim is_index(@arrivals, @end, @links, @links.size)
  claim @receipts.size == @arrivals.size
  claim every process, states in @arrivals { are_next_receipts(@receipts[process], states) }

internal fn History.new(take end: List<Int>, take links: List<Link>) -> History {
  proved require every last in end { 0 <= last < Int.max_value() }
  proved require every link in links { fits(link, end) }
  claim never panics
  claim result.end == old end and result.links == old links

  var arrivals = end.map(last => List.filled(last + 1, List<Int>()))
  for position, link in links {
    if link.received != beyond(end, link.received.process) {
      arrivals[link.received.process][link.received.state].push(position)
    }
  }

  receipts = arrivals.map(states => next_receipts(states))
  History { end, links, arrivals, receipts }
}

fn next_receipts(arrivals: [List<Int>]) -> List<Int> {
  claim are_next_receipts(result, arrivals)

  var receipts = List.filled(arrivals.size, arrivals.size), next = arrivals.size
  for state in reverse 0..arrivals.size {
    invariant receipts.size == arrivals.size and is_next_receipt(arrivals, state - 1, next)

    receipts[state] = next
    if not arrivals[state].is_empty() { next = state }
  }

  receipts
}

// The snapshot in which no process has taken a step.
internal fn History.start(self) -> List<Int> {
  claim result == zeros(@end.size) and @is_snapshot(result)

  List.filled(@end.size, 0)
}

// Returns the positions of the links that a step receives.
internal fn History.arrivals_at(self, process: Int, state: Int) -> [Int] {
  proved require 0 <= process < @end.size and 0 <= state <= @end[process]
  claim result.size <= @links.size
  claim every position in result {
    0 <= position < @links.size and @links[position].received == Event { process, state }
  }

  claim every position, link in @links {
    if link.received == Event { process, state } { result.has(position) }
  }

  @arrivals[process][state]
}

// Returns a later state, such that the process receives nothing between the two.
internal fn History.next_receipt(self, process: Int, state: Int) -> Int {
  proved require 0 <= process < @end.size and 0 <= state <= @end[process]
  claim result > state
  claim every link in @links {
    if link.received.process == process { not (state < link.received.state < result) }
  }

  @receipts[process][state]
}

// Returns the position of a link that the next step of a process receives, and that hasn't been
// sent. `passed` counts the step's arrivals that have been found to be sent, so that asking again
// doesn't look at those again.
internal fn History.awaited(self, cut: [Int], process: Int, edit passed: Int) -> Int? {
  proved require @is_snapshot(cut) and 0 <= process < cut.size and cut[process] < @end[process]
  proved require @are_sent(cut, process, passed)
  claim @are_sent(cut, process, passed)
  claim (result is none) == @is_snapshot(stepped(cut, process))
  claim if result is some(position) {
    0 <= position < @links.size
      and @links[position].received == Event { process, state: cut[process] + 1 }
      and not includes(stepped(cut, process), @links[position].sent)
  }

  arrivals = @arrivals_at(process, cut[process] + 1)
  while passed < arrivals.size {
    sent = @links[arrivals[passed]].sent

    // A step may receive what it sends itself.
    reached = if sent.process == process { cut[process] + 1 } else { cut[sent.process] }
    if sent.state > reached { return arrivals[passed] }
    passed += 1
  }

  none
}

// The claims are written in terms of these definitions, which are never compiled.

internal spec fn includes(cut: [Int], event: Event) -> Bool {
  0 <= event.process < cut.size and 0 <= event.state <= cut[event.process]
}

// Both ends of the link are in the logs, unless it never arrived, and it doesn't make the first
// states inconsistent.
internal spec fn fits(link: Link, end: [Int]) -> Bool {
  includes(end, link.sent)
    and 0 <= link.received.process < end.size
    and 0 <= link.received.state <= end[link.received.process] + 1
    and (link.received.state > 0 or link.sent.state == 0)
}

// The event may be beyond the end of that process's log.
internal spec fn History.has_process_of(self, event: Event) -> Bool {
  0 <= event.process < @end.size and event.state >= 0
}

internal spec fn History.is_cut(self, cut: [Int]) -> Bool {
  cut.size == @end.size and every process, state in cut { 0 <= state <= @end[process] }
}

internal spec fn History.is_snapshot(self, cut: [Int]) -> Bool {
  @is_cut(cut) and every link in @links {
    if includes(cut, link.received) { includes(cut, link.sent) }
  }
}

// Whether the next step of a process has at least `count` arrivals, and the first `count` of them
// have been sent by then.
internal spec fn History.are_sent(self, cut: [Int], process: Int, count: Int) -> Bool {
  @is_cut(cut)
    and 0 <= process < cut.size
    and (count == 0 or {
      cut[process] < @end[process]
        and 0 < count <= @arrivals[process][cut[process] + 1].size
        and every at in 0..count {
          includes(stepped(cut, process), @links[@arrivals[process][cut[process] + 1][at]].sent)
        }
    })
}

internal spec fn zeros(count: Int) -> [Int] {
  claim result.size == max(count, 0) and every state in result { state == 0 }

  range_list(0, count).map(_ => 0)
}

// The cut after one more step of a process.
internal spec fn stepped(cut: [Int], process: Int) -> [Int] {
  if 0 <= process < cut.size { cut.with_item_at(process, cut[process] + 1) } else { cut }
}

// Whether arrivals lists exactly those of the first `count` links that arrived, each under the
// event that receives it.
spec fn is_index(arrivals: [List<List<Int>>], end: [Int], links: [Link], count: Int) -> Bool {
  arrivals.size == end.size
    and 0 <= count <= links.size
    and (every process, states in arrivals { states.size == end[process] + 1 })
    and (every process, states in arrivals {
      every state, positions in states {
        positions.size <= count and every position in positions {
          0 <= position < count and links[position].received == Event { process, state }
        }
      }
    })
    and every position in 0..count {
      at = links[position].received
      if includes(end, at) { arrivals[at.process][at.state].has(position) }
    }
}

spec fn are_next_receipts(receipts: [Int], arrivals: [List<Int>]) -> Bool {
  receipts.size == arrivals.size
    and every state, next in receipts { is_next_receipt(arrivals, state, next) }
}

spec fn is_next_receipt(arrivals: [List<Int>], state: Int, next: Int) -> Bool {
  -1 <= state < next <= arrivals.size
    and every between in state + 1..next { arrivals[between].size == 0 }
}
