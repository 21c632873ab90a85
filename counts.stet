// Counts the messages in flight without looking at each. A snapshot has the sending of every
// message that it has received, so it's enough to take the number received from the number sent.
part proofs/counts

import ./flights { Flight, has_happened }
import ./history { Event, History, includes }

// The states in which one process has sent, or received, each of some messages.
internal type Tally { pub readonly process: Int, pub readonly states: List<Int> }
  claim @states.is_sorted() and every state in @states { state >= 0 }

// Some messages that have the same sender and the same receiver.
internal data Channel { sent: Tally, received: Tally }

// Holds when it's `wanted` whether at least `needed` of the channels' messages are in flight.
internal data Count { channels: List<Channel>, needed: Size, wanted: Bool }

// Counting one channel takes two binary searches.
internal const units_per_search = 8

internal fn channels_of(flights: [Flight]) -> List<Channel> {
  proved require every flight in flights { flight.sent.state >= 0 and flight.received.state >= 0 }
  claim result.size <= flights.size
  claim every end: List<Int> {
    if every flight in flights { flight.can_read(end) } {
      every channel in result { channel.can_read(end) }
    }
  }

  claim every cut: List<Int> {
    if are_sent_first(flights, cut) {
      result.sum(channel => channel.load(cut)) == count_under_way(flights, cut)
    }
  }

  groups = flights.group_by(flight => flight.ends())
  var channels = List<Channel>()
  for ends, group in groups {
    spec done = groups.entry_list()[..channels.size]

    invariant channels.size <= groups.size
      and identical(_rest.entry_list(), groups.entry_list()[channels.size..])
    invariant every cut: List<Int> {
      if are_sent_first(flights, cut) {
        channels.sum(channel => channel.load(cut))
          == done.sum(entry => count_under_way(entry.value, cut))
      }
    }

    channels.push(Channel.new(ends, group))
  }

  prove every cut: List<Int> {
    groups.entry_list().sum(entry => count_under_way(entry.value, cut))
      == count_under_way(flights, cut)
  } by {
    groups_add_up(flights, groups, cut)
  }

  proof sum_by_groups(flights, flight => flight.ends(), groups, _ => 1)
  channels
}

fn Channel.new(ends: (Int, Int), flights: [Flight]) -> Channel {
  proved require every flight in flights {
    flight.ends() == ends and flight.sent.state >= 0 and flight.received.state >= 0
  }

  claim (result.sent.process, result.received.process) == ends
  claim every cut: List<Int> {
    if are_sent_first(flights, cut) { result.load(cut) == count_under_way(flights, cut) }
  }

  sent = Tally.new(ends.0, flights.map(flight => flight.sent.state))
  received = Tally.new(ends.1, flights.map(flight => flight.received.state))
  prove every cut: List<Int> {
    sent.total(cut) == flights.count(flight => has_happened(flight.sent, cut))
  }

  prove every cut: List<Int> {
    received.total(cut) == flights.count(flight => has_happened(flight.received, cut))
  }

  prove every cut: List<Int> {
    if are_sent_first(flights, cut) {
      sent.total(cut) - received.total(cut) == count_under_way(flights, cut)
    }
  } by {
    load_is_difference(flights, cut)
  }

  Channel { sent, received }
}

fn Tally.new(process: Int, take states: List<Int>) -> Tally {
  proved require every state in states { state >= 0 }
  claim result.process == process
  claim every limit: Int {
    result.states.count(state => state <= limit) == (old states).count(state => state <= limit)
  }

  states.sort()
  Tally { process, states }
}

internal fn Count.is_met(self, cut: [Int]) -> Bool {
  proved require @can_read(cut)
  claim result == @holds(cut)

  var in_flight = 0
  for done, channel in @channels {
    invariant in_flight == @channels[..done].sum(each => each.load(cut))

    if in_flight >= @needed { return @wanted }

    // The difference is only negative in a cut that isn't a snapshot.
    in_flight += max(0, channel.sent.look_up(cut) - channel.received.look_up(cut))
  }

  (in_flight >= @needed) == @wanted
}

// Whether the count is a constant, or a limit on each of its channels, and so needs no search.
internal fn Count.is_simple(self) -> Bool {
  @channels.is_empty() or (@channels.size == 1 and @needed > 0) or (@needed == 1 and not @wanted)
}

// The step that brings the tally up to a total.
internal fn Tally.step_to(self, total: Int, history: History) -> Event {
  proved require 0 <= @process < history.end.size
  claim history.has_process_of(result)
  claim every cut: List<Int> {
    if history.is_cut(cut) { includes(cut, result) == (@total(cut) >= total) }
  }

  if total > @states.size { return history.beyond(@process) }
  prove every cut: List<Int> {
    if history.is_cut(cut) and total > 0 {
      (@total(cut) >= total) == (@states[total - 1] <= cut[@process])
    }
  } by {
    sorted_total(@states, cut[@process], total)
  }

  Event { process: @process, state: if total <= 0 { 0 } else { @states[total - 1] } }
}

fn Tally.look_up(self, cut: [Int]) -> Int {
  proved require 0 <= @process < cut.size
  claim result == @total(cut)

  @states.partition_point(state => state <= cut[@process])
}

// The claims are written in terms of these definitions, which are never compiled.

internal spec fn Tally.total(self, cut: [Int]) -> Int {
  claim 0 <= result <= @states.size

  if 0 <= @process < cut.size { @states.count(state => state <= cut[@process]) } else { 0 }
}

internal spec fn Channel.load(self, cut: [Int]) -> Int {
  max(0, @sent.total(cut) - @received.total(cut))
}

internal spec fn Count.holds(self, cut: [Int]) -> Bool {
  (@channels.sum(channel => channel.load(cut)) >= @needed) == @wanted
}

internal spec fn Channel.can_read(self, cut: [Int]) -> Bool {
  0 <= @sent.process < cut.size and 0 <= @received.process < cut.size
}

internal spec fn Count.can_read(self, cut: [Int]) -> Bool {
  every channel in @channels { channel.can_read(cut) }
}

internal spec fn count_under_way(flights: [Flight], cut: [Int]) -> Int {
  flights.count(flight => flight.is_under_way(cut))
}

internal spec fn are_sent_first(flights: [Flight], cut: [Int]) -> Bool {
  every flight in flights {
    if has_happened(flight.received, cut) { has_happened(flight.sent, cut) }
  }
}
