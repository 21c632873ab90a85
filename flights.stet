// Messages as a condition sees them, with numbers in place of names.
import ./history { Event }
import ./snapshots { Message }

// A message and the two steps of its link.
internal data Flight { message: read Message, sent: Event, received: Event }

internal fn Flight.ends(self) -> (Int, Int) { (@sent.process, @received.process) }

// Returns the messages that are in flight in a cut, in the order of the list.
internal fn messages_in_flight(flights: [Flight], cut: [Int]) -> List<read Message> {
  from flights

  proved require every flight in flights { flight.can_read(cut) }
  claim result == under_way(flights, cut)

  var messages = List<read Message>()
  for flight in flights {
    if cut[flight.sent.process] >= flight.sent.state
        and cut[flight.received.process] < flight.received.state {
      messages.push(flight.message)
    }
  }

  messages
}

// The claims are written in terms of these definitions, which are never compiled.

internal spec fn under_way(flights: [Flight], cut: [Int]) -> [read Message] {
  flights.filter(flight => flight.is_under_way(cut)).map(flight => flight.message)
}

internal spec fn Flight.is_under_way(self, cut: [Int]) -> Bool {
  has_happened(@sent, cut) and not has_happened(@received, cut)
}

internal spec fn has_happened(event: Event, cut: [Int]) -> Bool {
  0 <= event.process < cut.size and event.state <= cut[event.process]
}

internal spec fn Flight.can_read(self, cut: [Int]) -> Bool {
  0 <= @sent.process < cut.size and 0 <= @received.process < cut.size
}
