// Which messages have been sent and not yet received in a snapshot.
part of snapshots

import ../bounds { are_sent_first }
import ../flights { Flight, has_happened, messages_in_flight, under_way }

// Picks the messages that match all of the fields that are given, so `Pick {}` picks every one.
pub data Pick {
  sender: Text? = none,
  receiver: Text? = none,
  kind: Text? = none,
  // True takes only the messages that arrived by the end of the logs, and false only the others.
  has_arrived: Bool? = none,
}

// The messages that are in flight in a snapshot of these logs, in the order that they were given.
pub fn Logs.in_flight(self, snapshot: [Int]) -> List<Message> {
  require snapshot.size == @processes.size
  claim if @history.is_cut(snapshot) {
    result == @messages.filter(message => @is_in_flight(message, snapshot))
  }

  flights = @flights(Pick {})
  messages_in_flight(flights, snapshot).map(message => copy message)
}

// Returns the messages that are picked, in the order that they were given.
fn Logs.flights(self, pick: Pick) -> List<Flight> {
  from self

  proved require @has_ends(pick)
  claim result.size == @count_picked(pick)
  claim every flight in result {
    @history.has_process_of(flight.sent) and @history.has_process_of(flight.received)
  }

  claim every cut: List<Int> {
    if @history.is_cut(cut) { under_way(result, cut) == @picked_in_flight(pick, cut) }
  }

  claim every cut: List<Int> {
    if @history.is_snapshot(cut) { are_sent_first(result, cut) }
  }

  sender = pick.sender.map(name => @numbers[name])
  receiver = pick.receiver.map(name => @numbers[name])
  var flights = List<Flight>()
  for position, link in @history.links {
    spec picked = @messages[..position].filter(message => pick.has(message))

    invariant flights.size == picked.size
    invariant every at, flight in flights { flight.message == picked[at] and @is_flight(flight) }

    message = @messages[position]
    if (sender is none or sender == link.sent.process)
        and (receiver is none or receiver == link.received.process)
        and (pick.kind is none or pick.kind == message.kind)
        and (pick.has_arrived is none or pick.has_arrived == message.has_arrived) {
      flights.push(Flight { message, sent: link.sent, received: link.received })
    }
  }

  prove every cut: List<Int> {
    if @history.is_cut(cut) { under_way(flights, cut) == @picked_in_flight(pick, cut) }
  } by {
    flights_stand_for_messages(self, pick, flights, cut)
  }

  flights
}

// The claims are written in terms of these definitions, which are never compiled.

pub spec fn Logs.picked_in_flight(self, pick: Pick, cut: [Int]) -> [Message] {
  @messages.filter(message => pick.has(message) and @is_in_flight(message, cut))
}

spec fn Logs.count_picked(self, pick: Pick) -> Int { @messages.count(message => pick.has(message)) }

pub spec fn Pick.has(self, message: Message) -> Bool {
  (if @sender is some(name) { message.sender == name })
    and (if @receiver is some(name) { message.receiver == name })
    and (if @kind is some(kind) { message.kind == kind })
    and if @has_arrived is some(wanted) { message.has_arrived == wanted }
}

pub spec fn Logs.is_in_flight(self, message: Message, cut: [Int]) -> Bool {
  @has_got_to(message.sender, message.sent, cut)
    and not (message.has_arrived and @has_got_to(message.receiver, message.received, cut))
}

spec fn Logs.has_got_to(self, name: Str, state: Int, cut: [Int]) -> Bool {
  @numbers.get(name) is some(number) and 0 <= number < cut.size and cut[number] >= state
}

// Whether the logs have any sender and receiver that the pick names.
spec fn Logs.has_ends(self, pick: Pick) -> Bool {
  (if pick.sender is some(name) { @numbers.has(name) })
    and if pick.receiver is some(name) { @numbers.has(name) }
}
