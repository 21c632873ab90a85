// Why a list of flights can stand for the messages that were picked.
part of snapshots

// The flight has its message's two ends, and no snapshot has its receipt without its sending.
spec fn Logs.is_flight(self, flight: Flight) -> Bool {
  @history.has_process_of(flight.sent)
    and @history.has_process_of(flight.received)
    and @numbers.get(flight.message.sender) == flight.sent.process
    and @numbers.get(flight.message.receiver) == flight.received.process
    and flight.sent.state == flight.message.sent
    and if flight.message.has_arrived {
      flight.received.state == flight.message.received
        and @history.links.has(Link { sent: flight.sent, received: flight.received })
    } else {
      flight.received.state > @history.end[flight.received.process]
    }
}

proof fn flights_stand_for_messages<State: Owned>(
  logs: Logs<State>,
  pick: Pick,
  flights: [Flight],
  cut: [Int],
) {
  spec picked = logs.messages.filter(message => pick.has(message))

  require logs.history.is_cut(cut) and flights.size == picked.size
  require every at, flight in flights { flight.message == picked[at] and logs.is_flight(flight) }

  claim under_way(flights, cut) == logs.picked_in_flight(pick, cut)

  prove every done in 0..=flights.size {
    under_way(flights[..done], cut)
      == picked[..done].filter(message => logs.is_in_flight(message, cut))
  }

  prove flights[..flights.size] == flights and picked[..flights.size] == picked
  filters_combine(logs, pick, logs.messages, cut)
}

proof fn filters_combine<State: Owned>(
  logs: Logs<State>,
  pick: Pick,
  messages: [Message],
  cut: [Int],
) {
  claim messages
      .filter(message => pick.has(message))
      .filter(message => logs.is_in_flight(message, cut))
    == messages.filter(message => pick.has(message) and logs.is_in_flight(message, cut))
}
