// Why a tally can be searched, and why the channels' loads add up to the messages in flight.
part of counts

proof fn sorted_total(states: [Int], limit: Int, total: Int) {
  require 1 <= total <= states.size and every i in 1..states.size { states[i - 1] <= states[i] }
  claim (states.count(state => state <= limit) >= total) == (states[total - 1] <= limit)

  if states[total - 1] <= limit {
    prove every state in states[..total] { state <= limit }
    prove states[..total].count(state => state <= limit) == total
  }
}

proof fn load_is_difference(flights: [Flight], cut: [Int]) {
  require are_sent_first(flights, cut)
  claim flights.count(flight => flight.is_under_way(cut))
    == flights.count(flight => has_happened(flight.sent, cut))
      - flights.count(flight => has_happened(flight.received, cut))
}

proof fn groups_add_up(flights: [Flight], groups: Map<(Int, Int), List<Flight>>, cut: [Int]) {
  require every flight in flights { groups.has(flight.ends()) }
  require every ends, group in groups {
    identical(group, flights.filter(flight => flight.ends() == ends))
  }

  claim groups.entry_list().sum(entry => count_under_way(entry.value, cut))
    == count_under_way(flights, cut)

  first_groups_add_up(flights, groups, cut, groups.size)
}

spec fn is_among_first(flight: Flight, groups: Map<(Int, Int), List<Flight>>, count: Int) -> Bool {
  any at in 0..min(count, groups.size) { groups.entry_list()[at].key == flight.ends() }
}

proof fn first_groups_add_up(
  flights: [Flight],
  groups: Map<(Int, Int), List<Flight>>,
  cut: [Int],
  count: Int,
) {
  require 0 <= count <= groups.size and every ends, group in groups {
    identical(group, flights.filter(flight => flight.ends() == ends))
  }

  claim groups.entry_list()[..count].sum(entry => count_under_way(entry.value, cut))
    == flights.count(flight => flight.is_under_way(cut) and is_among_first(flight, groups, count))
  decreases count

  // No two groups have the same ends, so the last one adds only flights that weren't counted yet.
  if count > 0 { first_groups_add_up(flights, groups, cut, count - 1) }
}
