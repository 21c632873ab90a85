// Why a tally can be searched, and why the channels' loads add up to the messages in flight.
part of bounds

proof fn sorted_count(states: [Int], limit: Int, count: Int) {
  require 1 <= count <= states.size and every i in 1..states.size { states[i - 1] <= states[i] }
  claim (states.count(state => state <= limit) >= count) == (states[count - 1] <= limit)
}

proof fn passed_come_first(marks: [Mark], states: [Int], limit: Int) {
  spec passed = states.count(state => state <= limit)

  require states == marks.map(mark => mark.state)
    and every i in 1..states.size { states[i - 1] <= states[i] }

  claim marks.sum(mark => if mark.state <= limit { mark.weight } else { 0 })
    == marks[..passed].sum(mark => mark.weight)

  prove every at in 0..marks.size { (marks[at].state <= limit) == (at < passed) } by {
    sorted_count(states, limit, at + 1)
  }
}

spec fn are_groups(flights: [Flight], groups: Map<(Int, Int), List<Flight>>) -> Bool {
  (every flight in flights { groups.has(flight.ends()) }) and every ends, group in groups {
    identical(group, flights.filter(flight => flight.ends() == ends))
  }
}

proof fn groups_add_up(
  flights: [Flight],
  groups: Map<(Int, Int), List<Flight>>,
  measure: Measure,
  cut: [Int],
) {
  require are_groups(flights, groups)
  claim groups.entry_list().sum(entry => weight_under_way(entry.value, measure, cut))
    == weight_under_way(flights, measure, cut)

  first_groups_add_up(flights, groups, measure, cut, groups.size)
}

spec fn is_among_first(flight: Flight, groups: Map<(Int, Int), List<Flight>>, count: Int) -> Bool {
  any at in 0..min(count, groups.size) { groups.entry_list()[at].key == flight.ends() }
}

proof fn first_groups_add_up(
  flights: [Flight],
  groups: Map<(Int, Int), List<Flight>>,
  measure: Measure,
  cut: [Int],
  count: Int,
) {
  require 0 <= count <= groups.size and every ends, group in groups {
    identical(group, flights.filter(flight => flight.ends() == ends))
  }

  claim groups.entry_list()[..count].sum(entry => weight_under_way(entry.value, measure, cut))
    == flights.sum(flight => if is_among_first(flight, groups, count) {
      weight_at(flight, measure, cut)
    } else {
      0
    })

  decreases count

  // No two groups have the same ends, so the last one adds only flights that weren't counted yet.
  if count > 0 {
    first_groups_add_up(flights, groups, measure, cut, count - 1)
  }
}

proof fn sizes_add_up(flights: [Flight], groups: Map<(Int, Int), List<Flight>>) {
  require are_groups(flights, groups)
  claim groups.entry_list().sum(entry => entry.value.size) == flights.size

  sum_by_groups(flights, flight => flight.ends(), groups, _ => 1)
}
