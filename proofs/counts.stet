// Why a tally can be searched, and why the channels' loads add up to the messages in flight.
part of counts

proof fn sorted_count(states: [Int], limit: Int, count: Int) {
  require 1 <= count <= states.size and every i in 1..states.size { states[i - 1] <= states[i] }
  claim (states.count(state => state <= limit) >= count) == (states[count - 1] <= limit)

  if states[count - 1] <= limit {
    prove every state in states[..count] { state <= limit }
    prove states[..count].count(state => state <= limit) == count
  }
}
