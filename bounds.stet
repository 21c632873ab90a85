// A *bound* says that the picked messages in flight weigh at least some amount, or that they don't.
// It stands for both of the tester's conditions: in a count each message weighs 1, and in a total
// it weighs its value. A bound is *signed* if one of its messages weighs less than 0.
//
// It's judged without looking at each message. A snapshot has the sending of every message that it
// has received, so it's enough to take the weight received from the weight sent.
part proofs/bounds

import ./flights { Flight, has_happened }
import ./history { Event, History, beyond, includes }
import ./snapshots { Message }

// What a message weighs.
internal type Measure = one | value

// What some messages weigh together. There's room in an i128 to add two of these.
type Weight = i128 where -(1 << 112) <= it <= 1 << 112

// The state in which a message was sent, or received.
data Mark { state: Int, weight: Int }

// The states in which one process has sent, or received, each of some messages.
internal type Tally {
  pub readonly process: Int,
  pub readonly states: List<Int>,
  // What the first none, one, two and so on of them weigh, which needn't fit in an Int. It's empty
  // if each weighs 1, which saves a count time and memory.
  sums: List<i128>,
}
  claim @states.is_sorted() and every state in @states { state >= 0 }
  claim (@sums.is_empty() or @sums.size == @states.size + 1) and are_in_range(@sums)

// Some messages that have the same sender and the same receiver.
internal data Channel { sent: Tally, received: Tally }

// Holds when it's `wanted` whether the channels' messages in flight weigh at least `needed`.
internal type Bound {
  pub readonly channels: List<Channel>,
  pub readonly needed: Int,
  pub readonly wanted: Bool,
  // If so, sending a message can lower the weight in flight, and receiving one can raise it.
  pub readonly is_signed: Bool,
}
  claim @is_signed or every channel in @channels { channel.only_rises() }
  claim @channels.sum(channel => channel.size()) <= 1 << 49

// Weighing one channel takes two binary searches.
internal const units_per_search = 8

internal fn Measure.of(self, message: Message) -> Int {
  if self == :value { message.value } else { 1 }
}

internal fn Bound.new(flights: [Flight], measure: Measure, needed: Int, wanted: Bool) -> Bound {
  proved require every flight in flights { flight.sent.state >= 0 and flight.received.state >= 0 }
  claim result.channels.size <= flights.size
  claim every end: List<Int> {
    if every flight in flights { flight.can_read(end) } { result.can_read(end) }
  }

  claim every cut: List<Int> {
    if are_sent_first(flights, cut) {
      result.holds(cut) == ((weight_under_way(flights, measure, cut) >= needed) == wanted)
    }
  }

  is_signed = flights.any(flight => measure.of(flight.message) < 0)
  if needed <= 0 and not is_signed { return Bound { channels: [], needed, wanted, is_signed } }

  Bound { channels: channels_of(flights, measure), needed, wanted, is_signed }
}

fn channels_of(flights: [Flight], measure: Measure) -> List<Channel> {
  proved require every flight in flights { flight.sent.state >= 0 and flight.received.state >= 0 }
  claim result.size <= flights.size and result.sum(channel => channel.size()) == 2 * flights.size
  claim every end: List<Int> {
    if every flight in flights { flight.can_read(end) } {
      every channel in result { channel.can_read(end) }
    }
  }

  claim every cut: List<Int> {
    if are_sent_first(flights, cut) {
      result.sum(channel => channel.balance(cut)) == weight_under_way(flights, measure, cut)
    }
  }

  claim if has_no_negative(flights, measure) {
    every channel in result { is_never_negative(channel, flights) }
  }

  groups = flights.group_by(flight => flight.ends())
  var channels = List<Channel>()
  channels.reserve(groups.size)
  for ends, group in groups {
    spec done = groups.entry_list()[..channels.size]

    invariant channels.size <= groups.size
      and identical(_rest.entry_list(), groups.entry_list()[channels.size..])
    invariant every cut: List<Int> {
      if are_sent_first(flights, cut) {
        channels.sum(channel => channel.balance(cut))
          == done.sum(entry => weight_under_way(entry.value, measure, cut))
      }
    }

    invariant channels.sum(channel => channel.size()) == 2 * done.sum(entry => entry.value.size)
    invariant if has_no_negative(flights, measure) {
      every channel in channels { is_never_negative(channel, flights) }
    }

    prove every flight in group { flights.has(flight) }
    channels.push(Channel.new(ends, group, measure))
  }

  prove every cut: List<Int> {
    groups.entry_list().sum(entry => weight_under_way(entry.value, measure, cut))
      == weight_under_way(flights, measure, cut)
  } by {
    groups_add_up(flights, groups, measure, cut)
  }

  proof sizes_add_up(flights, groups)
  channels
}

fn Channel.new(ends: (Int, Int), flights: [Flight], measure: Measure) -> Channel {
  proved require every flight in flights {
    flight.ends() == ends and flight.sent.state >= 0 and flight.received.state >= 0
  }

  claim (result.sent.process, result.received.process) == ends
  claim result.size() == 2 * flights.size
  claim if has_no_negative(flights, measure) { is_never_negative(result, flights) }
  claim every cut: List<Int> {
    if are_sent_first(flights, cut) {
      result.balance(cut) == weight_under_way(flights, measure, cut)
    }
  }

  sent = Tally.new(ends.0, flights.map(flight => {
    Mark { state: flight.sent.state, weight: measure.of(flight.message) }
  }))

  received = Tally.new(ends.1, flights.map(flight => {
    Mark { state: flight.received.state, weight: measure.of(flight.message) }
  }))

  Channel { sent, received }
}

fn Tally.new(process: Int, take marks: List<Mark>) -> Tally {
  proved require every mark in marks { mark.state >= 0 }
  claim result.process == process and result.states.size == old marks.size
  claim if every mark in old marks { mark.weight >= 0 } { result.only_rises() }
  claim every cut: List<Int> { result.sum_at(cut) == weight_passed(old marks, process, cut) }

  marks.sort_by(mark => mark.state)
  states = marks.map(mark => mark.state)
  prove every cut: List<Int> {
    weight_passed(old marks, process, cut) == weight_passed(marks, process, cut)
  }

  prove every cut: List<Int> {
    if 0 <= process < cut.size {
      weight_passed(marks, process, cut)
        == marks[..states.count(state => state <= cut[process])].sum(mark => mark.weight)
    }
  } by {
    passed_come_first(marks, states, cut[process])
  }

  if marks.all(mark => mark.weight == 1) { return Tally { process, states, sums: [] } }

  var sums = List.filled(marks.size + 1, i128(0))
  for done, mark in marks {
    invariant sums.size == marks.size + 1 and are_in_range(sums)
    invariant every count in 0..=done { sums[count] == marks[..count].sum(each => each.weight) }

    sums[done + 1] = sums[done] + mark.weight
  }

  Tally { process, states, sums }
}

internal fn Bound.is_met(self, cut: [Int]) -> Bool {
  proved require @can_read(cut)
  claim result == @holds(cut)

  var in_flight: i128 = 0
  for done, channel in @channels {
    spec messages = @channels[..done].sum(each => each.size())

    invariant in_flight == @channels[..done].sum(each => @load(each, cut))
    invariant -(1 << 63) * messages <= in_flight <= (1 << 63) * messages

    prove messages + channel.size() <= 1 << 49

    if in_flight >= @needed and not @is_signed { return @wanted }

    // Unless it's signed, the balance is only negative in a cut that isn't a snapshot.
    balance = channel.sent.look_up(cut) - channel.received.look_up(cut)
    if balance > 0 or @is_signed { in_flight += balance }
  }

  (in_flight >= @needed) == @wanted
}

// Whether the bound is a constant, or a limit on each of its channels, and so needs no search.
internal fn Bound.is_simple(self) -> Bool {
  if @is_signed { return @channels.size == 1 }
  @channels.is_empty() or (@channels.size == 1 and @needed > 0) or (@needed == 1 and not @wanted)
}

// Restates the limit on a channel as one of its tallies being at least some lead ahead of the
// other.
internal fn Bound.as_lead(self, channel: Channel) -> (read Tally, read Tally, i128) {
  from channel

  if @wanted {
    (channel.sent, channel.received, @lead())
  } else {
    (channel.received, channel.sent, @lead())
  }
}

internal fn Bound.lead(self) -> i128 {
  if @wanted { @needed } else { 1 - i128(@needed) }
}

// Whether it holds just when one of its channels would be enough alone.
internal fn Bound.can_split(self) -> Bool {
  @wanted and @needed == 1 and @channels.size > 1 and not @is_signed
}

// Returns the same bound for each channel.
internal fn Bound.split(take self) -> List<Bound> {
  proved require @can_split()
  claim result.size == old @channels.size and every bound in result { bound.channels.size == 1 }
  claim every end: List<Int> {
    if (old self).can_read(end) {
      every bound in result { bound.can_read(end) }
    }
  }

  claim every cut: List<Int> {
    (old self).holds(cut) == result.any(bound => bound.holds(cut))
  }

  Bound { channels, needed, wanted, is_signed } = take self
  var bounds = List<Bound>()
  for channel in take channels {
    bounds.push(Bound { channels: [channel], needed, wanted, is_signed })
  }

  bounds
}

// The step by which that many of the tally's messages have been passed.
internal fn Tally.step_to(self, count: Int, history: History) -> Event {
  proved require 0 <= @process < history.end.size
  claim history.has_process_of(result)
  claim every cut: List<Int> {
    if history.is_cut(cut) { includes(cut, result) == (@passed(cut) >= count) }
  }

  if count > @states.size { return beyond(history.end, @process) }
  prove every cut: List<Int> {
    if history.is_cut(cut) and count > 0 {
      (@passed(cut) >= count) == (@states[count - 1] <= cut[@process])
    }
  } by {
    sorted_count(@states, cut[@process], count)
  }

  Event { process: @process, state: if count <= 0 { 0 } else { @states[count - 1] } }
}

fn Tally.look_up(self, cut: [Int]) -> Weight {
  proved require 0 <= @process < cut.size
  claim result == @sum_at(cut)

  @weight_of_first(@count_passed(cut))
}

internal fn Tally.count_passed(self, cut: [Int]) -> Int {
  proved require 0 <= @process < cut.size
  claim result == @passed(cut)

  @states.partition_point(state => state <= cut[@process])
}

// The most that the tally ever comes to.
internal fn Tally.highest(self) -> Weight {
  claim every cut: List<Int> { @sum_at(cut) <= result }

  @sums.max() else @states.size
}

internal fn Tally.lowest(self) -> Weight {
  claim every cut: List<Int> { result <= @sum_at(cut) }

  @sums.min() else 0
}

internal fn Tally.weight_of_first(self, count: Int) -> i128 {
  proved require 0 <= count <= @states.size

  if @sums.is_empty() { count } else { @sums[count] }
}

// The claims are written in terms of these definitions, which are never compiled.

// How many of the tally's messages the cut has.
internal spec fn Tally.passed(self, cut: [Int]) -> Int {
  claim 0 <= result <= @states.size

  if 0 <= @process < cut.size { @states.count(state => state <= cut[@process]) } else { 0 }
}

internal spec fn Tally.sum_at(self, cut: [Int]) -> Int { @weight_of_first(@passed(cut)) }

internal spec fn Tally.only_rises(self) -> Bool { @sums.is_sorted() }

internal spec fn Channel.only_rises(self) -> Bool { @sent.only_rises() and @received.only_rises() }

spec fn Channel.size(self) -> Int { @sent.states.size + @received.states.size }

internal spec fn Channel.balance(self, cut: [Int]) -> Int {
  @sent.sum_at(cut) - @received.sum_at(cut)
}

internal spec fn Bound.load(self, channel: Channel, cut: [Int]) -> Int {
  if @is_signed { channel.balance(cut) } else { max(0, channel.balance(cut)) }
}

internal spec fn Bound.holds(self, cut: [Int]) -> Bool {
  (@channels.sum(channel => @load(channel, cut)) >= @needed) == @wanted
}

internal spec fn Channel.can_read(self, cut: [Int]) -> Bool {
  0 <= @sent.process < cut.size and 0 <= @received.process < cut.size
}

internal spec fn Bound.can_read(self, cut: [Int]) -> Bool {
  every channel in @channels { channel.can_read(cut) }
}

internal spec fn weight_under_way(flights: [Flight], measure: Measure, cut: [Int]) -> Int {
  flights.sum(flight => weight_at(flight, measure, cut))
}

spec fn weight_at(flight: Flight, measure: Measure, cut: [Int]) -> Int {
  if flight.is_under_way(cut) { measure.of(flight.message) } else { 0 }
}

spec fn weight_passed(marks: [Mark], process: Int, cut: [Int]) -> Int {
  marks.sum(mark => if 0 <= process < cut.size and mark.state <= cut[process] {
    mark.weight
  } else {
    0
  })
}

spec fn is_never_negative(channel: Channel, flights: [Flight]) -> Bool {
  channel.only_rises() and every cut: List<Int> {
    if are_sent_first(flights, cut) { channel.balance(cut) >= 0 }
  }
}

spec fn has_no_negative(flights: [Flight], measure: Measure) -> Bool {
  every flight in flights { measure.of(flight.message) >= 0 }
}

// Each could be the sum of as many Ints as there are sums before it.
spec fn are_in_range(sums: [i128]) -> Bool {
  every count, sum in sums { Int.min_value() * count <= sum <= Int.max_value() * count }
}

internal spec fn are_sent_first(flights: [Flight], cut: [Int]) -> Bool {
  every flight in flights {
    if has_happened(flight.received, cut) { has_happened(flight.sent, cut) }
  }
}
