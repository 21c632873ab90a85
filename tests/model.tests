// A slow, plain reading of the spec, which calls nothing of the package's. It lists every way to
// interleave the steps, and keeps those that never receive a message before it's sent.
import random
import snapshots { Condition, Message, Pick, Process, Verdict }
import ./builders { add_up_to }

// What a run's messages carry, and so what its random conditions ask about them.
pub type Cargo =
  | nothing
  // Kinds and small values, which the conditions count or give to joint tests.
  | for_counts
  // The same with values that are further apart, which the conditions also total.
  | for_totals

pub data Run { processes: List<Process<Int>>, messages: List<Message>, cargo: Cargo = :nothing }

// Makes logs of a few steps, whose states are from 0 to 2. Its messages may form a cycle.
pub fn random_run(edit rng: random.Rng, max_steps: Int = 8) -> Run {
  var processes = List.filled_by(1 + rng.below(4), number => Process {
    name: "p{number}",
    states: [rng.below(3)],
  })

  for _ in 0..rng.below(max_steps + 1) {
    number = rng.below(processes.size)
    processes[number].states.push(rng.below(3))
  }

  var messages = List<Message>()
  for _ in 0..rng.below(6) {
    sender = processes[rng.below(processes.size)]
    receiver = processes[rng.below(processes.size)]
    sent = rng.below(sender.states.size)
    received = rng.below(receiver.states.size)
    messages.push(Message { sender: sender.name, sent, receiver: receiver.name, received })
  }

  Run { processes, messages }
}

// Any cargo gives each message a kind and a value, and lists a few more that never arrived. Those
// have any `received`, since it's ignored.
pub fn Run.add_cargo(edit self, cargo: Cargo, edit rng: random.Rng) {
  @cargo = cargo
  if cargo == :nothing { return }
  for _ in 0..rng.below(3) {
    sender = @processes[rng.below(@processes.size)]
    @messages.insert(rng.below(@messages.size + 1), Message {
      sender: sender.name,
      sent: rng.below(sender.states.size),
      receiver: @processes[rng.below(@processes.size)].name,
      received: rng.below(9) - 2,
      has_arrived: false,
    })
  }

  for edit message in @messages {
    message.kind = random_kind(edit rng)
    message.value = rng.below(4) - 1
  }

  if cargo == :for_totals {
    // In half of the runs, some may be negative.
    lowest = if rng.below(2) == 0 { 0 } else { -4 }
    for edit message in @messages { message.value = lowest + rng.below(10) }
  }
}

fn random_kind(edit rng: random.Rng) -> Text { ["", "pay", "pay", "ping"][rng.below(4)] }

fn is_among(state: Int, mask: Int) -> Bool { (mask >> state) & 1 == 1 }

pub fn Run.random_part(self, edit rng: random.Rng) -> Condition<Int> {
  if @cargo == :for_totals and rng.below(2) == 0 {
    total: Condition<Int> = :total_in_flight(rng.below(16) - 3, @random_pick(edit rng))
    return if rng.below(2) == 0 { total } else { :none_of([total]) }
  }

  if @cargo != :nothing and rng.below(2) == 0 {
    count: Condition<Int> =
      :in_flight([0, 1, 1, 1, 1, 2, 2, 3][rng.below(8)], @random_pick(edit rng))
    return if rng.below(2) == 0 { count } else { :none_of([count]) }
  }

  :local(@processes[rng.below(@processes.size)].name, is_among(_, rng.below(8)))
}

// Most picks are made to fit one of the messages, so that they pick something.
pub fn Run.random_pick(self, edit rng: random.Rng) -> Pick {
  var pick = Pick {
    sender: @processes[rng.below(@processes.size)].name,
    receiver: @processes[rng.below(@processes.size)].name,
    kind: random_kind(edit rng),
    has_arrived: rng.below(2) == 0,
  }

  if rng.below(4) > 0 and rng.choice(@messages) is some(message) {
    pick = Pick {
      sender: message.sender,
      receiver: message.receiver,
      kind: message.kind,
      has_arrived: message.has_arrived,
    }
  }

  if rng.below(2) == 0 { pick.sender = none }
  if rng.below(2) == 0 { pick.receiver = none }
  if rng.below(2) == 0 { pick.kind = none }
  if rng.below(2) == 0 { pick.has_arrived = none }
  pick
}

// The answer depends on the order of the messages, as well as on which they are.
fn has_checksum(states: [read Int], messages: [read Message], wanted: Int) -> Bool {
  var checksum = states.sum(state => state)
  for at, message in messages { checksum += (at + 1) * (message.value + message.sent + 2) }
  checksum % 3 == wanted
}

pub fn Run.random_condition(
  self,
  edit rng: random.Rng,
  depth: Int,
  has_joints: Bool,
) -> Condition<Int> {
  if depth == 0 or rng.below(4) == 0 {
    if not has_joints or rng.below(2) == 0 { return @random_part(edit rng) }
    names = List.filled_by(rng.below(4), _ => @processes[rng.below(@processes.size)].name)
    if @cargo != :nothing and rng.below(4) > 0 {
      return :joint_in_flight(names, @random_pick(edit rng), has_checksum(_, _, rng.below(3)))
    }

    return :joint(names, add_up_to(_, rng.below(names.size * 2 + 1)))
  }

  inner = List.filled_by(rng.below(5), _ => @random_condition(edit rng, depth - 1, has_joints))
  match rng.below(4) {
    0 => :all_of(inner)
    1 => :any_of(inner)
    2 => :none_of(inner)
    else => :at_least(rng.below(inner.size + 2), inner)
  }
}

// Most random conditions hold at the start or the end, or nowhere, which is easy to decide. So this
// tries several times for one that holds only in between.
pub fn Run.hard_condition(self, edit rng: random.Rng, has_joints: Bool) -> Condition<Int> {
  start = @processes.map(_ => 0)
  end = @processes.map(process => process.states.size - 1)
  for _ in 0..10 {
    condition = @random_condition(edit rng, 2, has_joints)
    cut = end.map(last => rng.below(last + 1))
    if @holds(condition, cut) and not @holds(condition, start) and not @holds(condition, end) {
      return condition
    }
  }

  @random_condition(edit rng, 2, has_joints)
}

pub fn Run.holds(self, condition: Condition<Int>, cut: [Int]) -> Bool {
  match condition {
    :local(name, test) => test(@value_of(name, cut))
    :joint(names, test) => test(names.map(name => @value_of(name, cut)))
    :joint_in_flight(names, pick, test) =>
      test(names.map(name => @value_of(name, cut)), @in_flight(cut, pick))
    :in_flight(needed, pick) => @in_flight(cut, pick).size >= needed
    :total_in_flight(needed, pick) =>
      @in_flight(cut, pick).sum(message => i128(message.value)) >= needed
    :all_of(inner) => inner.all(each => @holds(each, cut))
    :any_of(inner) => inner.any(each => @holds(each, cut))
    :none_of(inner) => not inner.any(each => @holds(each, cut))
    :at_least(needed, inner) => inner.count(each => @holds(each, cut)) >= needed
  }
}

fn Run.value_of(self, name: Str, cut: [Int]) -> read Int {
  process = @processes.first_where(each => each.name == name) else panic("no such process")
  process.states[@state_of(name, cut)]
}

fn Run.state_of(self, name: Str, cut: [Int]) -> Int { cut[@number_of(name)] }

pub fn Run.number_of(self, name: Str) -> Int {
  @processes.find_where(process => process.name == name) else panic("no such process")
}

pub fn Run.is_consistent(self, cut: [Int]) -> Bool {
  cut.size == @processes.size
    and every number in 0..cut.size { 0 <= cut[number] < @processes[number].states.size }
    and not @messages.any(message => {
      is_received = message.has_arrived and @state_of(message.receiver, cut) >= message.received
      is_sent = @state_of(message.sender, cut) >= message.sent
      is_received and not is_sent
    })
}

pub fn is_picked(message: Message, pick: Pick) -> Bool {
  if pick.sender is some(name) and message.sender != name { return false }
  if pick.receiver is some(name) and message.receiver != name { return false }
  if pick.kind is some(kind) and message.kind != kind { return false }
  if pick.has_arrived == true and not message.has_arrived { return false }
  if pick.has_arrived == false and message.has_arrived { return false }
  true
}

pub fn Run.in_flight(self, cut: [Int], pick: Pick = Pick {}) -> List<read Message> {
  var found = List<read Message>()
  for message in @messages {
    if not is_picked(message, pick) { continue }
    is_received = message.has_arrived and @state_of(message.receiver, cut) >= message.received
    if @state_of(message.sender, cut) >= message.sent and not is_received { found.push(message) }
  }

  found
}

// Each is the list of the cuts that an ordering passes through.
pub fn Run.orderings(self) -> List<List<List<Int>>> {
  var paths: List<List<List<Int>>> = [[List.filled(@processes.size, 0)]]
  paths.retain(path => @is_consistent(path[0]))
  for taken in 0..@processes.sum(process => process.states.size - 1) {
    var longer = List<List<List<Int>>>()
    for path in paths {
      for number in 0..@processes.size {
        var cut = copy path[taken]
        cut[number] += 1
        if @is_consistent(cut) { longer.push(path + [cut]) }
      }
    }

    paths = longer
  }

  paths
}

pub fn Run.path_of(self, steps: [Int]) -> List<List<Int>> {
  List.filled_by(steps.size + 1, taken => {
    List.filled_by(@processes.size, number => steps[..taken].count(step => step == number))
  })
}

// Expects that everything that the verdict says is true.
pub fn Run.expect_true(self, verdict: Verdict, condition: Condition<Int>) {
  var meeting = List<List<Int>>(), avoiding = List<List<List<Int>>>()
  for path in @orderings() {
    met = path.filter(cut => @holds(condition, cut))
    if met.is_empty() { avoiding.push(path) }
    meeting.append(met)
  }

  match verdict {
    :impossible(steps) => expect meeting.is_empty() and avoiding.has(@path_of(steps))
    :possible(cut, steps) => expect meeting.has(cut) and avoiding.has(@path_of(steps))
    :unavoidable(cut) => expect meeting.has(cut) and avoiding.is_empty()
    :undecided(witness, ordering) => {
      expect witness is none or ordering is none
      if witness is some(cut) { expect meeting.has(cut) }
      if ordering is some(steps) { expect avoiding.has(@path_of(steps)) }
    }
  }
}
