// What the tester supplies: each process's states, and the messages that link them.
part of snapshots

import ../history { Event, History, Link, beyond, fits, includes, zeros }
import ../orderings {
  after, cycle_has_no_ordering, is_cycle, is_ordering, ordering_through, steps_add_up,
}

// The states are in the order that the process went through them, and are numbered from 0.
pub data Process<State: Owned> { name: Text, states: List<State> }

// `sent` is the sender's first state after it sent the message, and `received` is the receiver's
// first state after it received it.
pub data Message {
  sender: Text,
  sent: Int,
  receiver: Text,
  received: Int,
  kind: Text = "",
  value: Int = 0,
  // If this is false, `received` is ignored.
  has_arrived: Bool = true,
}

// A message that orders nothing, and is in flight from its sending to the end of the logs.
pub fn Message.never_arrived(
  sender: Str,
  sent: Int,
  receiver: Str,
  kind: Str = "",
  value: Int = 0,
) -> Message {
  claim not result.has_arrived and result.kind == kind and result.value == value
  claim result.sender == sender and result.sent == sent and result.receiver == receiver

  Message { sender, sent, receiver, received: 0, kind, value, has_arrived: false }
}

pub data UnknownProcess { name: Text }

pub type InvalidLogs =
  | duplicate_name(Text)
  | no_states(Text)
  | no_such_state(Message)
  | received_before_start(Message)
  // Each of these is received before the next one is sent, and the last before the first.
  | cycle(List<Message>)

// Logs that some real run could have written.
pub type Logs<State: Owned> {
  pub readonly processes: List<Process<State>>,
  messages: List<Message>,
  numbers: Map<Text, Int>,
  history: History,
  // One ordering that's consistent with the logs, which shows that they have no cycle.
  ordering: List<Int>,
}
  claim @history.end.size == @processes.size
  claim every number, process in @processes { @history.end[number] == process.states.size - 1 }
  claim is_numbering(@numbers, @processes, @processes.size)
  claim is_ordering(@history, @ordering)
  claim is_history_of(@history, @processes, @messages)

pub fn Logs.new(take processes: List<Process<State>>, messages: [Message]) -> Logs<State>
    fails InvalidLogs | UnknownProcess {
  claim terminates
  claim never panics
  claim succeeds == any steps: List<Int> { is_run(old processes, messages, steps) }
  claim if fails InvalidLogs(fault) { has_fault(old processes, messages, fault) }
  claim if fails UnknownProcess { name } {
    (any message in messages { message.sender == name or message.receiver == name })
      and every process in old processes { process.name != name }
  }

  claim if succeeds {
    identical(result.processes, old processes) and result.messages == messages
  }

  claim if succeeds { result.history.links.size == messages.size }
  claim if succeeds {
    every position, message in messages {
      stands_for(result.history.links[position], message, result.processes)
    }
  }

  claim if succeeds {
    every steps: List<Int> {
      is_ordering(result.history, steps) == is_run(result.processes, messages, steps)
    }
  }

  proof faulty_logs_have_no_run(processes, messages)
  var numbers = Map<Text, Int>(), end = List<Int>()
  for number, process in processes {
    invariant is_numbering(numbers, processes, number) and end.size == number

    // Each log so far ends in its last state.
    invariant every done, last in end { last == processes[done].states.size - 1 and last >= 0 }

    if numbers.has(process.name) { fail InvalidLogs.duplicate_name(process.name) }
    if process.states.is_empty() { fail InvalidLogs.no_states(process.name) }
    numbers[process.name] = number
    end.push(process.states.size - 1)
  }

  var links = List<Link>()
  for position, message in messages {
    invariant links.size == position
    invariant every done, link in links {
      fits(link, end) and stands_for(link, messages[done], processes)
    }

    links.push(link_for(message, numbers, end))
  }

  history = History.new(end, links)
  proof runs_are_orderings(processes, messages, history)
  ordering = ordering_through(history, []) catch cycle {
    proof cycle_has_no_ordering(history, cycle.links)
    proof messages_make_cycle(processes, messages, history, cycle.links)
    fail InvalidLogs.cycle(cycle.links.map(position => messages[position]))
  }

  Logs { processes, messages, numbers, history, ordering }
}

fn link_for(message: Message, numbers: Map<Text, Int>, end: [Int]) -> Link {
  sent = Event { process: number_of(message.sender, numbers), state: message.sent }
  received = Event { process: number_of(message.receiver, numbers), state: message.received }
  if not (0 <= sent.state <= end[sent.process]) { fail InvalidLogs.no_such_state(message) }
  if not message.has_arrived {
    return Link { sent, received: beyond(end, received.process) }
  }

  if not (0 <= received.state <= end[received.process]) { fail InvalidLogs.no_such_state(message) }

  // Every ordering begins with the first states, so they have to be a snapshot.
  if received.state == 0 and sent.state > 0 { fail InvalidLogs.received_before_start(message) }
  Link { sent, received }
}

fn number_of(name: Str, numbers: Map<Text, Int>) -> Int {
  numbers.get(name) else fail UnknownProcess { name }
}

// The processes' names, in the order that they were given.
pub fn Logs.names(self) -> List<Text> {
  claim result.size == @processes.size
  claim every number, name in result { name == @processes[number].name }

  @processes.map(process => process.name)
}

Message is Shown {
  fn text(self) -> Text { "{@sender}[{@sent}] -> {@receiver}[{@arrival_text()}]" }
}

fn Message.arrival_text(self) -> Text {
  if @has_arrived { "{@received}" } else { "never" }
}

UnknownProcess is Shown {
  fn text(self) -> Text { "no process is named {@name}" }
}

InvalidLogs is Shown {
  fn text(self) -> Text {
    match self {
      :duplicate_name(name) => "two processes are named {name}"
      :no_states(name) => "the process {name} has no states"
      :no_such_state(message) => "the message {message} names a state that isn't in the logs"
      :received_before_start(message) => {
        "the message {message} arrives before its receiver's log begins, but is sent after its "
          + "sender's begins"
      }
      :cycle(messages) => {
        "these messages would have to arrive before they were sent: "
          + messages.map(message => "{message}").join(", ")
      }
    }
  }
}

// Whether the map gives the position of each of the first `count` processes, and nothing else.
spec fn is_numbering<State: Owned>(
  numbers: Map<Text, Int>,
  processes: [Process<State>],
  count: Int,
) -> Bool {
  0 <= count <= processes.size
    and (every name, number in numbers { 0 <= number < count and processes[number].name == name })
    and every number in 0..count { numbers.get(processes[number].name) == number }
}

spec fn stands_for<State: Owned>(
  link: Link,
  message: Message,
  processes: [Process<State>],
) -> Bool {
  processes.get(link.sent.process)?.name == message.sender
    and link.sent.state == message.sent
    and processes.get(link.received.process) is some(receiver)
    and receiver.name == message.receiver
    and message.has_arrived == (link.received.state < receiver.states.size)
    and if message.has_arrived { link.received.state == message.received }
}
