// Long logs that scale.stet times and the tests in tests/ check. A state says whether its node
// leads.
import snapshots { Condition, Logs, Message, Pick, Process, on_each }

pub data Sample { processes: List<Process<Bool>>, messages: List<Message> = [] }

pub fn Sample.load(self) -> Logs<Bool> { Logs.new(@processes, @messages) }

pub fn names(count: Int) -> List<Text> { List.filled_by(count, number => "node {number}") }

pub fn is_leading(leads: Bool) -> Bool { leads }

pub fn leaders(count: Int) -> List<Condition<Bool>> { on_each(names(count), is_leading) }

pub fn followers(count: Int, states: Int = 1) -> Sample {
  Sample {
    processes: names(count).map(name => Process { name, states: List.filled(states, false) }),
  }
}

// Ten pairs each pass the lead back and forth, and the last few of their messages are left out.
pub fn rallies(length: Int, left_out: Int = 0) -> Sample {
  var sample = followers(20)
  for number, edit process in sample.processes {
    process.states = List.filled_by(length + 1, at => (at + number) % 2 == 0)
  }

  for first in 0..20 by 2 {
    for at in 0..length - left_out {
      sample.messages.push(Message {
        sender: "node {first + at % 2}",
        sent: at + 1,
        receiver: "node {first + 1 - at % 2}",
        received: at + 1,
        kind: "token",
      })
    }
  }

  sample
}

// Picks a stream's bytes, and not its acks.
pub const streamed = Pick { sender: "node 0", receiver: "node 1" }

// Node 0 sends 1,000 and 500 bytes in turn, and waits for an ack before it gets more than a window
// of messages ahead. `spacing` is the number of steps from one message to the next. Counting from
// 1, the message at `refund_at` has the value -1, and the one at `unacked` gets no ack.
pub fn stream(
  length: Int,
  window: Int,
  spacing: Int = 1,
  refund_at: Int? = none,
  unacked: Int? = none,
) -> Sample {
  var sample = followers(2, length * spacing + 1)
  for at in 1..=length {
    sample.messages.push(Message {
      sender: "node 0",
      sent: at * spacing,
      receiver: "node 1",
      received: at * spacing,
      kind: "data",
      value: if at == refund_at { -1 } else if at % 2 == 1 { 1000 } else { 500 },
    })

    if at + window <= length and at != unacked {
      sample.messages.push(Message {
        sender: "node 1",
        sent: at * spacing,
        receiver: "node 0",
        received: (at + window) * spacing,
        kind: "ack",
      })
    }
  }

  sample
}
