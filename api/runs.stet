// Which logs a real run could have written, and what can be wrong with the others. The claims are
// written in terms of these definitions, which use only what the tester supplied, and are never
// compiled.
part of snapshots

// Whether the processes could have taken their steps in this order, and so have written these logs.
pub spec fn is_run<State: Owned>(
  processes: [Process<State>],
  messages: [Message],
  steps: [Int],
) -> Bool {
  has_own_names(processes)
    and (every message in messages { has_both_ends(processes, message) })
    and (every number in steps { 0 <= number < processes.size })
    and (every number, process in processes { steps.count_of(number) == process.states.size - 1 })
    and every taken in 0..=steps.size {
      every message in messages {
        is_sent_if_received(processes, message, states_after(processes.size, steps[..taken]))
      }
    }
}

// The number of the state that each process is in after some steps.
pub spec fn states_after(count: Int, steps: [Int]) -> [Int] {
  claim result.size == max(count, 0)
  claim every number, state in result { state == steps.count_of(number) }

  range_list(0, count).map(number => steps.count_of(number))
}

pub spec fn is_sent_if_received<State: Owned>(
  processes: [Process<State>],
  message: Message,
  cut: [Int],
) -> Bool {
  cut.size == processes.size and every sender in 0..cut.size {
    every receiver in 0..cut.size {
      if processes[sender].name == message.sender and processes[receiver].name == message.receiver {
        not message.has_arrived or cut[receiver] < message.received or cut[sender] >= message.sent
      }
    }
  }
}

spec fn has_own_names<State: Owned>(processes: [Process<State>]) -> Bool {
  every later in 0..processes.size {
    every earlier in 0..later { processes[earlier].name != processes[later].name }
  }
}

// A message that never arrived only needs its receiver to have a log.
spec fn has_both_ends<State: Owned>(processes: [Process<State>], message: Message) -> Bool {
  is_logged(processes, message.sender, message.sent)
    and is_logged(
      processes,
      message.receiver,
      if message.has_arrived { message.received } else { 0 },
    )
}

spec fn is_logged<State: Owned>(processes: [Process<State>], name: Str, state: Int) -> Bool {
  any process in processes { process.name == name and 0 <= state < process.states.size }
}

// Whether what a refusal says is true of the logs.
pub spec fn has_fault<State: Owned>(
  processes: [Process<State>],
  messages: [Message],
  fault: InvalidLogs,
) -> Bool {
  match fault {
    :duplicate_name(name) => any later in 0..processes.size {
      processes[later].name == name and any earlier in 0..later { processes[earlier].name == name }
    }
    :no_states(name) => any process in processes {
      process.name == name and process.states.size == 0
    }
    :no_such_state(message) => messages.has(message) and not has_both_ends(processes, message)
    :received_before_start(message) =>
      messages.has(message) and message.has_arrived and message.received == 0 and message.sent > 0
    :cycle(listed) =>
      (every message in listed { messages.has(message) }) and is_message_cycle(listed)
  }
}

// Each is received before the next one is sent, and the last before the first. None is received at
// the start of a log, or by a process that has sent it by then.
spec fn is_message_cycle(messages: [Message]) -> Bool {
  messages.size > 0 and every at, message in messages {
    next = messages[if at + 1 < messages.size { at + 1 } else { 0 }]
    message.has_arrived
      and message.receiver == next.sender
      and 0 < message.received <= next.sent
      and (message.sender != message.receiver or message.sent > message.received)
  }
}
