// Why a history can stand for the logs that it was made from.
part of snapshots

spec fn is_history_of<State: Owned>(
  history: History,
  processes: [Process<State>],
  messages: [Message],
) -> Bool {
  has_own_names(processes)
    and history.end.size == processes.size
    and (every number, process in processes { history.end[number] == process.states.size - 1 })
    and history.links.size == messages.size
    and (every message in messages { has_both_ends(processes, message) })
    and every position, message in messages {
      stands_for(history.links[position], message, processes)
    }
}

proof fn after_counts_steps(history: History, steps: [Int]) {
  claim after(history, steps) == states_after(history.end.size, steps)
}

proof fn snapshots_send_first<State: Owned>(
  processes: [Process<State>],
  messages: [Message],
  history: History,
  cut: [Int],
) {
  require is_history_of(history, processes, messages) and history.is_cut(cut)
  claim history.is_snapshot(cut)
    == every message in messages { is_sent_if_received(processes, message, cut) }

  // No two processes share a name, so each message means what its link does.
  prove every position, link in history.links {
    is_sent_if_received(processes, messages[position], cut)
      == (not includes(cut, link.received) or includes(cut, link.sent))
  }
}

proof fn run_is_ordering<State: Owned>(
  processes: [Process<State>],
  messages: [Message],
  history: History,
  steps: [Int],
) {
  require is_history_of(history, processes, messages) and is_run(processes, messages, steps)
  claim is_ordering(history, steps)

  after_counts_steps(history, steps)

  // No process has gone past its last state, and no message is received before it's sent.
  prove every taken in 0..=steps.size { history.is_snapshot(after(history, steps[..taken])) } by {
    after_counts_steps(history, steps[..taken])
    prove every number in 0..processes.size {
      steps[..taken].count_of(number) <= steps.count_of(number)
    }

    snapshots_send_first(processes, messages, history, after(history, steps[..taken]))
  }
}

proof fn ordering_is_run<State: Owned>(
  processes: [Process<State>],
  messages: [Message],
  history: History,
  steps: [Int],
) {
  require is_history_of(history, processes, messages) and is_ordering(history, steps)
  claim is_run(processes, messages, steps)

  after_counts_steps(history, steps)

  // Each cut on the way is a snapshot.
  prove every taken in 0..=steps.size {
    every message in messages {
      is_sent_if_received(processes, message, states_after(processes.size, steps[..taken]))
    }
  } by {
    after_counts_steps(history, steps[..taken])
    snapshots_send_first(processes, messages, history, after(history, steps[..taken]))
  }
}

proof fn runs_are_orderings<State: Owned>(
  processes: [Process<State>],
  messages: [Message],
  history: History,
) {
  require is_history_of(history, processes, messages)
  claim every steps: List<Int> {
    is_run(processes, messages, steps) == is_ordering(history, steps)
  }

  prove every steps: List<Int> {
    if is_run(processes, messages, steps) { is_ordering(history, steps) }
  } by {
    run_is_ordering(processes, messages, history, steps)
  }

  // And the other way round.
  prove every steps: List<Int> {
    if is_ordering(history, steps) { is_run(processes, messages, steps) }
  } by {
    ordering_is_run(processes, messages, history, steps)
  }
}

proof fn messages_make_cycle<State: Owned>(
  processes: [Process<State>],
  messages: [Message],
  history: History,
  links: [Int],
) {
  require is_history_of(history, processes, messages) and is_cycle(history, links)
  claim is_message_cycle(links.map(position => messages[position]))
}

proof fn faulty_logs_have_no_run<State: Owned>(processes: [Process<State>], messages: [Message]) {
  claim every steps: List<Int> {
    if is_run(processes, messages, steps) {
      every message in messages {
        not message.has_arrived or message.received > 0 or message.sent == 0
      }
    }
  }

  prove every steps: List<Int> {
    if is_run(processes, messages, steps) {
      every message in messages {
        not message.has_arrived or message.received > 0 or message.sent == 0
      }
    }
  } by {
    prove every message in messages {
      is_sent_if_received(processes, message, states_after(processes.size, steps[..0]))
    }
  }
}
