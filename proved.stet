// This file is only here for its proofs, and the package's users can't import it.
import ./snapshots {
  Condition, Logs, Message, Pick, Process, Verdict, is_run, is_sent_if_received, on_each,
  states_after,
}

// A generic function is proved for the types and the stored functions that the package gives it.
// These tests look their states up in a list, so between them they stand for any test on Ints.
fn is_listed(state: Int, passing: [Int]) -> Bool { passing.has(state) }

fn are_listed(states: [read Int], passing: [List<Int>]) -> Bool {
  passing.any(row => row.size == states.size and every i in 0..row.size { row[i] == states[i] })
}

fn are_listed_with(
  states: [read Int],
  messages: [read Message],
  passing: [(List<Int>, List<Message>)],
) -> Bool {
  passing.any(((row, listed)) => {
    row.size == states.size
      and (every i in 0..row.size { row[i] == states[i] })
      and listed.size == messages.size
      and every i in 0..listed.size { listed[i] == messages[i] }
  })
}

pub fn any_local(name: Str, passing: [Int]) -> Condition<Int> {
  :local(name, is_listed(_, passing))
}

pub fn any_joint(names: [Text], passing: [List<Int>]) -> Condition<Int> {
  :joint(names, are_listed(_, passing))
}

pub fn any_joint_in_flight(
  names: [Text],
  pick: Pick,
  passing: [(List<Int>, List<Message>)],
) -> Condition<Int> {
  :joint_in_flight(names, pick, are_listed_with(_, _, passing))
}

pub fn load(take processes: List<Process<Int>>, messages: [Message]) -> Logs<Int> {
  Logs.new(processes, messages)
}

// This can't be claimed of Logs.check itself, since an importer's tests may panic. These can't.
pub fn check(logs: Logs<Int>, condition: Condition<Int>, budget: Size) -> Verdict {
  claim never panics except ["deep recursion"]

  logs.check(condition, budget)
}

pub fn report(logs: Logs<Int>, condition: Condition<Int>, budget: Size) -> Text {
  claim never panics except ["deep recursion"]

  verdict = logs.check(condition, budget)
  if verdict.witness() is some(snapshot) {
    _ = logs.states_in(snapshot)
    _ = logs.in_flight(snapshot)
  }

  logs.describe(verdict)
}

spec fn count_passing(processes: [Process<Int>], passing: [Int], cut: [Int]) -> Int {
  range_list(0, processes.size).count(number => {
    cut.get(number) is some(at)
      and processes[number].states.get(at) is some(state)
      and passing.has(state)
  })
}

spec fn meets(processes: [Process<Int>], passing: [Int], needed: Int, steps: [Int]) -> Bool {
  any taken in 0..=steps.size {
    count_passing(processes, passing, states_after(processes.size, steps[..taken])) >= needed
  }
}

// The README's example from end to end, in terms of nothing but what the tester supplied: whether
// `needed` of the processes were in a passing state at once.
pub fn ask(
  processes: List<Process<Int>>,
  messages: [Message],
  passing: [Int],
  needed: Size,
  budget: Size,
) -> Verdict {
  claim succeeds == any steps: List<Int> { is_run(processes, messages, steps) }
  claim if succeeds and result.witness() is some(cut) {
    (every message in messages { is_sent_if_received(processes, message, cut) })
      and count_passing(processes, passing, cut) >= needed
  }

  claim if succeeds and result.avoiding() is some(steps) {
    is_run(processes, messages, steps) and not meets(processes, passing, needed, steps)
  }

  claim if succeeds and result is :unavoidable(_) {
    every steps: List<Int> {
      if is_run(processes, messages, steps) { meets(processes, passing, needed, steps) }
    }
  }

  claim if succeeds and result is :impossible(_) {
    every steps: List<Int> {
      if is_run(processes, messages, steps) { not meets(processes, passing, needed, steps) }
    }
  }

  logs = Logs.new(processes, messages)
  conditions = on_each(logs.names(), is_listed(_, passing))
  prove every cut: List<Int> {
    if cut.size == processes.size {
      conditions.count(each => logs.holds(each, cut)) == count_passing(processes, passing, cut)
    }
  }

  condition: Condition<Int> = :at_least(needed, conditions)
  prove every steps: List<Int> {
    logs.passes_through(steps, condition) == meets(processes, passing, needed, steps)
  } by {
    prove every taken in 0..=steps.size {
      cut = states_after(processes.size, steps[..taken])
      logs.holds(condition, cut) == (count_passing(processes, passing, cut) >= needed)
    }
  }

  logs.check(condition, budget)
}

spec fn has_passed(processes: [Process<Int>], name: Str, state: Int, cut: [Int]) -> Bool {
  any number in 0..min(processes.size, cut.size) {
    processes[number].name == name and cut[number] >= state
  }
}

spec fn is_on_its_way(processes: [Process<Int>], message: Message, cut: [Int]) -> Bool {
  has_passed(processes, message.sender, message.sent, cut)
    and not (message.has_arrived and has_passed(processes, message.receiver, message.received, cut))
}

spec fn count_picked(
  processes: [Process<Int>],
  messages: [Message],
  pick: Pick,
  cut: [Int],
) -> Int {
  messages.count(message => pick.has(message) and is_on_its_way(processes, message, cut))
}

spec fn reaches_count(
  processes: [Process<Int>],
  messages: [Message],
  pick: Pick,
  needed: Int,
  steps: [Int],
) -> Bool {
  any taken in 0..=steps.size {
    count_picked(processes, messages, pick, states_after(processes.size, steps[..taken])) >= needed
  }
}

proof fn count_is_size(processes: [Process<Int>], messages: [Message], pick: Pick, cut: [Int]) {
  claim count_picked(processes, messages, pick, cut)
    == messages.filter(message => pick.has(message) and is_on_its_way(processes, message, cut)).size
}

// A count from end to end in the same way, with the messages that are shown for its witness.
pub fn ask_count(
  processes: List<Process<Int>>,
  messages: [Message],
  pick: Pick,
  needed: Size,
  budget: Size,
) -> (Verdict, List<Message>) {
  claim if succeeds and result.0.witness() is some(cut) {
    count_picked(processes, messages, pick, cut) >= needed
      and result.1 == messages.filter(message => is_on_its_way(processes, message, cut))
  }

  claim if succeeds and result.0.avoiding() is some(steps) {
    is_run(processes, messages, steps)
      and not reaches_count(processes, messages, pick, needed, steps)
  }

  claim if succeeds and result.0 is :unavoidable(_) | :impossible(_) {
    every steps: List<Int> {
      if is_run(processes, messages, steps) {
        reaches_count(processes, messages, pick, needed, steps) == (result.0 is :unavoidable(_))
      }
    }
  }

  logs = Logs.new(processes, messages)
  condition: Condition<Int> = :in_flight(needed, pick)
  prove every cut: List<Int> {
    every message in messages {
      logs.is_in_flight(message, cut) == is_on_its_way(processes, message, cut)
    }
  }

  prove every cut: List<Int> {
    logs.holds(condition, cut) == (count_picked(processes, messages, pick, cut) >= needed)
  } by {
    count_is_size(processes, messages, pick, cut)
  }

  prove every steps: List<Int> {
    logs.passes_through(steps, condition) == reaches_count(processes, messages, pick, needed, steps)
  } by {
    prove every taken in 0..=steps.size {
      cut = states_after(processes.size, steps[..taken])
      logs.holds(condition, cut) == (count_picked(processes, messages, pick, cut) >= needed)
    }
  }

  verdict = logs.check(condition, budget)
  (verdict, if verdict.witness() is some(cut) { logs.in_flight(cut) } else { [] })
}

// Each listed message adds its value if it's picked and on its way, and otherwise nothing.
spec fn total_picked(
  processes: [Process<Int>],
  messages: [Message],
  pick: Pick,
  cut: [Int],
) -> Int {
  messages.sum(message => {
    if pick.has(message) and is_on_its_way(processes, message, cut) { message.value } else { 0 }
  })
}

spec fn reaches_total(
  processes: [Process<Int>],
  messages: [Message],
  pick: Pick,
  needed: Int,
  steps: [Int],
) -> Bool {
  any taken in 0..=steps.size {
    total_picked(processes, messages, pick, states_after(processes.size, steps[..taken])) >= needed
  }
}

// A total from end to end. So a limit that's called safe is never reached in any run.
pub fn ask_total(
  processes: List<Process<Int>>,
  messages: [Message],
  pick: Pick,
  needed: Int,
  budget: Size,
) -> Verdict {
  claim if succeeds and result.witness() is some(cut) {
    (every message in messages { is_sent_if_received(processes, message, cut) })
      and total_picked(processes, messages, pick, cut) >= needed
  }

  claim if succeeds and result.avoiding() is some(steps) {
    is_run(processes, messages, steps)
      and not reaches_total(processes, messages, pick, needed, steps)
  }

  claim if succeeds and result is :unavoidable(_) | :impossible(_) {
    every steps: List<Int> {
      if is_run(processes, messages, steps) {
        reaches_total(processes, messages, pick, needed, steps) == (result is :unavoidable(_))
      }
    }
  }

  logs = Logs.new(processes, messages)
  condition: Condition<Int> = :total_in_flight(needed, pick)
  prove every cut: List<Int> {
    every message in messages {
      logs.is_in_flight(message, cut) == is_on_its_way(processes, message, cut)
    }
  }

  prove every cut: List<Int> {
    logs.holds(condition, cut) == (total_picked(processes, messages, pick, cut) >= needed)
  }

  prove every steps: List<Int> {
    logs.passes_through(steps, condition) == reaches_total(processes, messages, pick, needed, steps)
  } by {
    prove every taken in 0..=steps.size {
      cut = states_after(processes.size, steps[..taken])
      logs.holds(condition, cut) == (total_picked(processes, messages, pick, cut) >= needed)
    }
  }

  logs.check(condition, budget)
}

spec fn are_alike(first: Verdict, second: Verdict) -> Bool {
  (first is :impossible(_)) == (second is :impossible(_))
    and (first is :possible(_, _)) == (second is :possible(_, _))
    and (first is :unavoidable(_)) == (second is :unavoidable(_))
}

// Where every picked message has the value 1, a total and a count get the same verdict on any two
// budgets, unless one is undecided.
pub fn ask_both(
  processes: List<Process<Int>>,
  messages: [Message],
  pick: Pick,
  needed: Size,
  budgets: (Size, Size),
) -> (Verdict, Verdict) {
  spec are_ones = every message in messages {
    if pick.has(message) { message.value == 1 }
  }

  claim if succeeds and are_ones {
    result.0 is :undecided(_, _) or result.1 is :undecided(_, _) or are_alike(result.0, result.1)
  }

  logs = Logs.new(processes, messages)
  total: Condition<Int> = :total_in_flight(needed, pick)
  count: Condition<Int> = :in_flight(needed, pick)
  prove if are_ones {
    every cut: List<Int> { logs.holds(total, cut) == logs.holds(count, cut) }
  }

  prove if are_ones {
    every steps: List<Int> {
      logs.passes_through(steps, total) == logs.passes_through(steps, count)
    }
  }

  (logs.check(total, budgets.0), logs.check(count, budgets.1))
}
