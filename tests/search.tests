import snapshots { Logs, Process, UnknownProcess }
import ./builders { logs_of, message }

fn all_lead(states: [read Char]) -> Bool { states.all(state => state == 'L') }

test "two terms that no message orders may have overlapped" {
  logs = logs_of([".L.", ".L."])
  expect logs.search(["a", "b"], all_lead) == :possible([1, 1], [0, 0, 1, 1])
}

test "a handover keeps them apart" {
  logs = logs_of([".L.", ".L."], [message("a", 2, "b", 1)])
  expect logs.search(["a", "b"], all_lead) == :impossible([0, 0, 1, 1])
}

test "they overlap in every ordering if each hears from the other before it steps down" {
  logs = logs_of([".L.", ".L."], [message("a", 1, "b", 2), message("b", 1, "a", 2)])
  expect logs.search(["a", "b"], all_lead) == :unavoidable([1, 1])
}

test "the first and last snapshots are in every ordering" {
  expect logs_of(["L.", "L."]).search(["a", "b"], all_lead) == :unavoidable([0, 0])
  expect logs_of([".L", ".L"]).search(["a", "b"], all_lead) == :unavoidable([1, 1])
}

test "a condition can be unavoidable though no one snapshot is" {
  logs =
    Logs.new([Process { name: "a", states: [0, 1] }, Process { name: "b", states: [0, 1] }], [])
  expect logs.search(["a", "b"], counts => counts[0] + counts[1] == 1) is :unavoidable(_)
}

test "the test gets the states in the order of the names" {
  logs = logs_of(["x", "y", "z"])
  expect logs.search(["c", "a"], states => states[0] == 'z' and states[1] == 'x') is :unavoidable(_)
  expect logs.search(["a", "d"], all_lead) fails UnknownProcess { name: "d" }
}

test "a process that isn't named still orders the others, and adds no branches" {
  idle = ".".repeat(1000)
  logs = logs_of([".L.", ".L.", idle, idle], [message("a", 2, "c", 9), message("c", 9, "b", 1)])
  expect logs.search(["a", "b"], all_lead, budget: 3000) is :impossible(_)
}

test "when the budget ends, the answer is undecided, with what has been found" {
  long = ".".repeat(100)
  expect logs_of([long, long]).search(["a", "b"], all_lead, budget: 0) == :undecided(none, none)
  expect logs_of([long, long]).search(["a", "b"], all_lead, budget: 5000)
    is :undecided(none, some(_))
  expect logs_of([long + "L", long + "L"]).search(["a", "b"], all_lead, budget: 5000)
    == :undecided([100, 100], none)
}
