import snapshots { Condition, Logs, Process, UnknownProcess }
import ./builders { add_up_to, logs_of, message, spell }

test "two terms that no message orders may have overlapped" {
  logs = logs_of([".L.", ".L."])
  expect logs.check(:joint(["a", "b"], spell(_, "LL"))) == :possible([1, 1], [0, 0, 1, 1])
}

test "a handover keeps them apart" {
  logs = logs_of([".L.", ".L."], [message("a", 2, "b", 1)])
  expect logs.check(:joint(["a", "b"], spell(_, "LL"))) == :impossible([0, 0, 1, 1])
}

test "they overlap in every ordering if each hears from the other before it steps down" {
  logs = logs_of([".L.", ".L."], [message("a", 1, "b", 2), message("b", 1, "a", 2)])
  expect logs.check(:joint(["a", "b"], spell(_, "LL"))) == :unavoidable([1, 1])
}

test "the first and last snapshots are in every ordering" {
  expect logs_of(["L.", "L."]).check(:joint(["a", "b"], spell(_, "LL"))) == :unavoidable([0, 0])
  expect logs_of([".L", ".L"]).check(:joint(["a", "b"], spell(_, "LL"))) == :unavoidable([1, 1])
}

test "a condition that holds at the end is unavoidable, however many snapshots come before" {
  logs = logs_of(List.filled(3, (".".repeat(1000) + "L")[..]))
  expect logs.check(:joint(logs.names(), spell(_, "LLL")), budget: 100_000)
    == :unavoidable([1000, 1000, 1000])
}

test "a condition can be unavoidable though no one snapshot is" {
  logs =
    Logs.new([Process { name: "a", states: [0, 1] }, Process { name: "b", states: [0, 1] }], [])
  expect logs.check(:joint(["a", "b"], add_up_to(_, 1))) is :unavoidable(_)
}

test "the test gets the states in the order of the names" {
  logs = logs_of(["x", "y", "z"])
  expect logs.check(:joint(["c", "a"], spell(_, "zx"))) is :unavoidable(_)
  expect logs.check(:joint(["a", "d"], spell(_, "LL"))) fails UnknownProcess { name: "d" }
}

test "a process that isn't named still orders the others, and adds no branches" {
  idle = ".".repeat(1000)
  logs = logs_of([".L.", ".L.", idle, idle], [message("a", 2, "c", 9), message("c", 9, "b", 1)])
  expect logs.check(:joint(["a", "b"], spell(_, "LL")), budget: 3000) is :impossible(_)
}

test "when the budget ends, the answer is undecided, with what has been found" {
  long = ".".repeat(100)
  expect logs_of([long, long]).check(:joint(["a", "b"], spell(_, "LL")), budget: 0)
    == :undecided(none, none)
  expect logs_of([long, long]).check(:joint(["a", "b"], spell(_, "LL")), budget: 10_000)
    is :undecided(none, some(_))

  // b can't step down until a leads, but only a long search would show that there's no way round.
  expect logs_of([long + "L", long + "L."], [message("a", 100, "b", 101)])
      .check(:joint(["a", "b"], spell(_, "LL")), budget: 10_000)
    == :undecided([100, 100], none)
}

test "the search gets all of the budget that the fast method leaves" {
  // The fast method spends 1 to see the joint test, and one call of that on 100 states costs 101.
  condition: Condition<Char> = :joint(List.filled(100, "a"), spell(_, "L".repeat(100)))
  expect logs_of(["L"]).check(condition, budget: 101) == :undecided(none, none)
  expect logs_of(["L"]).check(condition, budget: 102) == :unavoidable([0])
}

test "the largest budget and count are accepted" {
  largest = 1 << 56
  expect logs_of([".L."]).check(:at_least(largest, []), budget: largest) is :impossible(_)
  expect logs_of([".L."]).check(:none_of([:at_least(largest, [])]), largest) is :unavoidable(_)
}
