import snapshots { Condition, Pick, UnknownProcess, on_each }
import ./builders { always_passes, is_leader, logs_of, message, spell }

fn must_not_run(_state: Char) -> Bool { panic("this test wasn't paid for") }

test "local tests that the budget doesn't cover are never run" {
  // The logs have 2,000 states, so 8,000 of these 10,000 answers have to be paid for.
  logs = logs_of(List.filled(2, ".".repeat(1000)[..]))
  tests = on_each(List.filled(10, "a"), must_not_run)
  condition =
    each(Condition.any_of(tests), :none_of([:all_of(tests[..3]), :at_least(2, tests[3..])]))
  expect logs.check(condition, budget: each(0, 1999)) == :undecided(none, none)
}

// A joint test that holds at once, so that the local tests after it are run but never looked at.
fn settled_before(tests: [Condition<Char>]) -> Condition<Char> {
  :any_of([Condition.joint([], spell(_, ""))] + tests)
}

test "one local test on each process is free, and then a unit pays for four answers" {
  logs = logs_of(["....", "....."])
  (names, price) =
    each((["a", "b"].list(), 0), (["b", "b"], 1), (["a", "b", "a"], 1), (["a", "b", "b"], 2))
  condition = settled_before(on_each(names.map(name => "{name}"), is_leader))

  // The fast method uses up its half, and the search needs 2 to reach the joint test.
  expect logs.check(condition, budget: price + 2) == :undecided(none, none)
  expect logs.check(condition, budget: price + 3) == :unavoidable([0, 0])
}

test "a misspelled name is refused, even if the tests can't be paid for" {
  stray = each(Condition<Char>.local("z", must_not_run), :joint(["a", "z"], spell(_, "")))
  tests = on_each(List.filled(10, "a"), must_not_run) + [stray]
  expect logs_of(["...."]).check(:any_of(tests), budget: 0) fails UnknownProcess { name: "z" }
}

test "a pick costs 1 for each message and 12 for each that it picks, and a count 32 for each channel" {
  logs = logs_of(
    ["..", ".."],
    List.filled(7, message("a", 1, "b", 1, "pay")) + [message("b", 0, "a", 1)],
  )
  (picking, price) = each<(Condition<Char>, Int)>(
    (:joint_in_flight([], Pick { kind: "vote" }, always_passes), 8),
    (:joint_in_flight([], Pick { kind: "pay" }, always_passes), 8 + 12 * 7),
    (:in_flight(1, Pick { sender: "b" }), 8 + 12 + 32),
    // Two processes have four channels at most.
    (:in_flight(1, Pick {}), 8 + 12 * 8 + 32 * 4),
    (:total_in_flight(1, Pick { sender: "b" }), 8 + 12 + 32),
    (:total_in_flight(1, Pick {}), 8 + 12 * 8 + 32 * 4),
  )

  expect logs.check(settled_before([picking]), budget: price + 1) == :undecided(none, none)
  expect logs.check(settled_before([picking]), budget: price + 3) == :unavoidable([0, 0])
}
