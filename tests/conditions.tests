import snapshots { Condition, Pick, UnknownProcess, default_budget, on_each }
import ./builders { always_passes, is_leader, logs_of, message }

fn kind(words: [Str], condition: Condition<Char>) -> Text { "{logs_of(words).check(condition)}" }

test "two of three nodes may have led at once" {
  logs = logs_of(["L.", ".L.", ".L."], [message("a", 1, "b", 1), message("a", 1, "c", 1)])
  leaders = on_each(logs.names(), is_leader)
  expect logs.check(:at_least(2, leaders)) is :possible(witness, _) and witness == [1, 1, 1]
  expect logs.check(:all_of(leaders)) is :impossible(_)
  expect logs.check(:any_of(leaders)) is :unavoidable(_)
}

test "a gap between leaders can be avoided unless the old one steps down first" {
  nobody_leads: Condition<Char> = :none_of(on_each(["a", "b"], is_leader))
  expect logs_of(["L.", ".L"]).check(nobody_leads) == :possible([1, 0], [1, 0])
  expect logs_of(["L.", ".L"], [message("a", 1, "b", 1)]).check(nobody_leads)
    == :unavoidable([1, 0])
}

test "an empty list has all of its conditions, and none of them" {
  words = each(["..", ".."].list(), [])
  expect kind(words, :all_of([])) == "unavoidable" and kind(words, :none_of([])) == "unavoidable"
  expect kind(words, :at_least(0, [])) == "unavoidable"
  expect kind(words, :any_of([])) == "impossible" and kind(words, :at_least(1, [])) == "impossible"
}

test "a misspelled name is refused, even where it couldn't matter" {
  expect logs_of(["L"])
    .check(:any_of(on_each(["a", "z"], is_leader)), budget: each(0, 1000)) fails UnknownProcess {
      name: "z",
    }
}

test "a step receives before it sends, unless a state is logged in between" {
  // a tells b to lead, and hears that c has stepped down.
  both_lead: Condition<Char> = :all_of(on_each(["b", "c"], is_leader))
  orders = message("a", 1, "b", 1)
  expect logs_of(["..", ".L", "L."], [orders, message("c", 1, "a", 1)]).check(both_lead)
    is :impossible(_)
  expect logs_of(["...", ".L", "L."], [orders, message("c", 1, "a", 2)]).check(both_lead)
    is :possible(_, _)
}

test "a process that crashed stays in its last state, unless its log ends with it down" {
  two_lead: Condition<Char> = :at_least(2, on_each(["a", "b"], is_leader))
  expect logs_of(["L", ".L"]).check(two_lead) == :unavoidable([0, 1])

  logs = logs_of(["LD", ".L"])
  expect logs.describe(logs.check(two_lead)).lines()
    == ["possible", "  holds at: a[0], b[1]", "  avoided by: a to [1], b to [1]"]
}

test "the first unknown name is reported, and a joint test's names come before its pick's" {
  strays = Pick { sender: "y", receiver: "z" }
  (condition, first) = each<(Condition<Char>, Text)>(
    (:joint_in_flight(["x"], strays, always_passes), "x"),
    (:joint_in_flight(["a"], strays, always_passes), "y"),
    (:any_of([:in_flight(1, Pick { receiver: "z" }), :local("x", is_leader)]), "z"),
  )

  expect logs_of([".", "."]).check(condition, each(0, default_budget)) fails UnknownProcess { name }
    and name == first
}
