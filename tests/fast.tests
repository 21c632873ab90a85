import snapshots { Condition, Message, on_each }
import ./builders { is_leader, logs_of, message, spell }

test "a handover between busy processes is found safe without listing their combinations" {
  // Ten processes flicker freely, which gives some 10^20 snapshots.
  busy = ".L".repeat(50) + "."
  logs = logs_of(List.filled(10, busy[..]), [message("a", 100, "b", 1)])
  expect logs.check(:all_of(on_each(logs.names(), is_leader)), budget: 5000) is :impossible(_)
  expect logs.check(:joint(logs.names(), spell(_, "L".repeat(10))), budget: 5000)
    is :undecided(_, _)
}

test "a condition with too many alternatives is searched" {
  logs = logs_of([".L.", ".L."], [message("a", 2, "b", 1)])
  either: Condition<Char> = :any_of(on_each(["a", "b"], is_leader))
  condition: Condition<Char> = :all_of(List.filled(60, either) + on_each(["a", "b"], is_leader))
  expect logs.check(condition, budget: 10_000) is :impossible(_)
}
