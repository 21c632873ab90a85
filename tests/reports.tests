import snapshots { Condition, Message, Verdict, on_each }
import ./builders { is_leader, logs_of, message }

fn report(words: [Str], messages: [Message], budget: Size = 1000) -> Text {
  logs = logs_of(words, messages)
  logs.describe(logs.check(:all_of(on_each(logs.names(), is_leader)), budget))
}

test "a verdict is described with its evidence" {
  expect report([".L.", ".L."], [message("a", 2, "b", 1)]) == "impossible"
  expect report(["..L", "L"], []) == "unavoidable\n  holds at: a[2], b[0]"
  expect report([".L.", ".L."], [message("b", 1, "a", 1)]).lines()
    == ["possible", "  holds at: a[1], b[1]", "  avoided by: b to [2], a to [2]"]
  expect report([".L.", ".L."], [], budget: 0) == "undecided"
}

test "an undecided verdict is described with what was found" {
  logs = logs_of(["...", ".."])
  expect logs.describe(:undecided([2, 0], none)) == "undecided\n  holds at: a[2], b[0]"
  expect logs.describe(:undecided(none, [0, 1, 0]))
    == "undecided\n  avoided by: a to [1], b to [1], a to [2]"
  expect logs_of(["."]).describe(:undecided(none, [])) == "undecided\n  avoided by: no steps"
}

test "a snapshot's states are in the order of the processes" {
  logs = logs_of(["xy", "pqr"])
  states = logs.states_in([1, 2])
  expect states.size == 2 and states[0] == 'y' and states[1] == 'r'
}

test "the messages in flight follow the snapshot, in the order that they were listed" {
  logs = logs_of(
    ["...", ".."],
    [
      Message.never_arrived("a", 2, "b"),
      message("a", 1, "b", 1, "pay", 500),
      message("a", 0, "b", 0, "early"),
      message("b", 0, "a", 2, "ping"),
      message("a", 0, "b", 1, value: -5),
    ],
  )

  expect logs.in_flight([1, 1]).map(each => each.kind) == ["ping"]
  expect logs.describe(:possible([2, 0], [0, 1, 0])).lines() == [
    "possible",
    "  holds at: a[2], b[0]",
    "  in flight: a[2] to b[never], a[1] to b[1] pay 500, a[0] to b[1] -5",
    "  avoided by: a to [1], b to [1], a to [2]",
  ]

  expect logs.describe(:undecided([1, 1], none))
    == "undecided\n  holds at: a[1], b[1]\n  in flight: b[0] to a[2] ping"
}
