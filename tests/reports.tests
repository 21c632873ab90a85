import snapshots { Condition, Message, Verdict, on_each }
import ./builders { is_leader, logs_of, message }

fn report(words: [Str], messages: [Message], budget: Size = 1000) -> Text {
  logs = logs_of(words, messages)
  logs.describe(logs.check(:all_of(on_each(logs.names(), is_leader)), budget))
}

test "a verdict is described with its evidence" {
  expect report([".L.", ".L."], [message("a", 2, "b", 1)]) == "impossible"
  expect report(["..L", "L"], []) == "unavoidable\n  holds at: a[2], b[0]"
  expect report([".L.", ".L."], [message("b", 1, "a", 1)]).lines()
    == ["possible", "  holds at: a[1], b[1]", "  avoided by: b to [2], a to [2]"]
  expect report([".L.", ".L."], [], budget: 0) == "undecided"
}

test "an undecided verdict is described with what was found" {
  logs = logs_of(["...", ".."])
  expect logs.describe(:undecided([2, 0], none)) == "undecided\n  holds at: a[2], b[0]"
  expect logs.describe(:undecided(none, [0, 1, 0]))
    == "undecided\n  avoided by: a to [1], b to [1], a to [2]"
  expect logs_of(["."]).describe(:undecided(none, [])) == "undecided\n  avoided by: no steps"
}

test "a snapshot's states are in the order of the processes" {
  logs = logs_of(["xy", "pqr"])
  states = logs.states_in([1, 2])
  expect states.size == 2 and states[0] == 'y' and states[1] == 'r'
}
