import snapshots { Condition, Logs, Message, Pick, Process, UnknownProcess }
import ./builders { is_off, logs_of, message }

fn audit(credited: Int, times_listed: Int) -> List<Text> {
  logs = Logs.new(
    [
      Process { name: "payer", states: [900, 400] },
      Process { name: "payee", states: [100, credited] },
    ],
    List.filled(times_listed, message("payer", 1, "payee", 1, "pay", 500)),
  )

  report = logs.describe(logs.check(:joint_in_flight(logs.names(), Pick {}, is_off)))
  report.lines().map(line => "{line}")
}

test "the books are whole once the money in flight is counted, unless some is lost or made" {
  expect audit(600, times_listed: 1) == ["impossible"]
  expect audit(550, times_listed: 1) == ["unavoidable", "  holds at: payer[1], payee[1]"]
  expect audit(600, times_listed: 2) == [
    "unavoidable",
    "  holds at: payer[1], payee[0]",
    "  in flight: payer[1] to payee[1] pay 500, payer[1] to payee[1] pay 500",
  ]
}

fn have_values(_states: [read Char], messages: [read Message], values: List<Int>) -> Bool {
  messages.map(each => each.value) == values
}

test "a joint test gets the picked messages in their order, whichever processes it names" {
  logs = logs_of(
    ["...", "..", "."],
    [
      message("a", 2, "b", 1, "pay", 1),
      Message.never_arrived("a", 1, "c", "pay", 2),
      message("b", 0, "a", 2, "", 3),
      message("a", 1, "b", 1, "", 4),
    ],
  )

  (pick, values, cut) = each<(Pick, List<Int>, List<Int>)>(
    (Pick {}, [1, 2, 4], [2, 0, 0]),
    (Pick { sender: "a" }, [2, 4], [1, 0, 0]),
    (Pick { receiver: "b" }, [1, 4], [2, 0, 0]),
    (Pick { kind: "" }, [3, 4], [1, 0, 0]),
    (Pick { sender: "a", receiver: "b", kind: "pay" }, [1], [2, 0, 0]),
    (Pick { kind: "vote" }, [], [0, 0, 0]),
  )

  expect logs.check(:joint_in_flight(["c"], pick, have_values(_, _, values))) == :unavoidable(cut)
}

test "a misspelled name in a joint test or its pick is refused, whatever the budget" {
  (name, pick) = each(("z", Pick {}), ("a", Pick { sender: "z" }), ("a", Pick { receiver: "z" }))
  condition: Condition<Char> = :joint_in_flight([name], pick, have_values(_, _, []))
  logs = logs_of([".."], [message("a", 0, "a", 1)])
  expect logs.check(condition, budget: each(0, 1000)) fails UnknownProcess { name: "z" }
}
