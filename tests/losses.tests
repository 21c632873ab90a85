// Messages that never arrived, beginning with README.md's token, books and window.
import snapshots { Condition, Logs, Message, Pick, Process, on_each }
import ./builders { is_leader, is_off, logs_of, message }

fn handover(west: Str, token: Message) -> Logs<Char> {
  Logs.new(
    [
      Process { name: "east", states: "L.".char_list() },
      Process { name: "west", states: west.char_list() },
    ],
    [token],
  )
}

fn lost(pick: Pick) -> Condition<Char> {
  :none_of(on_each(["east", "west"], is_leader) + [:in_flight(1, pick)])
}

test "a token that never arrived is lost, unless the pick takes it too" {
  logs = handover(".", Message.never_arrived("east", 1, "west", "token"))
  expect logs.describe(logs.check(lost(Pick { kind: "token", has_arrived: true }))).lines()
    == ["unavoidable", "  holds at: east[1], west[0]", "  in flight: east[1] to west[never] token"]
  expect logs.check(lost(Pick { kind: "token" })) is :impossible(_)
}

test "a token that arrived isn't lost" {
  logs = handover(".L", message("east", 1, "west", 1, "token"))
  pick = each(Pick { kind: "token", has_arrived: true }, Pick { kind: "token" })
  expect logs.check(lost(pick)) is :impossible(_)
}

fn unbalanced(pick: Pick) -> Condition<Int> { :joint_in_flight(["payer", "payee"], pick, is_off) }

test "a payment that never arrived leaves the books short, unless the pick takes it too" {
  logs = Logs.new(
    [
      Process { name: "payer", states: [1000, 800, 300] },
      Process { name: "payee", states: [0, 200] },
    ],
    [
      message("payer", 1, "payee", 1, "pay", 200),
      Message.never_arrived("payer", 2, "payee", "pay", 500),
    ],
  )

  expect logs.check(unbalanced(Pick { kind: "pay", has_arrived: true })) is :unavoidable([2, _])
  expect logs.check(unbalanced(Pick { kind: "pay" })) is :impossible(_)
}

test "a packet that never arrived fills the window, and can be picked apart from the others" {
  logs = logs_of(
    ["..", ".."],
    [message("a", 1, "b", 1, value: 4000), Message.never_arrived("a", 1, "b", value: 3000)],
  )

  (has_arrived, most, count) =
    each<(Bool?, Int, Size)>((none, 7000, 2), (true, 4000, 1), (false, 3000, 1))
  sent = Pick { sender: "a", receiver: "b", has_arrived }
  expect logs.check(:total_in_flight(most, sent)) is :unavoidable(_)
  expect logs.check(:total_in_flight(most + 1, sent)) is :impossible(_)
  expect logs.check(:in_flight(count, sent)) is :unavoidable(_)
  expect logs.check(:in_flight(count + 1, sent)) is :impossible(_)
}

fn is_first(state: Char) -> Bool { state == 'F' }

fn are_worth(_states: [read Char], messages: [read Message], amount: Int) -> Bool {
  messages.sum(each => each.value) == amount
}

test "a joint test can be given just what never arrived, and the report still shows the rest" {
  logs = logs_of(
    ["...", "F."],
    [
      Message.never_arrived("a", 2, "b", "pay", 5),
      message("a", 1, "b", 1, "pay", 7),
      Message.never_arrived("a", 1, "b", "fee", 3),
    ],
  )

  condition: Condition<Char> = :all_of([
    :local("b", is_first),
    :joint_in_flight([], Pick { has_arrived: false }, are_worth(_, _, 8)),
  ])

  expect logs.describe(logs.check(condition)).lines() == [
    "possible",
    "  holds at: a[2], b[0]",
    "  in flight: a[2] to b[never] pay 5, a[1] to b[1] pay 7, a[1] to b[never] fee 3",
    "  avoided by: a to [1], b to [1], a to [2]",
  ]
}

test "a message that was sent before the logs began and never arrived is always in flight" {
  logs = logs_of([".", "."], [Message.never_arrived("a", 0, "b", "token")])
  expect logs.describe(logs.check(:in_flight(1, Pick {}))).lines()
    == ["unavoidable", "  holds at: a[0], b[0]", "  in flight: a[0] to b[never] token"]
  expect logs.check(:in_flight(1, Pick { has_arrived: true })) is :impossible(_)
}
