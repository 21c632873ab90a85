// README.md's three examples, on logs that list every message that was lost.
import snapshots { Condition, Logs, Message, Pick, Process, on_each }
import ./builders { is_leader, logs_of, message }

fn handover(west: Str, token: Message) -> Logs<Char> {
  Logs.new(
    [
      Process { name: "east", states: "L.".char_list() },
      Process { name: "west", states: west.char_list() },
    ],
    [token],
  )
}

fn lost(pick: Pick) -> Condition<Char> {
  :none_of(on_each(["east", "west"], is_leader) + [:in_flight(1, pick)])
}

test "a token that never arrived is lost" {
  logs = handover(".", Message.never_arrived("east", 1, "west", "token"))
  expect logs.describe(logs.check(lost(Pick { kind: "token" }))).lines()
    == ["unavoidable", "  holds at: east[1], west[0]", "  in flight: east[1] to west[never] token"]
}

fn is_off(balances: [read Int], payments: [read Message]) -> Bool {
  balances.sum(balance => balance) + payments.sum(payment => payment.value) != 1000
}

fn unbalanced(pick: Pick) -> Condition<Int> { :joint_in_flight(["payer", "payee"], pick, is_off) }

test "a payment that never arrived leaves the books short" {
  logs = Logs.new(
    [
      Process { name: "payer", states: [1000, 800, 300] },
      Process { name: "payee", states: [0, 200] },
    ],
    [
      message("payer", 1, "payee", 1, "pay", 200),
      Message.never_arrived("payer", 2, "payee", "pay", 500),
    ],
  )

  expect logs.check(unbalanced(Pick { kind: "pay" })) is :unavoidable([2, _])
}

test "a packet that never arrived fills the window" {
  logs = logs_of(
    ["..", ".."],
    [message("a", 1, "b", 1, value: 4000), Message.never_arrived("a", 1, "b", value: 3000)],
  )

  sent = Pick { sender: "a", receiver: "b" }
  expect logs.check(:total_in_flight(7000, sent)) is :unavoidable(_)
  expect logs.check(:total_in_flight(7001, sent)) is :impossible(_)
}
