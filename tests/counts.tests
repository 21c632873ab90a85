import snapshots { Condition, Logs, Message, Pick, Process, UnknownProcess, on_each }
import ../test/samples { leaders, rallies }
import ./builders { logs_of, message }

fn is_holding(state: Char) -> Bool { state == 'T' }

fn nobody_holds(logs: Logs<Char>) -> Condition<Char> { :none_of(on_each(logs.names(), is_holding)) }

fn lost(logs: Logs<Char>) -> Condition<Char> {
  :all_of([nobody_holds(logs), :none_of([:in_flight(1, Pick { kind: "token" })])])
}

test "a token isn't lost while it's in flight" {
  logs = logs_of(["T.", ".T"], [message("a", 1, "b", 1, "token")])
  expect logs.check(lost(logs)) is :impossible(_)
  expect logs.describe(logs.check(nobody_holds(logs))).lines()
    == ["unavoidable", "  holds at: a[1], b[0]", "  in flight: a[1] to b[1] token"]

  pinged = logs_of(["T.", ".T"], [message("a", 1, "b", 1, "ping")])
  expect pinged.check(lost(pinged)) == :unavoidable([1, 0])
}

test "a token that never arrived stays in flight, unless it's left out" {
  logs = logs_of(["T.", "."], [Message.never_arrived("a", 1, "b", "token")])
  expect logs.check(lost(logs)) is :impossible(_)
  expect logs.describe(logs.check(:in_flight(1, Pick {}))).lines()
    == ["unavoidable", "  holds at: a[1], b[0]", "  in flight: a[1] to b[never] token"]
  expect logs_of(["T.", "."]).check(lost(logs)) == :unavoidable([1, 0])
}

test "two messages may be in flight at once, and must be if the second overtakes the first" {
  pick = each(Pick {}, Pick { sender: "a", receiver: "b" })
  logs = logs_of(["...", "..."], [message("a", 1, "b", 1), message("a", 2, "b", 2)])
  expect logs.check(:in_flight(2, pick)) == :possible([2, 0], [0, 1, 0, 1])
  expect logs.check(:in_flight(each(3, 1 << 56), pick)) is :impossible(_)
  expect logs.check(:in_flight(0, pick)) is :unavoidable(_)
  expect logs.check(:none_of([:in_flight(0, pick)])) is :impossible(_)

  overtaken = logs_of(["...", "..."], [message("a", 1, "b", 2), message("a", 2, "b", 1)])
  expect overtaken.check(:in_flight(2, pick)) == :unavoidable([2, 0])
}

test "a pick may match nothing, but its names have to be in the logs" {
  logs = logs_of(["...", "..."], [message("a", 1, "b", 1), message("a", 2, "b", 2)])
  nothing = each(Pick { sender: "b" }, Pick { kind: "vote" })
  expect logs.check(:in_flight(1, nothing)) is :impossible(_)
  expect logs.check(:in_flight(0, nothing)) is :unavoidable(_)

  stray = each(Pick { sender: "c" }, Pick { receiver: "c" })
  expect logs.check(:in_flight(0, stray), budget: each(0, 1000)) fails UnknownProcess { name: "c" }
}

test "a message to oneself is only in flight if a later step receives it" {
  at_once = [message("a", 1, "a", 1), message("a", 0, "a", 0)]
  expect logs_of([".."], at_once).check(:in_flight(1, Pick {})) is :impossible(_)

  logs = logs_of([".."], at_once.list() + [message("a", 0, "a", 1)])
  expect logs.check(:in_flight(1, Pick {})) == :unavoidable([0])
  expect logs.in_flight([0]) == [message("a", 0, "a", 1)]
}

fn has_announced(state: Char) -> Bool { state == 'A' }

test "the end of the work may be announced while some is in flight" {
  logs = Logs.new(
    [
      Process { name: "boss", states: "wwA".char_list() },
      Process { name: "u", states: "B.".char_list() },
      Process { name: "v", states: "..B.".char_list() },
    ],
    [
      message("u", 1, "boss", 1, "idle"),
      message("v", 1, "boss", 2, "idle"),
      message("u", 1, "v", 2, "work"),
    ],
  )

  verdict =
    logs.check(:all_of([:local("boss", has_announced), :in_flight(1, Pick { kind: "work" })]))
  expect logs.describe(verdict).lines()[..3]
    == ["possible", "  holds at: boss[2], u[1], v[1]", "  in flight: u[1] to v[2] work"]
}

const every_token_is_lost: Condition<Bool> =
  :all_of([:none_of(leaders(20)), :none_of([:in_flight(1, Pick { kind: "token" })])])

test "ten busy pairs never lose every token, or have one both held and in flight" {
  set_time_limit(120s)
  logs = rallies(10_000).load()
  expect logs.check(every_token_is_lost) is :impossible(_)

  all_served = List.filled_by(10, pair => {
    Condition<Bool>.in_flight(1, Pick {
      sender: "node {2 * pair}",
      receiver: "node {2 * pair + 1}",
    })
  })

  expect logs.check(:all_of(all_served + leaders(1))) is :impossible(_)
}

test "they may lose every token if each pair's last message is left out" {
  set_time_limit(120s)
  expect rallies(10_000, left_out: 1).load().check(every_token_is_lost) is :possible(witness, _)
    and witness == List.filled_by(20, number => 9_999 + number % 2)
}
