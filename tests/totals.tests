// Totals of the values in flight. A test that's about negative values goes in refunds.tests.
import snapshots { Message, Pick, UnknownProcess }
import ../test/samples { stream, streamed }
import ./builders { is_leader, logs_of, message, total }

test "two values may be in flight at once, and the larger has to be at some moment" {
  logs = logs_of(
    ["...", "..."],
    [message("a", 1, "b", 1, value: 300), message("a", 2, "b", 2, value: 200)],
  )

  expect logs.describe(logs.check(total(500))).lines() == [
    "possible",
    "  holds at: a[2], b[0]",
    "  in flight: a[1] to b[1] 300, a[2] to b[2] 200",
    "  avoided by: a to [1], b to [1], a to [2], b to [2]",
  ]

  expect logs.check(total(301)) is :possible(_, _)
  expect logs.check(total(501)) is :impossible(_)
  expect logs.check(total(each(300, 0))) is :unavoidable(_)
}

test "a message that overtakes another takes its own value out of the total" {
  logs = logs_of(
    ["...", ".L."],
    [message("a", 1, "b", 2, value: 300), message("a", 2, "b", 1, value: 200)],
  )

  expect logs.check(total(500)) == :unavoidable([2, 0])
  expect logs.check(:all_of([:local("b", is_leader), :none_of([total(300)])])) is :impossible(_)
  expect logs.check(:all_of([:local("b", is_leader), :none_of([total(301)])]))
    == :unavoidable([2, 1])
}

test "a total picks its messages as a count does" {
  logs = logs_of(
    ["..", "..", "..."],
    [
      message("a", 1, "c", 1, "pay", 70),
      message("b", 1, "c", 2, "pay", 40),
      message("a", 1, "c", 1, "fee", 5),
    ],
  )

  (pick, most) = each((Pick { receiver: "c", kind: "pay" }, 110), (Pick {}, 115))
  expect logs.check(total(most, pick)) is :possible([1, 1, 0], _)
  expect logs.check(total(most + 1, pick)) is :impossible(_)
  expect logs.check(total(1, Pick { kind: "vote" })) is :impossible(_)
  expect logs.check(total(0, Pick { kind: "vote" })) is :unavoidable(_)

  stray = each(Pick { sender: "d" }, Pick { receiver: "d" })
  expect logs.check(total(0, stray), budget: each(0, 1000)) fails UnknownProcess { name: "d" }
}

test "a message that's listed twice adds twice, and one that never arrived stays in the total" {
  twice = List.filled(2, message("a", 1, "b", 1, value: 10))
  logs = logs_of(["..", ".L"], twice + [Message.never_arrived("a", 1, "b", value: 7)])
  expect logs.check(total(27)) == :unavoidable([1, 0])
  expect logs.check(total(28)) is :impossible(_)
  expect logs.check(:all_of([:local("b", is_leader), total(7)])) == :unavoidable([1, 1])
  expect logs.check(:all_of([:local("b", is_leader), total(8)])) is :impossible(_)
}

test "values add up exactly, even beyond the range of an Int" {
  (least, most) = (Int.min_value(), Int.max_value())
  pick = each(Pick {}, Pick { sender: "a", receiver: "b" })
  huge = logs_of(["..", ".."], List.filled(4, message("a", 1, "b", 1, value: most)))
  expect huge.check(total(most, pick)) == :unavoidable([1, 0])
  expect huge.check(:none_of([total(least, pick)])) is :impossible(_)

  owing = List.filled(4, message("a", 1, "b", 1, value: least))
  expect logs_of(["..", ".."], owing).check(:none_of([total(least, pick)])) == :unavoidable([1, 0])

  mixed = logs_of(["..", ".."], huge.in_flight([1, 0]) + owing)
  expect mixed.check(:none_of([total(-3, pick)])) == :unavoidable([1, 0])
  expect mixed.check(:none_of([total(-4, pick)])) is :impossible(_)
}

test "a sender keeps within its window of bytes, over 100,000 messages" {
  set_time_limit(120s)
  logs = stream(100_000, window: 8).load()
  expect logs.check(:total_in_flight(6001, streamed)) is :impossible(_)
  expect logs.check(:total_in_flight(6000, streamed)).witness() == [8, 0]
}

test "it may overrun the window if one ack is left out" {
  set_time_limit(120s)
  logs = stream(100_000, window: 8, unacked: 50_000).load()
  expect logs.check(:total_in_flight(6001, streamed)).witness() == [50_008, 49_999]
  expect logs.check(:total_in_flight(6501, streamed)) is :impossible(_)
}
