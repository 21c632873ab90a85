import snapshots { InvalidLogs, Logs, Message, Process, UnknownProcess }
import ./builders { logs_of, message }

fn refusal(words: [Str], messages: [Message]) -> Text {
  _ = logs_of(words, messages) catch e { return "{e}" }
  "accepted"
}

test "logs keep their processes in order" {
  expect logs_of(["..", ".", "..."], [message("c", 2, "a", 1)]).names() == ["a", "b", "c"]
  expect logs_of([]).names().is_empty()
}

test "a name can't be used twice" {
  twin = Process { name: "a", states: [1] }
  expect Logs.new([twin, twin], []) fails InvalidLogs.duplicate_name("a")
  expect "{InvalidLogs.duplicate_name("a")}" == "two processes are named a"
}

test "a process needs a first state" {
  expect refusal([".", ""], []) == "the process b has no states"
}

test "a message has to name processes that are in the logs" {
  stray = each(message("z", 1, "a", 1), message("a", 1, "z", 1))
  expect logs_of([".."], [stray]) fails UnknownProcess { name: "z" }
  expect refusal([".."], [stray]) == "no process is named z"
}

test "a message has to name states that are in the logs" {
  state = each(-1, 2, Int.min_value(), Int.max_value())
  stray = each(message("a", state, "b", 1), message("a", 1, "b", state))
  expect refusal(["..", ".."], [stray])
    == "the message {stray} names a state that isn't in the logs"
}

test "a first state can only have received what was sent before the logs began" {
  expect refusal(["..", ".."], [message("a", 0, "b", 0), message("a", 0, "b", 1)]) == "accepted"
  expect logs_of(["..", ".."], [message("a", 1, "b", 0)]) fails InvalidLogs.received_before_start(_)
  expect refusal(["..", ".."], [message("a", 1, "b", 0)])
    == "the message a[1] -> b[0] arrives before its receiver's log begins, but is sent after its "
      + "sender's begins"
}

test "a cycle is refused, with the messages that make it" {
  messages = [message("a", 2, "b", 1), message("a", 1, "c", 1), message("b", 2, "a", 1)]
  expect refusal(["...", "...", ".."], messages)
    == "these messages would have to arrive before they were sent: b[2] -> a[1], a[2] -> b[1]"
}

test "two steps can't each receive what the other sends" {
  exchange = [message("a", 1, "b", 1), message("b", 1, "a", 1)]
  expect logs_of(["..", ".."], exchange) fails InvalidLogs.cycle(_)
}

test "a message that never arrived orders nothing" {
  unanswered = [Message.never_arrived("a", 1, "b"), message("b", 1, "a", 1)]
  expect refusal(["..", ".."], unanswered) == "accepted"
  expect refusal(["..", "."], [Message.never_arrived("a", 1, "b", "token")]) == "accepted"
}

test "a message that never arrived needs both its names, and its sending state" {
  sent = each(-1, 2)
  expect refusal(["..", "."], [Message.never_arrived("a", sent, "b", "token")])
    == "the message a[{sent}] -> b[never] names a state that isn't in the logs"

  stray = each(Message.never_arrived("a", 1, "c"), Message.never_arrived("c", 1, "a"))
  expect logs_of(["..", "."], [stray]) fails UnknownProcess { name: "c" }
}

test "a cycle is told apart from the messages that never arrived" {
  stray = Message.never_arrived("a", 1, "b")
  expect refusal(["..", ".."], [stray, message("a", 1, "b", 1), stray, message("b", 1, "a", 1)])
    == "these messages would have to arrive before they were sent: a[1] -> b[1], b[1] -> a[1]"
}

test "a cycle through three processes leaves out a message that never arrived" {
  messages = [
    message("a", 1, "b", 1, "pay", 5),
    Message.never_arrived("a", 1, "c"),
    message("b", 1, "c", 1, "ping"),
    message("c", 1, "a", 1),
  ]

  expect refusal(["..", "..", ".."], messages)
    == "these messages would have to arrive before they were sent: "
      + "a[1] -> b[1], b[1] -> c[1], c[1] -> a[1]"
}
