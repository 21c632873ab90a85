import snapshots { Condition, Logs, Message, Pick, Process, on_each }
import ./builders { is_down, is_leader, logs_of, message, spell }

test "a handover between busy processes is found safe without listing their combinations" {
  // Ten processes flicker freely, which gives some 10^20 snapshots.
  busy = ".L".repeat(50) + "."
  logs = logs_of(List.filled(10, busy[..]), [message("a", 100, "b", 1)])
  expect logs.check(:all_of(on_each(logs.names(), is_leader)), budget: 5000) is :impossible(_)
  expect logs.check(:joint(logs.names(), spell(_, "L".repeat(10))), budget: 5000)
    is :undecided(_, _)
}

test "a condition with too many alternatives is searched" {
  logs = logs_of([".L.", ".L."], [message("a", 2, "b", 1)])
  either: Condition<Char> = :any_of(on_each(["a", "b"], is_leader))
  condition: Condition<Char> = :all_of(List.filled(60, either) + on_each(["a", "b"], is_leader))
  expect logs.check(condition, budget: 10_000) is :impossible(_)
}

test "busy processes that all may have led at once get an ordering in which they don't" {
  busy = ".L".repeat(50) + "."
  logs = logs_of(List.filled(10, busy[..]))
  expect logs.check(:all_of(on_each(logs.names(), is_leader)), budget: 20_000) is :possible(_, _)
}

test "an overlap after a long busy stretch is found unavoidable" {
  busy = ".L".repeat(50) + "."
  var messages = List<Message>()
  names = logs_of(List.filled(10, ".")).names()
  for sender in names {
    for receiver in names { messages.push(message(sender, 99, receiver, 100)) }
  }

  logs = logs_of(List.filled(10, busy[..]), messages)

  // Each of the ten parts walks all 1,000 steps once, on the fast method's half of the budget.
  expect logs.check(:all_of(on_each(names, is_leader)), budget: 50_000) is :unavoidable(_)
}

test "the order matters when one process never steps down" {
  leaders: Condition<Char> = :all_of(on_each(["a", "b"], is_leader))
  expect logs_of([".L", ".L."]).check(leaders) == :possible([1, 1], [1, 1, 0])
}

test "a condition can be unavoidable though each of its alternatives can be avoided" {
  one_leads: Condition<Char> = :any_of([
    :all_of([:local("a", is_leader), :none_of([:local("b", is_leader)])]),
    :all_of([:local("b", is_leader), :none_of([:local("a", is_leader)])]),
  ])

  expect logs_of([".L", ".L"]).check(one_leads) is :unavoidable(_)
}

test "a snapshot that the fast method found outlasts the budget" {
  // Neither method can afford the 5,000 steps of the third log, which the search takes first.
  long = ".".repeat(50) + "L."
  logs = logs_of([long, long, ".".repeat(5000)])
  expect logs.check(:all_of(on_each(["a", "b"], is_leader)), budget: 1000)
    == :undecided([50, 50, 0], none)
}

test "thousands of parts beside a count don't cost the square of their number" {
  busy = ".L".repeat(5) + "."
  logs = logs_of(List.filled(10, busy[..]), [message("a", 10, "b", 1)])
  leaders: Condition<Char> = :all_of(on_each(logs.names(), is_leader))
  count: Condition<Char> = :in_flight(each(0, 1), Pick { sender: "a", receiver: "b" })
  expect logs.check(:all_of(List.filled(1000, leaders) + [count]), budget: 500_000)
    is :impossible(_)
}

test "nor do 20,000 parts with no count, even inside another condition" {
  set_time_limit(120s)
  processes = List.filled_by(20_000, number => Process<Text> {
    name: "node{number}",
    states: ["up", "down", "up"],
  })

  logs = Logs.new(processes, [])
  all_down: Condition<Text> = :all_of(on_each(logs.names(), is_down))
  expect logs.check(all_down).witness() == List.filled(20_000, 1)
  expect logs.check(:any_of([:any_of([]), all_down]), budget: 1_000_000).witness()
    == List.filled(20_000, 1)
}

test "steps that receive nothing cost the fast method nothing, even beside a count" {
  idle = ".".repeat(20_000)
  logs = logs_of(
    [idle + idle, idle + idle],
    [message("a", 20_000, "b", 30_000), message("a", 39_999, "b", 39_999)],
  )
  sent = Pick { sender: "a", receiver: "b" }
  expect logs.check(:in_flight(2, sent), budget: 300).witness() == [39_999, 0]

  acked = logs_of(
    [idle + idle, idle + idle],
    logs.in_flight([39_999, 0]) + [message("b", 30_000, "a", 35_000)],
  )
  expect acked.check(:in_flight(2, sent), budget: 300) is :impossible(_)
}

fn any_states(_states: [read Char]) -> Bool { true }

test "an \"any of\" of counts rules out an \"all of\" with a joint test, whether split or written out" {
  // Once b and c lead, both messages have arrived.
  logs = logs_of(List.filled(3, ("." + "L".repeat(10_000))[..]), [
    message("a", 1, "b", 1),
    message("a", 1, "c", 1),
  ])

  some_in_flight = each<Condition<Char>>(
    :in_flight(1, Pick {}),
    :any_of([:in_flight(1, Pick { receiver: "b" }), :in_flight(1, Pick { receiver: "c" })]),
  )

  joint: Condition<Char> = :joint(logs.names(), any_states)
  parts = [joint, some_in_flight] + on_each(["b", "c"], is_leader)
  expect logs.check(:all_of(each(parts, parts.reversed())), budget: 1000) is :impossible(_)
}
