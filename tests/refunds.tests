// What a total costs when some of its values are negative.
import random
import snapshots { Condition, Logs, Message, Pick, Process }
import ../test/samples { stream, streamed }
import ./builders { logs_of, message }
import ./levels { played_run }
import ./model { Run, is_picked }

// The same run, with each state logged that many times.
fn stretched(run: Run, times: Int) -> Logs<Int> {
  Logs.new(
    run.processes.map(process => Process {
      name: process.name,
      states: process.states.flat_map(state => List.filled(times, state)),
    }),
    run.messages.map(message => Message {
      ..message,
      sent: message.sent * times,
      received: message.received * times,
    }),
  )
}

fn is_answered(logs: Logs<Int>, condition: Condition<Int>, budget: Size) -> Bool {
  logs.check(condition, budget) is not :undecided(none, _)
}

// The least budget on which the condition is found impossible, or given a witness.
fn price_of(logs: Logs<Int>, condition: Condition<Int>) -> Size {
  1_000_000.partition_point(budget => not is_answered(logs, condition, Size(budget)))
}

fn is_not(state: Int, other: Int) -> Bool { state != other }

type Company = alone | local_test | count

test "a total with negative values needs at most 4 times the budget of any count of its messages" {
  set_time_limit(120s)
  times = each(1, 500)
  company = each(Company.all)
  var rng = random.new(15), tried = 0
  for _ in 0..100 {
    var run = played_run(edit rng, 2 + rng.below(2), 20 + rng.below(30))
    for edit message in run.messages { message.value = rng.below(12) - 3 }
    pick = Pick { sender: "p0", receiver: "p{rng.below(2)}" }
    picked = run.messages.filter(message => is_picked(message, pick))
    if not picked.any(message => message.value < 0) { continue }
    tried += 1

    logs = stretched(run, times)
    others: List<Condition<Int>> = match company {
      :alone => []
      :local_test => [:local("p{rng.below(2)}", is_not(_, rng.below(3)))]
      :count => [:none_of([:in_flight(1 + rng.below(3), Pick { sender: "p1", receiver: "p0" })])]
    }

    // A count of more than there are is the cheapest, since it takes no step.
    price = price_of(logs, :all_of(others + [:in_flight(picked.size + 1, pick)]))
    for amount in -6..30 by 3 {
      total: Condition<Int> = :total_in_flight(amount, pick)
      expect is_answered(logs, :all_of(others + [total]), 4 * price)
      expect is_answered(logs, :all_of(others + [:none_of([total])]), 4 * price)
    }
  }

  expect tried > 50
}

test "a window with a refund is judged on 3 times a count's budget, with 20 states to a message" {
  set_time_limit(120s)

  // A count of 5,001 needs 150,000.
  logs = stream(5000, window: 8, spacing: 20, refund_at: 7).load()
  expect logs.check(:total_in_flight(6001, streamed), budget: 450_000) is :impossible(_)
  expect logs.check(:total_in_flight(6000, streamed), budget: 450_000).witness() == [300, 140]
  expect logs.check(:none_of([:total_in_flight(-1, streamed)]), budget: 450_000) is :impossible(_)
}

test "totals that hold only late in the logs don't use up the budget of one that's impossible" {
  // Each message is acked before the next is sent, and only the last is large.
  var messages = List<Message>()
  for at in 1..=500 {
    value = if at == 7 { -1 } else if at == 500 { 100 } else { 1 }
    messages.push(message("a", at, "b", at, value: value))
    if at < 500 { messages.push(message("b", at, "a", at + 1)) }
  }

  logs = logs_of(List.filled(2, ".".repeat(501)[..]), messages)
  sent = Pick { sender: "a", receiver: "b" }
  var totals = List.filled_by(20, at => Condition<Char>.total_in_flight(81 + at, sent))
  totals.insert(each(0, 10, 20), :total_in_flight(101, sent))

  // That pays for the picks, and for about three sweeps.
  expect logs.check(:all_of(totals), budget: 200_000) is :impossible(_)
}

test "a refund that never arrived lowers the total to the end, if it's picked" {
  logs = logs_of(
    ["...", ".."],
    [message("a", 1, "b", 1, value: 300), Message.never_arrived("a", 2, "b", value: -500)],
  )

  sent = Pick { sender: "a", receiver: "b" }
  expect logs.check(:total_in_flight(300, sent)) == :unavoidable([1, 0])
  expect logs.check(:none_of([:total_in_flight(0, sent)])) == :unavoidable([2, 0])
  expect logs.check(:none_of([:total_in_flight(-500, sent)])) is :impossible(_)
  expect logs.check(:none_of([:total_in_flight(0, Pick { ..sent, has_arrived: true })]))
    is :impossible(_)
  expect logs.check(:total_in_flight(1, Pick { ..sent, has_arrived: false })) is :impossible(_)
}
