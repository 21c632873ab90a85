// Every test that's about totals with negative values goes here. First comes what they mean, and
// then what they cost.
import random
import snapshots { Condition, Logs, Message, Pick, Process }
import ../test/samples { stream, streamed }
import ./builders { a_to_b, is_leader, logs_of, message, total }
import ./levels { Levels, played_run }
import ./model { Run, is_picked }
import ./no_search { expect_no_search, is_simple }

test "a negative value lowers the total, even to less than 0" {
  logs = logs_of(
    ["...", ".L."],
    [message("a", 1, "b", 1, value: 300), message("a", 2, "b", 2, value: -200)],
  )

  expect logs.check(total(300)) == :unavoidable([1, 0])
  expect logs.check(total(301)) is :impossible(_)
  expect logs.check(:none_of([total(each(0, -199))])) == :unavoidable([2, 1])
  expect logs.check(:none_of([total(-200)])) is :impossible(_)

  // One sender's value is cancelled by another's.
  cancelled = logs_of(
    ["..", ".", ".."],
    [message("a", 1, "c", 1, value: 5), message("b", 0, "c", 1, value: -5)],
  )

  expect cancelled.check(total(1, Pick {})) is :impossible(_)
}

test "a refund that never arrived lowers the total to the end, if it's picked" {
  logs = logs_of(
    ["...", ".."],
    [message("a", 1, "b", 1, value: 300), Message.never_arrived("a", 2, "b", value: -500)],
  )

  expect logs.check(total(300)) == :unavoidable([1, 0])
  expect logs.check(:none_of([total(0)])) == :unavoidable([2, 0])
  expect logs.check(:none_of([total(-500)])) is :impossible(_)
  expect logs.check(:none_of([total(0, Pick { ..a_to_b, has_arrived: true })])) is :impossible(_)
  expect logs.check(total(1, Pick { ..a_to_b, has_arrived: false })) is :impossible(_)
}

test "two totals with negative values have to hold together" {
  // The totals in a's four states are 0, 5, -4 and 2.
  values = [5, -9, 6]
  logs = logs_of(
    ["....", "."],
    List.filled_by(3, at => Message.never_arrived("a", at + 1, "b", value: values[at])),
  )

  expect logs.check(:all_of([total(2), :none_of([total(3)])])) == :unavoidable([3, 0])
  expect logs.check(:all_of([total(3), :none_of([total(5)])])) is :impossible(_)
}

test "the highest and lowest totals with negative values are found exactly, with no search" {
  set_time_limit(120s)
  var rng = random.new(13), tried = 0
  for _ in 0..300 {
    var run = played_run(edit rng, 2 + rng.below(2), 10 + rng.below(30))
    run.add_cargo(:for_counts, edit rng)
    parts = List.filled_by(rng.below(3), _ => run.random_part(edit rng)).filter(is_simple)
    for edit message in run.messages { message.value = rng.below(41) - 20 }
    pick = Pick { sender: "p0", receiver: "p{rng.below(2)}" }
    cuts = Levels.new(run).snapshots.flat_map(level => level.keys())
    totals = cuts
      .filter(cut => run.holds(:all_of(parts), cut))
      .map(cut => run.in_flight(cut, pick).sum(message => message.value))
    (lowest, highest) = (totals.min() else continue, totals.max() else continue)
    for beyond in 0..=1 {
      high: Condition<Int> = :total_in_flight(highest + beyond, pick)
      low: Condition<Int> = :none_of([:total_in_flight(lowest + 1 - beyond, pick)])
      expect expect_no_search(run, parts + [high]) == (beyond == 1)
      expect expect_no_search(run, parts + [low]) == (beyond == 1)
    }

    if lowest < 0 < highest { tried += 1 }
  }

  expect tried > 50
}

test "refunds among 5,000 payments don't call for a search" {
  set_time_limit(120s)
  messages = List.filled_by(5000, at => {
    message("a", at + 1, "b", at + 1, value: if at % 100 == 0 { -30 } else { 10 })
  })

  logs = logs_of(List.filled(2, ".".repeat(5001)[..]), messages)
  expect logs.check(total(48_031), budget: 1_000_000) is :impossible(_)
  expect logs.check(total(48_030), budget: 1_000_000).witness() == [5000, 1]
  expect logs.check(:none_of([total(-30)]), budget: 1_000_000) is :impossible(_)
}

// The same run, with each state logged that many times.
fn stretched(run: Run, times: Int) -> Logs<Int> {
  Logs.new(
    run.processes.map(process => Process {
      name: process.name,
      states: process.states.flat_map(state => List.filled(times, state)),
    }),
    run.messages.map(message => Message {
      ..message,
      sent: message.sent * times,
      received: message.received * times,
    }),
  )
}

fn is_impossible_or_witnessed(logs: Logs<Int>, condition: Condition<Int>, budget: Size) -> Bool {
  logs.check(condition, budget) is not :undecided(none, _)
}

// The least budget on which the condition is found impossible, or given a witness.
fn price_of(logs: Logs<Int>, condition: Condition<Int>) -> Size {
  1_000_000.partition_point(budget => not is_impossible_or_witnessed(logs, condition, Size(budget)))
}

fn is_not(state: Int, other: Int) -> Bool { state != other }

type Company = alone | local_test | count

test "a total with negative values needs at most 4 times the budget of any count of its messages" {
  set_time_limit(120s)
  times = each(1, 500)
  company = each(Company.all)
  var rng = random.new(15), tried = 0
  for _ in 0..100 {
    var run = played_run(edit rng, 2 + rng.below(2), 20 + rng.below(30))
    for edit message in run.messages { message.value = rng.below(12) - 3 }
    pick = Pick { sender: "p0", receiver: "p{rng.below(2)}" }
    picked = run.messages.filter(message => is_picked(message, pick))
    if not picked.any(message => message.value < 0) { continue }
    tried += 1

    logs = stretched(run, times)
    others: List<Condition<Int>> = match company {
      :alone => []
      :local_test => [:local("p{rng.below(2)}", is_not(_, rng.below(3)))]
      :count => [:none_of([:in_flight(1 + rng.below(3), Pick { sender: "p1", receiver: "p0" })])]
    }

    // A count of more than there are is the cheapest, since it takes no step.
    price = price_of(logs, :all_of(others + [:in_flight(picked.size + 1, pick)]))
    for amount in -6..30 by 3 {
      reached: Condition<Int> = :total_in_flight(amount, pick)
      expect is_impossible_or_witnessed(logs, :all_of(others + [reached]), 4 * price)
      expect is_impossible_or_witnessed(logs, :all_of(others + [:none_of([reached])]), 4 * price)
    }
  }

  expect tried > 50
}

test "a window with a refund is judged on 3 times a count's budget, with 20 states to a message" {
  set_time_limit(120s)

  // A count of 5,001 needs 150,000.
  logs = stream(5000, window: 8, spacing: 20, refund_at: 7).load()
  expect logs.check(:total_in_flight(6001, streamed), budget: 450_000) is :impossible(_)
  expect logs.check(:total_in_flight(6000, streamed), budget: 450_000).witness() == [300, 140]
  expect logs.check(:none_of([:total_in_flight(-1, streamed)]), budget: 450_000) is :impossible(_)
}

test "the order of two totals with a refund doesn't decide whether there's an answer" {
  set_time_limit(120s)
  logs = stream(2000, window: 2000, refund_at: 7).load()
  amounts = each([1_499_000, 1], [1, 1_499_000])
  expect logs.check(:all_of(amounts.map(amount => :total_in_flight(amount, streamed))))
    is :impossible(_)
  expect logs.check(
    :all_of(amounts.map(amount => :total_in_flight(min(amount, 1_498_999), streamed)))
  ) is :possible([2000, 0], _)
}

test "totals that hold only late in the logs don't use up the budget of one that's impossible" {
  // Each message is acked before the next is sent, and only the last is large.
  var messages = List<Message>()
  for at in 1..=500 {
    value = if at == 7 { -1 } else if at == 500 { 100 } else { 1 }
    messages.push(message("a", at, "b", at, value: value))
    if at < 500 { messages.push(message("b", at, "a", at + 1)) }
  }

  logs = logs_of(List.filled(2, ".".repeat(501)[..]), messages)
  var totals = List.filled_by(20, at => total(81 + at))
  totals.insert(each(0, 10, 20), total(101))

  // That pays for the picks, and for about three sweeps.
  expect logs.check(:all_of(totals), budget: 200_000) is :impossible(_)
}
