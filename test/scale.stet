// Runs the built package on large logs, prints how long each takes, and fails on a wrong verdict.
import snapshots { Condition, Message, Pick, Verdict, default_budget }
import ./samples { Sample, followers, is_leading, leaders, names, rallies, stream, streamed }

data WrongVerdict { title: Text, got: Text }

fn all_lead(states: [read Bool]) -> Bool { states.all(leads => leads) }

// Sends a message, which takes a step of each process and changes neither's role.
fn send(edit sample: Sample, sender: Int, receiver: Int) {
  for number in [sender, receiver] {
    edit states = sample.processes[number].states
    states.push(states[states.size - 1])
  }

  sample.messages.push(Message {
    sender: sample.processes[sender].name,
    sent: sample.processes[sender].states.size - 1,
    receiver: sample.processes[receiver].name,
    received: sample.processes[receiver].states.size - 1,
  })
}

// The nodes lead in turn, and each sends some heartbeats. In a faulty term, the leader hands over
// before it steps down.
fn rotation(nodes: Int, terms: Int, faulty_terms: [Int] = []) -> Sample {
  var sample = followers(nodes)
  for term in 0..terms {
    leader = term % nodes
    sample.processes[leader].states.push(true)
    for beat in 0..48 {
      send(edit sample, leader, (leader + 1 + beat % (nodes - 1)) % nodes)
    }

    is_faulty = faulty_terms.has(term)
    if is_faulty { send(edit sample, leader, (leader + 1) % nodes) }
    sample.processes[leader].states.push(false)
    if not is_faulty { send(edit sample, leader, (leader + 1) % nodes) }
  }

  sample
}

fn expect_verdict(
  title: Str,
  sample: Sample,
  condition: Condition<Bool>,
  expected: Str,
  budget: Size = default_budget,
) {
  start = Clock.monotonic()
  logs = sample.load()
  loaded = Clock.monotonic()
  verdict = logs.check(condition, budget)
  Console.print(
    "{title}: {verdict}, loaded in {loaded - start}, checked in {Clock.monotonic() - loaded}"
  )

  got = logs.describe(verdict).lines()[0]
  if got != expected { fail WrongVerdict { title, got } }
}

fn has_no_token(states: [read Bool], tokens: [read Message]) -> Bool {
  tokens.is_empty() and not states.any(leads => leads)
}

fn check_tokens() {
  token: Condition<Bool> = :in_flight(1, Pick { kind: "token" })
  lost: Condition<Bool> = :none_of(leaders(20) + [token])
  expect_verdict("ten tokens are lost, in 100,000 messages", rallies(10_000), lost, "impossible")
  expect_verdict("the same without the last ones", rallies(10_000, left_out: 1), lost, "possible")
  expect_verdict("ten tokens are lost, in a million messages", rallies(100_000), lost, "impossible")
  expect_verdict(
    "11 of 100,000 are in flight",
    rallies(10_000),
    :in_flight(11, Pick {}),
    "undecided",
  )
  expect_verdict(
    "a joint test that's given the tokens",
    rallies(10_000),
    :joint_in_flight(names(20), Pick { kind: "token" }, has_no_token),
    "undecided",
  )

  // Their channels would fill 1.6 GB.
  expect_verdict(
    "1,000 counts of them",
    rallies(10_000),
    :any_of(List.filled(1000, token)),
    "undecided",
  )
}

fn check_counts_on_a_chain() {
  some_in_flight: Condition<Bool> = :in_flight(1, Pick {})
  var chain = followers(100_000)
  for number in reverse 1..100_000 { send(edit chain, number, number - 1) }
  expect_verdict("two in flight on a chain of 100,000", chain, :in_flight(2, Pick {}), "undecided")
  expect_verdict("some in flight on it", chain, some_in_flight, "unavoidable")
  expect_verdict(
    "some and none",
    chain,
    :all_of([some_in_flight, :none_of([some_in_flight])]),
    "undecided",
  )
}

fn check_totals() {
  for length in [100_000, 1_000_000] {
    sample = stream(length, window: 8)
    expect_verdict("9 of {length} are outstanding", sample, :in_flight(9, streamed), "impossible")
    expect_verdict("6,001 bytes of them", sample, :total_in_flight(6001, streamed), "impossible")
  }

  full: Condition<Bool> = :total_in_flight(6000, streamed)
  expect_verdict("6,000 bytes of 100,000", stream(100_000, window: 8), full, "possible")

  unacked = stream(5000, window: 5000)
  expect_verdict(
    "more than all of 5,000",
    unacked,
    :total_in_flight(3_750_001, streamed),
    "impossible",
  )

  var refunded = stream(500_000, window: 500_000)
  refunded.messages[250_000].value = -1000
  too_much: Condition<Bool> = :total_in_flight(374_998_001, streamed)
  expect_verdict("more than all of 500,000, with a refund", refunded, too_much, "impossible")

  // Their tallies would fill 4.8 GB.
  expect_verdict(
    "1,000 totals of 100,000",
    stream(100_000, window: 8),
    :any_of(List.filled(1000, Condition<Bool>.total_in_flight(6001, streamed))),
    "undecided",
  )
}

fn check_refunds() {
  sparse = stream(5000, window: 5000, spacing: 200, refund_at: 7)
  for amount in [3_750_001, 3_749_000] {
    too_much: Condition<Bool> = :total_in_flight(amount, streamed)
    expect_verdict(
      "{amount} of 5,000 in a million states, with a refund",
      sparse,
      too_much,
      "impossible",
      1_000_000,
    )
  }

  verdict = sparse.load().check(:total_in_flight(3_748_999, streamed))
  if verdict is not :possible([1_000_000, 0], _) {
    fail WrongVerdict { title: "all of those", got: "{verdict}" }
  }

  windowed = stream(1_000_000, window: 8, refund_at: 7)
  expect_verdict(
    "6,001 bytes of a million, with a refund",
    windowed,
    :total_in_flight(6001, streamed),
    "impossible",
  )

  in_turn: List<Condition<Bool>> = [1, 6000, 6001].map(amount => :total_in_flight(amount, streamed))
  expect_verdict("1, 6,000 and 6,001 bytes of those", windowed, :all_of(in_turn), "impossible")
}

// Raises the budget in steps, and fails if a verdict or a witness is lost on the way.
fn check_budgets() {
  var sample = stream(100_000, window: 8)
  sample.processes[1].states[2000] = true
  logs = sample.load()
  condition: Condition<Bool> =
    :all_of([:total_in_flight(1, streamed), :local("node 1", is_leading)])

  var smaller: Verdict = :undecided(none, none)
  for budget in 0..=8_000_000 by 50_000 {
    larger = logs.check(condition, budget)
    is_lost = (smaller is :unavoidable(_) and larger is not :unavoidable(_))
      or (smaller.witness() is not none and larger.witness() is none)
    if is_lost {
      fail WrongVerdict { title: "a budget of {budget}", got: "{larger}" }
    }

    smaller = larger
  }

  if smaller is not :unavoidable(_) {
    fail WrongVerdict { title: "the largest budget", got: "{smaller}" }
  }
}

fn check_failovers() {
  safe = rotation(5, 10_000)
  expect_verdict("two of 5 lead, in a million states", safe, :at_least(2, leaders(5)), "impossible")

  faulty = rotation(5, 10_000, [3, 5_001, 9_997])
  expect_verdict("the same with three faults", faulty, :at_least(2, leaders(5)), "possible")
  expect_verdict("none of 5 leads, with no faults", safe, :none_of(leaders(5)), "unavoidable")
  expect_verdict(
    "a joint test on two of 5, in 100,000 states",
    rotation(5, 1000),
    :joint(names(2), all_lead),
    "impossible",
  )

  expect_verdict(
    "two of 100 lead, in a million states",
    rotation(100, 10_000),
    :at_least(2, leaders(100)),
    "impossible",
  )
}

fn check_many_nodes() {
  var flickering = followers(1000)
  for edit process in flickering.processes {
    process.states = List.filled_by(1001, at => at % 2 == 1)
  }

  expect_verdict("all of 1,000 flicker", flickering, :all_of(leaders(1000)), "possible")
  expect_verdict("half of them", flickering, :at_least(500, leaders(1000)), "undecided")
  expect_verdict("all but one of them", flickering, :at_least(999, leaders(1000)), "undecided")

  var brief = followers(20_000)
  for edit process in brief.processes { process.states = [false, true, false] }

  // It has a witness, but the budget ends before an ordering that avoids it is found.
  expect_verdict("all of 20,000 lead briefly", brief, :all_of(leaders(20_000)), "undecided")
  expect_verdict("all of 3,000 idle", followers(3000), :none_of(leaders(3000)), "unavoidable")
}

fn check_large_conditions() {
  // Their answers would fill 676 MB.
  many: Condition<Bool> = :any_of(List.filled(2000, leaders(5)).join([]))
  for budget in [0, default_budget] {
    expect_verdict("10,000 tests on long logs", followers(5, 67_601), many, "undecided", budget)
  }

  // Running out of stack is the one panic that the proofs leave possible.
  var nested: Condition<Bool> = :local("node 0", is_leading)
  for _ in 0..10_000 { nested = :none_of([nested]) }
  expect_verdict("a condition nested 10,000 deep", followers(1, 3), nested, "impossible")
}

fn check_long_waits() {
  var batch = followers(2, 200_001)
  batch.messages = List.filled_by(200_000, at => Message {
    sender: "node 1",
    sent: at + 1,
    receiver: "node 0",
    received: 1,
  })

  expect_verdict("one step receives 200,000 messages", batch, :all_of(leaders(2)), "impossible")

  var gather = followers(100_000, 2)
  gather.messages =
    names(100_000)[1..].map(sender => Message { sender, sent: 1, receiver: "node 0", received: 1 })
  expect_verdict("one step hears from 100,000 processes", gather, :all_of(leaders(2)), "impossible")

  var chain = followers(100_000)
  for number in reverse 1..100_000 { send(edit chain, number, number - 1) }
  expect_verdict("a chain of 100,000 processes", chain, :any_of(leaders(3)), "impossible")
}

fn check_endless_searches() {
  for count in [2, 3, 100] {
    expect_verdict(
      "a search of {count} that can't end",
      followers(count, 10_000),
      :joint(names(count), all_lead),
      "undecided",
    )
  }
}

fn main() {
  check_tokens()
  check_counts_on_a_chain()
  check_totals()
  check_refunds()
  check_budgets()
  check_failovers()
  check_many_nodes()
  check_large_conditions()
  check_long_waits()
  check_endless_searches()
}
