// Random logs and conditions of every kind, against the model in levels.tests. A test that's about
// negative values goes in refunds.tests.
import random
import snapshots { Condition, InvalidLogs, Logs, Message, Pick, on_each }
import ./builders { add_up_to }
import ./levels { Levels, played_run }
import ./model { Cargo, Run, is_picked }
import ./no_search { check_with_no_search, expect_no_search, is_odd, is_simple }

test "the two models agree on short logs" {
  var rng = random.new(4)
  for _ in 0..1000 {
    run = played_run(edit rng, 1 + rng.below(3), rng.below(8))
    condition = run.hard_condition(edit rng, has_joints: true)
    orderings = run.orderings()
    meeting = orderings.count(path => path.any(cut => run.holds(condition, cut)))
    expect Levels.new(run).verdict_name(condition)
      == if meeting == 0 {
        "impossible"
      } else if meeting < orderings.size {
        "possible"
      } else {
        "unavoidable"
      }
  }
}

test "a stray message is refused exactly when it leaves no ordering, with a cycle that it's in" {
  var rng = random.new(9), sizes = Map<Int, Int>()
  for _ in 0..1000 {
    var run = played_run(edit rng, 2 + rng.below(4), 9 + rng.below(22))
    sender = run.processes[rng.below(run.processes.size)]
    receiver = run.processes[rng.below(run.processes.size)]
    if receiver.states.size == 1 { continue }
    stray = Message {
      sender: sender.name,
      sent: rng.below(sender.states.size),
      receiver: receiver.name,
      received: 1 + rng.below(receiver.states.size - 1),
    }

    run.messages.insert(rng.below(run.messages.size + 1), stray)
    _ = Logs.new(run.processes, run.messages) catch InvalidLogs(fault) {
      :cycle(messages) = fault else panic("only a cycle can be wrong")
      expect messages.has(stray) and messages.all(message => run.messages.has(message))

      // The messages that are listed are enough to rule out every ordering.
      expect not Levels.new(Run { processes: run.processes, messages }).has_ordering()
      sizes.increment(min(messages.size, 3))
      continue
    }

    expect Levels.new(run).has_ordering()
    sizes.increment(0)
  }

  expect sizes.size == 4 and sizes.all((_, count) => count > 5)
}

test "the messages in flight in every snapshot agree with the model" {
  var rng = random.new(10)
  for _ in 0..100 {
    var run = played_run(edit rng, 1 + rng.below(4), rng.below(20))
    run.add_cargo(:for_counts, edit rng)
    logs = Logs.new(run.processes, run.messages)
    for level in Levels.new(run).snapshots {
      for cut in level {
        expect logs.in_flight(cut) == run.in_flight(cut).map(message => copy message)
      }
    }
  }
}

type Shape = conjunction | threshold | nested | joint

// Long logs pass through most conditions, so this one needs several things at once. Most of them
// hold in one snapshot, and not in the first.
fn rare_condition(levels: Levels, shape: Shape, edit rng: random.Rng) -> Condition<Int> {
  run = levels.run
  level = levels.snapshots[rng.below(levels.snapshots.size)].keys()
  cut = level[rng.below(level.size)]
  inner = List.filled_by(3 + rng.below(8), _ => {
    loop {
      condition = match shape {
        :conjunction | :threshold => run.random_part(edit rng)
        :nested | :joint => run.random_condition(edit rng, 2, has_joints: shape == :joint)
      }

      is_hard = run.holds(condition, cut) and not run.holds(condition, cut.map(_ => 0))
      if is_hard or rng.below(30) == 0 { return condition }
    }
  })

  if shape == :threshold { :at_least(inner.size - 1, inner) } else { :all_of(inner) }
}

test "a condition on logs of up to 100 steps agrees with the model, whatever its budget" {
  set_time_limit(120s)
  shape = each(Shape.all)
  (cargo, max_steps) = each<(Cargo, Int)>((:nothing, 100), (:for_counts, 50), (:for_totals, 40))
  var rng = random.new(5 + u64(Int(shape))), kinds = Map<Text, Int>()
  for _ in 0..150 {
    var run = played_run(edit rng, 2 + rng.below(5), 9 + rng.below(max_steps - 8))
    run.add_cargo(cargo, edit rng)
    logs = Logs.new(run.processes, run.messages)
    levels = Levels.new(run)
    for _ in 0..5 {
      condition = rare_condition(levels, shape, edit rng)
      expected = levels.verdict_name(condition)
      for budget in [rng.below(300), rng.below(3000), 1 << 56] {
        verdict = logs.check(condition, budget)
        expect "{verdict}" == expected or (budget < 3000 and verdict is :undecided(_, _))
        levels.expect_evidence(verdict, condition)
        kinds.increment("{verdict}")
      }
    }
  }

  expect kinds.size == 4 and kinds.all((_, count) => count > 50)
}

fn has_negative(run: Run, condition: Condition<Int>) -> Bool {
  match condition {
    :total_in_flight(_, pick) | :none_of([:total_in_flight(_, pick)]) =>
      run.messages.any(message => is_picked(message, pick) and message.value < 0)
    else => false
  }
}

test "local tests, simple counts and totals are found impossible, or given a witness, with no search" {
  set_time_limit(120s)
  cargo = each(Cargo.for_counts, :for_totals)
  var rng = random.new(11), impossible = 0
  for _ in 0..400 {
    var run = played_run(edit rng, 1 + rng.below(4), rng.below(25))
    run.add_cargo(cargo, edit rng)
    drawn = List.filled_by(1 + rng.below(4), _ => run.random_part(edit rng)).filter(is_simple)

    // Only one of the totals may pick negative values.
    parts = drawn.filter(part => not has_negative(run, part))
      + drawn.filter(part => has_negative(run, part)).first_items(1)
    if expect_no_search(run, parts) { impossible += 1 }
  }

  expect 100 < impossible < 300
}

// What else an "all of" may have, besides more totals.
type Company = nothing | joint | any_count | alternatives | too_many_alternatives

fn Company.parts(self, run: Run, edit rng: random.Rng) -> List<Condition<Int>> {
  match self {
    :nothing => []
    :joint => [:joint(["p0", "p1"], add_up_to(_, rng.below(5)))]
    :any_count => [:in_flight(1 + rng.below(2), Pick {})]
    :alternatives => [:any_of(List.filled_by(3, _ => run.random_part(edit rng)))]
    :too_many_alternatives => [:at_least(15, on_each(List.filled(30, "p0"), is_odd))]
  }
}

test "a total that's impossible with no search makes any \"all of\" so, in any order" {
  set_time_limit(120s)
  company = each(Company.all)
  var rng = random.new(16), tried = 0
  for _ in 0..600 {
    var run = played_run(edit rng, 2 + rng.below(2), 10 + rng.below(20))
    run.add_cargo(:for_counts, edit rng)
    beside = List
      .filled_by(rng.below(3), _ => run.random_part(edit rng))
      .filter(part => is_simple(part) and part is not :in_flight(1, _))
    run.add_cargo(:for_totals, edit rng)
    totals = List.filled_by(3, _ => {
      var pick = run.random_pick(edit rng)
      if rng.below(3) > 0 { pick = Pick { sender: "p0", receiver: "p{rng.below(2)}" } }
      total: Condition<Int> = :total_in_flight([1, rng.below(30) - 5][rng.below(2)], pick)
      if rng.below(3) > 0 { total } else { :none_of([total]) }
    })

    if not totals.any(total => check_with_no_search(run, beside + [total]) is :impossible(_)) {
      continue
    }

    tried += 1
    var parts = beside + totals + company.parts(run, edit rng)
    for _ in 0..3 {
      rng.shuffle(edit parts)
      expect check_with_no_search(run, parts) is :impossible(_)
      expect check_with_no_search(run, [:all_of(parts[..2]), :all_of(parts[2..])]) is :impossible(_)
    }
  }

  expect tried > 200
}

test "a total of messages whose values are 1 gets the verdict of a count" {
  var rng = random.new(12), kinds = Set<Text>()
  for _ in 0..1000 {
    var run = played_run(edit rng, 1 + rng.below(4), rng.below(25))
    run.add_cargo(:for_counts, edit rng)
    pick = run.random_pick(edit rng)
    for edit message in run.messages {
      if pick.kind is none or pick.kind == message.kind { message.value = 1 }
    }

    logs = Logs.new(run.processes, run.messages)
    (needed, budget) = (rng.below(5), rng.below(3000))
    verdict = logs.check(:total_in_flight(needed, pick), budget)
    expect verdict == logs.check(:in_flight(needed, pick), budget)
    kinds.add("{verdict}")
  }

  expect kinds.size == 4
}
