import random
import snapshots { Logs }
import ./model { random_run }

test "logs are refused exactly when no ordering is consistent with them" {
  has_cargo = each(false, true)
  var rng = random.new(1), refused = 0
  for _ in 0..2000 {
    var run = random_run(edit rng)
    if has_cargo { run.add_cargo(edit rng) }
    _ = Logs.new(run.processes, run.messages) catch _ {
      expect run.orderings().is_empty()
      refused += 1
      continue
    }

    expect not run.orderings().is_empty()
  }

  expect 200 < refused < 1800
}

test "a condition agrees with the model, whatever its budget" {
  set_time_limit(120s)
  has_joints = each(false, true)
  (has_cargo, has_amounts) = each((false, false), (true, false), (true, true))
  var rng = random.new(2), kinds = Map<Text, Int>()
  for _ in 0..12_000 {
    var run = random_run(edit rng)
    if has_amounts { run.add_amounts(edit rng) } else if has_cargo { run.add_cargo(edit rng) }
    logs = Logs.new(run.processes, run.messages) catch _ { continue }
    condition = run.hard_condition(edit rng, has_joints)
    for budget in [rng.below(if has_cargo { 1000 } else { 100 }), 100_000] {
      verdict = logs.check(condition, budget)
      run.expect_true(verdict, condition)
      expect budget < 100_000 or verdict is not :undecided(_, _)
      kinds.increment("{verdict}")
    }
  }

  expect kinds.size == 4 and kinds.all((_, count) => count > 50)
}
