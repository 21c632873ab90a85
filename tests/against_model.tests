import random
import snapshots { Logs }
import ./model { Cargo, random_run }

test "logs are refused exactly when no ordering is consistent with them" {
  cargo = each(Cargo.nothing, :for_counts)
  var rng = random.new(1), refused = 0
  for _ in 0..2000 {
    var run = random_run(edit rng)
    run.add_cargo(cargo, edit rng)
    _ = Logs.new(run.processes, run.messages) catch _ {
      expect run.orderings().is_empty()
      refused += 1
      continue
    }

    expect not run.orderings().is_empty()
  }

  expect 200 < refused < 1800
}

test "a condition agrees with the model, whatever its budget" {
  set_time_limit(120s)
  has_joints = each(false, true)
  cargo = each(Cargo.all)
  var rng = random.new(2), kinds = Map<Text, Int>()
  for _ in 0..12_000 {
    var run = random_run(edit rng)
    run.add_cargo(cargo, edit rng)
    logs = Logs.new(run.processes, run.messages) catch _ { continue }
    condition = run.hard_condition(edit rng, has_joints)
    for budget in [rng.below(if cargo == :nothing { 100 } else { 1000 }), 100_000] {
      verdict = logs.check(condition, budget)
      run.expect_true(verdict, condition)
      expect budget < 100_000 or verdict is not :undecided(_, _)
      kinds.increment("{verdict}")
    }
  }

  expect kinds.size == 4 and kinds.all((_, count) => count > 50)
}
