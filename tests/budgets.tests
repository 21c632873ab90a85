import random
import snapshots { Condition, Logs, Verdict }
import ./builders { logs_of, message, total }
import ./levels { played_run }
import ./model { Cargo }

// Expects that each budget tells all that the one before it did, and returns the last verdict.
fn expect_no_loss<State: Owned>(
  logs: Logs<State>,
  condition: Condition<State>,
  budgets: [Size],
) -> Verdict {
  var smaller: Verdict = :undecided(none, none)
  for budget in budgets {
    larger = logs.check(condition, budget)
    expect smaller is :undecided(_, _) or "{larger}" == "{smaller}"
    expect smaller.witness() is none or larger.witness() is not none
    expect smaller.avoiding() is none or larger.avoiding() is not none
    smaller = larger
  }

  smaller
}

fn budgets_up_to(most: Size, step: Size = 1) -> List<Size> {
  List.filled_by(most / step + 1, count => count * step)
}

test "no budget up to 1,000 loses the verdict for a total of two messages" {
  logs = logs_of(
    ["...", "..."],
    [message("a", 1, "b", 1, value: 300), message("a", 2, "b", 2, value: 200)],
  )

  expect expect_no_loss(logs, total(300), budgets_up_to(1000)) is :unavoidable(_)
}

test "no larger budget loses a verdict, a witness or an ordering, for any kind of condition" {
  set_time_limit(120s)
  has_joints = each(false, true)
  cargo = each(Cargo.all)
  var rng = random.new(14), kinds = Map<Text, Int>()
  for _ in 0..2000 {
    var run = played_run(edit rng, 2 + rng.below(3), 4 + rng.below(10))
    run.add_cargo(cargo, edit rng)
    logs = Logs.new(run.processes, run.messages)
    condition = run.hard_condition(edit rng, has_joints)

    // Few conditions are possible, so this keeps as many of those as of the others.
    edit tried = kinds.get_or_insert("{logs.check(condition)}", 0)
    if tried == 20 { continue }
    tried += 1

    // Every budget is tried, until well after one that decides.
    var enough: Size = 50
    while logs.check(condition, enough) is :undecided(_, _) { enough += 50 }
    _ = expect_no_loss(logs, condition, budgets_up_to(enough + 200))
  }

  expect kinds.values() == [20, 20, 20]
}
