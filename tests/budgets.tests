import snapshots { Condition, Logs, Pick, Verdict }
import ./builders { logs_of, message }

// Expects that each budget tells all that the one before it did, and returns the last verdict.
fn expect_no_loss<State: Owned>(
  logs: Logs<State>,
  condition: Condition<State>,
  budgets: [Size],
) -> Verdict {
  var smaller: Verdict = :undecided(none, none)
  for budget in budgets {
    larger = logs.check(condition, budget)
    expect smaller is :undecided(_, _) or "{larger}" == "{smaller}"
    expect smaller.witness() is none or larger.witness() is not none
    expect smaller.avoiding() is none or larger.avoiding() is not none
    smaller = larger
  }

  smaller
}

fn budgets_up_to(most: Size, step: Size = 1) -> List<Size> {
  List.filled_by(most / step + 1, count => count * step)
}

const a_to_b = Pick { sender: "a", receiver: "b" }

test "no budget up to 1,000 loses the answer for a total of two messages" {
  logs = logs_of(
    ["...", "..."],
    [message("a", 1, "b", 1, value: 300), message("a", 2, "b", 2, value: 200)],
  )

  expect expect_no_loss(logs, :total_in_flight(300, a_to_b), budgets_up_to(1000)) is :unavoidable(_)
}
