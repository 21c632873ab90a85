// Decides from separate process logs whether a condition across processes could have held, or must
// have held, at some moment, without trusting their clocks.

pub module

part api/logs, api/runs, api/flights, api/conditions, api/prices, api/verdicts, api/reports
part proofs/conditions, proofs/flights, proofs/reports, proofs/runs

import ./budget { Budget, Exhausted }
import ./conjunction { earliest }
import ./fast { try_to_settle }
import ./search { explore, has_reached, outruns }

// Decides whether the condition held in none, some or all of the orderings that are consistent with
// the logs.
pub fn Logs.check(self, condition: Condition<State>, budget: Size = default_budget) -> Verdict
    fails UnknownProcess {
  claim terminates
  claim succeeds == @has_names(condition)

  // A snapshot that's shown has the sending of every receipt, and meets the condition.
  claim if succeeds and result is :possible(cut, _) | :unavoidable(cut) | :undecided(some(cut), _) {
    @history.is_snapshot(cut) and @holds(condition, cut)
  }

  // An ordering that's shown is consistent with the logs, and never meets the condition.
  claim if succeeds
      and result is :impossible(steps) | :possible(_, steps) | :undecided(_, some(steps)) {
    is_ordering(@history, steps) and not @passes_through(steps, condition)
  }

  claim if succeeds and result is :unavoidable(_) {
    every steps: List<Int> {
      if is_ordering(@history, steps) { @passes_through(steps, condition) }
    }
  }

  claim if succeeds and result is :impossible(_) {
    every cut: List<Int> {
      if @history.is_snapshot(cut) { not @holds(condition, cut) }
    }
  }

  claim if succeeds and result is :impossible(_) {
    every steps: List<Int> {
      if is_ordering(@history, steps) { not @passes_through(steps, condition) }
    }
  }

  // No local test is run, and no answer or picked message kept, unless the budget covers them all.
  claim never uses Logs.translate except [Logs.formula_for]
  claim before Logs.formula_for {
    @answers_in(condition) <= @state_count() + answers_per_unit * budget
      and @price_of_picks(condition) <= budget
  }

  // Otherwise it only gives up when there's too little left in the budget for the search's next
  // piece of work.
  claim if succeeds {
    (result is :undecided(_, _))
      == (@price_of_tests_and_picks(condition) > budget or explore failed _)
  }

  // The fast method gets half of what the tests and picks leave, and the search the other half. The
  // search only gets more if the fast method finished, which costs the same on every budget. What's
  // left when it runs out can fall as the budget rises, and the search's share must never do that.
  spec left = budget - @price_of_tests_and_picks(condition)
  claim before try_to_settle(budget: given) { given.left == left / 2 }
  claim before explore(budget: given) {
    (any try_to_settle(budget: unspent) returned _ { given.left == left - left / 2 + unspent.left })
      or (try_to_settle failed _ and given.left == left - left / 2)
  }

  // So a budget that could pay for every step from every snapshot, twice over, always decides.
  claim if succeeds and result is :undecided(_, _) {
    left < 0 or outruns(@history, @size_of(condition), left / 2)
  }

  // Every ordering has the first and last snapshots, so however long the logs are, it only takes
  // two looks at a condition that holds in either.
  claim if succeeds and left / 2 >= 2 * @size_of(condition) {
    if @holds(condition, zeros(@processes.size)) or @holds(condition, @history.end) {
      result is :unavoidable(_)
    }
  }

  // A snapshot or an ordering that either method found is in the verdict, however the check ends.
  claim if succeeds and (earliest returned some(_) or Formula.is_met returned true) {
    result.witness() is not none
  }

  claim if succeeds and (fast.is_avoiding returned true or has_reached(@history.end)) {
    result.avoiding() is not none
  }

  claim if succeeds { result is not :undecided(some(_), some(_)) }

  answers = @check_names_and_count_answers(condition)
  available =
    @pay_for_tests_and_picks(condition, answers, budget) else return :undecided(none, none)
  formula = @formula_for(condition)
  proof same_orderings_avoid(self, formula, condition)
  proof ends_cannot_be_avoided(self, formula, condition)

  // The fast method leaves half of the rest alone, since a condition with very many alternatives
  // may still be easy to search.
  var found = Findings {}, first_half = Budget.new(available / 2)
  leftover = {
    if try_to_settle(@history, formula, edit found, edit first_half) {
      return @verdict(found, is_settled: true)
    }

    first_half.left
  } catch _ {
    // A larger budget could leave less when it runs out, so the search gets none of that.
    0
  }

  var rest = Budget.new(available - available / 2 + leftover)
  explore(@history, formula, edit found, edit rest) catch _ {
    return @verdict(found, is_settled: false)
  }

  @verdict(found, is_settled: true)
}

pub spec fn Logs.passes_through(self, steps: [Int], condition: Condition<State>) -> Bool {
  any taken in 0..=steps.size {
    @holds(condition, states_after(@processes.size, steps[..taken]))
  }
}
