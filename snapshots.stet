// Decides from separate process logs whether a condition across processes could have held, or must
// have held, at some moment, without trusting their clocks.

pub module

part logs, conditions, verdicts

import ./core/budget { Budget }
import ./core/search { explore }

// Decides whether the condition held in none, some or all of the orderings that are consistent with
// the logs.
pub fn Logs.check(self, condition: Condition<State>, budget: Size = default_budget) -> Verdict
    fails UnknownProcess {
  formula = @formula_for(condition, wanted: true)
  var found = Findings {}, left = Budget.new(budget)
  explore(@history, formula, edit found, edit left) catch _ {
    return @verdict(found, is_settled: false)
  }

  @verdict(found, is_settled: true)
}
