// A condition that has been applied to some logs. Names have become numbers, each local test has
// been run on each state, and negations have been moved to the leaves.
import ./history { History }

// A condition on one process, with an entry for each of its states.
pub data Part { process: Int, holds: List<Bool> }

pub data Watched<State> { process: Int, states: [State] }

// A condition on several processes, which holds when its test returns `wanted`.
pub data Joint<State> {
  watched: List<Watched<State>>,
  test: fn([read State]) -> Bool,
  wanted: Bool,
}

pub type Formula<State> = local(Part) | joint(Joint<State>) | at_least(Int, List<Formula<State>>)

pub fn Formula.is_met(self, cut: [Int]) -> Bool {
  match self {
    :local(part) => part.holds[cut[part.process]]
    :joint(joint) => {
      states: List<read State> = joint.watched.map(each => each.states[cut[each.process]])
      joint.test(states) == joint.wanted
    }
    :at_least(needed, formulas) => formulas.count(formula => formula.is_met(cut)) >= needed
  }
}

// The budget for one call of is_met.
pub fn Formula.cost(self) -> Int {
  match self {
    :local(_) => 1
    :joint(joint) => 1 + joint.watched.size
    :at_least(_, formulas) => 1 + formulas.sum(formula => formula.cost())
  }
}

// Says for each process and state whether the step into it is quiet, which means that it can't
// change whether the formula holds.
pub fn Formula.quiet_steps(self, history: History) -> List<List<Bool>> {
  var quiet = history.end.map(last => List.filled(last + 1, true))
  @mark_changes(edit quiet)
  quiet
}

fn Formula.mark_changes(self, edit quiet: List<List<Bool>>) {
  match self {
    :local(part) => for state in 1..part.holds.size {
      if part.holds[state] != part.holds[state - 1] { quiet[part.process][state] = false }
    }
    :joint(joint) => for each in joint.watched { quiet[each.process].fill(false) }
    :at_least(_, formulas) => for formula in formulas { formula.mark_changes(edit quiet) }
  }
}
