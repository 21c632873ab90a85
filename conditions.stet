// What the tester asks about. A condition names processes, and can be checked against any logs that
// have them.
part of snapshots

import ./core/formula { Formula, Joint, Part, Watched }

pub type Condition<State> =
  // The named process is in a state that passes the test.
  | local(Text, fn(State) -> Bool)
  // The named processes' states, in that order, pass the test together. A condition that has one of
  // these is searched, and the work can grow with the product of the lengths of their logs.
  | joint(List<Text>, fn([read State]) -> Bool)
  | all_of(List<Condition<State>>)
  | any_of(List<Condition<State>>)
  | none_of(List<Condition<State>>)
  | at_least(Size, List<Condition<State>>)

// Returns a local condition for each name, as in `:at_least(2, on_each(logs.names(), is_leader))`.
pub fn on_each<State>(names: [Text], take test: fn(State) -> Bool) -> List<Condition<State>> {
  names.map(name => :local(name, test))
}

// Returns a formula that holds where the condition's truth is `wanted`.
fn Logs.formula_for(self, condition: Condition<State>, wanted: Bool) -> Formula<State>
    fails UnknownProcess {
  match condition {
    :local(name, test) => {
      process = number_of(name, @numbers)
      :local(Part {
        process,
        holds: @processes[process].states.map(state => test(state) == wanted),
      })
    }
    :joint(names, test) => {
      watched = names.map(name => {
        process = number_of(name, @numbers)
        Watched { process, states: @processes[process].states }
      })

      :joint(Joint { watched, test, wanted })
    }
    :all_of(conditions) => @threshold(conditions.size, conditions, wanted)
    :any_of(conditions) => @threshold(1, conditions, wanted)
    :none_of(conditions) => @threshold(1, conditions, not wanted)
    :at_least(needed, conditions) => @threshold(needed, conditions, wanted)
  }
}

fn Logs.threshold(
  self,
  needed: Size,
  conditions: [Condition<State>],
  wanted: Bool,
) -> Formula<State> fails UnknownProcess {
  formulas = conditions.map(condition => @formula_for(condition, wanted))

  // Fewer than k of n hold when at least n - k + 1 don't.
  :at_least(if wanted { needed } else { conditions.size - needed + 1 }, formulas)
}
