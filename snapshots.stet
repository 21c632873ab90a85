// Decides from separate process logs whether a condition across processes could have held, or must
// have held, at some moment, without trusting their clocks.

pub module

part logs, verdicts

import ./core/budget { Budget }
import ./core/search { explore }

// Decides any condition on the states of the named processes, which `test` gets in that order. Its
// work can grow with the product of the lengths of their logs.
pub fn Logs.search(
  self,
  names: [Text],
  test: pure fn([read State]) -> Bool,
  budget: Size = default_budget,
) -> Verdict fails UnknownProcess {
  watched = names.map(name => number_of(name, @numbers))
  quiet = List.filled_by(@processes.size, number => {
    List.filled(@processes[number].states.size, not watched.has(number))
  })

  var found = Findings {}, left = Budget.new(budget)
  explore(
    @history,
    quiet,
    cut => test(@states_of(watched, cut)),
    watched.size,
    edit found,
    edit left,
  ) catch _ {
    return @verdict(found, is_settled: false)
  }

  @verdict(found, is_settled: true)
}

fn Logs.states_of(self, numbers: [Int], cut: [Int]) -> List<read State> {
  numbers.map(number => @processes[number].states[cut[number]])
}
