// The general method, which works for any condition. It goes depth first through the snapshots that
// can be reached without meeting the condition.
//
// A step is *quiet* if it can't change whether the condition holds. Taking such a step early never
// closes off a route, so the search takes each as soon as it can, and only branches on the others.
import ./budget { Budget, Exhausted }
import ./findings { Findings }
import ./formula { Formula }
import ./history { History }

// A snapshot on the current route, which its first `depth` steps lead to. The processes before
// `tried` have had their turn to step from it.
data Fork { cut: List<Int>, depth: Int, tried: Int = 0 }

// Searches until it has both a witness and an avoiding ordering, or has seen all that it can reach.
pub fn explore<State>(
  history: History,
  formula: Formula<State>,
  edit found: Findings,
  edit budget: Budget,
) fails Exhausted {
  quiet = formula.quiet_steps(history)
  cost = formula.cost()
  var steps = List<Int>(), start = history.start()
  budget.spend(cost)
  if formula.is_met(start) {
    found.witness = start
    return
  }

  take_quiet_steps(history, quiet, edit start, edit steps, edit budget)
  var seen = Set.of([start]), route: List<Fork> = [Fork { cut: start, depth: steps.size }]
  while edit route.last() is some(fork) {
    steps.truncate(fork.depth)
    if found.avoiding is none and fork.cut == history.end { found.avoiding = steps }
    if found.avoiding is not none and found.witness is not none { return }
    process = fork.tried
    if process == fork.cut.size {
      route.pop()
      continue
    }

    fork.tried += 1
    if not can_step(history, fork.cut, process, edit budget) { continue }
    budget.spend(fork.cut.size + cost)
    var next = copy fork.cut
    next[process] += 1
    if formula.is_met(next) {
      if found.witness is none { found.witness = next }
      continue
    }

    steps.push(process)
    take_quiet_steps(history, quiet, edit next, edit steps, edit budget)
    if seen.add(next) { route.push(Fork { cut: next, depth: steps.size }) }
  }
}

fn can_step(history: History, cut: [Int], process: Int, edit budget: Budget) -> Bool {
  if cut[process] == history.end[process] { return false }
  budget.spend(1 + history.arrivals_at(process, cut[process] + 1).size)
  history.awaited(cut, process) is none
}

// Takes quiet steps until none can be taken.
fn take_quiet_steps(
  history: History,
  quiet: [List<Bool>],
  edit cut: List<Int>,
  edit steps: List<Int>,
  edit budget: Budget,
) {
  loop {
    budget.spend(cut.size)
    taken = steps.size
    for process in 0..cut.size {
      while quiet[process].get(cut[process] + 1) == true
          and can_step(history, cut, process, edit budget) {
        steps.push(process)
        cut[process] += 1
      }
    }

    if steps.size == taken { return }
  }
}
