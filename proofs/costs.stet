// Why the search only runs out on logs with many snapshots. It tries each step from each snapshot
// at most once, and there's a limit to what one try costs.
part of search

// How many steps have been tried from the snapshots that have been seen.
spec fn turns_taken(history: History, seen: Int, route: [Fork]) -> Int {
  seen * history.end.size - route.sum(fork => history.end.size - fork.tried)
}

spec fn is_on_budget(history: History, formula_price: Int, turns: Int, spent: Int) -> Bool {
  opaque

  spent <= (turns + 1) * turn_price(history, formula_price)
}

proof fn start_is_paid_for(history: History, formula_price: Int, units: Int) {
  require formula_price >= 0
  claim units >= 2 * formula_price + quiet_price(history) or outruns(history, formula_price, units)
  claim every spent: Int {
    if spent <= 2 * formula_price + quiet_price(history) {
      is_on_budget(history, formula_price, 0, spent)
    }
  }

  if units < 2 * formula_price + quiet_price(history) {
    has_outrun(history, formula_price, units, Set())
  }
}

proof fn has_outrun(history: History, formula_price: Int, units: Int, cuts: Set<List<Int>>) {
  require every cut in cuts { history.is_snapshot(cut) }
  require units < (cuts.size * history.end.size + 1) * turn_price(history, formula_price)
  claim outruns(history, formula_price, units)
}

proof fn turn_is_paid_for<State>(
  history: History,
  formula: Formula<State>,
  seen: Set<List<Int>>,
  route: [Fork],
  units: Int,
  left: Int,
) {
  spec formula_price = formula.price()
  spec turns = turns_taken(history, seen.size, route)
  spec price = turn_price(history, formula_price)

  require are_clear(history, formula, seen)
    and is_on_budget(history, formula_price, turns, units - left)
  require route.size > 0 and route[route.size - 1].tried < history.end.size
  require every fork in route { fork.tried <= history.end.size }

  claim left >= price or outruns(history, formula_price, units)
  claim every later: Int {
    if left - later <= price {
      is_on_budget(history, formula_price, turns + 1, units - later)
    }
  }

  if left < price { has_outrun(history, formula_price, units, seen) }
}

// A pass with no step in it is the last, and is paid for as if it had one.
spec fn is_pass_on_budget(
  history: History,
  spent: Int,
  taken: Int,
  is_idle: Bool,
  process: Int,
) -> Bool {
  spent + (history.end.size - process) * (1 + history.links.size)
    <= taken * pass_price(history)
      + if is_idle { pass_price(history) - 1 - history.links.size } else { 0 }
}

proof fn passes_are_paid_for(history: History, steps: [Int], taken: Int) {
  require is_walk(history, steps) and taken <= steps.size
  claim (taken + 1) * pass_price(history) <= quiet_price(history)

  steps_add_up(history, steps)
  prove history.is_snapshot(after(history, steps[..steps.size]))
}
