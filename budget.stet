// Limits the work on one question. A unit is about one look at a state, a message or a part of a
// condition. Whatever can outgrow the logs and the condition is paid for before it's built, so the
// budget also limits the memory that the work can fill beyond their size.

internal type Budget { pub readonly left: Size }

// Its field is private, so only Budget.spend can fail with it.
internal type Exhausted { wanted: Int }

internal fn Budget.new(units: Size) -> Budget { Budget { left: units } }

internal fn Budget.spend(edit self, units: Int) fails Exhausted {
  require units >= 0
  claim fails == (units > old @left)
  claim @left == if succeeds { old @left - units } else { old @left }

  if units > @left { fail Exhausted { wanted: units } }
  @left -= units
}

// A list that's kept costs this much more than its items, since it has to be allocated.
internal const units_per_list = 16

internal fn Budget.spend_on_list(edit self, size: Int) fails Exhausted {
  @spend(size + units_per_list)
}

// Whether some work took no more than this price, and only ran out if it began with less.
internal spec fn Budget.costs_at_most(self, before: Budget, price: Int, ran_out: Bool) -> Bool {
  if ran_out { before.left < price } else { before.left - @left <= price }
}
