// A condition that has been applied to some logs. Names have become numbers, each local test has
// been run on each state, and negations have been moved to the leaves.
part proofs/formula

import ./budget { Budget, Exhausted }
import ./bounds { Bound, Tally, units_per_search }
import ./flights { Flight, has_happened, messages_in_flight, under_way }
import ./history { Event, History }
import ./snapshots { Message }

// A condition on one process, with an entry for each of its states.
internal data Part { process: Int, holds: List<Bool> }

internal data Watched<State> { process: Int, states: [State] }

// A condition on several processes, which holds when its test returns `wanted`.
internal data Joint<State> {
  watched: List<Watched<State>>,
  test: fn([read State]) -> Bool,
  wanted: Bool,
}

// The same, with a test that's also given those of some messages that are in flight.
internal data JointInFlight<State> {
  watched: List<Watched<State>>,
  flights: List<Flight>,
  test: fn([read State], [read Message]) -> Bool,
  wanted: Bool,
}

// A condition that needs none of the tester's code to judge it.
internal type Term = local(Part) | bound(Bound)

internal type Formula<State> =
  | term(Term)
  | joint(Joint<State>)
  | joint_in_flight(JointInFlight<State>)
  | at_least(Int, List<Formula<State>>)

internal fn Term.is_simple(self) -> Bool {
  match self {
    :local(_) => true
    :bound(bound) => bound.is_simple()
  }
}

// Returns the parts of an "any of", or none for any other formula.
internal fn Formula.choices(self) -> [Formula<State>]? {
  if self is :at_least(1, formulas) { formulas } else { none }
}

internal fn Formula.is_met(self, cut: [Int], edit budget: Budget) -> Bool fails Exhausted {
  proved require @can_read(cut)
  claim if succeeds { result == @holds(cut) }
  claim budget.left <= old budget.left
  claim budget.costs_at_most(old budget, @price(), fails)

  @evaluate(cut, edit budget)
}

// The recursion is kept out of is_met, so that a claim about its calls is about whole formulas.
fn Formula.evaluate(self, cut: [Int], edit budget: Budget) -> Bool fails Exhausted {
  proved require @can_read(cut)
  claim if succeeds { result == @holds(cut) }
  claim budget.left <= old budget.left
  claim budget.costs_at_most(old budget, @price(), fails)

  budget.spend(1)
  match self {
    :term(:local(part)) => part.holds[cut[part.process]]
    :term(:bound(bound)) => {
      budget.spend(units_per_search * bound.channels.size)
      bound.is_met(cut)
    }
    :joint(joint) => {
      budget.spend(joint.watched.size)
      states: List<read State> = joint.watched.map(each => each.states[cut[each.process]])
      joint.test(states) == joint.wanted
    }
    :joint_in_flight(joint) => {
      budget.spend(joint.watched.size + joint.flights.size)
      states: List<read State> = joint.watched.map(each => each.states[cut[each.process]])
      joint.test(states, messages_in_flight(joint.flights, cut)) == joint.wanted
    }
    :at_least(needed, formulas) => {
      var met = 0
      for done, formula in formulas {
        invariant old budget.left - budget.left <= 1 + formulas[..done].sum(each => each.price())

        if met >= needed or met + (formulas.size - done) < needed { break }
        if formula.evaluate(cut, edit budget) { met += 1 }
      }

      met >= needed
    }
  }
}

// Says for each process and state whether the step into it is quiet, which means that it can't
// change whether the formula holds.
internal fn Formula.quiet_steps(self, history: History) -> List<List<Bool>> {
  proved require @fits(history.end)
  claim covers_events(result, history.end) and @ignores(result)

  var quiet = history.end.map(last => List.filled(last + 1, true))
  @mark_changes(edit quiet)
  quiet
}

// No step leads into state 0, so that entry is false only once a joint test has marked the whole
// log.
fn Formula.mark_changes(self, edit quiet: List<List<Bool>>) {
  proved require @fits(quiet.map(steps => steps.size - 1)) and are_watches_marked(quiet)
  claim is_stricter(quiet, old quiet) and @ignores(quiet) and are_watches_marked(quiet)

  match self {
    :term(:local(part)) => for state in 1..part.holds.size {
      if part.holds[state] != part.holds[state - 1] { quiet[part.process][state] = false }
    }
    :term(:bound(bound)) => for channel in bound.channels {
      mark_tally(channel.sent, edit quiet)
      mark_tally(channel.received, edit quiet)
    }
    :joint(joint) => mark_logs(joint.watched, edit quiet)
    :joint_in_flight(joint) => {
      mark_logs(joint.watched, edit quiet)
      for flight in joint.flights {
        mark_step(flight.sent, edit quiet)
        mark_step(flight.received, edit quiet)
      }
    }
    :at_least(_, formulas) => for done, formula in formulas {
      spec before = quiet
      formula.mark_changes(edit quiet)
      prove every i in 0..done { formulas[i].ignores(quiet) } by {
        still_ignores(formulas[i], before, quiet)
      }
    }
  }
}

fn mark_logs<State>(watched: [Watched<State>], edit quiet: List<List<Bool>>) {
  proved require are_watches_marked(quiet)
    and every each in watched { 0 <= each.process < quiet.size }
  claim is_stricter(quiet, old quiet) and are_watches_marked(quiet)
  claim every each in watched { is_never_quiet(quiet, each.process) }

  for each in watched {
    if quiet[each.process][0] { quiet[each.process].fill(false) }
  }
}

fn mark_tally(tally: Tally, edit quiet: List<List<Bool>>) {
  proved require are_watches_marked(quiet) and 0 <= tally.process < quiet.size
  claim is_stricter(quiet, old quiet) and are_watches_marked(quiet) and is_marked(tally, quiet)

  for state in tally.states {
    mark_step(Event { process: tally.process, state }, edit quiet)
  }
}

// A message may be sent before the logs begin or never be received, and neither is a step.
fn mark_step(event: Event, edit quiet: List<List<Bool>>) {
  proved require are_watches_marked(quiet) and 0 <= event.process < quiet.size
  claim is_stricter(quiet, old quiet) and are_watches_marked(quiet)
  claim not is_quiet(quiet, event.process, event.state)

  if 1 <= event.state < quiet[event.process].size { quiet[event.process][event.state] = false }
}

// The claims are written in terms of these definitions, which are never compiled.

internal spec fn Part.is_true(self, cut: [Int]) -> Bool {
  0 <= @process < cut.size and 0 <= cut[@process] < @holds.size and @holds[cut[@process]]
}

internal spec fn Term.holds(self, cut: [Int]) -> Bool {
  match self {
    :local(part) => part.is_true(cut)
    :bound(bound) => bound.holds(cut)
  }
}

internal spec fn Watched.has_state(self, cut: [Int]) -> Bool {
  0 <= @process < cut.size and 0 <= cut[@process] < @states.size
}

internal spec fn Formula.holds(self, cut: [Int]) -> Bool {
  match self {
    :term(term) => term.holds(cut)
    :joint(joint) => (every each in joint.watched { each.has_state(cut) })
      and joint.test(joint.watched.map(each => each.states[cut[each.process]])) == joint.wanted
    :joint_in_flight(joint) => (every each in joint.watched { each.has_state(cut) })
      and joint.test(
        joint.watched.map(each => each.states[cut[each.process]]),
        under_way(joint.flights, cut),
      ) == joint.wanted
    :at_least(needed, formulas) => formulas.count(formula => formula.holds(cut)) >= needed
  }
}

// Whether the cut has a state for each leaf of the formula to look at.
internal spec fn Formula.can_read(self, cut: [Int]) -> Bool {
  match self {
    :term(:local(part)) => 0 <= part.process < cut.size and 0 <= cut[part.process] < part.holds.size
    :term(:bound(bound)) => bound.can_read(cut)
    :joint(joint) => every each in joint.watched { each.has_state(cut) }
    :joint_in_flight(joint) => (every each in joint.watched { each.has_state(cut) })
      and every flight in joint.flights { flight.can_read(cut) }
    :at_least(_, formulas) => every formula in formulas { formula.can_read(cut) }
  }
}

// The most that it costs to evaluate the formula once.
internal spec fn Formula.price(self) -> Int {
  claim result >= 1

  match self {
    :term(:local(_)) => 1
    :term(:bound(bound)) => 1 + units_per_search * bound.channels.size
    :joint(joint) => 1 + joint.watched.size
    :joint_in_flight(joint) => 1 + joint.watched.size + joint.flights.size
    :at_least(_, formulas) => 1 + formulas.sum(formula => formula.price())
  }
}

// How many answers of local tests the formula keeps, which is a byte for each.
internal spec fn Formula.answers(self) -> Int {
  match self {
    :term(:local(part)) => part.holds.size
    :term(:bound(_)) | :joint(_) | :joint_in_flight(_) => 0
    :at_least(_, formulas) => formulas.sum(formula => formula.answers())
  }
}

internal spec fn Part.fits(self, end: [Int]) -> Bool {
  0 <= @process < end.size and @holds.size == end[@process] + 1
}

internal spec fn Term.fits(self, end: [Int]) -> Bool {
  match self {
    :local(part) => part.fits(end)
    :bound(bound) => bound.can_read(end)
  }
}

internal spec fn Watched.fits(self, end: [Int]) -> Bool {
  0 <= @process < end.size and @states.size == end[@process] + 1
}

// Whether the formula was made for logs that end in these states.
internal spec fn Formula.fits(self, end: [Int]) -> Bool {
  match self {
    :term(term) => term.fits(end)
    :joint(joint) => every each in joint.watched { each.fits(end) }
    :joint_in_flight(joint) => (every each in joint.watched { each.fits(end) })
      and every flight in joint.flights { flight.can_read(end) }
    :at_least(_, formulas) => every formula in formulas { formula.fits(end) }
  }
}

internal spec fn covers_events(quiet: [List<Bool>], end: [Int]) -> Bool {
  quiet.size == end.size and every process, steps in quiet { steps.size == end[process] + 1 }
}

internal spec fn is_quiet(quiet: [List<Bool>], process: Int, state: Int) -> Bool {
  0 <= process < quiet.size and 1 <= state < quiet[process].size and quiet[process][state]
}

// Whether `later` is `cut` with some more steps, all of them quiet.
internal spec fn is_ahead(quiet: [List<Bool>], later: [Int], cut: [Int]) -> Bool {
  later.size == cut.size and every process in 0..cut.size {
    cut[process] <= later[process]
      and every state in cut[process] + 1..=later[process] { is_quiet(quiet, process, state) }
  }
}

// Whether no quiet step changes what a leaf of the formula sees.
internal spec fn Formula.ignores(self, quiet: [List<Bool>]) -> Bool {
  match self {
    :term(:local(part)) => every state in 1..part.holds.size {
      if is_quiet(quiet, part.process, state) { part.holds[state] == part.holds[state - 1] }
    }
    :term(:bound(bound)) => every channel in bound.channels {
      is_marked(channel.sent, quiet) and is_marked(channel.received, quiet)
    }
    :joint(joint) => every each in joint.watched { is_never_quiet(quiet, each.process) }
    :joint_in_flight(joint) => (every each in joint.watched { is_never_quiet(quiet, each.process) })
      and every flight in joint.flights {
        not is_quiet(quiet, flight.sent.process, flight.sent.state)
          and not is_quiet(quiet, flight.received.process, flight.received.state)
      }
    :at_least(_, formulas) => every formula in formulas { formula.ignores(quiet) }
  }
}

spec fn is_marked(tally: Tally, quiet: [List<Bool>]) -> Bool {
  every state in tally.states { not is_quiet(quiet, tally.process, state) }
}
