// What the tester asks about. A condition names processes, and can be checked against any logs that
// have them.
part of snapshots

import ../bounds { Bound, Measure, units_per_search, weight_under_way }
import ../formula { Formula, Joint, JointInFlight, Part, Watched }

pub type Condition<State> =
  // The named process is in a state that passes the test.
  | local(Text, fn(State) -> Bool)
  // The named processes' states, in that order, pass the test together. Unless its other parts rule
  // it out first, a condition that has one of these is searched, and the work can grow with the
  // product of the lengths of their logs.
  | joint(List<Text>, fn([read State]) -> Bool)
  // The same, but the test is also given the picked messages that are in flight, in the order that
  // they were listed.
  | joint_in_flight(List<Text>, Pick, fn([read State], [read Message]) -> Bool)
  // At least that many of the picked messages are in flight.
  | in_flight(Size, Pick)
  // The values of the picked messages that are in flight add up to at least that much.
  | total_in_flight(Int, Pick)
  | all_of(List<Condition<State>>)
  | any_of(List<Condition<State>>)
  | none_of(List<Condition<State>>)
  | at_least(Size, List<Condition<State>>)

// Beyond this many names, on_each has them share one copy of a test's filled-in arguments.
const most_copies = 16

// Returns a local condition for each name, as in `:at_least(2, on_each(logs.names(), is_leader))`.
pub fn on_each<State>(names: [Text], take test: fn(State) -> Bool) -> List<Condition<State>> {
  claim result.size == names.size
  claim every at, condition in result {
    condition is :local(name, own_test)
      and name == names[at]
      and every state: State { own_test(state) == (old test)(state) }
  }

  // A copy of the test has its own copy of each argument that's filled in. Sharing is kept for
  // where it matters, since a constant can't hold a Frozen.
  held = HeldTest { test }
  if names.size <= most_copies or not held.has_filled_in_arguments() {
    return names.map(name => :local(name, held.test))
  }

  one_copy = Frozen.of(held)
  names.map(name => :local(name, passes(_, one_copy)))
}

data HeldTest<State> { test: fn(State) -> Bool }

// Stet has no call that asks this, but it prints a function with a … for each such argument.
fn HeldTest.has_filled_in_arguments(self) -> Bool { "{@test}".contains("…") }

fn passes<State>(state: State, one_copy: Frozen<HeldTest<State>>) -> Bool { one_copy.test(state) }

// This is the one place that refuses a condition's unknown names, and it reports the first. It also
// returns how many answers the local tests will give, since looking each name up again for that
// would slow a condition with many parts. It stops counting at the largest Int, which is more than
// any budget covers.
fn Logs.check_names_and_count_answers(self, condition: Condition<State>) -> Int
    fails UnknownProcess {
  claim succeeds == @has_names(condition)
  claim if succeeds { result == min(@answers_in(condition), Int.max_value()) }

  match condition {
    :local(name, _) => @processes[number_of(name, @numbers)].states.size
    :joint(names, _) => {
      for name in names { _ = number_of(name, @numbers) }
      0
    }
    :joint_in_flight(names, pick, _) => {
      for name in names { _ = number_of(name, @numbers) }
      @check_ends(pick)
      0
    }
    :in_flight(_, pick) | :total_in_flight(_, pick) => {
      @check_ends(pick)
      0
    }
    :all_of(conditions) | :any_of(conditions) | :none_of(conditions) | :at_least(_, conditions) => {
      var count = 0
      for done, inner in conditions {
        invariant count == min(conditions[..done].sum(each => @answers_in(each)), Int.max_value())

        count = count.saturating_add(@check_names_and_count_answers(inner))
      }

      count
    }
  }
}

fn Logs.check_ends(self, pick: Pick) fails UnknownProcess {
  claim succeeds == @has_ends(pick)

  if pick.sender is some(name) { _ = number_of(name, @numbers) }
  if pick.receiver is some(name) { _ = number_of(name, @numbers) }
}

// Runs the local tests and picks the messages. The recursion is kept out of this, so that a claim
// about its calls is about whole conditions.
fn Logs.formula_for(self, condition: Condition<State>) -> Formula<State> {
  proved require @has_names(condition)
  claim @means(result, condition, true)
  claim result.answers() == @answers_in(condition)
  claim result.price() <= @size_of(condition)

  @translate(condition, wanted: true)
}

// Returns a formula that holds where the condition's truth is `wanted`.
fn Logs.translate(self, condition: Condition<State>, wanted: Bool) -> Formula<State> {
  proved require @has_names(condition)
  claim @means(result, condition, wanted)
  claim result.answers() == @answers_in(condition)
  claim result.price() <= @size_of(condition)

  match condition {
    :local(name, test) => {
      process = @numbers[name]
      :term(:local(Part {
        process,
        holds: @processes[process].states.map(state => test(state) == wanted),
      }))
    }
    :joint(names, test) => :joint(Joint { watched: @watch(names), test, wanted })
    :joint_in_flight(names, pick, test) => :joint_in_flight(JointInFlight {
      watched: @watch(names),
      flights: @flights(pick),
      test,
      wanted,
    })
    :in_flight(needed, pick) => @bound_for(needed, pick, :one, wanted)
    :total_in_flight(needed, pick) => @bound_for(needed, pick, :value, wanted)
    :all_of(conditions) => @threshold(conditions.size, conditions, wanted)
    :any_of(conditions) => @threshold(1, conditions, wanted)
    :none_of(conditions) => @threshold(1, conditions, not wanted)
    :at_least(needed, conditions) => @threshold(needed, conditions, wanted)
  }
}

fn Logs.watch(self, names: [Text]) -> List<Watched<State>> {
  proved require every name in names { @numbers.has(name) }
  claim result.size == names.size and every each in result { each.fits(@history.end) }
  claim every cut: List<Int> {
    if @history.is_cut(cut) {
      (every name in names { @has_state(name, cut) })
        and (every each in result { each.has_state(cut) })
        and identical(
          result.map(each => each.states[cut[each.process]]),
          names.map(name => @state_in(name, cut)),
        )
    }
  }

  names.map(name => {
    process = @numbers[name]
    Watched { process, states: @processes[process].states }
  })
}

fn Logs.bound_for(self, needed: Int, pick: Pick, measure: Measure, wanted: Bool) -> Formula<State> {
  proved require @has_ends(pick)
  claim result.fits(@history.end) and result.answers() == 0
  claim result.price() <= 1 + (1 + units_per_search) * @count_picked(pick)
  claim every cut: List<Int> {
    if @history.is_snapshot(cut) {
      picked = @picked_in_flight(pick, cut)
      amount = if measure == :one { picked.size } else { picked.sum(message => message.value) }
      result.holds(cut) == ((amount >= needed) == wanted)
    }
  }

  flights = @flights(pick)

  // A bound weighs the list that a joint test would be given.
  prove every cut: List<Int> {
    weight_under_way(flights, measure, cut)
      == under_way(flights, cut).sum(message => measure.of(message))
  }

  bound_formula<State>(Bound.new(flights, measure, needed, wanted))
}

// Makes the bound out of simple ones where it can, since those need no search.
fn bound_formula<State>(take bound: Bound) -> Formula<State> {
  claim result.answers() == 0
  claim result.price() <= 1 + (1 + units_per_search) * old bound.channels.size
  claim every end: List<Int> {
    if (old bound).can_read(end) { result.fits(end) }
  }

  claim every cut: List<Int> { result.holds(cut) == (old bound).holds(cut) }

  if not bound.can_split() { return :term(:bound(bound)) }
  var formulas = List<Formula<State>>()
  formulas.reserve(bound.channels.size)
  for each in take bound.split() { formulas.push(:term(:bound(each))) }
  :at_least(1, formulas)
}

fn Logs.threshold(
  self,
  needed: Size,
  conditions: [Condition<State>],
  wanted: Bool,
) -> Formula<State> {
  proved require every each in conditions { @has_names(each) }
  claim result.fits(@history.end)
  claim result.price() <= 1 + conditions.sum(each => @size_of(each))
  claim result.answers() == conditions.sum(each => @answers_in(each))
  claim every cut: List<Int> {
    if @history.is_snapshot(cut) {
      result.holds(cut) == ((conditions.count(each => @holds(each, cut)) >= needed) == wanted)
    }
  }

  var formulas = List<Formula<State>>()
  for done, condition in conditions {
    invariant formulas.size == done

    formulas.push(@translate(condition, wanted))
  }

  prove every cut: List<Int> {
    if @history.is_snapshot(cut) {
      met = conditions.count(each => @holds(each, cut))
      formulas.count(each => each.holds(cut)) == if wanted { met } else { conditions.size - met }
    }
  }

  // Fewer than k of n hold when at least n - k + 1 don't.
  :at_least(if wanted { needed } else { conditions.size - needed + 1 }, formulas)
}

// What a condition means. The claims are written in terms of this, and it's never compiled.
pub spec fn Logs.holds(self, condition: Condition<State>, cut: [Int]) -> Bool {
  match condition {
    :local(name, test) => @has_state(name, cut) and test(@state_in(name, cut))
    :joint(names, test) => (every name in names { @has_state(name, cut) })
      and test(names.map(name => @state_in(name, cut)))
    :joint_in_flight(names, pick, test) => (every name in names { @has_state(name, cut) })
      and test(names.map(name => @state_in(name, cut)), @picked_in_flight(pick, cut))
    :in_flight(needed, pick) => @picked_in_flight(pick, cut).size >= needed
    :total_in_flight(needed, pick) =>
      @picked_in_flight(pick, cut).sum(message => message.value) >= needed
    :all_of(conditions) => conditions.count(each => @holds(each, cut)) == conditions.size
    :any_of(conditions) => conditions.count(each => @holds(each, cut)) > 0
    :none_of(conditions) => conditions.count(each => @holds(each, cut)) == 0
    :at_least(needed, conditions) => conditions.count(each => @holds(each, cut)) >= needed
  }
}

spec fn Logs.has_state(self, name: Str, cut: [Int]) -> Bool {
  @numbers.get(name) is some(number)
    and 0 <= number < min(cut.size, @processes.size)
    and 0 <= cut[number] < @processes[number].states.size
}

spec fn Logs.state_in(self, name: Str, cut: [Int]) -> read State {
  require @has_state(name, cut)

  @processes[@numbers[name]].states[cut[@numbers[name]]]
}

// Whether the logs have every process that the condition names.
pub spec fn Logs.has_names(self, condition: Condition<State>) -> Bool {
  match condition {
    :local(name, _) => @numbers.has(name)
    :joint(names, _) => every name in names { @numbers.has(name) }
    :joint_in_flight(names, pick, _) => @has_ends(pick)
      and every name in names { @numbers.has(name) }
    :in_flight(_, pick) | :total_in_flight(_, pick) => @has_ends(pick)
    :all_of(conditions) | :any_of(conditions) | :none_of(conditions) | :at_least(_, conditions) => {
      every each in conditions { @has_names(each) }
    }
  }
}
