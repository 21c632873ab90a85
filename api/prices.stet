// What it costs to run a condition's local tests and to pick its messages. An *answer* is what a
// local test returns for one state. Each test is run on every state of its process and its answers
// are kept, so many tests on long logs can fill far more memory than either takes alone. The same
// goes for many picks on many messages.
part of snapshots

// An answer takes a byte, and this many take about the time and memory of any other unit of work.
const answers_per_unit = 4

// A pick looks at every message, for a unit each, and then keeps those that it picks.
const units_per_picked = 12

// A count or a total also keeps some lists for each sender and receiver that its messages could
// have.
const units_per_channel = 32

// Returns what's left of the budget once the local tests and the picks are paid for, or none if
// it's too small. There's one free answer for each state in the logs, which covers one test on
// every process.
fn Logs.pay_for_tests_and_picks(
  self,
  condition: Condition<State>,
  answers: Int,
  budget: Size,
) -> Size? {
  proved require @has_names(condition) and answers == min(@answers_in(condition), Int.max_value())
  claim (result is none) == (@price_of_tests_and_picks(condition) > budget)
  claim if result is some(left) {
    left == budget - @price_of_tests_and_picks(condition)
      and @answers_in(condition) <= @state_count() + answers_per_unit * budget
      and @price_of_picks(condition) <= budget
  }

  proof steps_add_up(@history, @ordering)
  states = @ordering.size + @processes.size
  prove states == @state_count()
  price = max(0, answers - states).ceil_div(answers_per_unit)
  var rest = Budget.new(try Size.of(budget - price))
  @pay_for_picks(condition, edit rest) catch _ { return none }
  rest.left
}

fn Logs.pay_for_picks(self, condition: Condition<State>, edit budget: Budget) fails Exhausted {
  proved require @has_names(condition)
  claim fails == (@price_of_picks(condition) > old budget.left)
  claim if succeeds { budget.left == old budget.left - @price_of_picks(condition) }

  match condition {
    :local(_, _) | :joint(_, _) => {}
    :joint_in_flight(_, pick, _) => {
      budget.spend(@messages.size)
      budget.spend(units_per_picked * @flights(pick).size)
    }
    :in_flight(_, pick) | :total_in_flight(_, pick) => {
      budget.spend(@messages.size)
      picked = @flights(pick).size
      channels = min(picked, @processes.size.saturating_mul(@processes.size))
      budget.spend(units_per_picked * picked + units_per_channel * channels)
    }
    :all_of(conditions) | :any_of(conditions) | :none_of(conditions) | :at_least(_, conditions) => {
      for inner in conditions { @pay_for_picks(inner, edit budget) }
    }
  }
}

// The claims are written in terms of these definitions, which are never compiled.

spec fn Logs.price_of_tests_and_picks(self, condition: Condition<State>) -> Int {
  opaque

  max(0, @answers_in(condition) - @state_count()).ceil_div(answers_per_unit)
    + @price_of_picks(condition)
}

spec fn Logs.price_of_picks(self, condition: Condition<State>) -> Int {
  claim result >= 0

  match condition {
    :local(_, _) | :joint(_, _) => 0
    :joint_in_flight(_, pick, _) => @messages.size + units_per_picked * @count_picked(pick)
    :in_flight(_, pick) | :total_in_flight(_, pick) => @messages.size
      + units_per_picked * @count_picked(pick)
      + units_per_channel * min(@count_picked(pick), @processes.size * @processes.size)
    :all_of(conditions) | :any_of(conditions) | :none_of(conditions) | :at_least(_, conditions) => {
      conditions.sum(each => @price_of_picks(each))
    }
  }
}

spec fn Logs.state_count(self) -> Int { @processes.sum(process => process.states.size) }

spec fn Logs.answers_in(self, condition: Condition<State>) -> Int {
  claim result >= 0

  match condition {
    :local(name, _) => if @numbers.get(name) is some(number) {
      @processes[number].states.size
    } else {
      0
    }
    :joint(_, _) | :joint_in_flight(_, _, _) | :in_flight(_, _) | :total_in_flight(_, _) => 0
    :all_of(conditions) | :any_of(conditions) | :none_of(conditions) | :at_least(_, conditions) => {
      conditions.sum(each => @answers_in(each))
    }
  }
}

// One for each part of the condition, and for each name and picked message in a joint test. A count
// or a total may search a channel for each message that it picks.
spec fn Logs.size_of(self, condition: Condition<State>) -> Int {
  claim result >= 1

  match condition {
    :local(_, _) => 1
    :joint(names, _) => 1 + names.size
    :joint_in_flight(names, pick, _) => 1 + names.size + @count_picked(pick)
    :in_flight(_, pick) | :total_in_flight(_, pick) =>
      1 + (1 + units_per_search) * @count_picked(pick)
    :all_of(conditions) | :any_of(conditions) | :none_of(conditions) | :at_least(_, conditions) => {
      1 + conditions.sum(each => @size_of(each))
    }
  }
}
