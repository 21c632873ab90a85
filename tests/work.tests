// A test counts CPU time in steps, so these limits give the same result on every machine.
import snapshots { Condition, Logs, Message, Pick, Process, on_each }
import tasks
import ./builders { is_leader, message, spell }

fn at_most(steps: Int) -> tasks.Limits { tasks.Limits { cpu: :total(1us * (steps / 1000)) } }

fn processes_of(prefix: Str, count: Int, word: Str) -> List<Process<Char>> {
  List.filled_by(count, number => Process { name: "{prefix}{number}", states: word.char_list() })
}

fn any_leads(states: [read Char]) -> Bool { states.any(state => is_leader(state)) }

test "a step that hears from 3,000 workers doesn't slow loading, or outlast the budget" {
  workers = processes_of("worker", 3000, "..")
  processes = processes_of("boss", 1, "..") + workers + processes_of("node", 2, ".L.")
  messages = workers.map(worker => message(worker.name, 1, "boss0", 1))
  logs = tasks.isolated(at_most(3_000_000), f: () => Logs.new(processes, messages))
  both_lead: Condition<Char> = :all_of(on_each(["node0", "node1"], is_leader))
  expect tasks.isolated(at_most(3_000_000), f: () => logs.check(both_lead, budget: 100_000))
    is :possible(_, _)
}

test "many joint tests on long logs don't outlast the budget" {
  logs = Logs.new(processes_of("node", 2, ".".repeat(20_000)), [])
  tests = List.filled(2000, Condition<Char>.joint(logs.names(), spell(_, "LL")))
  expect tasks.isolated(at_most(3_000_000), f: () => logs.check(:any_of(tests), budget: 0))
    == :undecided(none, none)
}

test "processes that have finished don't make a search outlast its budget" {
  // Every ordering meets the condition, so the search never comes to the last snapshot.
  nodes = processes_of("node", 3, ".".repeat(20) + "L.")
  logs = Logs.new(processes_of("idle", 2000, ".") + nodes, [])
  one_leads: Condition<Char> = :joint(nodes.map(node => node.name), any_leads)
  expect tasks.isolated(at_most(30_000_000), f: () => logs.check(one_leads, budget: 1_500_000))
    is :undecided(some(_), none)
}

test "none in flight is one part, however many senders and receivers it picks" {
  // Each worker leads once it has heard from its neighbor, and passes the message on.
  workers = processes_of("worker", 3000, ".L")
  crowd = each(Crowd.chain, :backward_chain)
  logs = Logs.new(workers, crowd.messages(workers))
  (first, last) = if crowd == :chain {
    ("worker0", "worker2999")
  } else {
    ("worker2999", "worker0")
  }

  stalled: Condition<Char> =
    :all_of([:local(first, is_leader), :none_of([:local(last, is_leader), :in_flight(1, Pick {})])])
  expect tasks.isolated(at_most(6_000_000), f: () => logs.check(stalled, budget: 400_000))
    is :impossible(_)
}

// How a large number of workers talk to one another.
type Crowd = idle | silent | gather | broadcast | chain | backward_chain | batch

fn Crowd.messages(self, workers: [Process<Char>]) -> List<Message> {
  first = workers[0].name
  List.filled_by(workers.size - 1, at => at + 1).filter_map(at => {
    (previous, own) = (workers[at - 1].name, workers[at].name)
    match self {
      :idle | :silent => none
      :gather => message(own, 1, first, 1)
      :broadcast => message(first, 1, own, 1)
      :chain => message(previous, 1, own, 1)
      :backward_chain => message(own, 1, previous, 1)
      :batch => message(workers[1].name, 1 + at % 2, first, 1)
    }
  })
}

type Question =
  | one_joint
  | many_joints
  | wide_joint
  | two
  | many_ways
  | majority
  | everyone
  | anyone
  | none_in_flight
  | some_in_flight
  | two_in_flight
  | many_counts
  | many_audits
  | one_total
  | many_totals
  | many_sweeps
  | sweeps_and_splits

fn never_passes(_states: [read Char], _messages: [read Message]) -> Bool { false }

fn Question.condition(self, nodes: [Text], workers: [Text]) -> Condition<Char> {
  never_holds: Condition<Char> = :joint(nodes, spell(_, ""))
  leaders = on_each(workers, is_leader)
  some_in_flight: Condition<Char> = :in_flight(1, Pick {})
  match self {
    :one_joint => :joint(nodes, any_leads)
    :many_joints => :any_of(List.filled(20_000, never_holds))
    :wide_joint => :joint(workers, spell(_, ""))
    :two => :at_least(2, on_each(nodes, is_leader))
    :many_ways => :any_of(leaders.map(leader => Condition.all_of([
      leader,
      :none_of(on_each(nodes, is_leader)),
    ])))
    :majority => :at_least(workers.size / 2 + 1, leaders)
    :everyone => :all_of(leaders)
    :anyone => :any_of(leaders)
    :none_in_flight => :all_of(leaders + List.filled(8, Condition<Char>.none_of([some_in_flight])))
    :some_in_flight => :all_of([some_in_flight, :none_of([some_in_flight])])
    :two_in_flight => :all_of([:in_flight(2, Pick {}), :joint(nodes, any_leads)])
    :many_counts => :at_least(2, List.filled(2000, some_in_flight))
    :many_audits =>
      :any_of(List.filled(30, Condition<Char>.joint_in_flight(nodes, Pick {}, never_passes)))
    :one_total =>
      :all_of(leaders + [:total_in_flight(7, Pick { sender: workers[1], receiver: workers[0] })])
    :many_sweeps => :any_of(List.filled(20, Condition<Char>.total_in_flight(5000, Pick {
      sender: workers[1],
      receiver: workers[0],
    })))
    :sweeps_and_splits => {
      sent = Pick { sender: workers[1], receiver: workers[0] }
      :all_of(
        List.filled_by(5, at => Condition<Char>.total_in_flight(at, sent))
          + List.filled(3, some_in_flight)
          + [never_holds]
      )
    }
    :many_totals => :at_least(2, List.filled(2000, Condition<Char>.total_in_flight(7, Pick {})))
  }
}

fn part_count(condition: Condition<Char>) -> Int {
  1 + match condition {
    :local(_, _) | :in_flight(_, _) | :total_in_flight(_, _) => 0
    :joint(names, _) | :joint_in_flight(names, _, _) => names.size
    :all_of(inner) | :any_of(inner) | :none_of(inner) | :at_least(_, inner) => inner.sum(part_count)
  }
}

test "no shape of logs or condition takes more time or memory than its size and budget allow" {
  set_time_limit(120s)
  crowd = each(Crowd.all)
  workers = processes_of("worker", 1000, if crowd == :idle { "." } else { ".L." })
  nodes = processes_of("node", 3, ".".repeat(each(20, 2000)) + "L.")
  processes = each(workers + nodes, nodes + workers)
  question = each(Question.all)
  lowest_value = if question is :many_sweeps | :sweeps_and_splits { -1 } else { 0 }
  var messages = crowd.messages(workers)
  for at, edit message in messages { message.value = at % 5 + lowest_value }
  size = processes.sum(process => process.states.size) + messages.size
  logs = tasks.isolated(at_most(300 * size), f: () => Logs.new(processes, messages))

  budget = each(0, 500_000)
  condition = question.condition(nodes.map(node => node.name), workers.map(worker => worker.name))
  base = 200 * (size + part_count(condition))
  limits = tasks.Limits { ..at_most(base + 60 * budget), memory: base + 8 * budget }
  expect tasks.isolated(limits, f: () => logs.check(condition, budget)) succeeds
}

test "totals on thousands of senders and receivers keep to the memory that they pay for" {
  set_time_limit(120s)
  workers = processes_of("worker", 1100, ".L.")
  var messages = Crowd.chain.messages(workers)
  for edit message in messages { message.value = 5 }
  logs = Logs.new(workers, messages)

  // The budget only just pays for the picks.
  total: Condition<Char> = :total_in_flight(each(1, 2), Pick {})
  budget = 40 * 45 * messages.size
  limits = tasks.Limits { memory: 200 * 5 * workers.size + 7 * budget }
  expect tasks.isolated(
    limits,
    f: () => logs.check(:any_of(List.filled(40, total)), budget),
  ) succeeds
}

// A test that's as large as its filled-in list.
fn is_listed(state: Char, listed: [Char]) -> Bool { listed.has(state) }

fn any_is_listed(states: [read Char], _messages: [read Message], listed: [Char]) -> Bool {
  states.any(state => listed.has(state))
}

fn first_is_listed(states: [read Char], listed: [Char]) -> Bool { listed.has(states[0]) }

type Sharing = all_of | any_of | two | joint | joint_in_flight

fn Sharing.condition(self, names: [Text], listed: [Char]) -> Condition<Char> {
  match self {
    :all_of => :all_of(on_each(names, is_listed(_, listed)))
    :any_of => :any_of(on_each(names, is_listed(_, listed)))
    :two => :at_least(2, on_each(names, is_listed(_, listed)))
    :joint => :joint(names, first_is_listed(_, listed))
    :joint_in_flight => :joint_in_flight(names, Pick {}, any_is_listed(_, _, listed))
  }
}

test "building and checking a condition takes memory for its names plus its test, not their product" {
  set_time_limit(120s)
  logs = Logs.new(processes_of("node", each(2, 16, 17, 30, 1000), "L."), [])
  listed = List.filled(each(1, 100_000), 'L')
  sharing = each(Sharing.all)
  budget = 50_000

  // A Char takes 4 bytes, so there's room for 20 copies of the test, however many names there are.
  limits = tasks.Limits { memory: 2000 * logs.processes.size + 80 * listed.size + 8 * budget }
  expect tasks.isolated(
    limits,
    f: () => logs.check(sharing.condition(logs.names(), listed), budget),
  ) is :unavoidable(_)
}
