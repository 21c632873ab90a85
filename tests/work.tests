// A test counts CPU time in steps, so these limits give the same result on every machine.
import snapshots { Condition, Logs, Process, on_each }
import tasks
import ./builders { is_leader, message, spell }

fn at_most(steps: Int) -> tasks.Limits { tasks.Limits { cpu: :total(1us * (steps / 1000)) } }

fn processes_of(prefix: Str, count: Int, word: Str) -> List<Process<Char>> {
  List.filled_by(count, number => Process { name: "{prefix}{number}", states: word.char_list() })
}

fn any_leads(states: [read Char]) -> Bool { states.any(state => is_leader(state)) }

test "a step that hears from 3,000 workers doesn't slow loading, or outlast the budget" {
  workers = processes_of("worker", 3000, "..")
  processes = processes_of("boss", 1, "..") + workers + processes_of("node", 2, ".L.")
  messages = workers.map(worker => message(worker.name, 1, "boss0", 1))
  logs = tasks.isolated(at_most(3_000_000), f: () => Logs.new(processes, messages))
  both_lead: Condition<Char> = :all_of(on_each(["node0", "node1"], is_leader))
  expect tasks.isolated(at_most(3_000_000), f: () => logs.check(both_lead, budget: 100_000))
    is :possible(_, _)
}

test "many joint tests on long logs don't outlast the budget" {
  logs = Logs.new(processes_of("node", 2, ".".repeat(20_000)), [])
  tests = List.filled(2000, Condition<Char>.joint(logs.names(), spell(_, "LL")))
  expect tasks.isolated(at_most(3_000_000), f: () => logs.check(:any_of(tests), budget: 0))
    == :undecided(none, none)
}

test "processes that have finished don't make a search outlast its budget" {
  // Every ordering meets the condition, so the search never comes to the last snapshot.
  nodes = processes_of("node", 3, ".".repeat(20) + "L.")
  logs = Logs.new(processes_of("idle", 2000, ".") + nodes, [])
  one_leads: Condition<Char> = :joint(nodes.map(node => node.name), any_leads)
  expect tasks.isolated(at_most(30_000_000), f: () => logs.check(one_leads, budget: 1_500_000))
    is :undecided(some(_), none)
}
