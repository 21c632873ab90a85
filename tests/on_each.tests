import snapshots { Condition, Logs, Process, on_each }
import tasks

fn is_member(state: Text, members: Set<Text>) -> Bool { members.has(state) }

test "a test that holds 4,000 names is given to each of them in under 50 MB" {
  set_time_limit(120s)
  processes = List.filled_by(4000, number => Process<Text> {
    name: "node{number}",
    states: ["nobody", "node0", "nobody"],
  })

  logs = Logs.new(processes, [])
  members = Set.of(logs.names())
  conditions = tasks.isolated(
    tasks.Limits { memory: 50_000_000 },
    f: () => on_each(logs.names(), is_member(_, members)),
  )

  expect logs.check(:all_of(conditions)) is :possible(witness, _)
    and witness == List.filled(4000, 1)
}
