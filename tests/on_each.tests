import snapshots { Logs, Process, on_each }
import tasks
import ./builders { is_down }

fn is_member(state: Text, members: Set<Text>) -> Bool { members.has(state) }

test "a test that holds 4,000 names is given to each of them in under 50 MB" {
  set_time_limit(120s)
  processes = List.filled_by(4000, number => Process<Text> {
    name: "node{number}",
    states: ["nobody", "node0", "nobody"],
  })

  logs = Logs.new(processes, [])
  members = Set.of(logs.names())
  conditions = tasks.isolated(
    tasks.Limits { memory: 50_000_000 },
    f: () => on_each(logs.names(), is_member(_, members)),
  )

  expect logs.check(:all_of(conditions)) is :possible(witness, _)
    and witness == List.filled(4000, 1)
}

fn node_names(count: Int) -> List<Text> { List.filled_by(count, number => "node{number}") }

const all_down = on_each(node_names(100), is_down)
const few_members = on_each(node_names(16), is_member(_, Set.of(["up"])))

test "a constant can hold the conditions of a test with nothing filled in, or of a few names" {
  expect all_down[99] == :local("node99", is_down)
  expect few_members[15] == :local("node15", is_member(_, Set.of(["up"])))
}

test "each name's test answers as the one that was given, even if that was shared before" {
  conditions = on_each(node_names(each(1, 16, 17, 100)), is_member(_, Set.of(["up"])))
  for condition in conditions {
    :local(_, test) = condition else panic("on_each makes local conditions")
    expect test("up") and not test("down")
    expect on_each(node_names(20), test)[19] is :local("node19", again)
      and again("up")
      and not again("down")
  }
}
