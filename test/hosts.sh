#!/bin/sh
# Adds the package to a new program, whose states hold floats and Maps and whose tests may panic, and
# releases that. The release mustn't ask the program to prove anything of the package's.
set -e
package=$(pwd)
app=$(mktemp -d)
trap 'rm -rf "$app"' EXIT
cd "$app"
stet new . tool empty --name host
stet add "$package" lab/snapshots
cat > src/main.stet <<'END'
import lab/snapshots { Logs, Message, Pick, Process, on_each }

data Node { load: F64, queues: Map<Text, Int> }

fn has_mail(node: Node) -> Bool { node.queues["mail"] > 0 }

fn has_queued(node: Node, queue: Str) -> Bool { node.queues[queue] > 0 }

fn are_overloaded(nodes: [read Node]) -> Bool { nodes[0].load + nodes[1].load > 1.5 }

fn is_large(_nodes: [read Node], mail: [read Message]) -> Bool { mail.any(each => each.value * 2 > 9) }

fn main() {
  idle = Node { load: 0.1, queues: Map.of_pairs([("mail", 0)]) }
  busy = Node { load: 0.9, queues: Map.of_pairs([("mail", 3)]) }
  states: List<Node> = [idle, busy, idle]
  logs = Logs.new([Process { name: "a", states }, Process { name: "b", states }], [])
  mailed = Logs.new(logs.processes, [Message.never_arrived("a", 1, "b", "mail", 5)])
  Console.print("{mailed.check(:all_of([:in_flight(1, Pick {}), :total_in_flight(5, Pick {}), :joint_in_flight([], Pick {}, is_large)]))}")
  Console.print("{logs.check(:local("a", has_mail))} {logs.check(:joint(["a", "b"], are_overloaded))}")
  Console.print("{logs.check(:all_of(on_each(List.filled(20, "a"), has_queued(_, "mail"))))}")
}
END
stet release
test "$(out/main)" = "unavoidable
unavoidable possible
unavoidable"
