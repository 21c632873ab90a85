# Notes

## Open questions about the spec
- **Can a step send and then receive?** Here a step happens all at once, so what it sends comes after
  all that it receives. A request and its reply in one step are refused as a cycle, as is a synchronous
  exchange. Worse, if a process tells b to lead, then hears that c has stepped down, and logs no state
  in between, "b and c both lead" is called impossible, though it may have happened. Nothing in the logs
  shows the mistake, so README.md tells the tester to log that state. The alternative is to assume no
  order within a step, which would raise false alarms about every process that passes a message on.
- **What does the budget measure?** The spec doesn't say. It counts work and not time, so that a test
  gets the same answer on every machine. Running local tests counts as work, so that it limits their
  memory too. The price is that more than about 400 million answers need more than the default budget,
  even where the rest is easy.
- **Should a larger budget always be safe to try?** The fast method lists alternatives until half of the
  budget is gone, however short the logs. For "16 of 31 nodes lead", on logs of two states each, the
  default budget fills 220 MB and ten times that fills 2.2 GB, for the same answer. A budget that's meant
  as "no limit" would use up the memory. The alternative is a separate limit on the list, which would
  leave undecided some large conditions that a large budget now settles.
- **Should a very deep condition be refused?** One that's nested 300,000 deep panics, though 100,000
  works. It takes a loop that wraps the condition once for each part, where one list would do. The
  alternative is to fail past a fixed depth, which would refuse some conditions that work today.

## Rules that must always hold
1. No snapshot that I'm shown includes a message's receipt without its sending, and the condition
   really holds in it.
2. A condition is called unavoidable only if every ordering consistent with my logs passes through it.
3. A condition is called impossible only if it holds in no consistent snapshot.
4. An ordering that I'm shown takes every step of my logs, sends each message before it's received,
   and never passes through the condition.
5. If the budget ends before the question is settled, I'm told that it's undecided, and never given a
   guess. I'm told so for no other reason.
6. Logs that no real run could have written are refused, and not judged. All others are accepted, and
   the fault that a refusal names is really in my logs.
7. A snapshot or an ordering that was found is shown to me, even if the budget then ends.
8. A check doesn't take more time or memory than my logs, my condition, my tests and my budget account
   for. Loading takes time in proportion to my logs.
9. Loading and checking end, and don't panic unless my own test does or my condition is nested too
   deeply for the stack.

## Other rules
- The first and last snapshots count as moments, so a condition that holds in either is unavoidable.
  Its witness may be that snapshot, even if it also holds earlier.
- One step may send and receive any number of messages, and may receive one that it sends itself.
- A message whose `sent` is 0 was sent before the logs began. One whose `received` is 0 is refused
  unless its `sent` is 0 too, since the first states have to be a snapshot.
- Messages may overtake one another, and one may be listed twice.
- Every process needs a name of its own and at least one state. Logs with no processes are accepted.
- `:all_of([])`, `:none_of([])` and `:at_least(0, …)` always hold, and `:any_of([])` never does.
- A name that isn't in the logs fails the check, whatever the budget and the rest of the condition.
- The same logs, condition and budget always give the same verdict, with the same evidence.
- `describe` and `states_in` may panic on a verdict or a snapshot from other logs.
