# Notes

## Rules that must always hold
1. No snapshot that I'm shown includes a message's receipt without its sending, and the condition
   really holds in it.
2. A condition is called unavoidable only if every ordering consistent with my logs passes through it,
   and impossible only if it holds in no consistent snapshot.
3. An ordering that I'm shown takes every step of my logs, sends each message before it's received,
   and never passes through the condition.
4. If the budget ends before the question is settled, I'm told that it's undecided, and never given a
   guess. I'm told so for no other reason, and I'm still shown any snapshot or ordering that was found.
5. On the same logs and condition, a larger budget never turns a verdict into undecided, and still shows a
   witness or an avoiding ordering if a smaller one did.
6. Logs that no real run could have written are refused, and not judged. All others are accepted, and
   the fault that a refusal names is really in my logs.
7. The messages that a condition counts or totals, that my test is given or that I'm shown for a snapshot
   are exactly those sent and not yet received there, each as often as I listed it. A pick keeps exactly
   those that match all that it asks for, including whether they arrived. A total adds their values and
   nothing else, so where each is 1, a total of N and a count of N get the same verdict, unless one is
   undecided.
8. A check doesn't take more time or memory than my logs, my condition, my tests and my budget account
   for. Loading takes time in proportion to my logs, and `on_each` memory in proportion to the names plus
   the test.
9. Loading and checking end, and don't panic unless my own test does or my condition is nested too
   deeply for the stack.

## Other rules
- The witness of a condition that holds in the last snapshot may be that snapshot, even if it also holds
  earlier.
- One step may send and receive any number of messages, and may receive one that it sends itself.
  Messages may overtake one another.
- A message whose `sent` is 0 was sent before the logs began. One whose `received` is 0 is refused
  unless its `sent` is 0 too, since the first states have to be a snapshot.
- A message that never arrived orders nothing. Both its names and its sending state have to be in the
  logs. Its `received` is ignored.
- A pick whose kind is `""` takes only the messages that have no kind. A kind that no message has picks
  nothing, and a count of 0 always holds. Its pick is still paid for.
- A total's N may be any Int. A total of 0 fails to hold where the values in flight add up to less than 0.
- A refusal names a message by its two ends, without its kind or value.
- Every process needs a name of its own and at least one state. Logs with no processes are accepted.
- `:all_of([])`, `:none_of([])` and `:at_least(0, …)` always hold, and `:any_of([])` never does.
- Where `on_each` shares a test, its conditions don't equal `:local(name, test)`, or print as that does.
- A name that isn't in the logs fails the check, whatever the budget and the rest of the condition.
  That includes the sender and receiver of a pick.
- A larger budget may take more memory, even for the same verdict.
- A condition isn't refused for being deeply nested.
- The same logs, condition and budget always give the same verdict, with the same evidence. The exact
  budget at which a check is decided may change from one version to the next.
- Only a program that takes a `Condition`, a `Message` or a `Pick` apart may need changing when that type
  grows.
- `describe`, `states_in` and `in_flight` may panic on a verdict or a snapshot from other logs.
