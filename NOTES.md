# Notes

## Open questions about the spec
- **May a `const` be refused if `on_each` made it from over 16 names and a test with arguments filled in?**
  Programs that built before have to build, and `on_each` mustn't copy a large test for every name. But Stet
  can only share a value through a `Frozen`, which a constant can't hold, and a package can't measure a test.
  So that one kind of constant no longer builds, and has to become a function. Raising the 16 (`most_copies`)
  would let more of them build, at the price of that many copies of a test.

## Rules that must always hold
1. No snapshot that I'm shown includes a message's receipt without its sending, and the condition
   really holds in it.
2. A condition is called unavoidable only if every ordering consistent with my logs passes through it.
3. A condition is called impossible only if it holds in no consistent snapshot.
4. An ordering that I'm shown takes every step of my logs, sends each message before it's received,
   and never passes through the condition.
5. If the budget ends before the question is settled, I'm told that it's undecided, and never given a
   guess. I'm told so for no other reason.
6. Logs that no real run could have written are refused, and not judged. All others are accepted, and
   the fault that a refusal names is really in my logs.
7. A snapshot or an ordering that was found is shown to me, even if the budget then ends.
8. A check doesn't take more time or memory than my logs, my condition, my tests and my budget account
   for. Loading takes time in proportion to my logs, and `on_each` memory in proportion to the names plus
   the test.
9. Loading and checking end, and don't panic unless my own test does or my condition is nested too
   deeply for the stack.
10. The messages that a condition counts, that my test is given or that I'm shown for a snapshot are
    exactly those sent and not yet received there, among those picked.
11. A total adds the value of each picked message that's in flight, once for each time that I listed it,
    and nothing else.
12. Where every picked message has the value 1, a total of N and a count of N get the same verdict, unless
    one is undecided.
13. A pick takes exactly the messages that match all that it asks for, including whether they arrived.
14. On the same logs and condition, a larger budget never turns a verdict into undecided, and still shows a
    witness or an avoiding ordering if a smaller one did.

Rules 1 to 9 hold for conditions on messages as they do for the others.

## Other rules
- The first and last snapshots count as moments, so a condition that holds in either is unavoidable.
  Its witness may be that snapshot, even if it also holds earlier.
- One step may send and receive any number of messages, and may receive one that it sends itself.
- A message whose `sent` is 0 was sent before the logs began. One whose `received` is 0 is refused
  unless its `sent` is 0 too, since the first states have to be a snapshot.
- Messages may overtake one another. One that's listed twice counts twice.
- A message that never arrived orders nothing, and is in flight from its sending to the end. Both its
  names and its sending state have to be in the logs. Its `received` is ignored.
- A pick whose kind is `""` takes only the messages that have no kind. A kind that no message has picks
  nothing, and a count of 0 always holds. Its pick is still paid for.
- A total's N and its values may be any Ints, and the sum is exact even if it doesn't fit in one. So a total
  of 0 fails to hold where the values in flight add up to less than 0.
- A refusal names a message by its two ends, without its kind or value.
- Every process needs a name of its own and at least one state. Logs with no processes are accepted.
- `:all_of([])`, `:none_of([])` and `:at_least(0, …)` always hold, and `:any_of([])` never does.
- Where `on_each` shares a test, its conditions answer as `:local(name, test)` would, but don't equal that
  or print as it does.
- A name that isn't in the logs fails the check, whatever the budget and the rest of the condition.
  That includes the sender and receiver of a pick.
- The budget counts work and not time, and that includes running local tests and picking messages. A
  larger budget may take more memory, even for the same answer.
- A condition isn't refused for being deeply nested.
- The same logs, condition and budget always give the same verdict, with the same evidence. The exact
  budget at which a check is decided may change from one version to the next.
- A program that takes a `Condition`, a `Message` or a `Pick` apart may need changing when it grows. Other
  programs still build.
- `describe`, `states_in` and `in_flight` may panic on a verdict or a snapshot from other logs.
