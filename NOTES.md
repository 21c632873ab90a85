# Notes

## Open questions about the spec
- **Is a synchronous exchange one step or two?** An ordering here moves one process at a time, so
  two steps that each receive what the other sends are refused as a cycle. Such an exchange has to be
  logged as a send followed by a receipt.
- **What does the budget measure?** The spec doesn't say. It counts work and not time, so that a test
  gets the same answer on every machine.

## Rules that must always hold
1. No snapshot that I'm shown includes a message's receipt without its sending, and the condition
   really holds in it.
2. A condition is called unavoidable only if every ordering consistent with my logs passes through it.
3. A condition is called impossible only if it holds in no consistent snapshot.
4. An ordering that I'm shown takes every step of my logs, sends each message before it's received,
   and never passes through the condition.
5. If the budget ends before the question is settled, I'm told that it's undecided, and never given a
   guess. I'm told so for no other reason.
6. Logs that no real run could have written are refused, and not judged.
