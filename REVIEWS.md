# Reviews

## 2027-01-09, of 0b03ab3 (totals)
One bug: a total can be undecided where a count answers at once. I saw no wrong verdict and no panic.

### Bug: one negative value can make a total 700 times as dear as a count, and leave it undecided
**Input.** Each of a and b has 1,000,001 states. For each i from 1 to 5,000, a[200i] to b[200i] has the
value 1,000 if i is odd and 500 if it's even, except that the seventh has -1. On the default budget, check
`:total_in_flight(3_750_001, Pick { sender: "a", receiver: "b" })`.

**Right answer.** `impossible`, at about a count's price, since all of the positive values add up to
3,749,000. README.md allows negative values, measures logs of a million states, and says that "a total is as
quick as a count". Its one exception, and the one in NOTES.md, is for two or more totals with negative values.
The ticket says that "the budget pays for a total as it does for a count".

**What it did.** `undecided`, with no witness, after 0.14 s. A count of 5,001 on the same logs is `impossible`
in 1 ms, and so is the total if the seventh value is 1,000. These are about the least budgets that decide:

| Logs | Count | Total | Total, if the seventh value is -1 |
|-|-|-|-|
| Those 5,000 messages, with 5,001 states each | 145,000 | 145,000 | 586,000 |
| Those 5,000 messages, with 1,000,001 states each | 145,000 | 145,000 | 102 million |
| The ticket's case 5 (6,001 bytes, or 9 messages), with ten states for each message | 23 million | 23 million | 106 million |
| Case 5 with a million data messages | 54 million | 54 million | 126 million |

So in the last three rows, only the total with the -1 is undecided on the default budget.

### For the owner to decide
README.md or NOTES.md names each of these gaps, so I don't count them as bugs.
- **One refund makes a range undecided on 2,000 messages.** This is the open question in NOTES.md, and it
  takes only one pick. Use the values above, for a[i] to b[i] with i up to 2,000. "A total of 1,001 holds and
  one of 1,002 doesn't" is `undecided`, and without the -1 it's `impossible` in 0.2 ms. The order of the parts
  matters too: an `:all_of` of the totals 1 and 1,500,001 is `undecided`, and the other way round it's
  `impossible`. The ticket says that these need no search.
- **Leaving out a lost message can hide an overrun.** README.md says to list one that never arrived "or leave
  it out", and its example of a window has no warning. Send two messages of 4,000 bytes at a[1], and lose one.
  A total of 6,001 is `unavoidable` if the lost one is listed, and `impossible` if it isn't.
- **A step that really sent and then received can get a false `impossible`.** With a[1] to b[1] and c[1] to
  a[1], "b is at 1 and c is at 0" is `impossible`. With a state logged in between, it's `possible`. README.md
  warns of this, and an earlier ticket closed the question.

### What else I tried
All of it ran in a separate program that added the package, and found nothing more.
- 300,000 random logs and conditions, against a brute-force model of my own, on the default budget and a tiny
  one. They had up to 3 processes of 6 states, lost messages, messages to oneself, kinds, negative values, the
  least and greatest Int, and nested counts, totals and local tests. Every verdict and witness was right.
- Windows over up to 2 million messages, and 500,000 shuffled messages among up to 1,000 processes.
- "All are down" for up to 200,000 processes, written in seven ways. Each got its witness.
- Five shapes of condition, nested 10,000 and 100,000 deep. All fit on the stack.
- Totals that use up the default budget on their picks. The worst took about 570 MB beyond the logs, and no
  check took over a second.
- README.md's first example, its window, and the demo.
