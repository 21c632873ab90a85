# Reviews

## 2027-01-09, of 2967706 (a second look, at the same code)
No new bug. The one in the review below is still open.

### For the owner to decide
The first two follow from rules in NOTES.md, and nothing rules out the rest, so I don't count them as bugs.
- **Listing a lost token or payment hides the loss.** East has the token and then doesn't, and west never
  has it. README.md's `lost` is `unavoidable` if the token's message is left out, but `impossible` if it's
  listed by `Message.never_arrived`, since it's then in flight to the end. So is `unbalanced`, with a payment
  of 500 that never arrived. A window needs the opposite (see below), so neither choice is safe for all
  three of README.md's examples. A `Pick` can't leave out what never arrived.
- **A process that crashed stays in its last state.** East's log is `[leader]`, and west's is
  `[follower, leader]`. "Two lead" is `unavoidable`, even if east died long before. README.md doesn't say to
  end such a log with a state for being down.
- **A larger budget can lose an answer.** In the ticket's case 1, a total of 300 is `unavoidable` on a budget
  of 125 to 139, and `undecided` with no witness on 140 to 149. In case 5, "a total of 1 holds and b is at
  2,000" is `unavoidable` on 2.6 and 3 million, `undecided` on 3.2 million, and `unavoidable` on 3.4 million.
- **`on_each` copies a test's filled-in arguments for every name.** With 10,000 processes of 3 states, and a
  Set of their names, `on_each(logs.names(), knows(_, members))` took 3.8 s and 7.7 GB before the check began.
  With `Frozen.of(members)`, building and checking it for 20,000 took 0.09 s. README.md doesn't warn of this.
- **The default budget can last over 3 s,** where README.md says about one. "Two of 100 nodes lead" in a
  million states took 0.4 s with heartbeats like those in test/scale.stet, and 2.1 s with messages between
  random nodes. With 5 million states, and those messages shuffled, it took 3.3 s.
- **In a web page, a condition nested 4,000 deep overflows the stack,** and 2,000 fits. README.md says 10,000.
- **A report can be megabytes long.** For the overrun in the ticket's case 5, the line "avoided by" has 2.8 MB,
  and README.md's window would print it.

### What else I tried
All of it ran in separate programs that added the package, and found nothing more.
- The fast method alone, in a copy whose search had no budget, on 400,000 random logs of up to 8 processes and
  300 steps. It settled every `:all_of` of up to 10 local tests. With simple counts and totals, one of them
  with negative values, it always found `impossible` or a witness.
- A server, a web page with a total above 2^53, and the demo from before totals were added. All built and gave
  the right verdicts. Nesting 10,000 deep fits in a server's handler and in a task.
- States that are unique, empty, recursive, optional, frozen or NaN, and 8 checks of the same logs at once.
- Each refusal's wording, with odd names and the least and greatest Int, and chains and cycles of a million
  processes, which took at most 0.3 s to load or refuse.
- Peak memory on 18 wide thresholds, joint tests and picks. All kept within 700 MB, except for a condition of
  1.5 million parts, which took 790 MB with the condition itself.

## 2027-01-09, of 0b03ab3 (totals)
One bug: a total can be undecided where a count answers at once. I saw no wrong verdict and no panic.

### Bug: one negative value can make a total 700 times as dear as a count, and leave it undecided
**Input.** Each of a and b has 1,000,001 states. For each i from 1 to 5,000, a[200i] to b[200i] has the
value 1,000 if i is odd and 500 if it's even, except that the seventh has -1. On the default budget, check
`:total_in_flight(3_750_001, Pick { sender: "a", receiver: "b" })`.

**Right answer.** `impossible`, at about a count's price, since all of the positive values add up to
3,749,000. README.md allows negative values, measures logs of a million states, and says that "a total is as
quick as a count". Its one exception, and the one in NOTES.md, is for two or more totals with negative values.
The ticket says that "the budget pays for a total as it does for a count".

**What it did.** `undecided`, with no witness, after 0.14 s. A count of 5,001 on the same logs is `impossible`
in 1 ms, and so is the total if the seventh value is 1,000. These are about the least budgets that decide:

| Logs | Count | Total | Total, if the seventh value is -1 |
|-|-|-|-|
| Those 5,000 messages, with 5,001 states each | 145,000 | 145,000 | 586,000 |
| Those 5,000 messages, with 1,000,001 states each | 145,000 | 145,000 | 102 million |
| The ticket's case 5 (6,001 bytes, or 9 messages), with ten states for each message | 23 million | 23 million | 106 million |
| Case 5 with a million data messages | 54 million | 54 million | 126 million |

So in the last three rows, only the total with the -1 is undecided on the default budget.

### For the owner to decide
README.md or NOTES.md names each of these gaps, so I don't count them as bugs.
- **One refund makes a range undecided on 2,000 messages.** This is the open question in NOTES.md, and it
  takes only one pick. Use the values above, for a[i] to b[i] with i up to 2,000. "A total of 1,001 holds and
  one of 1,002 doesn't" is `undecided`, and without the -1 it's `impossible` in 0.2 ms. The order of the parts
  matters too: an `:all_of` of the totals 1 and 1,500,001 is `undecided`, and the other way round it's
  `impossible`. The ticket says that these need no search.
- **Leaving out a lost message can hide an overrun.** README.md says to list one that never arrived "or leave
  it out", and its example of a window has no warning. Send two messages of 4,000 bytes at a[1], and lose one.
  A total of 6,001 is `unavoidable` if the lost one is listed, and `impossible` if it isn't.
- **A step that really sent and then received can get a false `impossible`.** With a[1] to b[1] and c[1] to
  a[1], "b is at 1 and c is at 0" is `impossible`. With a state logged in between, it's `possible`. README.md
  warns of this, and an earlier ticket closed the question.

### What else I tried
All of it ran in a separate program that added the package, and found nothing more.
- 300,000 random logs and conditions, against a brute-force model of my own, on the default budget and a tiny
  one. They had up to 3 processes of 6 states, lost messages, messages to oneself, kinds, negative values, the
  least and greatest Int, and nested counts, totals and local tests. Every verdict and witness was right.
- Windows over up to 2 million messages, and 500,000 shuffled messages among up to 1,000 processes.
- "All are down" for up to 200,000 processes, written in seven ways. Each got its witness.
- Five shapes of condition, nested 10,000 and 100,000 deep. All fit on the stack.
- Totals that use up the default budget on their picks. The worst took about 570 MB beyond the logs, and no
  check took over a second.
- README.md's first example, its window, and the demo.
