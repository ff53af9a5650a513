# Reviews

## 2027-01-08, at 9667641
**No bug found.**

### What was tried
- A program that added the package with `stet add` was compared with a separately written simulation and analysis, on 1.3 million random sets. Every figure agreed, both from `simulate_for` and from a Simulation that was stopped at random. The model follows README.md and NOTES.md, but takes the choice among several lenders from the Scheduler's code.
- The sets had up to 12 cores and 70 tasks on a core, with ties, overloads, long deadlines and mixed move costs. Some had times near a leap's limits or the largest Int, or ended at the last Time. 3,000 runs had 20,000 jobs or more, so that they could be split, and 300 of those were repeated on one processor.
- A search on that model pushed measured times toward their bounds, over 10 million sets with mixed move costs. Spins, waits and moving all reached their bounds, and nothing passed one.
- README.md's three reports, empty sets, blank and wide names, names with control characters, eight invalid Scheduler calls, and 32,768 tasks on 4,096 cores that share one lock.

### For the owner to decide
All but the last are deliberate, or already in README.md. The first three start from its first set.
1. **A holder moves even when waiting would be far quicker.** Give the writer a cost of 40, and have the brake work for 1. The reader waits for 45 ticks, where it would wait for 6 if the writer stayed home.
2. **A holder can be kept moving forever.** With a cost of 3, and urgent tasks that take the two cores in turn for 2 ticks, neither user ends a job in 999 ticks. The report does show their misses, and `none` for their bounds.
3. **A light task's bounds include a heavy task's moves,** which is the open question in NOTES.md. With a cost of 20 for the writer and 0 for the reader, the reader's spin is 25 / 45. Its own cost alone would give a bound of 5, which that run breaks.
4. **A cost that changes no figure still turns leaps off.** The benchmark's kind of load, with 30 million jobs on 4 cores, goes from 0.18 s to 1.5 s if a task with no holds gives a cost. So it does if the set has a cost and every task gives 0.
5. **A core that's all but full has slow bounds.** Nine tasks took 7 s, when eight of them left 2 parts in 10 billion to one whose period was the largest Int.
6. **One very late offset turns leaps off until shortly before it,** which README.md's section on speed doesn't say. The load in 4 takes 1.4 s if one task's offset is the end of the run.

### What's called proved
With these slips together in a scratch copy, every claim was still proved. The program has none of them, but README.md read as if the proofs ruled them out.
- `bounds_of` halves each allowance and each response bound that its search returns.
- A holder on a borrowed core skips its move, in `Ledger.hold_on_loan`.
- Taking back one lock's booking also forgets another lock's, in `Leap.unbook_for`. That would let a second holder in.
