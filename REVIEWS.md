# Reviews

## 2027-01-08, at 9667641
**No bug found.**

### What was tried
- A program that added the package with `stet add` was compared with a separately written simulation and analysis, on 1.3 million random sets. Every figure agreed, both from `simulate_for` and from a Simulation that was stopped at random. The model follows README.md and NOTES.md, but takes the choice among several lenders from the Scheduler's code.
- The sets had up to 12 cores and 70 tasks on a core, with ties, overloads, long deadlines and mixed move costs. Some had times near a leap's limits or the largest Int, or ended at the last Time. 3,000 runs had 20,000 jobs or more, so that they could be split, and 300 of those were repeated on one processor.
- A search on that model pushed measured times toward their bounds, over 10 million sets with mixed move costs. Spins, waits and moving all reached their bounds, and nothing passed one.
- README.md's three reports, empty sets, blank and wide names, names with control characters, eight invalid Scheduler calls, and 32,768 tasks on 4,096 cores that share one lock.

### For the owner to decide
All but the last are deliberate, or already in README.md. The first three start from its first set.
1. **A holder moves even when waiting would be far quicker.** Give the writer a cost of 40, and have the brake work for 1. The reader waits for 45 ticks, where it would wait for 6 if the writer stayed home.
2. **A holder can be kept moving forever.** With a cost of 3, and urgent tasks that take the two cores in turn for 2 ticks, neither user ends a job in 999 ticks. The report does show their misses, and `none` for their bounds.
3. **A light task's bounds include a heavy task's moves,** which is the open question in NOTES.md. With a cost of 20 for the writer and 0 for the reader, the reader's spin is 25 / 45. Its own cost alone would give a bound of 5, which that run breaks.
4. **A cost that changes no figure still turns leaps off.** The benchmark's kind of load, with 30 million jobs on 4 cores, goes from 0.18 s to 1.5 s if a task with no holds gives a cost. So it does if the set has a cost and every task gives 0.
5. **A core that's all but full has slow bounds.** Nine tasks took 7 s, when eight of them left 2 parts in 10 billion to one whose period was the largest Int.
6. **One very late offset turns leaps off until shortly before it,** which README.md's section on speed doesn't say. The load in 4 takes 1.4 s if one task's offset is the end of the run.

### What's called proved
With these slips together in a scratch copy, every claim was still proved. The program has none of them, but README.md read as if the proofs ruled them out.
- `bounds_of` halves each allowance and each response bound that its search returns.
- A holder on a borrowed core skips its move, in `Ledger.hold_on_loan`.
- Taking back one lock's booking also forgets another lock's, in `Leap.unbook_for`. That would let a second holder in.

## 2027-01-08, a second review, at c98ef0f
**One bug found.** No wrong figure was seen.

### Bug: a program that runs a simulation can't be released
**Input.** Run `stet new caller tool`, and there `stet add PATH/TO/THIS/FOLDER local/lendlock`. Make README.md's first example its src/main.stet, and delete the starter's src/rules.stet, src/main.tests and test/. Run `stet accept`, commit, and run `stet release`.

**Right answer.** It builds out/main. SPEC.md asks for a package that other programs import, and a release is how they ship. The same caller's release passes with the package at cf33137, just before the ticket for tasks' own move costs.

**What it did.** After about 85 s it exited with 1, and built nothing:

    release: FAILED: 2 claims aren't proved (deps/local.lendlock/protocol/scheduler.stet:288, deps/local.lendlock/protocol/scheduler.stet:293).

For each claim, it said that the search reached its limit.
- It fails in the same way with `--fresh`, with `--fresh --thorough`, with this project's proofs/found/ copied into the caller, and with `Simulation.new` in place of `simulate_for`.
- A caller of just `bounds_of` does release, and so does README.md's example of a Scheduler. `stet run`, `stet build` and `stet test` work in a caller that simulates.
- This project's own `stet prove --thorough` and `stet release` both pass, so neither shows it.

### What else was tried
- On 150,000 random sets, one thing was changed at a time, and the report changed only as it should. Times were scaled up to a leap's limits and toward the largest Int, offsets were shifted, cores were spread out, locks were reordered, priorities were stretched to both ends of an Int, and work steps were cut in two. Each set was also run beside an unrelated one, and as a Simulation that was copied partway.
- 400,000 sets were stopped 12 times each, and had the same activities, next events and final figures with leaps turned off. So did the figures of 6,000 runs of 300,000 jobs, with pieces off too. They included piles of requests on one core, rings of locks, and 8, 9, 16, 17 and 32 tasks on a core.
- A separately written kernel drove a Scheduler by hand, for over a million sets with no move cost. Its jobs came late, its steps ended early, it took cores in random order, and it learned what to run from `next_changed`. No spin, wait or response passed its bound.
- 20,000 sets in which no task gives a cost have the same report text as at cf33137. bench/heavy.stet's loads were about as fast, in two noisy runs of each.
- The text is also the same from inside `parallel.map` and concurrent tasks, from a development build, with `STET_CORES` at 1, 2, 3 and 64, and from JavaScript and WebAssembly builds.
- 5,000 tasks on a core, 100,000 holds in a job, and 20,000 locks each took about 2 s or less, with a move cost or without.

### For the owner to decide
1. **A less urgent task's deadline can take away a more urgent task's guarantee.** NOTES.md gives the rule. To README.md's first set with a cost of 3, add a logger on core 0, with priority 0 and period 50, that holds the lock for 1. The writer's response is 8 / none, and it isn't guaranteed. Give the logger a deadline of 100, which changes nothing that runs, and the writer has 8 / 72 and is guaranteed.
2. **Watching a run gets slower with each core,** which README.md doesn't say. A million steps by `next_event` and `run_until` took 0.07 s on 4 cores and 4.8 s on 4,096, where `simulate_for` took 0.04 s.
