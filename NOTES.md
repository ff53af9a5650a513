# Notes

## Open questions
None.

## Rules that must always hold
1. Each lock is granted in the order that it was requested.
2. A lock has at most one holder, which runs on at most one core at a time.
3. My task never keeps spinning behind a preempted holder that it could help.
4. A borrowed core remains available to its own higher-priority tasks, which are those above the lock's ceiling on that core.
5. A holder that borrowed a core is back home, at its own priority, once it releases the lock.
6. Handoffs take constant time, and don't allocate.
7. No measured time is longer than the bound that's reported beside it, with a backlog or without, and at any mix of move costs.
8. In a simulation, a holder never starts a loan at a tick when its own core could run it.
9. A task holds one lock at a time.
10. A report is the same however its run was stopped, leapt or split, and on any number of processors.
11. A hold runs for exactly its stated length besides its moves, and never advances on a core until its move there is complete.
12. Giving a task the move cost that it already has from the set changes nothing.
13. Changing one task's deadline changes no figure or bound of any other task.
14. A program that imports the package can be released, with nothing beyond what README.md tells it to do.

## Other rules
- Two tasks on one core can't have the same priority. `TaskSet.new` refuses that, along with repeated names, unknown cores and locks, and a task with no steps.
- On a borrowed core, a task that's above the waiter's own priority but not above the lock's ceiling waits, just as it would if the core weren't lent.
- In the simulation and the bounds, a holder's move and a trip home each take that task's move cost. It's the set's unless the task gives its own, even of 0, and the set's is 0 unless it's given. Handoffs and context switches take no time.
- A Report's `move_cost` is the largest of the set's cost and its tasks', and the text has the `moving` column if that's above 0. That's all that the cost of a task with no holds can change in a report.
- Each hold starts out from its task's own core, even if the task's last job ended on a borrowed one.
- A trip home ends as a step does, so `next_event` stops there, and a hold that follows it is only requested then. The end of a move isn't an event, since no core's activity changes.
- Each move in an allowance takes the largest cost of the tasks that could make it. A user whose core has no interrupter never moves with that lock, so its cost isn't counted, even in its own allowance.
- In working out a task's bounds, every allowance that they need is judged against that task's limit, whichever task's allowance it is. That goes for blocking by a less urgent task, and for the cost of a more urgent one's jobs, in responses, waits and allowances alike.
- A task's own allowance that's `none` takes away its spin and wait bounds for that lock, and its response bound. If no other core uses a lock, its allowances and waits are 0 whatever interrupts it. An allowance whose moves are all free is 0 too.
- While a holder is on a borrowed core, its own core runs nothing at or below the lock's ceiling, even if it's otherwise idle.
- A holder stays on a borrowed core until it finishes or is preempted there. When it has to move, it prefers its own core, and otherwise takes any waiter's.
- A simulation judges where a holder runs once all of an instant's events have happened. It stays where it ran with the lock in the tick before, if it still can. Otherwise it runs on its own core if it can, and otherwise on any waiter's. When a Scheduler is driven by hand, each call takes effect at once.
- A waiter that's preempted keeps its place in line. If its turn comes meanwhile, it's helped like any other preempted holder.
- Within one instant, steps end first, in order of the core that they're running on. Then jobs arrive, in the order that their tasks were listed. Then requests are made, in order of core.
- Every step takes exactly its stated length, besides a hold's moves. A job that arrives before its task's last one has ended waits for it, and a late job still runs to its end.
- A job that ends exactly at its deadline is on time.
- A run includes the events at its last instant. Waits and jobs that haven't ended count toward the longest times, but an unfinished job only counts as missed once its deadline has come.
- A task's limit is the longer of its period and its deadline. A wait or a response bound is `none` if it's beyond the limit, and an allowance is if the time that it's worked out for is.
- A response bound is the longest response in a backlog of the task's jobs, and is `none` if that hasn't cleared with its 1,000th job. The backlog as a whole may last longer than the largest Int.
- A Scheduler panics at a request for a lock that isn't in the task's steps. A task may request those that are in any order and any number of times, though the bounds only cover its steps as they're given.
- Memory grows with the number of cores and tasks, times the number of locks.
