# Notes

## Open questions
None.

## Rules that must always hold
1. Each lock is granted in the order that it was requested. A waiter that's preempted keeps its place.
2. A lock has at most one holder, which runs on at most one core at a time.
3. A task never keeps spinning behind a preempted holder that it could help, even one that was preempted before its turn came.
4. A borrowed core remains available to its own higher-priority tasks, which are those above the lock's ceiling on that core. The rest wait, just as they would if the core weren't lent.
5. A holder that borrowed a core is back home, at its own priority, once it releases the lock.
6. Handoffs take constant time, and don't allocate.
7. No measured time is longer than the bound that's reported beside it.
8. A holder stays on the core where it's running until it finishes or is preempted there. When it needs a core, it takes its own if it can, and otherwise any waiter's. A simulation judges that once all of an instant's events have happened.
9. A task holds one lock at a time.
10. A report is the same however its run was stopped, leapt or split, and on any number of processors.
11. A hold runs for exactly its stated length besides its moves, and never advances on a core until its move there is complete.
12. Giving a task the move cost that it already has from the set changes nothing.
13. Changing one task's deadline changes no figure or bound of any other task.
14. A program that imports the package can be released, with nothing beyond what README.md tells it to do.

## Other rules
- While a holder is on a borrowed core, its own core runs nothing at or below the lock's ceiling, even if it's otherwise idle.
- Each hold starts out from its task's own core, even if the task's last job ended on a borrowed one.
- A trip home ends as a step does, so `next_event` stops there, and a hold that follows it is only requested then. The end of a move isn't an event, since no core's activity changes.
- A work step takes exactly its stated length, and a late job still runs to its end.
- A job that ends exactly at its deadline is on time.
- A run includes the events at its last instant. Waits and jobs that haven't ended count toward the longest times.
- A Report's `move_cost` is the largest of the set's cost and its tasks', even those that hold no lock.
- If no other core uses a lock, its wait bounds are 0 whatever interrupts it.
- A backlog that lasts longer than the largest Int can still give a response bound.
- Memory grows with the number of cores and tasks, times the number of locks.
