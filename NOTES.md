# Notes

## Open questions
- **Which tasks are "higher-priority" on a borrowed core?** We take it to mean those above the lock's ceiling on that core, which is the priority that the waiter raised itself to. A task between the waiter's own priority and the ceiling waits, just as it would if the core weren't lent. Otherwise a core could have two requests in one queue, and the bounds wouldn't hold.
- **May a task hold two locks at once?** The spec doesn't say. We don't allow it, since help would have to follow a chain of holders, and a handoff would no longer take constant time.
- **Does moving to another core take simulated time?** We take "constant time" to be about the package's own code. In the simulation and the bounds, moves, handoffs and context switches take no time.

## Rules that must always hold
1. Each lock is granted in the order that it was requested.
2. A lock has at most one holder, which runs on at most one core at a time.
3. My task never keeps spinning behind a preempted holder that it could help.
4. A borrowed core remains available to its own higher-priority tasks.
5. A holder that borrowed a core is back home, at its own priority, once it releases the lock.
6. Handoffs take constant time, and don't allocate.
7. No measured wait is longer than the bound that's reported beside it.
