# lendlock
This package is for people who design real-time systems in which tasks on different cores share data. One example is a trailer that steers several axles from one record of its position. With an ordinary spin lock, a task can be preempted while it holds the lock, and then every core that's waiting stalls until it runs again. With these locks, a waiting task lends its core to the holder, so it doesn't have to wait for the preemption to end. The protocol is the one known as MrsP.

The package's main job is to tell you whether your tasks would meet their deadlines with such locks. You describe the tasks, and it simulates them and reports their measured waits beside calculated bounds. It doesn't lock your program's own threads, though you can [drive the protocol yourself](#driving-the-protocol-yourself).

Each task has a fixed core and priority, and a lock works like this:

1. A task that wants a lock raises its priority to the lock's *ceiling* on its core, which is the highest priority of the tasks there that use the lock. Then it spins, in arrival order.
2. If the holder is preempted, it moves to a core where a waiter is spinning, and finishes there. Tasks above the ceiling can still preempt it, and it then moves again.
3. When it releases the lock, it returns to its own core and priority.

So a waiter spins for at most one hold from each other core, however long the holder's own core is busy. If [moves take time](#moves-that-take-time), it spins for those too.

The rules for granting and lending are proved of the protocol itself, but only partly of its simulation. The bounds are checked against every run, but aren't proved to hold. [A section below](#whats-proved-checked-or-only-tested) has the details for each rule.

## Running a simulation
Create a project, and add this package to it:

    stet new axles tool empty
    cd axles
    stet add PATH/TO/THIS/FOLDER local/lendlock

Put this in src/main.stet. A writer and a reader share a lock from two cores, and a more urgent brake interrupts the writer.

```stet
import local/lendlock { Task, TaskSet }

fn main() {
  set = TaskSet.new(cores: 2, locks: ["position"], tasks: [
    Task { name: "writer", core: 0, priority: 1, period: 100, steps: [:hold("position", 5)] },
    Task { name: "brake", core: 0, priority: 2, period: 100, offset: 2, steps: [:work(50)] },
    Task { name: "reader", core: 1, priority: 1, period: 100, steps: [:hold("position", 2)] },
  ])

  Console.print("{lendlock.simulate_for(set, 999)}")
}
```
Then `stet run src/main.stet` prints this report:
```text
Longest measured / calculated bound, over 999 ticks

task    lock      requests   spin    wait  loans  borrowed
writer  position        10  0 / 2  0 / 52     10        30
reader  position        10  5 / 5   5 / 5      0         0

task    core  jobs  response  deadline  missed  guaranteed
writer     0    10    5 / 57       100       0  yes
brake      0    10   50 / 50       100       0  yes
reader     1    10     7 / 7       100       0  yes
```
The brake takes the writer's core for 50 ticks in the middle of its hold, but the reader only waits for 5.

If your program simulates, its first `stet release` takes about a minute, since it proves the package's claims that it relies on.

### Describing your tasks
- Time is counted in *ticks*, which can be any unit you like. Cores are numbered from 0, and a larger `priority` is more urgent.
- A task starts a *job* at its `offset`, which is 0 unless you give one, and another after each `period`. Its `deadline` is counted from a job's arrival, and is the period unless you give one.
- A job runs the task's `steps` in order. `:work(50)` runs for 50 ticks. `:hold("position", 5)` waits for that lock, runs with it for 5 ticks and releases it, so a task holds one lock at a time.
- Handoffs and context switches take no simulated time, so add your hardware's costs for those to the steps. For [moves between cores](#moves-that-take-time), give the set or its tasks a `move_cost`.

`TaskSet.new` fails with a message if a name is repeated, a core or a lock doesn't exist, a task has no steps, or two tasks on one core have the same priority.

### Reading the report
In a pair such as `5 / 57`, the first number is the longest time that this run measured. The second is the calculated bound, which holds for any offsets. A wait or a response bound is `none` if the analysis can't keep it within the task's *limit*, which is the longer of its period and its deadline.

The first table has a row for each lock that a task uses. In code, those are the task's `locks`, as in `report.tasks[0].locks[0].spin`.

| Column and field | What it is |
|-|-|
| `requests` | How often the task asked for the lock |
| `spin` | The time that one request spent spinning, or lending its core |
| `wait` | The time from a request to its grant, which includes being preempted on its own core |
| `loans`, `borrowed` | How often the task moved to a borrowed core, and how long it ran on one in all |
| `moving` | The time that the lock's holders, this task included, spent moving between one request and its release. The text only has this column if the set's move cost, or any task's, is above 0 |

The second table has a row for each of `report.tasks`, in the order that you listed them.

| Column | Field or method | What it is |
|-|-|-|
| jobs | `finished` | The jobs that have ended |
| response | `response` | The time from a job's arrival to its end |
| missed | `missed` | The jobs that hadn't ended when their deadline came |
| guaranteed | `guarantees_deadline()` | Whether there's a response bound, and it's at most the deadline |

A pair has the fields `longest` and `bound`. `report.guarantees_deadlines()` says whether every task is guaranteed.

### Other ways to run
`lendlock.bounds_of(set)` gives the bounds without a run. To watch a run, step a `Simulation` with `next_event` and `run_until`, and take `Report.of` it at any point. demo/main.stet does that for a trailer that steers three axles under a turbine blade. Run it from this folder:

    stet build demo/main.stet -o tmp/demo && tmp/demo

## What's proved, checked or only tested
What's *proved* holds for every input. What's *checked* is tested as your program runs, which panics if it's false. What's *only tested* has been tried on drawn sets or on cases worked by hand.

The headings below are the rules that must always hold, numbered as in NOTES.md. The protocol is written twice, and less is proved of the faster version.
- The *Scheduler* is the one that you can drive yourself. Its proofs hold after any sequence of calls, for the priorities and steps that you gave its tasks. A simulation uses it wherever it goes an event at a time, and there its record of what each core is doing is proved to be the Scheduler's.
- A *leap* is a shortcut that a simulation takes through a long stretch, without calling the Scheduler. A leap *books* a request if it can settle it at once, and otherwise puts it in the lock's line. Most of a long run is [usually leapt](#speed), but a set with any move cost never is.

### 1. A lock is granted in the order that it was requested
- **Proved of the Scheduler.** Every line starts empty. A request joins the back of its lock's line, a release removes the front, and nothing else changes a line. The holder is the task at the front, and a line has at most one request from each core.
- **Proved of a leap.** It takes the earliest request that's pending, and the lowest core's in a tie. That request goes behind those on its record of the lock.
- **Checked.** A leap sometimes takes a booking back, which sends one core back in time, and the order of grants relies on that upsetting nothing else. So it checks that the lock has taken no other request since, that the core has none in a line, that it releases no lock and asks for no other until it has caught up, and that no line's time goes back. Only a bug in this package could fail those checks.

### 2. A lock has at most one holder, on at most one core
This is proved of the Scheduler, but isn't fully proved of a leap.
- **Proved of the Scheduler.** Only the holder runs with the lock, and on at most one core.
- **Proved of a leap.** A hold only starts when those on the leap's record of the lock are over, and a line's holder runs on one core.
- **Only tested.** A booked hold stays on that record until it's over.

### 3. No task keeps spinning behind a preempted holder that it could help
- **Proved of the Scheduler.** While any task spins for a lock, some core is running its holder.
- **Proved of a leap.** A line's holder runs whenever anyone in that line has their core. An ordinary booking can't be preempted, since it ends before any job arrives on its core. A hold that may be preempted is only booked on a free lock, and that's taken back if another request comes before its last preemption is over.
- **Only tested.** A leap works out correctly when those preemptions are.

### 4. A borrowed core remains available to its own tasks above the ceiling
- **Proved of the Scheduler.** A core is never lent or spun on while one of its ready tasks is above the lock's ceiling there.
- **Proved of a leap.** A line only uses a core while no task above the ceiling has work there, and that core is looked at again by the tick that a job arrives. No such task has work during an ordinary booking.
- **Only tested.** The other bookings leave room for their preemptions, as under rule 3.

### 5. A holder is back home, at its own priority, once it releases the lock
- **Proved of the Scheduler.** Once a task releases a lock, it only runs on its own core. It does so exactly when it's the most urgent ready task there, and is above the ceilings of that core's requests.
- **Only tested.** A leap does the same.

### 6. Handoffs take constant time, and don't allocate
- **Proved.** The compiler shows that a Scheduler's calls after `new`, and a Simulation's `run_until`, never allocate.
- **Only tested.** Handoffs take constant time. `wake`, `request` and `release` have no loops, and `sleep` reads about one word for each 64 tasks on its core. test/constant-time.sh counts their work with 8 cores in line and with 512, and fails if it grows by over 3%. In bench/main.stet, a loan and a handoff together took about 36 ns, with 2 cores or 1,024.

### 7. No measured time is longer than its bound
The bounds that you're given, and so `guaranteed`, aren't proved to hold.
- **Checked.** Every report is checked for a measured time that's longer than its bound, which only a bug in this package could cause. That no run has one isn't proved.
- **Proved.** The proofs only cover the searches behind [the bounds](#response-bounds) and their [allowances for moves](#allowances-for-moves).
  - A time that's found for a wait or a response has room for the work, and for every job that the interrupting tasks can start meanwhile.
  - A response is only found if, by that measure, one of a backlog's first 1,000 jobs ends by the next one's arrival, and no job up to there has a longer response.
  - An allowance that's found is the cost of the moves in some time within the limit, which has room for those moves as well.
- **Only tested.** The rest of the analysis isn't proved: the spin bounds, when an allowance is 0 with no search, the work, tasks, moves and limit that each search is given, and how its answer becomes a bound. Nor is it proved that the bounds are no larger than the analysis needs, or are only `none` for the reasons on this page. They're compared with a plain version, with cases worked by hand, and with what random sets measure, with and without backlogs and move costs, which may differ from task to task.

### 8. A holder stays where it is until it's preempted, and prefers its own core
- **Proved of the Scheduler.** A holder only leaves a core that it's preempted on, and never starts a loan while its own core could run it.
- **Proved of a simulation.** Where it goes an event at a time, once an instant's events are handled, no loan has started whose holder could run at home. In a leap, a line's holder never starts a loan while its own core could run it.
- **Only tested.** A simulated holder stays on a core that it ran on in the tick before, for as long as it can.

### 9. A task holds one lock at a time
- **Checked.** A Scheduler panics at a request from a task that already has one. In a simulation, steps have no way to put one hold inside another.

### 10. A report is the same however its run was stopped, leapt or split
- **Only tested.** Reports, and which waiter lends its core, are compared with a plain version that handles every event. The sets include full lines, ties, and work that piles up beyond what a leap can count. Runs with move costs are also stopped at every tick, at every event and at random, and split into pieces. test/heavy.sh checks [the loads below](#speed) against answers that were recorded with leaps and pieces turned off.

### 11. A hold runs for its stated length, and never advances until its move is complete
- **Proved.** The proofs cover three steps of this rule about [moves](#moves-that-take-time).
  - A run starts with each task's move cost as you gave it, or else the set's.
  - Recording a change of cores starts a move of the holder's whole cost, and leaves the rest of its hold as it was.
  - Dividing a holder's ticks gives them to its move first, and only what's left to its hold.
- **Only tested.** A simulation takes those steps whenever it should, at home or on a borrowed core, and ends each hold at the right tick. When a holder moves or makes a trip home, and what `moving` measures, are compared with a simulation that goes a tick at a time, and with cases worked by hand.

### 12. Giving a task the move cost that it already has from the set changes nothing
- **Only tested.** Drawn sets are run both ways.

### 13. Changing one task's deadline changes no figure or bound of any other
- **Only tested.** Each task of a drawn set has its deadline changed in turn.

### 14. A program that imports the package can be released
- **Only tested.** test/release.sh releases this page's first example as a project of its own, and slow/callers.sh does so for the demo and the other ways of using the package. A caller doesn't get our saved proofs, so slow/unaided-proofs.sh checks that no claim needs one. `stet test --scripts` leaves out slow/, so run those two after changing a claim or the code under one.

### Besides those rules
It's proved that a Scheduler only accepts a request for a lock that's in the task's steps, that `next_changed` lists every core whose activity has changed, and that no valid call after `new` panics. protocol/valid_calls.stet says which calls are valid.

It's also proved that a leap's times fit in 32 bits, and that its main loop has no overflow or bad index. That leaves out adding up the measurements, and copying the run's state in and out at each end of a leap.

These are only tested:
- A simulation follows your tasks' steps and periods, so that each request and release comes at the right tick, and its measurements are right. Both are compared with a simulation that goes a tick at a time.
- An instant's steps end in order of core, and its jobs arrive in order of task. Cases worked by hand check whose core that lends, and so does a plain version.
- Splitting a run adds at most 5% to its work when cores have the same periods, which test/ties.sh counts.
- `TaskSet.new` accepts just the sets that make sense, and building, simulating and bounding one doesn't panic or run forever.

## Moves that take time
A set's *move cost* is the ticks that a holder takes to change cores. It's 0 unless you give one, and a task can [give its own](#a-tasks-own-move-cost). Don't pad your holds instead, since one hold can move many times. Add these lines to the first example's `main`, and it also prints a second report.

```stet
slow = TaskSet.new(cores: 2, locks: ["position"], tasks: set.tasks, move_cost: 3)
Console.print("{lendlock.simulate_for(slow, 999)}")
```
```text
Longest measured / calculated bound, over 999 ticks

task    lock      requests    spin    wait  loans  borrowed  moving
writer  position        10   0 / 8  0 / 58     10        60   3 / 6
reader  position        10  8 / 11  8 / 11      0         0   3 / 6

task    core  jobs  response  deadline  missed  guaranteed
writer     0    10    8 / 63       100       0  yes
brake      0    10   50 / 50       100       0  yes
reader     1    10   10 / 13       100       0  yes
```
The writer now moves to the reader's core from tick 2 to 5, and releases at 8.

**A holder can be kept moving forever.** Where it runs is chosen whatever that costs. Say that a move takes 3 ticks, and urgent tasks take the writer's core and the reader's in turn, for 2 ticks each. Then no move is ever complete, and the lock is never released. The report shows `none` for those two tasks' bounds, and doesn't guarantee them.

### A task's own move cost
Give a Task a `move_cost` of 0 or more, as in `Task { name: "filter", …, move_cost: 20 }`. All of its moves and trips home then take that long, for every lock and core. A task that gives none has the set's. Giving 0 makes its moves free, and a cost applies even if the set's is 0. A task that holds no lock never moves, so its cost changes no figure.

```stet
var tasks = copy set.tasks
tasks[0].move_cost = 1  // The writer has little to carry.
mixed = TaskSet.new(cores: 2, locks: ["position"], tasks: tasks, move_cost: 3)
Console.print("{lendlock.simulate_for(mixed, 999)}")
```
```text
Longest measured / calculated bound, over 999 ticks

task    lock      requests   spin    wait  loans  borrowed  moving
writer  position        10  0 / 4  0 / 54     10        40   1 / 2
reader  position        10  6 / 7   6 / 7      0         0   1 / 2

task    core  jobs  response  deadline  missed  guaranteed
writer     0    10    6 / 59       100       0  yes
brake      0    10   50 / 50       100       0  yes
reader     1    10     8 / 9       100       0  yes
```
The reader's cost of 3 doesn't show, since nothing preempts the reader, and so it never moves. A task still waits for the moves of the holders ahead of it, so a light task's bounds can depend on a heavy task's cost.

## Driving the protocol yourself
A `Scheduler` is the protocol without the clock, so a move cost makes no difference to it. Tasks and locks are numbered in the order that you listed them. With the first set:

```stet
var scheduler = lendlock.Scheduler.new(set)
for task in [0, 2] {  // The writer gets the lock, and the reader spins.
  scheduler.wake(task)
  scheduler.request(task, 0)
}

scheduler.wake(1)  // The brake preempts the writer.
Console.print("{scheduler.activity(1)}")  // lending(2, 0, 0): the reader's core runs the writer.
scheduler.release(0)
Console.print("{scheduler.activity(1)}")  // holding(2, 0)
```
`sleep` ends a task's job, and `next_changed` lists the cores that may have to switch. Each call takes effect at once, so if two cores come free together, a stopped holder takes the one that you report first.

A call that would break the protocol panics, such as a request from a task that isn't running. So does a request for a lock that isn't in the task's own steps, even if another task on its core uses that lock. A task may request the locks that its steps do name in any order and any number of times, though the bounds only cover the steps as you gave them.

## The exact rules
NOTES.md has a few finer ones.

### Events at the same instant
Within one instant, steps end first, in order of the core that they're running on. Then jobs arrive, in the order that you listed their tasks. Then requests are made, in order of core. If several waiters could lend a core, the Scheduler chooses as it would if you made its calls in that order.

Where a holder runs is judged once all of an instant's events have happened, so it never starts a loan at a tick when its own core could run it. Once it's running on a borrowed core, it stays until it finishes or is preempted there.

### Moves and trips home
- A holder *moves* whenever it runs on a different core from the one that it last ran on, which at first is its own. Going home with the lock is a move too, but not a loan.
- It spends its first ticks there moving, and only then does its hold advance. Meanwhile it counts as running there, in the core's activity, in `borrowed` and in the waiters' spinning.
- A move can be preempted. It carries on if the holder next runs on that same core. Otherwise the rest is dropped, and a whole new move starts.
- A task that releases a lock on a borrowed core, with steps left in its job, makes a *trip home* before the next one. That's ordinary work of the same cost, on its own core at its own priority, and doesn't count as moving.

### Response bounds
A deadline may be longer than the period. The response bound covers a *backlog*, in which a job also waits for its task's earlier jobs.
- Counting from the first job's arrival, the nth ends by the least time that has room for n of the task's jobs with their spinning, for blocking by a less urgent task once, and for all the more urgent jobs that can arrive meanwhile. Its response is that time, less n − 1 periods.
- The backlog clears with the first job that ends by the next one's arrival. The bound is the longest response up to there, which need not be the first job's.
- The bound is `none` if any of those responses is beyond the limit, or if the backlog hasn't cleared with its 1,000th job.

### Allowances for moves
The bound on `moving` is the task's *allowance* for that lock, which `bounds_of` also gives as `moving`. It depends on the lock's *interrupters*, which are the tasks above its ceiling on the cores that use it.
- The allowance is 0 if only one core uses the lock, the lock has no interrupters, or all the moves that it would count are free.
- Otherwise, a stretch of time allows one move for each core that has an interrupter, and one for each job that any interrupter can start in it. The analysis finds the least time with room for one hold from each other core, the task's longest hold of the lock, those moves, and the jobs of its own core's interrupters. The allowance is the cost of those moves.
- If that time is beyond the task's limit, the allowance is `none`, and so are the task's response bound, and its spin and wait bounds for that lock. Other bounds still stand.
- Another task that needs the allowance, because this one blocks it or is more urgent, judges it against its own limit. So a task's deadline never changes another's bounds, and a task can be guaranteed beside one whose allowance is `none`.
- The spin bound includes the allowance, and so waits, blocking and responses do too.
- A job's cost has a trip home for each hold with a step after it, if another core uses that lock and the task's own core has one of its interrupters. Blocking never includes a trip home.

Each move in an allowance takes the largest cost of the tasks that could make it.
- The one move for a core that has an interrupter is that core's holder's. On the task's own core it takes the task's cost, and on another, the largest among the lock's users there.
- The move for an interrupter's job takes the largest of those costs.
- A user whose core has no interrupter never moves with that lock, so its cost isn't counted.

## Speed
bench/heavy.stet times these on sets with eight tasks a core, which keep it about 60% busy. The machine had four processors.

| Load | Time | Peak memory |
|-|-|-|
| 30 million jobs on 4, 16 and 64 cores, with their reports | 0.16 s, 0.27 s and 0.31 s | 5 MB |
| The same on one processor | 0.5 s, 1.1 s and 1.2 s | |
| 20,000 sets of 2 to 8 cores, each built, bounded, run for 200,000 ticks and reported | 2.5 s | 2 MB |
| 3 million jobs with a move cost on 4 and 64 cores, with their reports | 0.11 s and 0.24 s | |
| 50 million handoffs by hand on 4 and 64 cores, reading every change | 2.2 s and 2.3 s | 2 MB |

Two things make a long run fast, and neither changes its report.
- **Leaps.** Between two moments when no lock is requested, each core runs ahead by itself, and only the requests are taken in order (simulation/leap/). That needs every move cost to be 0, at most 32 tasks on a core, and periods under 33 million ticks with 8 tasks a core, or 8 million with 32. Other sets go an event at a time, which takes about ten times as long. So do those whose locks are never all free, as with 1,024 cores, and stretches in which more than eight cores line up for a lock and are interrupted, or a tie decides which of them lends.
- **Pieces.** `simulate_for` splits a long run among the machine's processors, and checks that each piece starts where the last one ended (simulation/pieces.stet). Set `STET_CORES=1` to keep it to one. A Simulation's `run_until` always uses one.

Two more things slow a run down.
- **A very late offset** turns leaps off until shortly before it. With one such task, a run of 26 million jobs took 0.8 s in place of 0.08 s.
- **Taking one event at a time** gets slower with each core, since every `run_until` ends by bringing all of the cores' measurements up to date. A million events, taken by `next_event` and `run_until`, took 0.04 s on 4 cores and 5 s on 4,096.

A response bound takes a search for each job of its backlog. With long deadlines, a core that's all but full can take many seconds, as it does with thousands of tasks. With a move cost, each allowance takes a search over its lock's interrupters, which goes past its own task's limit if a task with a longer one could use the answer. For 8,192 tasks on 1,024 cores that share one lock, the bounds took about 0.2 s.
