// A trailer that carries a wind turbine blade. One core tracks its position, and three more each
// steer an axle from that. A tick is a microsecond.

import lendlock { Activity, Simulation, Task, TaskSet }

fn trailer() -> TaskSet {
  var tasks: List<Task> = [
    Task { name: "brakes", core: 0, priority: 2, period: 4999, offset: 150, steps: [:work(1500)] },
    Task {
      name: "locate",
      core: 0,
      priority: 1,
      period: 10_000,
      steps: [:work(100), :hold("position", 300)],
    },
  ]

  // Each axle is paced by its own sensor, so their periods differ a little and they drift past each
  // other.
  for core, axle in ["front", "middle", "rear"] {
    tasks.append(axle_tasks(axle, core + 1, 1990 + 7 * core))
  }

  TaskSet.new(4, ["position", "bus"], tasks)
}

fn axle_tasks(axle: Str, core: Size, period: Int) -> List<Task> {
  valve = Task {
    name: "{axle} valve",
    core,
    priority: 2,
    period: 500,
    offset: 150 + 70 * core,
    steps: [:work(50)],
  }

  steer = Task {
    name: "{axle} steer",
    core,
    priority: 1,
    period,
    steps: [:work(100 + 20 * core), :hold("position", 40), :work(400), :hold("bus", 60)],
  }

  [valve, steer]
}

fn describe(set: TaskSet, activity: Activity) -> Text {
  match activity {
    :idle => "idle"
    :running(task) => set.tasks[task].name
    :holding(task, _) => "{set.tasks[task].name} HOLDS"
    :spinning(task, _) => "{set.tasks[task].name} spins"
    :lending(_, _, holder) => "LENT to {set.tasks[holder].name}"
    :reserved(task, _) => "kept for {set.tasks[task].name}"
  }
}

fn print_row(time: Str, cells: [Text]) {
  Console.print("{time.pad_start(4)}  {cells.map(cell => cell.pad_end(20)).join("")}".trim_end())
}

// Prints what each core is doing after each event.
fn print_trace(set: TaskSet, until: Int) {
  print_row("time", List.filled_by(set.core_count, core => "core {core}"))
  var simulation = Simulation.new(set)
  loop {
    activities = List.filled_by(set.core_count, core => simulation.scheduler.activity(core))
    print_row("{simulation.now}", activities.map(activity => describe(set, activity)))
    next = simulation.next_event() else return
    if next > until { return }
    simulation.run_until(next)
  }
}

fn main() {
  set = trailer()
  Console.print(
    "The brakes preempt locate while it holds the position, so the axles lend it their cores.\n"
  )
  print_trace(set, 520)
  Console.print("\n{lendlock.simulate_for(set, 60_000_000)}".trim_end())
}
