// The terms that a set's claims are written in. None of this is compiled.

part of task_set

// Says whether the spans follow one another from 0 to `size`.
spec fn tiles(spans: [Span], size: Int) -> Bool {
  (spans.last()?.end else 0) == size and every at, span in spans {
    span.start == (if at == 0 { 0 } else { spans[at - 1].end })
      and span.start <= span.end <= size
      and every earlier in 0..at { spans[earlier].end <= span.start }
  }
}

// Says whether a span of `ranked` lists all of a core's tasks, and no others.
spec fn lists_tasks_of(core: Int, span: Span, ranked: [TaskId], tasks: [Task]) -> Bool {
  span.end <= ranked.size
    and (every at in span.start..span.end {
      ranked[at] < tasks.size and tasks[ranked[at]].core == core
    })
    and every id, task in tasks {
      task.core != core or any at in span.start..span.end { ranked[at] == id }
    }
}

spec fn is_most_urgent_first(span: Span, ranked: [TaskId], tasks: [Task]) -> Bool {
  span.end <= ranked.size
    and (every at in span.start..span.end { ranked[at] < tasks.size })
    and every at in span.start..span.end {
      every earlier in span.start..at {
        tasks[ranked[earlier]].priority > tasks[ranked[at]].priority
      }
    }
}

spec fn is_ranking(ranked: [TaskId], spans: [Span], tasks: [Task]) -> Bool {
  ranked.size == tasks.size
    and tiles(spans, ranked.size)
    and (every task in tasks { task.core < spans.size })
    and every core, span in spans {
      lists_tasks_of(core, span, ranked, tasks) and is_most_urgent_first(span, ranked, tasks)
    }
}

spec fn count_on(core: Int, tasks: [Task]) -> Int { tasks.count(task => task.core == core) }

spec fn count_before(core: Int, tasks: [Task]) -> Int { tasks.count(task => task.core < core) }

proof fn counts_add_up(core: Int, tasks: [Task]) {
  claim count_before(core + 1, tasks) == count_before(core, tasks) + count_on(core, tasks)
}
