// What each share means, one microsecond at a time. The claims use these, and none of it is built.
part of hours

// Every microsecond of the run, by the time at which it begins.
spec fn lifetime(run: Run) -> [Int] { range_list(run.launch.time.micros(), run.until.micros()) }

spec fn cost_where(run: Run, counts: fn(Int) -> Bool) -> Int {
  lifetime(run).count(counts) * run.launch.devices
}

// The run hadn't loaded yet, or a later row still shows it at its first step. It's all startup if
// it never gave a step, or ended without doing one.
spec fn is_startup(run: Run, time: Int) -> Bool {
  time < run.progress.first.time.micros()
    or run.progress.reports.any(mark => mark.step == run.first_step() and time < mark.time.micros())
    or run.progress.reports.is_empty()
    or (run.ending is :ended and run.last_step() == run.first_step())
}

// The run was working towards the mark, or shutting down after it.
spec fn went_into(run: Run, mark: Mark, time: Int) -> Bool {
  not is_startup(run, time)
    and (time < mark.time.micros() or (run.ending is :ended and mark.step == run.last_step()))
}

spec fn is_in_a_history(tree: Family, point: Point) -> Bool {
  any _, last in tree.results { history.is_in_history(tree.runs, last, point) }
}

// It went into at least one result. How many makes no difference.
spec fn is_kept(tree: Family, id: Int, time: Int) -> Bool {
  0 <= id < tree.runs.size and any point: Point {
    point.run == id and is_in_a_history(tree, point) and went_into(tree.runs[id], point.mark, time)
  }
}

spec fn is_within(run: Run, kept: Mark?, time: Int) -> Bool {
  kept is some(mark) and went_into(run, mark, time)
}

// `furthest` is the run's last mark that's in any result's history.
spec fn is_furthest(tree: Family, id: RunId, furthest: Mark?) -> Bool {
  (if furthest is some(mark) {
    is_in_a_history(tree, Point { run: id, mark })
      and family.was_reached(tree.runs, Point { run: id, mark })
  })
    and every point: Point {
      if point.run == id and is_in_a_history(tree, point) {
        furthest is some(mark) and progress.leads_to(point.mark, mark)
      }
    }
}
