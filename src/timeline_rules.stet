// What a run was doing in each microsecond. The claims use these, and none of it is built.
part of timeline

// Every microsecond of the run, by the time at which it begins.
pub spec fn lifetime(run: Run) -> [Int] { range_list(run.launch.time.micros(), run.until.micros()) }

pub spec fn cost_where(run: Run, counts: fn(Int) -> Bool) -> Int {
  lifetime(run).count(counts) * run.launch.devices
}

// The run ended, and either did so within 15 minutes of its last step's last row, or this time is
// before that row.
spec fn is_before_shutdown(run: Run, time: Int) -> Bool {
  last = run.progress.last().time
  run.ending is :ended and (run.until - last <= 15m or time < last.micros())
}

// The run hadn't loaded yet, or a later row still shows it at its first step. It's all startup if
// it never gave a step, and up to its shutdown if it ended without doing one.
pub spec fn is_startup(run: Run, time: Int) -> Bool {
  time < run.progress.first.time.micros()
    or run.progress.reports.any(mark => mark.step == run.first_step() and time < mark.time.micros())
    or run.progress.reports.is_empty()
    or (is_before_shutdown(run, time) and run.last_step() == run.first_step())
}

// The run was working towards the mark, or shutting down after it.
pub spec fn went_into(run: Run, mark: Mark, time: Int) -> Bool {
  not is_startup(run, time)
    and (time < mark.time.micros()
      or (is_before_shutdown(run, time) and mark.step == run.last_step()))
}

// The run's own time that went into the mark.
pub spec fn own_cost(run: Run, mark: Mark) -> Int {
  cost_where(run, time => went_into(run, mark, time))
}
