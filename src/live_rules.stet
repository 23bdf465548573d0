// Which jobs are live, and what they may yet use. The claims use these, and none of it is built.
part of live

// The run is its job's last, has no end, and has a row within 24 hours of any run's last row.
pub spec fn is_live(runs: [Run], id: Int) -> Bool {
  family.is_latest(runs, id) and runs[id].ending is not :ended and every other in runs {
    other.until.micros() - runs[id].until.micros() <= 24h.micros()
  }
}

pub spec fn is_still_running(runs: [Run], id: Int) -> Bool {
  is_live(runs, id) and runs[id].ending is :unknown
}

// The run has an end, a load or a step.
spec fn shows_something(run: Run) -> Bool {
  run.ending is :ended or run.origin is not :scratch or run.progress.reports.size > 0
}

// The run's job is live, and the runs that it has had since are all passed over.
spec fn speaks_for_live_job(runs: [Run], id: Int) -> Bool {
  0 <= id < runs.size
    and shows_something(runs[id])
    and (any last, run in runs {
      run.launch.job == runs[id].launch.job and is_live(runs, last)
    })
    and every later in id + 1..runs.size {
      runs[later].launch.job != runs[id].launch.job or not shows_something(runs[later])
    }
}

// Returns the point that the run's job has gone on from, or would go on from.
spec fn awaited_by(runs: [Run], id: Int) -> Point? {
  if not speaks_for_live_job(runs, id) or runs[id].ending is :ended { return none }
  match runs[id].saved {
    some(mark) if not is_still_running(runs, id) => Point { run: id, mark }
    else => runs[id].origin.parent()
  }
}

pub spec fn awaited(runs: [Run]) -> [Point] {
  range_list(0, runs.size).filter_map(id => awaited_by(runs, id))
}

pub proof fn running_job_awaits_its_parent(runs: [Run], id: RunId, loaded: Point) {
  require is_still_running(runs, id), runs[id].origin.parent() == loaded
  claim awaited(runs).has(loaded)
}
