// The terms of replay's claims. None of this is built.
part of replay

spec fn is_after_its_runs(runs: [Run], launch: Launch) -> Bool {
  every run in runs { run.launch.job != launch.job or run.until <= launch.time }
}

// The point is of the job's current run, at the last time that it was known to be at `step`.
spec fn Replay.is_state_of(self, job: Text, step: Step, point: Point) -> Bool {
  @state(job) == :running(point.run, :under_way)
    and family.was_reached(@family.runs, point)
    and point.mark.step == step
    and point.mark.time == @family.runs[point.run].progress.time_at(step)
}

spec fn Replay.open_save(self, job: Text, file: Text, step: Step) -> Point? {
  (try @saving.get(job)).get((file, step))
}

// The row begins this save, completes it, or cuts it short by starting its job again.
spec fn is_about_save(row: Event, job: Text, file: Text, step: Step) -> Bool {
  row.job == job and match row.action {
    :start(_) => true
    :saving(written, at) | :saved(written, at) => written == file and at == step
    else => false
  }
}

// Returns what a save holds, if the row completes it and its job has loaded since it began.
spec fn save_outlasting_load(before: Replay, event: Event) -> Point? {
  :saved(file, step) = event.action else return none
  point = try before.open_save(event.job, file, step)
  match before.state(event.job) {
    :stopped => none
    :running(id, _) if id == point.run => none
    else => point
  }
}

spec fn ends_with_load(rows: [Event], job: Text) -> Bool {
  row = rows.last() else return false
  if row.job == job {
    row.action is :load(_, _)
  } else {
    ends_with_load(rows[..rows.size - 1], job)
  }
}

spec fn has_only_loaded(run: Run) -> Bool { run.origin is not :scratch and not run.has_reported() }

spec fn Replay.has_just_loaded(self, job: Text) -> Bool { @state(job) is :running(_, :just_loaded) }

// This row and its job's previous one are loads. Both read the same step of the same run, or both
// read outside files at the same step.
spec fn loads_again(before: Replay, event: Event) -> Bool {
  :load(file, step) = event.action else return false
  :running(id, :just_loaded) = before.state(event.job) else return false
  match (before.family.runs[id].origin, before.saves.get(file)) {
    (:checkpoint(_, first), some(second)) =>
      first.run == second.run and first.mark.step == second.mark.step
    (:outside(_, first), none) => step == first
    else => false
  }
}

// Says which run a row adds, if any, and how far it takes its job's time.
spec fn is_timed(before: Replay, event: Event, after: Replay) -> Bool {
  (runs, new) = (after.family.runs, before.family.runs.size)
  state = after.state(event.job)
  if event.action is :start(devices) {
    if not (state is :starting(launch)
        and launch.time == event.time
        and launch.devices == devices) {
      return false
    }

    // If the job's last row was a start too, that run took no time.
    :starting(earlier) = before.state(event.job) else return runs.size == new
    return runs.size == new + 1 and runs[new].launch == earlier and runs[new].until == earlier.time
  }

  match before.state(event.job) {
    :starting(launch) =>
      runs.size == new + 1 and runs[new].launch == launch and is_latest_row(after, event, new)
    :running(id, _) if loads_again(before, event) =>
      runs.size == new and is_latest_row(after, event, id)
    :running(id, _) if event.action is :load(_, _) => runs.size == new + 1
      and runs[id].until == event.time
      and runs[new].launch.time == event.time
      and runs[new].launch.devices == runs[id].launch.devices
      and is_latest_row(after, event, new)
    :running(id, _) => runs.size == new and is_latest_row(after, event, id)
    :stopped => false
  }
}

// The run lasts until this row, and gets the job's next row too unless this one stops it.
spec fn is_latest_row(after: Replay, event: Event, id: Int) -> Bool {
  state = after.state(event.job)
  0 <= id < after.family.runs.size
    and after.family.runs[id].until == event.time
    and if event.action.is_stop() {
      state is :stopped
    } else {
      state is :running(own, _) and own == id
    }
}

// A row changes no other job and no run's start. A run that's over only gets the saves that it
// had begun.
spec fn leaves_others_alone(before: Replay, event: Event, after: Replay) -> Bool {
  (every job: Text { job == event.job or after.state(job) == before.state(job) })
    and before.family.runs.size <= after.family.runs.size
    and every id, run in before.family.runs {
      if before.state(event.job) is :running(own, _)
          and own == id
          and event.action is not :start(_) {
        after.family.runs[id].launch == run.launch
      } else if save_outlasting_load(before, event) is some(point) and point.run == id {
        after.family.runs[id] == Run { ..run, saved: further_save(run.saved, point.mark) }
      } else {
        after.family.runs[id] == run
      }
    }
}

spec fn further_save(saved: Mark?, mark: Mark) -> Mark {
  match saved {
    some(other) if other.step > mark.step => other
    some(other) if other.step == mark.step => Mark { ..mark, time: max(other.time, mark.time) }
    else => mark
  }
}

spec fn names_result(event: Event, name: Text) -> Bool {
  event.action is :result(named, _) and named == name
}

spec fn has_results(tree: Family, rows: [Event]) -> Bool {
  every name: Text {
    match rows.last_where(row => names_result(row, name)) {
      none => not tree.results.has(name)
      some(row) => tree.results.get(name) is some(point) and is_state_at(tree.runs, point, row)
    }
  }
}

// Returns the `saving` row of this save, if it's still open.
spec fn saving_row(rows: [Event], job: Text, file: Text, step: Step) -> Event? {
  row = rows.last() else return none
  if not is_about_save(row, job, file, step) {
    return saving_row(rows[..rows.size - 1], job, file, step)
  }

  if row.action is :saving(_, _) { row } else { none }
}

// Returns the row with which the file's last completed save began.
spec fn last_save(rows: [Event], file: Text) -> Event? {
  row = rows.last() else return none
  earlier = rows[..rows.size - 1]
  if row.action is :saved(written, step) and written == file {
    saving_row(earlier, row.job, file, step) else row
  } else {
    last_save(earlier, file)
  }
}

// The point is what the last completed save of the file put there, or none if there's no such save.
spec fn is_last_save(runs: [Run], rows: [Event], file: Text, point: Point?) -> Bool {
  match last_save(rows, file) {
    none => point is none
    some(row) => point is some(saved) and is_state_at(runs, saved, row)
  }
}

spec fn has_saves(replay: Replay, rows: [Event]) -> Bool {
  every file: Text {
    is_last_save(replay.family.runs, rows, file, replay.saves.get(file))
  }
}

spec fn has_open_saves(replay: Replay, rows: [Event]) -> Bool {
  every job: Text, file: Text, step: Step {
    match saving_row(rows, job, file, step) {
      none => replay.open_save(job, file, step) is none
      some(row) => row.job == job
        and step_of(row) == step
        and replay.open_save(job, file, step) is some(point)
        and is_state_at(replay.family.runs, point, row)
    }
  }
}

spec fn is_resumed(runs: [Run], earlier: [Event], row: Event) -> Bool {
  :load(file, _) = row.action else return true
  any run in runs {
    run.launch.job == row.job
      and run.first_load_time <= row.time <= run.until
      and (run.first_load_time == row.time or ends_with_load(earlier, row.job))
      and is_last_save(runs, earlier, file, run.origin.parent())
  }
}

// The point is at the row's step, in a run of the row's job that was going at the row's time.
spec fn is_state_at(runs: [Run], point: Point, row: Event) -> Bool {
  step_of(row) == point.mark.step
    and point.run < runs.size
    and runs[point.run].launch.job == row.job
    and runs[point.run].launch.time <= row.time <= runs[point.run].until
}

spec fn is_launch_of(launch: Launch, row: Event) -> Bool {
  row.action is :start(devices)
    and launch.job == row.job
    and launch.time == row.time
    and launch.devices == devices
}

spec fn is_launched(runs: [Run], row: Event) -> Bool {
  row.action is not :start(_) or runs.any(run => is_launch_of(run.launch, row))
}

spec fn Replay.is_launching(self, row: Event) -> Bool {
  is_launched(@family.runs, row)
    or (@state(row.job) is :starting(launch) and is_launch_of(launch, row))
}

spec fn has_row_at(rows: [Event], job: Text, time: Moment) -> Bool {
  rows.any(row => row.job == job and row.time == time)
}

spec fn Replay.has_times_of(self, rows: [Event]) -> Bool {
  @family.runs.all(run => has_row_at(rows, run.launch.job, run.until)) and every job: Text {
    if @state(job) is :starting(launch) { has_row_at(rows, job, launch.time) }
  }
}

// Returns the step that a row gives for its job's run. A load's is of the file, and isn't one.
spec fn step_of(event: Event) -> Step? {
  match event.action {
    :start(_) | :load(_, _) => none
    :step(step) | :saving(_, step) | :saved(_, step) | :result(_, step) => step
    :kill(step) | :end(step) => step
  }
}

spec fn contradicts(before: Replay, event: Event) -> Bool {
  if event.action is :start(_) { return false }
  (first, last) = match before.state(event.job) {
    :stopped => return true
    :starting(_) => (0, 0)
    :running(id, _) => (before.family.runs[id].first_step(), before.family.runs[id].last_step())
  }

  match event.action {
    _ if save_outlasting_load(before, event) is not none => false
    :load(file, none) => not before.saves.has(file)
    :load(file, some(step)) => before.saves.get(file) is some(point) and point.mark.step != step
    :saving(_, step) | :saved(_, step) | :result(_, step) => step < first
    else => step_of(event) is some(step) and step < last
  }
}

spec fn is_recorded(before: Replay, event: Event, after: Replay) -> Bool {
  (runs, new) = (after.family.runs, before.family.runs.size)
  match before.state(event.job) {
    :starting(_) if event.action is :start(_) or save_outlasting_load(before, event) is not none =>
      new < runs.size and is_from_scratch(runs[new]) and is_blank(runs[new])
    _ if event.action is :start(_) => true
    :starting(_) if event.action is :load(_, _) => new < runs.size and is_loaded(runs[new], event)
    :running(id, _) if loads_again(before, event) => {
      was = before.family.runs[id]
      id < runs.size
        and runs[id] == Run { ..was, progress: runs[id].progress, until: event.time }
        and runs[id].progress.first == Mark { time: event.time, step: was.first_step() }
        and not runs[id].has_reported()
    }
    :running(id, _) if event.action is :load(_, _) => new < runs.size
      and is_loaded(runs[new], event)
      and runs[id] == Run { ..before.family.runs[id], until: event.time, ending: :rolled_back }
    :running(id, _) if save_outlasting_load(before, event) is not none => id < runs.size
      and runs[id] == Run { ..before.family.runs[id], until: event.time }
    :starting(_) => new < runs.size
      and is_from_scratch(runs[new])
      and adds_row(runs[new], event, [], none, :unknown)
    :running(id, _) => {
      was = before.family.runs[id]
      id < runs.size
        and runs[id].progress.first == was.progress.first
        and adds_row(runs[id], event, was.progress.reports, was.saved, was.ending)
    }
    :stopped => false
  }
}

spec fn is_blank(run: Run) -> Bool {
  run.progress.reports.is_empty() and run.saved is none and run.ending is :unknown
}

spec fn is_from_scratch(run: Run) -> Bool {
  run.origin is :scratch
    and run.first_load_time == run.launch.time
    and run.progress.first == Mark { time: run.launch.time, step: 0 }
}

spec fn is_loaded(run: Run, event: Event) -> Bool {
  event.action is :load(file, step)
    and run.origin.file() == file
    and (step is none or step == run.first_step())
    and run.first_load_time == event.time
    and run.progress.first.time == event.time
    and is_blank(run)
}

// `reports`, `saved` and `ending` are what the run had before the row.
spec fn adds_row(run: Run, event: Event, reports: [Mark], saved: Mark?, ending: Ending) -> Bool {
  last = reports.last() else run.progress.first
  has_step = if step_of(event) is some(step) and step >= last.step {
    run.progress.reports == reports + [Mark { time: event.time, step }]
  } else {
    run.progress.reports == reports
  }

  has_save = if event.action is :saved(_, step) {
    run.first_step() <= step <= run.last_step()
      and run.saved == further_save(saved, Mark { time: run.progress.time_at(step), step })
  } else {
    run.saved == saved
  }

  has_step and has_save and match event.action {
    :kill(_) => run.ending is :killed
    :end(_) => run.ending is :ended
    else => run.ending == ending
  }
}
