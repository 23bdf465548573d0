// The terms of replay's claims. None of this is built.
part of replay

// Says which run a row adds, if any, and how far it takes its job's time.
spec fn is_timed(before: Replay, event: Event, after: Replay) -> Bool {
  (runs, new) = (after.family.runs, before.family.runs.size)
  state = after.state(event.job)
  if event.action is :start(devices) {
    if not (state is :starting(launch)
        and launch.time == event.time
        and launch.devices == devices) {
      return false
    }

    // If the job's last row was a start too, that run took no time.
    :starting(earlier) = before.state(event.job) else return runs.size == new
    return runs.size == new + 1 and runs[new].launch == earlier and runs[new].until == earlier.time
  }

  match before.state(event.job) {
    :starting(launch) =>
      runs.size == new + 1 and runs[new].launch == launch and is_latest_row(after, event, new)
    :running(id) if event.action is :load(_, _) => runs.size == new + 1
      and runs[id].until == event.time
      and runs[new].launch.time == event.time
      and runs[new].launch.devices == runs[id].launch.devices
      and is_latest_row(after, event, new)
    :running(id) => runs.size == new and is_latest_row(after, event, id)
    :stopped => false
  }
}

// The run lasts until this row, and gets the job's next row too unless this one stops it.
spec fn is_latest_row(after: Replay, event: Event, id: Int) -> Bool {
  state = after.state(event.job)
  0 <= id < after.family.runs.size
    and after.family.runs[id].until == event.time
    and if event.action.is_stop() {
      state is :stopped
    } else {
      state is :running(own) and own == id
    }
}

// A row changes no other job, no run that's over, and no run's start.
spec fn leaves_others_alone(before: Replay, event: Event, after: Replay) -> Bool {
  (every job: Text { job == event.job or after.state(job) == before.state(job) })
    and before.family.runs.size <= after.family.runs.size
    and every id, run in before.family.runs {
      if before.state(event.job) is :running(own) and own == id and event.action is not :start(_) {
        after.family.runs[id].launch == run.launch
      } else {
        after.family.runs[id] == run
      }
    }
}

spec fn names_result(event: Event, name: Text) -> Bool {
  event.action is :result(named, _) and named == name
}

spec fn has_results(tree: Family, rows: [Event]) -> Bool {
  every name: Text {
    match rows.last_where(row => names_result(row, name)) {
      none => not tree.results.has(name)
      some(row) => tree.results.get(name) is some(point) and is_state_at(tree.runs, point, row)
    }
  }
}

// The point is at the row's step, in a run of the row's job that was going at the row's time.
spec fn is_state_at(runs: [Run], point: Point, row: Event) -> Bool {
  row.action is :result(_, step)
    and point.mark.step == step
    and point.run < runs.size
    and runs[point.run].launch.job == row.job
    and runs[point.run].launch.time <= row.time <= runs[point.run].until
}

spec fn is_launch_of(launch: Launch, row: Event) -> Bool {
  row.action is :start(devices)
    and launch.job == row.job
    and launch.time == row.time
    and launch.devices == devices
}

spec fn is_launched(runs: [Run], row: Event) -> Bool {
  row.action is not :start(_) or runs.any(run => is_launch_of(run.launch, row))
}

spec fn Replay.is_launching(self, row: Event) -> Bool {
  is_launched(@family.runs, row)
    or @state(row.job) is :starting(launch) and is_launch_of(launch, row)
}
