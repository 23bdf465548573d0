// Finds the rows at which the log leaves room for doubt, and says how each was read. Each kind of
// warning has its own pass over the rows.

import ./events { Action, Event, Problem }
import ./family { Family }
import ./live
import ./save_warnings
import ./tie_warnings

// The events have to be in order of time, and `tree` is what they were rebuilt into. `is_live` says
// that the cluster is still running. The warnings are in the order of their rows, and one row's are
// in the order of the passes.
pub fn find(ordered: [Event], tree: Family, is_live: Bool = false) -> List<Problem> {
  ties = tie_warnings.ties_between_logs(ordered)
  var found = tie_warnings.rows_at_restarts(ordered)
    + tie_warnings.loads_among_work(ties, tree)
    + restarts_with_no_load(ordered)
    + save_warnings.doubtful_loads(ordered)
    + save_warnings.saves_that_outlast_a_load(ordered)
    + tie_warnings.shared_files(ties)
    + replaced_results(ordered)
    + silent_ends(ordered, tree)
    + moved_stops(ordered)
    + missing_stops(ordered, is_live)
  found.sort_by(warning => warning.place)
  found
}

fn restarts_with_no_load(ordered: [Event]) -> List<Problem> {
  var found = List<Problem>(), started = Set<Str>(), just_restarted = Set<Str>()
  for event in ordered {
    if event.action.is_start() {
      if started.has(event.job) { just_restarted.add(event.job) } else { started.add(event.job) }
    } else if just_restarted.swap_remove(event.job) and is_past_step_0(event.action) {
      found.push(
        event.problem(
          "{event.job} restarted with no load or step 0, so its steps count from scratch"
        )
      )
    }
  }

  found
}

fn is_past_step_0(action: Action) -> Bool {
  match action {
    :start(_) | :load(_, _) => false
    :step(step) | :saving(_, step) | :saved(_, step) | :result(_, step) => step > 0
    :kill(step) | :end(step) => step is some(last) and last > 0
  }
}

fn replaced_results(ordered: [Event]) -> List<Problem> {
  var found = List<Problem>(), names = Set<Str>()
  for event in ordered {
    :result(name, _) = event.action else continue
    if names.has(name) {
      found.push(event.problem("this replaces the earlier result {name}"))
    }

    names.add(name)
  }

  found
}

fn silent_ends(ordered: [Event], tree: Family) -> List<Problem> {
  var found = List<Problem>(), ends = Set<(Text, Moment)>()
  for run in tree.runs {
    if run.ends_in_silence() { ends.add((run.launch.job, run.until)) }
  }

  for event in ordered {
    if event.action is :end(_) and ends.swap_remove((event.job, event.time)) {
      found.push(
        event.problem(
          "{event.job} ends with no step, over 15 minutes after its last one, so the time between is abandoned"
        )
      )
    }
  }

  found
}

fn moved_stops(ordered: [Event]) -> List<Problem> {
  ordered.filter_map(event => {
    if event.delay < 1s { return none }
    stop = if event.action is :kill(_) { "kill" } else { "end" }
    later = event.delay.seconds().with_noun("second", "seconds")
    event.problem(
      "{event.job} has rows after this {stop}, so it's taken to have stopped {later} later"
    )
  })
}

fn missing_stops(ordered: [Event], is_live: Bool) -> List<Problem> {
  var found = List<Problem>(), last_rows = Map<Str, Size>()  // of the jobs that are running
  for at, event in ordered {
    if event.action.is_start() and last_rows.get(event.job) is some(last) {
      found.push(no_stop(ordered[last]))
    }

    if event.action.is_stop() {
      last_rows.swap_remove(event.job)
    } else {
      last_rows[event.job] = at
    }
  }

  for _, last in last_rows {
    is_still_going = is_live and live.is_recent(ordered[last].time, ordered[ordered.size - 1].time)
    if not is_still_going { found.push(no_stop(ordered[last])) }
  }

  found
}

fn no_stop(last: Event) -> Problem {
  last.problem("{last.job} has no kill or end, so it's counted up to this row")
}
