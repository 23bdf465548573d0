// Warns of rows in different logs whose order the times leave open. Within one log, the order of
// the rows settles a tie. Between two logs, nothing does.

import ./events { Event, Problem }
import ./family { Family }
import ./restarts { Roster, Row }

// Returns the rows of each time at which several logs have any.
pub fn ties_between_logs(ordered: [Event]) -> List<[Event]> {
  if events.are_from_one_log(ordered) { return [] }
  ordered.chunks_by(event => event.time).filter(tied => not events.are_from_one_log(tied))
}

// If a job restarts in one log, only the time says which run its rows in another are from. That
// leaves doubt at the time of the restart or, if it has no fraction, all through its second.
pub fn rows_at_restarts(ordered: [Event]) -> List<Problem> {
  if events.are_from_one_log(ordered) { return [] }

  var found = List<Problem>(), roster = Roster.new()
  for second in ordered.chunks_by(event => event.time.seconds()) {
    if second.any(event => event.action.is_start()) and not events.are_from_one_log(second) {
      for _, rows in restarts.rows_by_job(second) {
        start = doubtful_start(rows, roster) else continue
        for row in rows {
          if is_in_doubt(row.event, start.event) { found.push(restart_warning(row, start)) }
        }
      }
    }

    for event in second { roster.see(event) }
  }

  found
}

// Returns a job's last start among its rows of one second, if its old run could have rows there
// too.
fn doubtful_start(rows: [Row], roster: Roster) -> Row? {
  last = try rows.find_last_where(row => row.event.action.is_start())
  start = rows[last]
  has_old_run = roster.is_running(start.event.job)
    or rows[..last].any(row => row.event.action.is_start_or_stop())
    or (roster.is_quick_restart(start.event) and could_be_late(rows, start.event.time))
  if has_old_run { start } else { none }
}

// One of the job's rows at this time would have been late, if its log had been named first.
fn could_be_late(rows: [Row], time: Moment) -> Bool {
  rows
    .filter(row => row.event.time == time)
    .sorted_by(row => row.event.place)
    .chunks_by(row => row.log())
    .any(written => restarts.last_old_work(written) is not none)
}

fn is_in_doubt(event: Event, start: Event) -> Bool {
  not event.action.is_start_or_stop()
    and event.place.log != start.place.log
    and (event.time == start.time or start.time == Moment.from_seconds(start.time.seconds()))
}

fn restart_warning(row: Row, start: Row) -> Problem {
  run = if row.at < start.at { "old" } else { "new" }
  row.event.problem(
    "another log restarts {row.event.job} in this second, and this row is taken to be from the {run} run"
  )
}

// Only a job's first load is known to come before the work that another log has at its time.
pub fn loads_among_work(ties: [[Event]], tree: Family) -> List<Problem> {
  later_loads = later_loads_in(tree)
  if later_loads.is_empty() { return [] }

  var found = List<Problem>()
  for tied in ties {
    var work_logs = Map<Str, Set<Size>>()
    for event in tied {
      if event.action.is_work() and later_loads.has((event.job, event.time)) {
        work_logs.get_or_insert(event.job, Set()).add(event.place.log)
      }
    }

    for event in tied {
      if event.action is :load(_, _)
          and work_logs.get(event.job) is some(logs)
          and logs.any(log => log != event.place.log) {
        found.push(
          event.problem(
            "another log has a step, save or result of {event.job} at the time of this load, "
              + "so the logs are read in the order that they're named"
          )
        )
      }
    }
  }

  found
}

// Returns the job and time of each load that rolls a run back, or that repeats an earlier time's.
fn later_loads_in(tree: Family) -> Set<(Text, Moment)> {
  var loads = Set<(Text, Moment)>()
  for run in tree.runs {
    if run.ending is :rolled_back { loads.add((run.launch.job, run.until)) }
    last_load = run.last_load_time()
    if run.first_load_time < last_load { loads.add((run.launch.job, last_load)) }
  }

  loads
}

// Two logs use one file at the same time, and either saves it.
pub fn shared_files(ties: [[Event]]) -> List<Problem> {
  var found = List<Problem>()
  for tied in ties {
    // These have the first log that saves each file at this time, and the first that loads it.
    var savers = Map<Str, Size>(), loaders = Map<Str, Size>()
    for event in tied {
      if event.action is :load(file, _) {
        if is_other_log(savers.get(file), event) { found.push(file_warning(event, file)) }
        _ = loaders.get_or_insert(file, event.place.log)
      } else if event.action is :saved(file, _) {
        if is_other_log(savers.get(file), event) or is_other_log(loaders.get(file), event) {
          found.push(file_warning(event, file))
        }

        _ = savers.get_or_insert(file, event.place.log)
      }
    }
  }

  found
}

fn is_other_log(log: Size?, event: Event) -> Bool { log is not none and log != event.place.log }

fn file_warning(event: Event, file: Str) -> Problem {
  event.problem("another log uses {file} at the same time, and this row is taken to be the later")
}
