// Finds what the jobs of a cluster that's still running may yet turn into a result.

part live_rules

import ./family { Family, Point, Run, RunId }

// `running` has the runs that are still going, and `checkpoints` the saves that the live jobs have
// gone on from, or would.
pub data Prospects { running: Set<RunId> = Set(), checkpoints: List<Point> = [] }

// How long a job may go without a row, and still be live.
const max_absence: Duration = 24h

// `latest` is the time of the latest row of all the logs.
pub fn is_recent(last_row: Moment, latest: Moment) -> Bool { latest - last_row <= max_absence }

pub fn find(tree: Family) -> Prospects {
  claim every id: RunId { result.running.has(id) == is_still_running(tree.runs, id) }
  claim result.checkpoints == awaited(tree.runs)
  claim every point in result.checkpoints { family.was_reached(tree.runs, point) }

  var found = Prospects {}
  latest = tree.runs.map(run => run.until).max() else return found
  last_runs = last_runs_where(tree.runs, _ => true)
  deciding_runs = last_runs_where(tree.runs, run => not is_passed_over(run))
  for id, run in tree.runs {
    invariant every other: RunId {
      found.running.has(other) == (other < id and is_still_running(tree.runs, other))
    }

    invariant found.checkpoints == range_list(0, id).filter_map(done => awaited_by(tree.runs, done))

    last = last_runs[run.launch.job]
    if tree.runs[last].ending is :ended or not is_recent(tree.runs[last].until, latest) { continue }

    is_running = id == last and run.ending is :unknown
    if is_running { found.running.add(id) }
    if deciding_runs.get(run.launch.job) == id and checkpoint(run, id, is_running) is some(point) {
      found.checkpoints.push(point)
    }
  }

  found
}

// Returns each job's last run of those that pass the test.
fn last_runs_where(runs: [Run], passes: fn(Run) -> Bool) -> Map<Text, RunId> {
  claim every job, id in result {
    id < runs.size and runs[id].launch.job == job and passes(runs[id])
  }

  claim every id, run in runs {
    if passes(run) { result.get(run.launch.job) is some(last) and id <= last }
  }

  var last_runs = Map<Text, RunId>()
  for id, run in runs {
    if passes(run) { last_runs[run.launch.job] = id }
  }

  last_runs
}

// Such a run doesn't show where its job will go on from.
fn is_passed_over(run: Run) -> Bool {
  run.ending is not :ended and run.origin is :scratch and run.progress.reports.is_empty()
}

fn checkpoint(run: Run, id: RunId, is_running: Bool) -> Point? {
  if run.ending is :ended { return none }
  if not is_running and run.saved is some(mark) { return Point { run: id, mark } }
  run.origin.parent()
}
