// Adds up each job's hours and restarts, and ranks the jobs by what the restarts cost them.

import ./family { Family, Run }
import ./hours { Cost, Hours }
import ./period { Period }

// `lost` is the repeated work and the startup of restarts, so it's a part of `spent`.
pub data Loss { restarts: Size = 0, lost: Cost = 0, spent: Hours = Hours {} }

pub data Line { job: Text, loss: Loss }

// Returns a line for each job that has any time or any restart in the period. The one that lost
// most is first.
pub fn rank(tree: Family, period: Period, is_live: Bool = false) -> List<Line> {
  var lines = List<Line>()
  for job, loss in by_job(tree, period, is_live) {
    if loss.restarts > 0 or loss.spent.total() > 0 { lines.push(Line { job, loss }) }
  }

  lines.sort_by(line => (-line.loss.lost, line.job[..]))
  lines
}

pub fn total(lines: [Line]) -> Loss {
  var all = Loss {}
  for line in lines { all.add(line.loss) }
  all
}

fn Loss.add(edit self, other: Loss) {
  @restarts += other.restarts
  @lost += other.lost
  @spent = hours.sum([@spent, other.spent])
}

fn by_job(tree: Family, period: Period, is_live: Bool) -> Map<Text, Loss> {
  run_hours = hours.divide(tree, period, is_live)
  restarts = find_restarts(tree)
  var jobs = Map<Text, Loss>()
  for id, run in tree.runs {
    loss = run_loss(run, run_hours[id], restarts[id], period)
    jobs.get_or_insert(run.launch.job, Loss {}).add(loss)
  }

  jobs
}

// A restart counts where its run starts, and its startup is lost wherever it's spent.
fn run_loss(run: Run, spent: Hours, is_restart: Bool, period: Period) -> Loss {
  if not is_restart { return Loss { lost: spent.repeated, spent } }
  Loss { restarts: Int(period.has(run.launch.time)), lost: spent.repeated + spent.startup, spent }
}

// Returns whether each run is a restart.
fn find_restarts(tree: Family) -> List<Bool> {
  var restarts = List<Bool>(), was_interrupted = Map<Text, Bool>()  // by job, for its latest run
  for run in tree.runs {
    restarts.push(was_interrupted.get(run.launch.job) == true or resumes_interrupted(tree, run))
    was_interrupted[run.launch.job] = run.ending.is_interrupted
  }

  restarts
}

fn resumes_interrupted(tree: Family, run: Run) -> Bool {
  run.origin.parent() is some(point)
    and tree.runs[point.run].was_interrupted_by(run.progress.first.time)
}
