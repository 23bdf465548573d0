// Adds up each job's hours and restarts, and ranks the jobs by what the restarts cost them.

part losses_rules, proofs/losses

import ./costs { Cost }
import ./family { Family, Run, RunId }
import ./hours { Hours, Share }
import ./live
import ./period { Period }

// `lost` is the repeated work and the startup of restarts, so it's a part of `spent`.
pub data Loss { restarts: Size = 0, lost: Cost = 0, spent: Hours = Hours {} }

pub data Line { job: Text, loss: Loss }

// Returns a line for each job that has any time or any restart in the period. The one that lost
// most is first.
pub fn rank(tree: Family, period: Period, is_live: Bool = false) -> List<Line> {
  claim every line in result {
    every column: Column {
      line.loss.at(column) == job_figure(tree, period, is_live, line.job, column)
    }
  }

  claim every job: Text {
    result.any(line => line.job == job) == has_time_or_restart(tree, period, is_live, job)
  }

  claim every later in 0..result.size {
    every earlier in 0..later { ranks_above(result[earlier], result[later]) }
  }

  // The lines add up to all the runs' figures, so with no period the shares are the report's.
  claim every column: Column {
    result.sum(line => line.loss.at(column)) == lab_figure(tree, period, is_live, column)
  }

  in_order(lines_of(by_job(tree, period, is_live)))
}

fn lines_of(jobs: Map<Text, Loss>) -> List<Line> {
  proved require every _, loss in jobs { loss.lost <= time_of(loss) }
  claim every line in result { jobs.get(line.job) == line.loss and is_listed(line.loss) }
  claim every job, loss in jobs { not is_listed(loss) or result.any(line => line.job == job) }
  claim has_no_job_twice(result)
  claim every column: Column {
    result.sum(line => line.loss.at(column)) == jobs.values().sum(loss => loss.at(column))
  }

  var lines = List<Line>()
  for job, loss in jobs {
    invariant has_no_job_twice(lines) and every line in lines { not _rest.has(line.job) }
    invariant every column: Column {
      lines.sum(line => line.loss.at(column))
          + _rest.entry_list().sum(left => left.value.at(column))
        == jobs.entry_list().sum(entry => entry.value.at(column))
    }

    if loss.restarts > 0 or loss.spent.total() > 0 { lines.push(Line { job, loss }) }
  }

  lines
}

fn in_order(lines: [Line]) -> List<Line> {
  proved require has_no_job_twice(lines)
  claim is_permutation(result, lines)
  claim every later in 0..result.size {
    every earlier in 0..later { ranks_above(result[earlier], result[later]) }
  }

  lines.sorted_by(line => (-line.loss.lost, line.job[..]))
}

pub fn total(lines: [Line]) -> Loss {
  claim every column: Column { result.at(column) == lines.sum(line => line.loss.at(column)) }

  var all = Loss {}
  for line in lines { all.add(line.loss) }
  all
}

fn Loss.add(edit self, other: Loss) {
  claim every column: Column { @at(column) == (old self).at(column) + other.at(column) }

  @restarts += other.restarts
  @lost += other.lost
  @spent = hours.sum([@spent, other.spent])
}

fn by_job(tree: Family, period: Period, is_live: Bool) -> Map<Text, Loss> {
  claim every job: Text, column: Column {
    (result.get(job) else Loss {}).at(column) == job_figure(tree, period, is_live, job, column)
  }

  claim every column: Column {
    result.values().sum(loss => loss.at(column)) == lab_figure(tree, period, is_live, column)
  }

  claim every _, loss in result { loss.lost <= time_of(loss) }

  run_hours = hours.divide(tree, period, is_live)
  restarts = find_restarts(tree, is_live)
  var jobs = Map<Text, Loss>()
  for id, run in tree.runs {
    invariant every job: Text, column: Column {
      (jobs.get(job) else Loss {}).at(column)
        == sum_for_job(tree.runs, job, id, done => run_figure(tree, period, is_live, done, column))
    }

    invariant every column: Column {
      jobs.values().sum(loss => loss.at(column))
        == range_list(0, id).sum(done => run_figure(tree, period, is_live, done, column))
    }

    loss = run_loss(run, run_hours[id], restarts[id], period)
    prove every column: Column {
      loss.at(column) == run_figure(tree, period, is_live, id, column)
    }

    jobs.get_or_insert(run.launch.job, Loss {}).add(loss)
  }

  jobs
}

// A restart counts where its run starts, and its startup is lost wherever it's spent.
fn run_loss(run: Run, spent: Hours, restarted: Bool, period: Period) -> Loss {
  if not restarted { return Loss { lost: spent.repeated, spent } }
  Loss { restarts: Int(period.has(run.launch.time)), lost: spent.repeated + spent.startup, spent }
}

// Returns whether each run is a restart.
fn find_restarts(tree: Family, is_live: Bool) -> List<Bool> {
  claim result.size == tree.runs.size
  claim every id, found in result { found == is_restart(tree.runs, is_live, id) }

  running = if is_live { live.find(tree).running } else { Set<RunId>() }
  var restarts = List<Bool>(), was_interrupted = Map<Text, Bool>()  // by job, for its latest run
  for id, run in tree.runs {
    invariant restarts.size == id
      and every done, found in restarts { found == is_restart(tree.runs, is_live, done) }
    invariant every job: Text {
      was_interrupted.get(job)
        == tree.runs[..id].last_where(done => done.launch.job == job)?.ending.is_interrupted
    }

    restarts.push(
      was_interrupted.get(run.launch.job) == true or resumes_interrupted(tree, running, run)
    )
    was_interrupted[run.launch.job] = run.ending.is_interrupted
  }

  restarts
}

// The runs in `running` have no stop because they're still going.
fn resumes_interrupted(tree: Family, running: Set<RunId>, run: Run) -> Bool {
  run.origin.parent() is some(point)
    and not running.has(point.run)
    and tree.runs[point.run].was_interrupted_by(run.first_load_time)
}
