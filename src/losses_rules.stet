// What each figure of a job's line means. The claims use these, and none of it is built.
part of losses

spec type Column = restarts | lost | share(Share)

spec fn Loss.at(self, column: Column) -> Int {
  match column {
    :restarts => @restarts
    :lost => @lost
    :share(share) => @spent.of(share)
  }
}

// Its job's previous run was interrupted.
spec fn follows_interruption(runs: [Run], id: Int) -> Bool {
  0 <= id < runs.size
    and runs[..id].last_where(run => run.launch.job == runs[id].launch.job) is some(previous)
    and previous.ending is not :ended
}

// It loaded an interrupted run's save, at or after that interruption. On a live cluster, a run
// that's still going hasn't been interrupted.
spec fn loads_after_interruption(runs: [Run], is_live: Bool, id: Int) -> Bool {
  runs.get(id) is some(run)
    and run.origin is :checkpoint(_, point)
    and runs.get(point.run) is some(saver)
    and saver.ending is not :ended
    and not (is_live and live.is_still_running(runs, point.run))
    and saver.until <= run.first_load_time
}

spec fn is_restart(runs: [Run], is_live: Bool, id: Int) -> Bool {
  follows_interruption(runs, id) or loads_after_interruption(runs, is_live, id)
}

spec fn run_figure(tree: Family, period: Period, is_live: Bool, id: Int, column: Column) -> Int {
  run = tree.runs.get(id) else return 0
  match column {
    :restarts => Int(is_restart(tree.runs, is_live, id) and period.covers(run.launch.time.micros()))
    :lost => hours.due(tree, period, is_live, id, :repeated)
      + if is_restart(tree.runs, is_live, id) {
        hours.due(tree, period, is_live, id, :startup)
      } else {
        0
      }
    :share(share) => hours.due(tree, period, is_live, id, share)
  }
}

spec fn sum_for_job(runs: [Run], job: Text, count: Int, figure: fn(Int) -> Int) -> Int {
  range_list(0, count).sum(id => if runs.get(id)?.launch.job == job { figure(id) } else { 0 })
}

spec fn job_figure(tree: Family, period: Period, is_live: Bool, job: Text, column: Column) -> Int {
  sum_for_job(tree.runs, job, tree.runs.size, id => run_figure(tree, period, is_live, id, column))
}

spec fn lab_figure(tree: Family, period: Period, is_live: Bool, column: Column) -> Int {
  range_list(0, tree.runs.size).sum(id => run_figure(tree, period, is_live, id, column))
}

spec fn has_time_or_restart(tree: Family, period: Period, is_live: Bool, job: Text) -> Bool {
  job_figure(tree, period, is_live, job, :restarts) > 0
    or any share: Share { job_figure(tree, period, is_live, job, :share(share)) > 0 }
}

spec fn ranks_above(a: Line, b: Line) -> Bool {
  a.loss.lost > b.loss.lost or (a.loss.lost == b.loss.lost and a.job < b.job)
}

// On a live cluster, a job's first run isn't blamed for loading the save of a job that has logged
// within a day, and hasn't stopped. It's no restart, and none of its startup is lost.
pub proof fn no_restart_beside_a_running_job(
  tree: Family,
  period: Period,
  id: RunId,
  saver: RunId,
) {
  require id < tree.runs.size, tree.runs[id].origin.parent()?.run == saver
  require every earlier in tree.runs[..id] { earlier.launch.job != tree.runs[id].launch.job }
  require family.is_latest(tree.runs, saver), tree.runs[saver].ending is :unknown
  require every run in tree.runs {
    run.until.micros() <= tree.runs[saver].until.micros() + 24h.micros()
  }

  claim run_figure(tree, period, true, id, :restarts) == 0
  claim run_figure(tree, period, true, id, :lost) == hours.due(tree, period, true, id, :repeated)
}

// A live cluster makes no run a restart, and hides none that follows a kill or its own job's
// interruption.
pub proof fn live_hides_no_real_restart(runs: [Run], id: RunId) {
  claim if is_restart(runs, true, id) { is_restart(runs, false, id) }
  claim if follows_interruption(runs, id) { is_restart(runs, true, id) }
  claim if runs.get(id)?.origin is :checkpoint(_, point)
      and runs.get(point.run)?.ending is :killed {
    is_restart(runs, true, id) == is_restart(runs, false, id)
  }
}

// Two adjoining periods give each job just what the joined period does, in every column.
pub proof fn periods_add_up(tree: Family, whole: Period, middle: Moment, is_live: Bool, job: Text) {
  require whole.is_split_at(middle)
  claim every column: Column {
    job_figure(tree, Period { ..whole, to: middle }, is_live, job, column)
        + job_figure(tree, Period { ..whole, from: middle }, is_live, job, column)
      == job_figure(tree, whole, is_live, job, column)
  } by {
    prove every id in 0..tree.runs.size {
      run_figure(tree, Period { ..whole, to: middle }, is_live, id, column)
          + run_figure(tree, Period { ..whole, from: middle }, is_live, id, column)
        == run_figure(tree, whole, is_live, id, column)
    } by {
      hours.periods_add_up(tree, whole, middle, is_live, id, :repeated)
      hours.periods_add_up(tree, whole, middle, is_live, id, :startup)
      if column is :share(share) {
        hours.periods_add_up(tree, whole, middle, is_live, id, share)
      }
    }
  }
}
