// What each share means, one microsecond at a time. The claims use these, and none of it is built.
part of hours

spec fn fate(tree: Family, is_live: Bool, id: Int, time: Int) -> Share {
  if tree.runs.get(id) is some(run) and is_startup(run, time) { return :startup }
  if is_kept(tree, id, time) { return :kept }
  if is_live and is_pending(tree, id, time) { return :pending }
  if is_redone(tree, id, time) { :repeated } else { :abandoned }
}

// It went into at least one result. How many makes no difference.
spec fn is_kept(tree: Family, id: Int, time: Int) -> Bool {
  is_behind(tree, tree.results.values(), id, time)
}

// The run is still going, or the time went into a checkpoint that at least one live job awaits.
spec fn is_pending(tree: Family, id: Int, time: Int) -> Bool {
  live.is_still_running(tree.runs, id) or is_behind(tree, live.awaited(tree.runs), id, time)
}

spec fn has_shares(spent: Hours, run: Run, period: Period, share_at: fn(Int) -> Share) -> Bool {
  spent.startup == time_as(run, period, share_at, :startup) * run.launch.devices
    and spent.kept == time_as(run, period, share_at, :kept) * run.launch.devices
    and spent.pending == time_as(run, period, share_at, :pending) * run.launch.devices
    and spent.repeated == time_as(run, period, share_at, :repeated) * run.launch.devices
    and spent.abandoned == time_as(run, period, share_at, :abandoned) * run.launch.devices
}

// How many of the run's microseconds are in the period, and have this share.
spec fn time_as(run: Run, period: Period, share_at: fn(Int) -> Share, share: Share) -> Int {
  lifetime(run).count(time => period.covers(time) and share_at(time) == share)
}

// What a run's share comes to in the period.
pub spec fn due(tree: Family, period: Period, is_live: Bool, id: Int, share: Share) -> Int {
  run = tree.runs.get(id) else return 0
  time_as(run, period, time => fate(tree, is_live, id, time), share) * run.launch.devices
}

// The report's kept work.
pub spec fn lab_kept(tree: Family, is_live: Bool) -> Int {
  range_list(0, tree.runs.size).sum(id => due(tree, Period {}, is_live, id, :kept))
}

// The time went on a step that the retry did again, or came after a last step that it caught up
// with.
spec fn redoes(run: Run, retry: Retry, time: Int) -> Bool {
  retry.reach > retry.from.step
    and time >= retry.from.time.micros()
    and (retry.reach >= run.last_step() or any mark: Mark {
      run.progress.passes_through(mark) and mark.step <= retry.reach and time < mark.time.micros()
    })
}

spec fn is_redone(tree: Family, id: Int, time: Int) -> Bool {
  0 <= id < tree.runs.size and any retry: Retry {
    retries.was_retried(tree.runs, id, retry) and redoes(tree.runs[id], retry, time)
  }
}

// The rest are the harms that `fate` must never do, in terms of steps.

// No step that a result takes is written off: nothing before a step that it has passed is lost.
pub proof fn no_needed_step_is_lost(
  tree: Family,
  is_live: Bool,
  taken: Point,
  mark: Mark,
  time: Int,
) {
  require is_before_a_tip(tree, tree.results.values(), taken), family.was_reached(tree.runs, taken)
  require tree.runs[taken.run].progress.passes_through(mark), mark.step < taken.mark.step
  claim if time < mark.time.micros() { fate(tree, is_live, taken.run, time) is :startup | :kept }

  // The mark is no later than the point that's taken, so the time before it went into that point.
  progress.later_step_is_no_earlier(tree.runs[taken.run].progress, mark, taken.mark)
}

// Once a run has gone past every step that a result takes from it, nothing more is kept.
pub proof fn no_discarded_step_is_kept(
  tree: Family,
  is_live: Bool,
  id: RunId,
  mark: Mark,
  time: Int,
) {
  require id < tree.runs.size, tree.runs[id].progress.passes_through(mark)
  require every taken: Point {
    if taken.run == id and is_before_a_tip(tree, tree.results.values(), taken) {
      taken.mark.step < mark.step
    }
  }

  claim if time >= mark.time.micros() { fate(tree, is_live, id, time) is not :kept }

  prove every taken: Point {
    if taken.run == id and is_before_a_tip(tree, tree.results.values(), taken) {
      taken.mark.time <= mark.time
    }
  } by {
    lineage.history_was_reached(tree, taken)
  }
}

// If a run gave any step, its time only counts as kept or as startup for 15 minutes after the last
// one. Nothing says that later hours were of any use.
pub proof fn no_long_silence_is_credited(tree: Family, is_live: Bool, id: RunId, time: Int) {
  require id < tree.runs.size, time < tree.runs[id].until.micros()
  claim if tree.runs[id].progress.reports.last() is some(last)
      and time >= last.time.micros() + 15m.micros() {
    fate(tree, is_live, id, time) is :repeated | :abandoned
      or (is_live and fate(tree, is_live, id, time) is :pending)
  }

  prove every taken: Point {
    if taken.run == id and is_before_a_tip(tree, tree.results.values(), taken) {
      taken.mark.time <= tree.runs[id].progress.last().time
    }
  } by {
    lineage.history_was_reached(tree, taken)
  }
}

// Work isn't blamed on a restart unless its run was cut short, and another began after that.
pub proof fn no_repeat_without_a_restart(tree: Family, is_live: Bool, id: RunId, time: Int) {
  require id < tree.runs.size
  claim if fate(tree, is_live, id, time) is :repeated {
    tree.runs[id].ending is not :ended
      and any other, run in tree.runs { other != id and run.first_load_time >= tree.runs[id].until }
  }
}

// A live cluster changes no moment's share, except from repeated or abandoned to pending.
pub proof fn live_only_moves_time_to_pending(tree: Family, id: RunId, time: Int) {
  claim fate(tree, false, id, time) is not :pending
  claim fate(tree, true, id, time) == fate(tree, false, id, time)
    or (fate(tree, true, id, time) is :pending
      and fate(tree, false, id, time) is :repeated | :abandoned)
}

// A job that has logged within a day, and hasn't stopped, has nothing written off: none of its run,
// and no step that leads to what it loaded.
pub proof fn no_running_work_is_lost(tree: Family, id: RunId, taken: Point, mark: Mark, time: Int) {
  require family.is_latest(tree.runs, id), tree.runs[id].ending is :unknown
  require every run in tree.runs {
    run.until.micros() <= tree.runs[id].until.micros() + 24h.micros()
  }

  claim fate(tree, true, id, time) is :startup | :kept | :pending
  claim if tree.runs[id].origin.parent() is some(loaded)
      and history.is_in_history(tree.runs, loaded, taken)
      and family.was_reached(tree.runs, Point { run: taken.run, mark })
      and mark.step < taken.mark.step
      and time < mark.time.micros() {
    fate(tree, true, taken.run, time) is :startup | :kept | :pending
  } by {
    if tree.runs[id].origin.parent() is some(loaded) {
      live.running_job_awaits_its_parent(tree.runs, id, loaded)
      lineage.ancestor_was_reached(tree, loaded, taken)
      progress.later_step_is_no_earlier(tree.runs[taken.run].progress, mark, taken.mark)
    }
  }
}

// Pending work can't hide a loss for good: there's none once every job has ended, or has been gone
// for over a day.
pub proof fn nothing_is_pending_for_jobs_that_are_gone(tree: Family, id: RunId, time: Int) {
  require every last, run in tree.runs {
    not family.is_latest(tree.runs, last)
      or run.ending is :ended
      or any other in tree.runs { other.until.micros() > run.until.micros() + 24h.micros() }
  }

  claim fate(tree, true, id, time) is not :pending
}

// Two adjoining periods give a run just what the joined period does.
pub proof fn periods_add_up(
  tree: Family,
  whole: Period,
  middle: Moment,
  is_live: Bool,
  id: Int,
  share: Share,
) {
  require whole.is_split_at(middle)
  claim due(tree, Period { ..whole, to: middle }, is_live, id, share)
      + due(tree, Period { ..whole, from: middle }, is_live, id, share)
    == due(tree, whole, is_live, id, share)

  if tree.runs.get(id) is some(run) {
    count_halves(lifetime(run), whole, middle, time => fate(tree, is_live, id, time) == share)
  }
}
