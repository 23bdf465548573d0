// Divides each run's time into kept work, pending work, repeated work, startup and abandoned
// branches.

part hours_rules, proofs/hours

import ./costs { Cost }
import ./family { Family, Point, Run, RunId }
import ./history
import ./live { Prospects }
import ./period { Period }
import ./progress { Mark }
import ./proofs/counting
import ./retries { Retry }
import ./spans { Span, covered, is_in, time_in }

pub table Share | title: Str {
  kept          | "Kept work"
  pending       | "Pending work"
  repeated      | "Repeated work"
  startup       | "Startup"
  abandoned     | "Abandoned branches"
}

pub data Hours {
  kept: Cost = 0,
  pending: Cost = 0,
  repeated: Cost = 0,
  startup: Cost = 0,
  abandoned: Cost = 0,
}

pub fn Hours.of(self, share: Share) -> Cost {
  match share {
    :kept => @kept
    :pending => @pending
    :repeated => @repeated
    :startup => @startup
    :abandoned => @abandoned
  }
}

pub fn Hours.total(self) -> Cost { @kept + @pending + @repeated + @startup + @abandoned }

pub fn sum(parts: [Hours]) -> Hours {
  claim result.kept == parts.sum(part => part.kept)
  claim result.pending == parts.sum(part => part.pending)
  claim result.repeated == parts.sum(part => part.repeated)
  claim result.startup == parts.sum(part => part.startup)
  claim result.abandoned == parts.sum(part => part.abandoned)

  Hours {
    kept: parts.sum(part => part.kept),
    pending: parts.sum(part => part.pending),
    repeated: parts.sum(part => part.repeated),
    startup: parts.sum(part => part.startup),
    abandoned: parts.sum(part => part.abandoned),
  }
}

// Returns when a run that ended had shut down. Any time after that is abandoned.
fn shutdown_time(run: Run) -> Moment {
  if run.ends_in_silence() { run.progress.last().time } else { run.until }
}

// Startup lasts until the last row that shows the run at the step where it began.
pub fn ready_time(run: Run) -> Moment {
  proved require run.is_in_order()
  claim run.last_load_time() <= result <= run.until
  claim every time in lifetime(run) { is_startup(run, time) == (time < result.micros()) }

  if run.progress.reports.is_empty() { return run.until }
  if run.ending is :ended and run.last_step() == run.first_step() { return shutdown_time(run) }
  run.progress.time_at(run.first_step())
}

// Returns when the work that went into `mark` was over. The time that a job takes to shut down
// after its last step goes with that step.
pub fn finish_time(run: Run, mark: Mark) -> Moment {
  proved require run.is_in_order() and run.progress.passes_through(mark)
  claim ready_time(run) <= result <= run.until
  claim every time in lifetime(run) {
    went_into(run, mark, time) == (ready_time(run).micros() <= time < result.micros())
  }

  if run.ending is :ended and mark.step == run.last_step() { return shutdown_time(run) }
  max(mark.time, ready_time(run))
}

// Returns the work that the run did up to `mark`, without its startup.
pub fn work_until(run: Run, mark: Mark) -> Cost {
  proved require run.is_in_order() and run.progress.passes_through(mark)
  claim result == cost_where(run, time => went_into(run, mark, time))

  proof count_between(
    run,
    ready_time(run),
    finish_time(run, mark),
    time => went_into(run, mark, time),
  )
  costs.of(finish_time(run, mark) - ready_time(run), run.launch.devices)
}

// No time is lost or counted twice.
spec fn adds_up(spent: Hours, run: Run, period: Period) -> Bool {
  from = max(run.launch.time, period.from else run.launch.time)
  to = min(run.until, period.to else run.until)
  spent.kept + spent.pending + spent.repeated + spent.startup + spent.abandoned
    == max(to.micros() - from.micros(), 0) * run.launch.devices
}

// How far into a run the results' histories go, and those of the live jobs. If it's still running,
// a result may yet need all of it.
data Needs { kept: Mark?, pending: Mark?, is_running: Bool }

// Returns the hours that each run spent in the period. `is_live` says that the cluster is still
// running.
pub fn divide(tree: Family, period: Period = Period {}, is_live: Bool = false) -> List<Hours> {
  claim result.size == tree.runs.size
  claim every id, run in tree.runs { adds_up(result[id], run, period) }

  // Each microsecond of the period is in the share that `fate` gives it, which the whole log
  // decides.
  claim every id, run in tree.runs {
    has_shares(result[id], run, period, time => fate(tree, is_live, id, time))
  }

  claim every id, spent in result {
    every share: Share { spent.of(share) == due(tree, period, is_live, id, share) }
  }

  prospects = if is_live { live.find(tree) } else { Prospects {} }
  kept = furthest_marks(tree, tree.results.values())
  pending = furthest_marks(tree, prospects.checkpoints)
  retried = retries.find(tree)
  var hours = List<Hours>()
  for id, run in tree.runs {
    invariant hours.size == id
    invariant every done in 0..id {
      adds_up(hours[done], tree.runs[done], period)
        and has_shares(
          hours[done],
          tree.runs[done],
          period,
          time => fate(tree, is_live, done, time),
        )
    }

    proof retries_are_on_its_way(tree, id, retried[id])
    needs = Needs { kept: kept[id], pending: pending[id], is_running: prospects.running.has(id) }
    proof furthest_decides(tree, tree.results.values(), id, kept[id])
    proof furthest_decides(tree, prospects.checkpoints, id, pending[id])
    spent = divide_run(run, period, needs, retried[id])
    proof fates_agree(tree, is_live, id, period, needs, retried[id], spent)
    hours.push(spent)
  }

  hours
}

fn divide_run(run: Run, period: Period, needs: Needs, retried: [Retry]) -> Hours {
  proved require run.is_in_order()
  proved require if needs.kept is some(mark) { run.progress.passes_through(mark) }
  proved require if needs.pending is some(mark) { run.progress.passes_through(mark) }
  proved require every retry in retried { run.progress.passes_through(retry.from) }
  claim adds_up(result, run, period)
  claim has_shares(result, run, period, time => fate_in_run(run, needs, retried, time))
  claim never panics

  start = period.clip(run.launch.time)
  end = period.clip(run.until)
  ready = period.clip(ready_time(run))
  kept_end = if needs.kept is some(mark) { period.clip(finish_time(run, mark)) } else { ready }
  pending_end = match needs.pending {
    _ if needs.is_running => end
    some(mark) => max(period.clip(finish_time(run, mark)), kept_end)
    none => kept_end
  }

  spans = retried.filter_map(retry => redone_span(run, retry)?.within(period))
  repeated = covered(spans, pending_end)
  prove spans.all(span => span.to <= end)
  proof count_fates(
    run,
    period,
    ready,
    kept_end,
    pending_end,
    spans,
    time => fate_in_run(run, needs, retried, time),
  )
  devices = run.launch.devices
  Hours {
    startup: costs.of(ready - start, devices),
    kept: costs.of(kept_end - ready, devices),
    pending: costs.of(pending_end - kept_end, devices),
    repeated: costs.of(repeated, devices),
    abandoned: costs.of(end - pending_end - repeated, devices),
  }
}

// Returns when the run did the steps that the retry did again. The time after the run's last report
// went on steps that nobody counted, and is repeated if the retry caught up with that report.
fn redone_span(run: Run, retry: Retry) -> Span? {
  proved require run.is_in_order() and run.progress.passes_through(retry.from)
  claim if result is some(span) { span.from <= span.to <= run.until }
  claim every time in lifetime(run) {
    redoes(run, retry, time) == (result is some(span) and span.has(time))
  }

  if retry.reach <= retry.from.step { return none }
  to = if retry.reach >= run.last_step() { run.until } else { run.progress.time_at(retry.reach) }
  prove every mark: Mark {
    if run.progress.passes_through(mark) and mark.step < retry.reach < run.last_step() {
      mark.time <= to
    }
  } by {
    progress.later_step_is_no_earlier(run.progress, mark, Mark { time: to, step: retry.reach })
  }

  Span { from: retry.from.time, to }
}

// Returns the work that went into any of `tips`. What they share counts once.
pub fn work_behind(tree: Family, tips: [Point]) -> Cost {
  proved require every point in tips { family.was_reached(tree.runs, point) }
  claim result == cost_behind(tree, tips)

  var work: Cost = 0
  for id, furthest in furthest_marks(tree, tips) {
    invariant work == range_list(0, id).sum(done => run_cost_behind(tree, tips, done))

    proof furthest_decides(tree, tips, id, furthest)
    if furthest is some(mark) { work += work_until(tree.runs[id], mark) }
  }

  work
}

// Returns the furthest mark of each run that's in the history of any of `tips`. Every history takes
// a run from its beginning, so the longest one covers the others, and shared work counts once.
fn furthest_marks(tree: Family, tips: [Point]) -> List<Mark?> {
  proved require every point in tips { family.was_reached(tree.runs, point) }
  claim result.size == tree.runs.size

  // Whatever a tip needs is covered.
  claim every point in tips { covers(result, point) }
  claim every id, run in tree.runs {
    if result[id] is not none and run.origin.parent() is some(point) { covers(result, point) }
  }

  // Nothing else is.
  claim every id, furthest in result {
    if furthest is some(mark) { is_needed(tree, tips, result, Point { run: id, mark }) }
  }

  claim every id, furthest in result { is_furthest(tree, tips, id, furthest) }

  var marks = List<Mark?>.filled(tree.runs.size, none)
  for point in tips { progress.keep_furthest(edit marks[point.run], point.mark) }

  for id, run in reverse tree.runs {
    if marks[id] is not none and run.origin.parent() is some(point) {
      progress.keep_furthest(edit marks[point.run], point.mark)
    }
  }

  proof marks_are_furthest(tree, tips, marks)
  marks
}

spec fn covers(marks: [Mark?], point: Point) -> Bool {
  point.run < marks.size
    and marks[point.run] is some(mark)
    and (mark.step, mark.time) >= (point.mark.step, point.mark.time)
}

// The point is a tip, or a run that's needed resumed from it.
spec fn is_needed(tree: Family, tips: [Point], marks: [Mark?], point: Point) -> Bool {
  tips.has(point) or any id, run in tree.runs {
    id < marks.size and marks[id] is not none and run.origin.parent() == point
  }
}
