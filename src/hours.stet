// Divides each run's time into kept work, repeated work, startup and abandoned branches.

part hours_rules, proofs/hours

import ./events { Devices }
import ./family { Family, Point, Run, RunId }
import ./history
import ./progress { Mark }
import ./retries { Retry }

// Computing time, in microseconds of one device. It's only rounded when it's shown.
pub type Cost = i128 where it >= 0

pub data Hours { kept: Cost = 0, repeated: Cost = 0, startup: Cost = 0, abandoned: Cost = 0 }

pub fn Hours.total(self) -> Cost { @kept + @repeated + @startup + @abandoned }

pub fn sum(parts: [Hours]) -> Hours {
  Hours {
    kept: parts.sum(part => part.kept),
    repeated: parts.sum(part => part.repeated),
    startup: parts.sum(part => part.startup),
    abandoned: parts.sum(part => part.abandoned),
  }
}

pub fn cost(time: Duration, devices: Devices) -> Cost { i128(time.micros()) * devices }

// Shows a cost in hours, to two places.
pub fn show(amount: Cost) -> Text {
  hundredths = amount.div_round(cost(36s, 1), :half_up) else panic("the divisor isn't zero")
  "{hundredths / 100}.{Int(hundredths % 100).zero_pad(2)}"
}

// Startup lasts until the last row that shows the run at the step where it began.
pub fn ready_time(run: Run) -> Moment {
  proved require run.is_in_order()
  claim run.progress.first.time <= result <= run.until
  claim every time in lifetime(run) { is_startup(run, time) == (time < result.micros()) }

  if run.progress.reports.is_empty() { return run.until }
  if run.ending is :ended and run.last_step() == run.first_step() { return run.until }
  run.progress.time_at(run.first_step())
}

// Returns when the work that went into `mark` was over. The time that a job takes to shut down
// after its last step goes with that step.
pub fn finish_time(run: Run, mark: Mark) -> Moment {
  proved require run.is_in_order() and run.progress.passes_through(mark)
  claim ready_time(run) <= result <= run.until
  claim every time in lifetime(run) {
    went_into(run, mark, time) == (ready_time(run).micros() <= time < result.micros())
  }

  if run.ending is :ended and mark.step == run.last_step() { return run.until }
  max(mark.time, ready_time(run))
}

// Returns the work that the run did up to `mark`, without its startup.
pub fn work_until(run: Run, mark: Mark) -> Cost {
  proved require run.is_in_order() and run.progress.passes_through(mark)
  claim result == cost_where(run, time => went_into(run, mark, time))

  proof count_between(
    run,
    ready_time(run),
    finish_time(run, mark),
    time => went_into(run, mark, time),
  )
  cost(finish_time(run, mark) - ready_time(run), run.launch.devices)
}

// No time is lost or counted twice.
spec fn adds_up(spent: Hours, run: Run) -> Bool {
  spent.kept + spent.repeated + spent.startup + spent.abandoned
    == (run.until.micros() - run.launch.time.micros()) * run.launch.devices
}

// Returns the hours of each run.
pub fn divide(tree: Family) -> List<Hours> {
  claim result.size == tree.runs.size
  claim every id, run in tree.runs { adds_up(result[id], run) }
  claim every id, run in tree.runs {
    result[id].startup == cost_where(run, time => is_startup(run, time))
      and result[id].kept == cost_where(run, time => is_kept(tree, id, time))
  }

  kept = kept_until(tree)
  retried = retries.find(tree)
  var hours = List<Hours>()
  for id, run in tree.runs {
    invariant hours.size == id
    invariant every done in 0..id {
      adds_up(hours[done], tree.runs[done])
        and hours[done].startup
          == cost_where(tree.runs[done], time => is_startup(tree.runs[done], time))
        and hours[done].kept == cost_where(tree.runs[done], time => is_kept(tree, done, time))
    }

    proof furthest_decides(tree, id, kept[id])
    hours.push(divide_run(run, kept[id], retried[id]))
  }

  hours
}

fn divide_run(run: Run, kept: Mark?, retried: [Retry]) -> Hours {
  proved require run.is_in_order()
  proved require if kept is some(mark) { run.progress.passes_through(mark) }
  claim adds_up(result, run)
  claim result.startup == cost_where(run, time => is_startup(run, time))
  claim result.kept == cost_where(run, time => is_within(run, kept, time))
  claim if kept is none { result.kept == 0 }

  ready = ready_time(run)
  kept_end = if kept is some(mark) { finish_time(run, mark) } else { ready }
  proof count_between(run, run.launch.time, ready, time => is_startup(run, time))
  proof count_between(run, ready, kept_end, time => is_within(run, kept, time))
  repeated = covered(retried.filter_map(retry => redone_span(run, retry)), kept_end)
  devices = run.launch.devices
  Hours {
    startup: cost(ready - run.launch.time, devices),
    kept: cost(kept_end - ready, devices),
    repeated: cost(repeated, devices),
    abandoned: cost(run.until - kept_end - repeated, devices),
  }
}

data Span { from: Moment, to: Moment }

// Returns when the run did the steps that the retry did again. The time after the run's last report
// went on steps that nobody counted, and is repeated if the retry caught up with that report.
fn redone_span(run: Run, retry: Retry) -> Span? {
  if retry.reach <= retry.from.step { return none }
  to = if retry.reach >= run.last_step() { run.until } else { run.progress.time_at(retry.reach) }
  Span { from: retry.from.time, to }
}

// Returns how much of the time after `start` is in at least one span.
fn covered(spans: [Span], start: Moment) -> Duration {
  var total = 0s, reached = start
  for span in spans.sorted_by(span => span.from) {
    if span.to <= reached { continue }
    total += span.to - max(span.from, reached)
    reached = span.to
  }

  total
}

// Returns the furthest mark of each run that's in any result's history. Every history takes a run
// from its beginning, so the longest one covers the others, and shared work counts once.
fn kept_until(tree: Family) -> List<Mark?> {
  claim result.size == tree.runs.size

  // Whatever a result needs is kept.
  claim every _, point in tree.results { covers(result, point) }
  claim every id, run in tree.runs {
    if result[id] is not none and run.origin.parent() is some(point) { covers(result, point) }
  }

  // Nothing else is.
  claim every id, furthest in result {
    if furthest is some(mark) { is_needed(tree, result, Point { run: id, mark }) }
  }

  claim every id, furthest in result { is_furthest(tree, id, furthest) }

  var kept = List<Mark?>.filled(tree.runs.size, none)
  for _, point in tree.results { keep(edit kept[point.run], point.mark) }

  for id, run in reverse tree.runs {
    if kept[id] is not none and run.origin.parent() is some(point) {
      keep(edit kept[point.run], point.mark)
    }
  }

  proof kept_is_furthest(tree, kept)
  kept
}

spec fn covers(kept: [Mark?], point: Point) -> Bool {
  point.run < kept.size
    and kept[point.run] is some(mark)
    and (mark.step, mark.time) >= (point.mark.step, point.mark.time)
}

// The point is a result, or a run that's kept resumed from it.
spec fn is_needed(tree: Family, kept: [Mark?], point: Point) -> Bool {
  (any _, made in tree.results { made == point }) or any id, run in tree.runs {
    id < kept.size and kept[id] is not none and run.origin.parent() == point
  }
}

fn keep(edit furthest: Mark?, mark: Mark) {
  if furthest is some(other) and (other.step, other.time) >= (mark.step, mark.time) { return }
  furthest = mark
}
