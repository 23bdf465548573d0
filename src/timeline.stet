// Finds when one run's startup was over, and when the work on each of its steps was.

part timeline_rules, proofs/timeline

import ./costs { Cost }
import ./family { Run }
import ./progress { Mark }
import ./proofs/counting

// Returns when a run that ended had shut down. Any time after that is abandoned.
fn shutdown_time(run: Run) -> Moment {
  if run.ends_in_silence() { run.progress.last().time } else { run.until }
}

// Startup lasts until the last row that shows the run at the step where it began.
pub fn ready_time(run: Run) -> Moment {
  proved require run.is_in_order()
  claim run.last_load_time() <= result <= run.until
  claim every time in lifetime(run) { is_startup(run, time) == (time < result.micros()) }

  if run.progress.reports.is_empty() { return run.until }
  if run.ending is :ended and run.last_step() == run.first_step() { return shutdown_time(run) }
  run.progress.time_at(run.first_step())
}

// Returns when the work that went into `mark` was over. The time that a job takes to shut down
// after its last step goes with that step.
pub fn finish_time(run: Run, mark: Mark) -> Moment {
  proved require run.is_in_order() and run.progress.passes_through(mark)
  claim ready_time(run) <= result <= run.until
  claim every time in lifetime(run) {
    went_into(run, mark, time) == (ready_time(run).micros() <= time < result.micros())
  }

  if run.ending is :ended and mark.step == run.last_step() { return shutdown_time(run) }
  max(mark.time, ready_time(run))
}

// Returns the work that the run did up to `mark`, without its startup.
pub fn work_until(run: Run, mark: Mark) -> Cost {
  proved require run.is_in_order() and run.progress.passes_through(mark)
  claim result == own_cost(run, mark)

  proof count_between(
    run,
    ready_time(run),
    finish_time(run, mark),
    time => went_into(run, mark, time),
  )
  costs.of(finish_time(run, mark) - ready_time(run), run.launch.devices)
}
