// Finds where a job's old run ends and its new one begins, among rows that have the same time. The
// order of those rows goes by this, and so does the warning about them.

import ./events { Event }
import ./late

type Status = running | stopped(logged_at: Moment)

// Which jobs are running, and when the others stopped, as of the last row that it has seen.
pub type Roster { jobs: Map<Text, Status> = Map() }

pub fn Roster.new() -> Roster { Roster {} }

pub fn Roster.see(edit self, event: Event) {
  if event.action.is_start() { @jobs[event.job] = :running }
  if event.action.is_stop() { @jobs[event.job] = :stopped(event.time - event.delay) }
}

pub fn Roster.is_running(self, job: Str) -> Bool { @jobs.get(job) is :running }

// The row is a start that comes while its job's last run may still have late rows.
pub fn Roster.is_quick_restart(self, event: Event) -> Bool {
  event.action.is_start()
    and @jobs.get(event.job) is :stopped(time)
    and late.is_within_grace(time, event.time)
}

pub data Row { at: Size, event: read Event }

pub fn Row.log(self) -> Size { @event.place.log }

// Returns the rows of each job that starts or stops in `events`, with their positions there.
pub fn rows_by_job(events: [Event]) -> Map<Str, List<Row>> {
  var jobs = Map<Str, List<Row>>()
  for event in events {
    if event.action.is_start_or_stop() { jobs[event.job] = [] }
  }

  for at, event in events {
    if edit jobs.get(event.job) is some(rows) { rows.push(Row { at, event }) }
  }

  jobs
}

// Returns the logs that have a load, step, save or result among one job's rows. Any other log is
// taken to be a scheduler's, which can't say where its starts and stops go among those.
pub fn own_logs(rows: [Row]) -> Set<Size> {
  Set.of(rows.filter(row => not row.event.action.is_start_or_stop()).map(row => row.log()))
}

// Splits one job's rows where its new run begins, which is at its first load, step 0, or start in
// one of its own logs. If it has none, they're all before the new run.
pub fn split(rows: [Row]) -> ([Row], [Row]) {
  own = own_logs(rows)
  beginning =
    rows.find_where(row => row.event.action.begins_run() and own.has(row.log())) else rows.size
  (rows[..beginning], rows[beginning..])
}

// Returns the last step, save or result that a job has before its new run begins.
pub fn last_old_work(rows: [Row]) -> Row? {
  (before, _) = split(rows)
  before.last_where(row => row.event.action.is_work())
}
