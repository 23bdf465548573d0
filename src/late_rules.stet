// What a late row is. The claims use these, and none of it is built.
part of late

spec fn is_work(row: Event) -> Bool {
  row.action is :step(_) | :saving(_, _) | :saved(_, _) | :result(_, _)
}

// The job's last start or stop was a start.
spec fn is_running(rows: [Event], job: Text) -> Bool {
  row = rows.last() else return false
  if row.job == job and row.action is :start(_) { return true }
  if row.job == job and row.action is :kill(_) | :end(_) { return false }
  is_running(rows[..rows.size - 1], job)
}

// The row at `stop` stops a run, whose job has only steps, saves and results from there to `end`.
spec fn is_waiting(rows: [Event], stop: Int, end: Int) -> Bool {
  0 <= stop < end <= rows.size
    and rows[stop].action is :kill(_) | :end(_)
    and is_running(rows[..stop], rows[stop].job)
    and every at in stop + 1..end { rows[at].job != rows[stop].job or is_work(rows[at]) }
}

// The row at `at` belongs to the run that the row at `stop` has stopped.
spec fn is_late(rows: [Event], stop: Int, at: Int) -> Bool {
  stop < at
    and is_waiting(rows, stop, at + 1)
    and rows[at].job == rows[stop].job
    and rows[at].time - rows[stop].time <= 60s
}

// Returns the position of the stop's last late row before `end`.
spec fn last_late(rows: [Event], stop: Int, end: Size) -> Size? {
  decreases end
  claim if result is some(at) { at < end and is_late(rows, stop, at) }

  if end == 0 { return none }
  if is_late(rows, stop, end - 1) { end - 1 } else { last_late(rows, stop, end - 1) }
}

spec fn as_moved(rows: [Event], at: Int) -> Event {
  require 0 <= at < rows.size

  last = last_late(rows, at, rows.size) else return rows[at]
  Event { ..rows[at], time: rows[last].time, delay: rows[last].time - rows[at].time }
}

pub spec fn is_by_time(rows: [Event]) -> Bool {
  every later in 0..rows.size {
    every earlier in 0..later { rows[earlier].time <= rows[later].time }
  }
}
