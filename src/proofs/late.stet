part of late

proof fn stays_stopped(rows: [Event], stop: Int, end: Int) {
  require is_waiting(rows, stop, end)
  claim not is_running(rows[..end], rows[stop].job)
  decreases end

  if end > stop + 1 { stays_stopped(rows, stop, end - 1) }
}
