part of replay

proof fn times_stay_logged(before: Replay, event: Event, after: Replay, rows: [Event]) {
  require rows.has(event), before.has_times_of(rows)
  require is_timed(before, event, after), leaves_others_alone(before, event, after)
  claim after.has_times_of(rows)
}
