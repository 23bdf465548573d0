part of replay

proof fn times_stay_logged(before: Replay, event: Event, after: Replay, rows: [Event]) {
  require rows.has(event), before.has_times_of(rows)
  require is_timed(before, event, after), leaves_others_alone(before, event, after)
  claim after.has_times_of(rows)
}

proof fn results_stay(before: Family, after: Family, rows: [Event]) {
  require has_results(before, rows), identical(after.results, before.results)
  require before.runs.is_prefix_of(after.runs)
  claim has_results(after, rows)
}
