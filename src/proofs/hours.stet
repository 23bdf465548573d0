// The steps from what each function works out to the rules in hours_rules.stet.
part of hours

// What `fate` comes to, once the run's needs and its retries are known.
spec fn fate_in_run(run: Run, needs: Needs, retried: [Retry], time: Int) -> Share {
  if is_startup(run, time) { return :startup }
  if is_within(run, needs.kept, time) { return :kept }
  if needs.is_running or is_within(run, needs.pending, time) { return :pending }
  if retried.any(retry => redoes(run, retry, time)) { :repeated } else { :abandoned }
}

// Every microsecond of the run that's in the period.
spec fn clipped_lifetime(run: Run, period: Period) -> [Int] {
  range_list(period.clip(run.launch.time).micros(), period.clip(run.until).micros())
}

proof fn count_in_period(run: Run, period: Period, counts: fn(Int) -> Bool) {
  require run.launch.time <= run.until
  claim lifetime(run).count(time => period.covers(time) and counts(time))
    == clipped_lifetime(run, period).count(counts)

  (from, to) = (run.launch.time.micros(), run.until.micros())
  (start, end) = (period.clip(run.launch.time).micros(), period.clip(run.until).micros())
  if start < end {
    range_list_join(from, start, to)
    range_list_join(start, end, to)
    count_range(range_list(from, start), time => period.covers(time) and counts(time))
    count_range(range_list(end, to), time => period.covers(time) and counts(time))
  }
}

proof fn count_fates(
  run: Run,
  period: Period,
  ready: Moment,
  kept_end: Moment,
  pending_end: Moment,
  spans: [Span],
  share_at: fn(Int) -> Share,
) {
  require run.launch.time <= run.until
  require period.clip(run.launch.time) <= ready <= kept_end <= pending_end <= period.clip(run.until)
  require every time in lifetime(run) {
    not period.covers(time)
      or share_at(time)
        == if time < ready.micros() {
          Share.startup
        } else if time < kept_end.micros() {
          Share.kept
        } else if time < pending_end.micros() {
          Share.pending
        } else if is_in(spans, time) {
          Share.repeated
        } else {
          Share.abandoned
        }
  }

  claim time_as(run, period, share_at, :startup)
    == ready.micros() - period.clip(run.launch.time).micros()
  claim time_as(run, period, share_at, :kept) == kept_end.micros() - ready.micros()
  claim time_as(run, period, share_at, :pending) == pending_end.micros() - kept_end.micros()
  claim time_as(run, period, share_at, :repeated)
    == time_in(spans, pending_end, period.clip(run.until))
  claim time_as(run, period, share_at, :abandoned)
    == period.clip(run.until).micros()
      - pending_end.micros()
      - time_in(spans, pending_end, period.clip(run.until))

  (from, middle, to) =
    (period.clip(run.launch.time).micros(), pending_end.micros(), period.clip(run.until).micros())
  prove every time in from..to {
    period.covers(time) and lifetime(run)[time - run.launch.time.micros()] == time
  }

  count_in_period(run, period, time => share_at(time) == :startup)
  count_in_period(run, period, time => share_at(time) == :kept)
  count_in_period(run, period, time => share_at(time) == :pending)
  count_in_period(run, period, time => share_at(time) == :repeated)
  count_in_period(run, period, time => share_at(time) == :abandoned)
  counting.count_range_between(from, to, from, ready.micros(), time => share_at(time) == :startup)
  counting.count_range_between(
    from,
    to,
    ready.micros(),
    kept_end.micros(),
    time => share_at(time) == :kept,
  )
  counting.count_range_between(
    from,
    to,
    kept_end.micros(),
    middle,
    time => share_at(time) == :pending,
  )
  prove every time in from..to {
    (share_at(time) == :repeated) == (middle <= time and is_in(spans, time))
  }

  count_the_rest(from, middle, to, spans, share_at)
}

proof fn count_the_rest(
  from: Int,
  middle: Int,
  to: Int,
  spans: [Span],
  share_at: fn(Int) -> Share,
) {
  require from <= middle <= to
  require every time in from..to {
    (share_at(time) == :repeated) == (middle <= time and is_in(spans, time))
      and (share_at(time) == :abandoned) == (middle <= time and not is_in(spans, time))
  }

  claim range_list(from, to).count(time => share_at(time) == :repeated)
    == range_list(middle, to).count(time => is_in(spans, time))
  claim range_list(from, to).count(time => share_at(time) == :abandoned)
    == to - middle - range_list(middle, to).count(time => is_in(spans, time))
  decreases to - from

  if from < to {
    count_the_rest(from, min(middle, to - 1), to - 1, spans, share_at)
  }
}

proof fn retries_are_on_its_way(tree: Family, id: RunId, retried: [Retry]) {
  require id < tree.runs.size, retries.stands_for_retries(tree.runs, id, retried)
  claim every retry in retried { tree.runs[id].progress.passes_through(retry.from) }
}

proof fn fates_agree(
  tree: Family,
  is_live: Bool,
  id: RunId,
  period: Period,
  needs: Needs,
  retried: [Retry],
  spent: Hours,
) {
  require id < tree.runs.size, retries.stands_for_retries(tree.runs, id, retried)
  require every time in lifetime(tree.runs[id]) {
    is_kept(tree, id, time) == is_within(tree.runs[id], needs.kept, time)
      and (is_live and is_pending(tree, id, time))
        == (needs.is_running or is_within(tree.runs[id], needs.pending, time))
  }

  require has_shares(
    spent,
    tree.runs[id],
    period,
    time => fate_in_run(tree.runs[id], needs, retried, time),
  )
  claim has_shares(spent, tree.runs[id], period, time => fate(tree, is_live, id, time))

  run = tree.runs[id]
  prove every time in lifetime(run) {
    is_redone(tree, id, time) == retried.any(retry => redoes(run, retry, time))
  }

  prove every time in lifetime(run) {
    fate(tree, is_live, id, time) == fate_in_run(run, needs, retried, time)
  }
}

proof fn count_halves(times: [Int], whole: Period, middle: Moment, counts: fn(Int) -> Bool) {
  require whole.is_split_at(middle)
  claim times.count(time => Period { ..whole, to: middle }.covers(time) and counts(time))
      + times.count(time => Period { ..whole, from: middle }.covers(time) and counts(time))
    == times.count(time => whole.covers(time) and counts(time))
}

pub proof fn results_cost_the_kept_work(tree: Family, is_live: Bool) {
  claim lineage.cost_behind(tree, tree.results.values()) == lab_kept(tree, is_live)

  prove every id in 0..tree.runs.size {
    lineage.run_cost_behind(tree, tree.results.values(), id)
      == due(tree, Period {}, is_live, id, :kept)
  }
}
