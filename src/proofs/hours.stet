// The steps from what each function works out to the rules in hours_rules.stet.
part of hours

// `furthest` is the run's last mark that's in the history of any tip.
spec fn is_furthest(tree: Family, tips: [Point], id: RunId, furthest: Mark?) -> Bool {
  (if furthest is some(mark) {
    is_before_a_tip(tree, tips, Point { run: id, mark })
      and family.was_reached(tree.runs, Point { run: id, mark })
  })
    and every point: Point {
      if point.run == id and is_before_a_tip(tree, tips, point) {
        furthest is some(mark) and progress.leads_to(point.mark, mark)
      }
    }
}

spec fn is_within(run: Run, furthest: Mark?, time: Int) -> Bool {
  furthest is some(mark) and went_into(run, mark, time)
}

// What `fate` comes to, once the run's needs and its retries are known.
spec fn fate_in_run(run: Run, needs: Needs, retried: [Retry], time: Int) -> Share {
  if is_startup(run, time) { return :startup }
  if is_within(run, needs.kept, time) { return :kept }
  if needs.is_running or is_within(run, needs.pending, time) { return :pending }
  if retried.any(retry => redoes(run, retry, time)) { :repeated } else { :abandoned }
}

proof fn count_between(run: Run, a: Moment, b: Moment, counts: fn(Int) -> Bool) {
  require run.launch.time <= a <= b <= run.until
  require every time in lifetime(run) { counts(time) == (a.micros() <= time < b.micros()) }
  claim lifetime(run).count(counts) == b.micros() - a.micros()

  (from, to) = (run.launch.time.micros(), run.until.micros())
  prove every time in from..to { counts(time) == (a.micros() <= time < b.micros()) } by {
    prove lifetime(run)[time - from] == time
  }

  counting.count_range_between(from, to, a.micros(), b.micros(), counts)
}

spec fn is_closed(tree: Family, marks: [Mark?]) -> Bool {
  marks.size == tree.runs.size and every id, run in tree.runs {
    if marks[id] is not none and run.origin.parent() is some(point) { covers(marks, point) }
  }
}

proof fn history_is_covered(tree: Family, marks: [Mark?], last: Point, point: Point) {
  require is_closed(tree, marks), covers(marks, last), family.was_reached(tree.runs, last)
  require history.is_in_history(tree.runs, last, point)
  claim covers(marks, point) and family.was_reached(tree.runs, point)
  decreases last.run

  if point != last and tree.runs[last.run].origin.parent() is some(parent) {
    history_is_covered(tree, marks, parent, point)
  }
}

proof fn parent_is_in_history(tree: Family, last: Point, point: Point, parent: Point) {
  require history.is_in_history(tree.runs, last, point)
  require point.run < tree.runs.size, tree.runs[point.run].origin.parent() == parent
  claim history.is_in_history(tree.runs, last, parent)
  decreases last.run

  if point != last and tree.runs[last.run].origin.parent() is some(earlier) {
    parent_is_in_history(tree, earlier, point, parent)
  }
}

spec fn is_all_needed(tree: Family, tips: [Point], marks: [Mark?]) -> Bool {
  every id, furthest in marks {
    if furthest is some(mark) { is_needed(tree, tips, marks, Point { run: id, mark }) }
  }
}

proof fn needed_is_before_a_tip(tree: Family, tips: [Point], marks: [Mark?], point: Point) {
  require every tip in tips { family.was_reached(tree.runs, tip) }
  require marks.size == tree.runs.size,
    is_all_needed(tree, tips, marks),
    is_needed(tree, tips, marks, point)
  claim is_before_a_tip(tree, tips, point) and family.was_reached(tree.runs, point)
  decreases tree.runs.size - point.run

  prove every id, run in tree.runs {
    if marks[id] is not none and run.origin.parent() == point { is_before_a_tip(tree, tips, point) }
  } by {
    if marks[id] is some(mark) {
      needed_is_before_a_tip(tree, tips, marks, Point { run: id, mark })
      prove every last in tips {
        if history.is_in_history(tree.runs, last, Point { run: id, mark }) {
          history.is_in_history(tree.runs, last, point)
        }
      } by {
        parent_is_in_history(tree, last, Point { run: id, mark }, point)
      }
    }
  }
}

proof fn marks_are_furthest(tree: Family, tips: [Point], marks: [Mark?]) {
  require every tip in tips { family.was_reached(tree.runs, tip) }
  require marks.size == tree.runs.size, is_closed(tree, marks), is_all_needed(tree, tips, marks)
  require every point in tips { covers(marks, point) }
  claim every id, furthest in marks { is_furthest(tree, tips, id, furthest) } by {
    if furthest is some(mark) {
      needed_is_before_a_tip(tree, tips, marks, Point { run: id, mark })
    }

    prove every point: Point {
      if point.run == id and is_before_a_tip(tree, tips, point) {
        furthest is some(mark) and progress.leads_to(point.mark, mark)
      }
    } by {
      prove every last in tips {
        if history.is_in_history(tree.runs, last, point) {
          covers(marks, point) and family.was_reached(tree.runs, point)
        }
      } by {
        history_is_covered(tree, marks, last, point)
      }

      if furthest is some(mark) and point.mark.step < mark.step {
        progress.later_step_is_no_earlier(tree.runs[id].progress, point.mark, mark)
      }
    }
  }
}

// Every microsecond of the run that's in the period.
spec fn clipped_lifetime(run: Run, period: Period) -> [Int] {
  range_list(period.clip(run.launch.time).micros(), period.clip(run.until).micros())
}

proof fn count_in_period(run: Run, period: Period, counts: fn(Int) -> Bool) {
  require run.launch.time <= run.until
  claim lifetime(run).count(time => period.covers(time) and counts(time))
    == clipped_lifetime(run, period).count(counts)

  (from, to) = (run.launch.time.micros(), run.until.micros())
  (start, end) = (period.clip(run.launch.time).micros(), period.clip(run.until).micros())
  if start < end {
    range_list_join(from, start, to)
    range_list_join(start, end, to)
    count_range(range_list(from, start), time => period.covers(time) and counts(time))
    count_range(range_list(end, to), time => period.covers(time) and counts(time))
  }
}

proof fn count_fates(
  run: Run,
  period: Period,
  ready: Moment,
  kept_end: Moment,
  pending_end: Moment,
  spans: [Span],
  share_at: fn(Int) -> Share,
) {
  require run.launch.time <= run.until
  require period.clip(run.launch.time) <= ready <= kept_end <= pending_end <= period.clip(run.until)
  require every time in lifetime(run) {
    not period.covers(time)
      or share_at(time)
        == if time < ready.micros() {
          Share.startup
        } else if time < kept_end.micros() {
          Share.kept
        } else if time < pending_end.micros() {
          Share.pending
        } else if is_in(spans, time) {
          Share.repeated
        } else {
          Share.abandoned
        }
  }

  claim time_as(run, period, share_at, :startup)
    == ready.micros() - period.clip(run.launch.time).micros()
  claim time_as(run, period, share_at, :kept) == kept_end.micros() - ready.micros()
  claim time_as(run, period, share_at, :pending) == pending_end.micros() - kept_end.micros()
  claim time_as(run, period, share_at, :repeated)
    == time_in(spans, pending_end, period.clip(run.until))
  claim time_as(run, period, share_at, :abandoned)
    == period.clip(run.until).micros()
      - pending_end.micros()
      - time_in(spans, pending_end, period.clip(run.until))

  (from, middle, to) =
    (period.clip(run.launch.time).micros(), pending_end.micros(), period.clip(run.until).micros())
  prove every time in from..to {
    period.covers(time) and lifetime(run)[time - run.launch.time.micros()] == time
  }

  count_in_period(run, period, time => share_at(time) == :startup)
  count_in_period(run, period, time => share_at(time) == :kept)
  count_in_period(run, period, time => share_at(time) == :pending)
  count_in_period(run, period, time => share_at(time) == :repeated)
  count_in_period(run, period, time => share_at(time) == :abandoned)
  counting.count_range_between(from, to, from, ready.micros(), time => share_at(time) == :startup)
  counting.count_range_between(
    from,
    to,
    ready.micros(),
    kept_end.micros(),
    time => share_at(time) == :kept,
  )
  counting.count_range_between(
    from,
    to,
    kept_end.micros(),
    middle,
    time => share_at(time) == :pending,
  )
  prove every time in from..to {
    (share_at(time) == :repeated) == (middle <= time and is_in(spans, time))
  }

  count_the_rest(from, middle, to, spans, share_at)
}

proof fn count_the_rest(
  from: Int,
  middle: Int,
  to: Int,
  spans: [Span],
  share_at: fn(Int) -> Share,
) {
  require from <= middle <= to
  require every time in from..to {
    (share_at(time) == :repeated) == (middle <= time and is_in(spans, time))
      and (share_at(time) == :abandoned) == (middle <= time and not is_in(spans, time))
  }

  claim range_list(from, to).count(time => share_at(time) == :repeated)
    == range_list(middle, to).count(time => is_in(spans, time))
  claim range_list(from, to).count(time => share_at(time) == :abandoned)
    == to - middle - range_list(middle, to).count(time => is_in(spans, time))
  decreases to - from

  if from < to {
    count_the_rest(from, min(middle, to - 1), to - 1, spans, share_at)
  }
}

proof fn retries_are_on_its_way(tree: Family, id: RunId, retried: [Retry]) {
  require id < tree.runs.size, retries.stands_for_retries(tree.runs, id, retried)
  claim every retry in retried { tree.runs[id].progress.passes_through(retry.from) }
}

proof fn fates_agree(
  tree: Family,
  is_live: Bool,
  id: RunId,
  period: Period,
  needs: Needs,
  retried: [Retry],
  spent: Hours,
) {
  require id < tree.runs.size, retries.stands_for_retries(tree.runs, id, retried)
  require every time in lifetime(tree.runs[id]) {
    is_kept(tree, id, time) == is_within(tree.runs[id], needs.kept, time)
      and (is_live and is_pending(tree, id, time))
        == (needs.is_running or is_within(tree.runs[id], needs.pending, time))
  }

  require has_shares(
    spent,
    tree.runs[id],
    period,
    time => fate_in_run(tree.runs[id], needs, retried, time),
  )
  claim has_shares(spent, tree.runs[id], period, time => fate(tree, is_live, id, time))

  run = tree.runs[id]
  prove every time in lifetime(run) {
    is_redone(tree, id, time) == retried.any(retry => redoes(run, retry, time))
  }

  prove every time in lifetime(run) {
    fate(tree, is_live, id, time) == fate_in_run(run, needs, retried, time)
  }
}

proof fn history_was_reached(tree: Family, point: Point) {
  require is_before_a_tip(tree, tree.results.values(), point)
  claim family.was_reached(tree.runs, point)

  prove every last in tree.results.values() {
    if history.is_in_history(tree.runs, last, point) { family.was_reached(tree.runs, point) }
  } by {
    ancestor_was_reached(tree, last, point)
  }
}

proof fn ancestor_was_reached(tree: Family, last: Point, point: Point) {
  require family.was_reached(tree.runs, last), history.is_in_history(tree.runs, last, point)
  claim family.was_reached(tree.runs, point)
  decreases last.run

  if point != last and tree.runs[last.run].origin.parent() is some(parent) {
    ancestor_was_reached(tree, parent, point)
  }
}

proof fn count_halves(times: [Int], whole: Period, middle: Moment, counts: fn(Int) -> Bool) {
  require whole.is_split_at(middle)
  claim times.count(time => Period { ..whole, to: middle }.covers(time) and counts(time))
      + times.count(time => Period { ..whole, from: middle }.covers(time) and counts(time))
    == times.count(time => whole.covers(time) and counts(time))
}

proof fn furthest_decides(tree: Family, tips: [Point], id: RunId, furthest: Mark?) {
  require id < tree.runs.size, is_furthest(tree, tips, id, furthest)
  claim every time in lifetime(tree.runs[id]) {
    is_behind(tree, tips, id, time) == is_within(tree.runs[id], furthest, time)
  }

  claim run_cost_behind(tree, tips, id) == match furthest {
    some(mark) => cost_where(tree.runs[id], time => went_into(tree.runs[id], mark, time))
    none => 0
  }
}

proof fn history_goes_back(runs: [Run], last: Point) {
  claim every point: Point {
    if history.is_in_history(runs, last, point) { point == last or point.run < last.run }
  }

  decreases last.run

  if runs.get(last.run)?.origin.parent() is some(parent) and parent.run < last.run {
    history_goes_back(runs, parent)
  }
}

pub spec fn own_cost(run: Run, mark: Mark) -> Int {
  cost_where(run, time => went_into(run, mark, time))
}

pub spec fn loaded_cost(tree: Family, run: Run) -> Int {
  if run.origin.parent() is some(parent) { cost_behind(tree, [parent]) } else { 0 }
}

// No run is twice in a history, so a run's own work adds to that of the checkpoint that it loaded.
pub proof fn cost_builds_on_parent(tree: Family, last: Point) {
  require last.run < tree.runs.size
  claim cost_behind(tree, [last])
    == loaded_cost(tree, tree.runs[last.run]) + own_cost(tree.runs[last.run], last.mark)

  run = tree.runs[last.run]
  loaded: [Point] = if run.origin.parent() is some(parent) { [parent] } else { [] }
  prove every id in 0..tree.runs.size {
    run_cost_behind(tree, [last], id)
      == run_cost_behind(tree, loaded, id)
        + if id == last.run { own_cost(run, last.mark) } else { 0 }
  } by {
    run_cost_builds_on_parent(tree, last, loaded, id)
  }

  counting.sum_with_one_more(
    tree.runs.size,
    last.run,
    own_cost(run, last.mark),
    id => run_cost_behind(tree, loaded, id),
    id => run_cost_behind(tree, [last], id),
  )
  prove every id in 0..tree.runs.size { run_cost_behind(tree, [], id) == 0 } by {
    furthest_decides(tree, [], id, none)
  }
}

proof fn run_cost_builds_on_parent(tree: Family, last: Point, loaded: [Point], id: RunId) {
  require last.run < tree.runs.size, id < tree.runs.size
  require if tree.runs[last.run].origin.parent() is some(parent) {
    loaded == [parent]
  } else {
    loaded.is_empty()
  }

  claim run_cost_behind(tree, [last], id)
    == run_cost_behind(tree, loaded, id)
      + if id == last.run { own_cost(tree.runs[id], last.mark) } else { 0 }

  run = tree.runs[id]
  if loaded.first() is some(parent) { history_goes_back(tree.runs, parent) }

  if id == last.run {
    prove every time in lifetime(run) {
      is_behind(tree, [last], id, time) == went_into(run, last.mark, time)
        and not is_behind(tree, loaded, id, time)
    }
  } else {
    prove every time in lifetime(run) {
      is_behind(tree, [last], id, time) == is_behind(tree, loaded, id, time)
    }
  }
}

pub proof fn more_tips_cost_no_less(tree: Family, fewer: [Point], more: [Point]) {
  require every tip in fewer { more.has(tip) }
  claim cost_behind(tree, fewer) <= cost_behind(tree, more)

  prove every id in 0..tree.runs.size {
    run_cost_behind(tree, fewer, id) <= run_cost_behind(tree, more, id)
  }
}

pub proof fn results_cost_the_kept_work(tree: Family, is_live: Bool) {
  claim cost_behind(tree, tree.results.values()) == lab_kept(tree, is_live)

  prove every id in 0..tree.runs.size {
    run_cost_behind(tree, tree.results.values(), id) == due(tree, Period {}, is_live, id, :kept)
  } by {
    prove every time in lifetime(tree.runs[id]) {
      is_behind(tree, tree.results.values(), id, time) == (fate(tree, is_live, id, time) is :kept)
    }
  }
}
