// The steps from what each function works out to the rules in hours_rules.stet.
part of hours

// `furthest` is the run's last mark that's in any result's history.
spec fn is_furthest(tree: Family, id: RunId, furthest: Mark?) -> Bool {
  (if furthest is some(mark) {
    is_in_a_history(tree, Point { run: id, mark })
      and family.was_reached(tree.runs, Point { run: id, mark })
  })
    and every point: Point {
      if point.run == id and is_in_a_history(tree, point) {
        furthest is some(mark) and progress.leads_to(point.mark, mark)
      }
    }
}

spec fn is_within(run: Run, kept: Mark?, time: Int) -> Bool {
  kept is some(mark) and went_into(run, mark, time)
}

// What `fate` comes to, once the run's furthest kept mark and its retries are known.
spec fn fate_in_run(run: Run, kept: Mark?, retried: [Retry], time: Int) -> Share {
  if is_startup(run, time) { return :startup }
  if is_within(run, kept, time) { return :kept }
  if retried.any(retry => redoes(run, retry, time)) { :repeated } else { :abandoned }
}

spec fn Span.has(self, time: Int) -> Bool { @from.micros() <= time < @to.micros() }

spec fn is_in(spans: [Span], time: Int) -> Bool {
  any span in spans { span.has(time) }
}

spec fn time_in(spans: [Span], start: Moment, end: Moment) -> Int {
  range_list(start.micros(), end.micros()).count(time => is_in(spans, time))
}

proof fn count_range_between(from: Int, to: Int, a: Int, b: Int, counts: fn(Int) -> Bool) {
  require from <= a <= b <= to, every time in from..to { counts(time) == (a <= time < b) }
  claim range_list(from, to).count(counts) == b - a
  decreases to - from

  if from < to {
    count_range_between(from, to - 1, min(a, to - 1), min(b, to - 1), counts)
  }
}

proof fn count_between(run: Run, a: Moment, b: Moment, counts: fn(Int) -> Bool) {
  require run.launch.time <= a <= b <= run.until
  require every time in lifetime(run) { counts(time) == (a.micros() <= time < b.micros()) }
  claim lifetime(run).count(counts) == b.micros() - a.micros()

  (from, to) = (run.launch.time.micros(), run.until.micros())
  prove every time in from..to { counts(time) == (a.micros() <= time < b.micros()) } by {
    prove lifetime(run)[time - from] == time
  }

  count_range_between(from, to, a.micros(), b.micros(), counts)
}

proof fn furthest_decides(tree: Family, id: RunId, kept: Mark?) {
  require id < tree.runs.size, is_furthest(tree, id, kept)
  claim every time in lifetime(tree.runs[id]) {
    is_kept(tree, id, time) == is_within(tree.runs[id], kept, time)
  }
}

spec fn is_closed(tree: Family, kept: [Mark?]) -> Bool {
  kept.size == tree.runs.size and every id, run in tree.runs {
    if kept[id] is not none and run.origin.parent() is some(point) { covers(kept, point) }
  }
}

proof fn history_is_covered(tree: Family, kept: [Mark?], last: Point, point: Point) {
  require is_closed(tree, kept), covers(kept, last), family.was_reached(tree.runs, last)
  require history.is_in_history(tree.runs, last, point)
  claim covers(kept, point) and family.was_reached(tree.runs, point)
  decreases last.run

  if point != last and tree.runs[last.run].origin.parent() is some(parent) {
    history_is_covered(tree, kept, parent, point)
  }
}

proof fn parent_is_in_history(tree: Family, last: Point, point: Point, parent: Point) {
  require history.is_in_history(tree.runs, last, point)
  require point.run < tree.runs.size, tree.runs[point.run].origin.parent() == parent
  claim history.is_in_history(tree.runs, last, parent)
  decreases last.run

  if point != last and tree.runs[last.run].origin.parent() is some(earlier) {
    parent_is_in_history(tree, earlier, point, parent)
  }
}

spec fn is_all_needed(tree: Family, kept: [Mark?]) -> Bool {
  every id, furthest in kept {
    if furthest is some(mark) { is_needed(tree, kept, Point { run: id, mark }) }
  }
}

proof fn needed_is_in_a_history(tree: Family, kept: [Mark?], point: Point) {
  require kept.size == tree.runs.size, is_all_needed(tree, kept), is_needed(tree, kept, point)
  claim is_in_a_history(tree, point) and family.was_reached(tree.runs, point)
  decreases tree.runs.size - point.run

  prove every id, run in tree.runs {
    if kept[id] is not none and run.origin.parent() == point { is_in_a_history(tree, point) }
  } by {
    if kept[id] is some(mark) {
      needed_is_in_a_history(tree, kept, Point { run: id, mark })
      prove every _, last in tree.results {
        if history.is_in_history(tree.runs, last, Point { run: id, mark }) {
          history.is_in_history(tree.runs, last, point)
        }
      } by {
        parent_is_in_history(tree, last, Point { run: id, mark }, point)
      }
    }
  }
}

proof fn kept_is_furthest(tree: Family, kept: [Mark?]) {
  require kept.size == tree.runs.size, is_closed(tree, kept), is_all_needed(tree, kept)
  require every _, point in tree.results { covers(kept, point) }
  claim every id, furthest in kept { is_furthest(tree, id, furthest) } by {
    if furthest is some(mark) { needed_is_in_a_history(tree, kept, Point { run: id, mark }) }
    prove every point: Point {
      if point.run == id and is_in_a_history(tree, point) {
        furthest is some(mark) and progress.leads_to(point.mark, mark)
      }
    } by {
      prove every _, last in tree.results {
        if history.is_in_history(tree.runs, last, point) {
          covers(kept, point) and family.was_reached(tree.runs, point)
        }
      } by {
        history_is_covered(tree, kept, last, point)
      }

      if furthest is some(mark) and point.mark.step < mark.step {
        progress.later_step_is_no_earlier(tree.runs[id].progress, point.mark, mark)
      }
    }
  }
}

proof fn time_in_grows(spans: [Span], start: Moment, reached: Moment, from: Moment, to: Moment) {
  require start <= reached <= from <= to
  require every time in reached.micros()..to.micros() {
    is_in(spans, time) == (time >= from.micros())
  }

  claim time_in(spans, start, to) == time_in(spans, start, reached) + to.micros() - from.micros()

  count_range_between(
    reached.micros(),
    to.micros(),
    from.micros(),
    to.micros(),
    time => is_in(spans, time),
  )
}

proof fn passed_by(way: progress.Progress, last: Mark) {
  claim every mark: Mark {
    if way.passes_through(last) and way.passes_through(mark) and mark.step < last.step {
      mark.time <= last.time
    }
  }
}

proof fn count_fates(
  run: Run,
  ready: Moment,
  kept_end: Moment,
  spans: [Span],
  share_at: fn(Int) -> Share,
) {
  require run.launch.time <= ready <= kept_end <= run.until
  require every time in lifetime(run) {
    share_at(time)
      == if time < ready.micros() {
        Share.startup
      } else if time < kept_end.micros() {
        Share.kept
      } else if is_in(spans, time) {
        Share.repeated
      } else {
        Share.abandoned
      }
  }

  claim lifetime(run).count(time => share_at(time) is :startup)
    == ready.micros() - run.launch.time.micros()
  claim lifetime(run).count(time => share_at(time) is :kept) == kept_end.micros() - ready.micros()
  claim lifetime(run).count(time => share_at(time) is :repeated)
    == time_in(spans, kept_end, run.until)
  claim lifetime(run).count(time => share_at(time) is :abandoned)
    == run.until.micros() - kept_end.micros() - time_in(spans, kept_end, run.until)

  (from, middle, to) = (run.launch.time.micros(), kept_end.micros(), run.until.micros())
  count_between(run, run.launch.time, ready, time => share_at(time) is :startup)
  count_between(run, ready, kept_end, time => share_at(time) is :kept)
  range_list_join(from, middle, to)
  count_range(range_list(from, middle), time => share_at(time) is :repeated)
}

proof fn retries_are_on_its_way(tree: Family, id: RunId, retried: [Retry]) {
  require id < tree.runs.size, retries.stands_for_retries(tree.runs, id, retried)
  claim every retry in retried { tree.runs[id].progress.passes_through(retry.from) }
}

proof fn fates_agree(
  tree: Family,
  id: RunId,
  period: Period,
  kept: Mark?,
  retried: [Retry],
  spent: Hours,
) {
  require id < tree.runs.size,
    is_furthest(tree, id, kept),
    retries.stands_for_retries(tree.runs, id, retried)
  require has_shares(
    spent,
    tree.runs[id],
    period,
    time => fate_in_run(tree.runs[id], kept, retried, time),
  )
  claim has_shares(spent, tree.runs[id], period, time => fate(tree, id, time))

  run = tree.runs[id]
  furthest_decides(tree, id, kept)
  prove every time in lifetime(run) {
    is_redone(tree, id, time) == retried.any(retry => redoes(run, retry, time))
  }

  prove every time in lifetime(run) {
    fate(tree, id, time) == fate_in_run(run, kept, retried, time)
  }
}

proof fn history_was_reached(tree: Family, point: Point) {
  require is_in_a_history(tree, point)
  claim family.was_reached(tree.runs, point)

  prove every _, last in tree.results {
    if history.is_in_history(tree.runs, last, point) { family.was_reached(tree.runs, point) }
  } by {
    ancestor_was_reached(tree, last, point)
  }
}

proof fn ancestor_was_reached(tree: Family, last: Point, point: Point) {
  require family.was_reached(tree.runs, last), history.is_in_history(tree.runs, last, point)
  claim family.was_reached(tree.runs, point)
  decreases last.run

  if point != last and tree.runs[last.run].origin.parent() is some(parent) {
    ancestor_was_reached(tree, parent, point)
  }
}
