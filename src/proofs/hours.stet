part of hours

proof fn count_range_between(from: Int, to: Int, a: Int, b: Int, counts: fn(Int) -> Bool) {
  require from <= a <= b <= to, every time in from..to { counts(time) == (a <= time < b) }
  claim range_list(from, to).count(counts) == b - a
  decreases to - from

  if from < to {
    count_range_between(from, to - 1, min(a, to - 1), min(b, to - 1), counts)
  }
}

proof fn count_between(run: Run, a: Moment, b: Moment, counts: fn(Int) -> Bool) {
  require run.launch.time <= a <= b <= run.until
  require every time in lifetime(run) { counts(time) == (a.micros() <= time < b.micros()) }
  claim lifetime(run).count(counts) == b.micros() - a.micros()

  (from, to) = (run.launch.time.micros(), run.until.micros())
  prove every time in from..to { counts(time) == (a.micros() <= time < b.micros()) } by {
    prove lifetime(run)[time - from] == time
  }

  count_range_between(from, to, a.micros(), b.micros(), counts)
}

proof fn furthest_decides(tree: Family, id: RunId, kept: Mark?) {
  require id < tree.runs.size, is_furthest(tree, id, kept)
  claim every time in lifetime(tree.runs[id]) {
    is_kept(tree, id, time) == is_within(tree.runs[id], kept, time)
  }
}

spec fn is_closed(tree: Family, kept: [Mark?]) -> Bool {
  kept.size == tree.runs.size and every id, run in tree.runs {
    if kept[id] is not none and run.origin.parent() is some(point) { covers(kept, point) }
  }
}

proof fn history_is_covered(tree: Family, kept: [Mark?], last: Point, point: Point) {
  require is_closed(tree, kept), covers(kept, last), family.was_reached(tree.runs, last)
  require history.is_in_history(tree.runs, last, point)
  claim covers(kept, point) and family.was_reached(tree.runs, point)
  decreases last.run

  if point != last and tree.runs[last.run].origin.parent() is some(parent) {
    history_is_covered(tree, kept, parent, point)
  }
}

proof fn parent_is_in_history(tree: Family, last: Point, point: Point, parent: Point) {
  require history.is_in_history(tree.runs, last, point)
  require point.run < tree.runs.size, tree.runs[point.run].origin.parent() == parent
  claim history.is_in_history(tree.runs, last, parent)
  decreases last.run

  if point != last and tree.runs[last.run].origin.parent() is some(earlier) {
    parent_is_in_history(tree, earlier, point, parent)
  }
}

spec fn is_all_needed(tree: Family, kept: [Mark?]) -> Bool {
  every id, furthest in kept {
    if furthest is some(mark) { is_needed(tree, kept, Point { run: id, mark }) }
  }
}

proof fn needed_is_in_a_history(tree: Family, kept: [Mark?], point: Point) {
  require kept.size == tree.runs.size, is_all_needed(tree, kept), is_needed(tree, kept, point)
  claim is_in_a_history(tree, point) and family.was_reached(tree.runs, point)
  decreases tree.runs.size - point.run

  prove every id, run in tree.runs {
    if kept[id] is not none and run.origin.parent() == point { is_in_a_history(tree, point) }
  } by {
    if kept[id] is some(mark) {
      needed_is_in_a_history(tree, kept, Point { run: id, mark })
      prove every _, last in tree.results {
        if history.is_in_history(tree.runs, last, Point { run: id, mark }) {
          history.is_in_history(tree.runs, last, point)
        }
      } by {
        parent_is_in_history(tree, last, Point { run: id, mark }, point)
      }
    }
  }
}

proof fn kept_is_furthest(tree: Family, kept: [Mark?]) {
  require kept.size == tree.runs.size, is_closed(tree, kept), is_all_needed(tree, kept)
  require every _, point in tree.results { covers(kept, point) }
  claim every id, furthest in kept { is_furthest(tree, id, furthest) } by {
    if furthest is some(mark) { needed_is_in_a_history(tree, kept, Point { run: id, mark }) }
    prove every point: Point {
      if point.run == id and is_in_a_history(tree, point) {
        furthest is some(mark) and progress.leads_to(point.mark, mark)
      }
    } by {
      prove every _, last in tree.results {
        if history.is_in_history(tree.runs, last, point) {
          covers(kept, point) and family.was_reached(tree.runs, point)
        }
      } by {
        history_is_covered(tree, kept, last, point)
      }

      if furthest is some(mark) and point.mark.step < mark.step {
        progress.later_step_is_no_earlier(tree.runs[id].progress, point.mark, mark)
      }
    }
  }
}
