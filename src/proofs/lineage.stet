// Which points are in a history, and why each run's furthest mark stands for them all.
part of lineage

pub proof fn ancestor_was_reached(tree: Family, last: Point, point: Point) {
  require family.was_reached(tree.runs, last), history.is_in_history(tree.runs, last, point)
  claim family.was_reached(tree.runs, point)
  decreases last.run

  if point != last and tree.runs[last.run].origin.parent() is some(parent) {
    ancestor_was_reached(tree, parent, point)
  }
}

pub proof fn history_was_reached(tree: Family, point: Point) {
  require is_before_a_tip(tree, tree.results.values(), point)
  claim family.was_reached(tree.runs, point)

  prove every last in tree.results.values() {
    if history.is_in_history(tree.runs, last, point) { family.was_reached(tree.runs, point) }
  } by {
    ancestor_was_reached(tree, last, point)
  }
}

spec fn is_closed(tree: Family, marks: [Mark?]) -> Bool {
  marks.size == tree.runs.size and every id, run in tree.runs {
    if marks[id] is not none and run.origin.parent() is some(point) { covers(marks, point) }
  }
}

proof fn history_is_covered(tree: Family, marks: [Mark?], last: Point, point: Point) {
  require is_closed(tree, marks), covers(marks, last), family.was_reached(tree.runs, last)
  require history.is_in_history(tree.runs, last, point)
  claim covers(marks, point) and family.was_reached(tree.runs, point)
  decreases last.run

  if point != last and tree.runs[last.run].origin.parent() is some(parent) {
    history_is_covered(tree, marks, parent, point)
  }
}

proof fn parent_is_in_history(tree: Family, last: Point, point: Point, parent: Point) {
  require history.is_in_history(tree.runs, last, point)
  require point.run < tree.runs.size, tree.runs[point.run].origin.parent() == parent
  claim history.is_in_history(tree.runs, last, parent)
  decreases last.run

  if point != last and tree.runs[last.run].origin.parent() is some(earlier) {
    parent_is_in_history(tree, earlier, point, parent)
  }
}

spec fn is_all_needed(tree: Family, tips: [Point], marks: [Mark?]) -> Bool {
  every id, furthest in marks {
    if furthest is some(mark) { is_needed(tree, tips, marks, Point { run: id, mark }) }
  }
}

proof fn needed_is_before_a_tip(tree: Family, tips: [Point], marks: [Mark?], point: Point) {
  require every tip in tips { family.was_reached(tree.runs, tip) }
  require marks.size == tree.runs.size,
    is_all_needed(tree, tips, marks),
    is_needed(tree, tips, marks, point)
  claim is_before_a_tip(tree, tips, point) and family.was_reached(tree.runs, point)
  decreases tree.runs.size - point.run

  prove every id, run in tree.runs {
    if marks[id] is not none and run.origin.parent() == point { is_before_a_tip(tree, tips, point) }
  } by {
    if marks[id] is some(mark) {
      needed_is_before_a_tip(tree, tips, marks, Point { run: id, mark })
      prove every last in tips {
        if history.is_in_history(tree.runs, last, Point { run: id, mark }) {
          history.is_in_history(tree.runs, last, point)
        }
      } by {
        parent_is_in_history(tree, last, Point { run: id, mark }, point)
      }
    }
  }
}

proof fn marks_are_furthest(tree: Family, tips: [Point], marks: [Mark?]) {
  require every tip in tips { family.was_reached(tree.runs, tip) }
  require marks.size == tree.runs.size, is_closed(tree, marks), is_all_needed(tree, tips, marks)
  require every point in tips { covers(marks, point) }
  claim every id, furthest in marks { is_furthest(tree, tips, id, furthest) } by {
    if furthest is some(mark) {
      needed_is_before_a_tip(tree, tips, marks, Point { run: id, mark })
    }

    prove every point: Point {
      if point.run == id and is_before_a_tip(tree, tips, point) {
        furthest is some(mark) and progress.leads_to(point.mark, mark)
      }
    } by {
      prove every last in tips {
        if history.is_in_history(tree.runs, last, point) {
          covers(marks, point) and family.was_reached(tree.runs, point)
        }
      } by {
        history_is_covered(tree, marks, last, point)
      }

      if furthest is some(mark) and point.mark.step < mark.step {
        progress.later_step_is_no_earlier(tree.runs[id].progress, point.mark, mark)
      }
    }
  }
}

pub proof fn furthest_decides(tree: Family, tips: [Point], id: RunId, furthest: Mark?) {
  require id < tree.runs.size, is_furthest(tree, tips, id, furthest)
  claim every time in lifetime(tree.runs[id]) {
    is_behind(tree, tips, id, time) == is_within(tree.runs[id], furthest, time)
  }

  claim run_cost_behind(tree, tips, id) == match furthest {
    some(mark) => own_cost(tree.runs[id], mark)
    none => 0
  }
}
