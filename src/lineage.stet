// Finds the work behind some tips. A tip is the last point of a history, such as a result or a
// checkpoint that a live job awaits.

part lineage_rules, proofs/lineage, proofs/lineage_costs

import ./costs { Cost }
import ./family { Family, Point, Run, RunId }
import ./history
import ./progress { Mark }
import ./proofs/counting
import ./timeline { cost_where, lifetime, own_cost, went_into }

// Returns the work that went into any of `tips`. What they share counts once.
pub fn work_behind(tree: Family, tips: [Point]) -> Cost {
  proved require every point in tips { family.was_reached(tree.runs, point) }
  claim result == cost_behind(tree, tips)

  var work: Cost = 0
  for id, furthest in furthest_marks(tree, tips) {
    // Each run adds its time once, however many tips need it.
    invariant work == range_list(0, id).sum(done => run_cost_behind(tree, tips, done))

    proof furthest_decides(tree, tips, id, furthest)
    if furthest is some(mark) { work += timeline.work_until(tree.runs[id], mark) }
  }

  work
}

// Returns the furthest mark of each run that's in the history of any of `tips`. Every history takes
// a run from its beginning, so the longest one covers the others, and shared work counts once.
pub fn furthest_marks(tree: Family, tips: [Point]) -> List<Mark?> {
  proved require every point in tips { family.was_reached(tree.runs, point) }
  claim result.size == tree.runs.size

  // Whatever a tip needs is covered.
  claim every point in tips { covers(result, point) }
  claim every id, run in tree.runs {
    if result[id] is not none and run.origin.parent() is some(point) { covers(result, point) }
  }

  // Nothing else is.
  claim every id, furthest in result {
    if furthest is some(mark) { is_needed(tree, tips, result, Point { run: id, mark }) }
  }

  claim every id, furthest in result { is_furthest(tree, tips, id, furthest) }

  var marks = List<Mark?>.filled(tree.runs.size, none)
  for point in tips { progress.keep_furthest(edit marks[point.run], point.mark) }

  for id, run in reverse tree.runs {
    if marks[id] is not none and run.origin.parent() is some(point) {
      progress.keep_furthest(edit marks[point.run], point.mark)
    }
  }

  proof marks_are_furthest(tree, tips, marks)
  marks
}

spec fn covers(marks: [Mark?], point: Point) -> Bool {
  point.run < marks.size
    and marks[point.run] is some(mark)
    and (mark.step, mark.time) >= (point.mark.step, point.mark.time)
}

// The point is a tip, or a run that's needed resumed from it.
spec fn is_needed(tree: Family, tips: [Point], marks: [Mark?], point: Point) -> Bool {
  tips.has(point) or any id, run in tree.runs {
    id < marks.size and marks[id] is not none and run.origin.parent() == point
  }
}
