// Stitches together the parts of runs that led to a result.

import ./events { Step }
import ./family { Family, Point, Run, RunId }
import ./progress { Mark }

// The steps of one run from `after` + 1 to `through.step`. It has none if the run passed on just
// what it loaded.
pub data Segment { run: RunId, after: Step, through: Mark }

pub spec fn Segment.end(self) -> Point { Point { run: @run, mark: @through } }

// The point is `last`, or a checkpoint that `last` descends from.
pub spec fn is_in_history(runs: [Run], last: Point, point: Point) -> Bool {
  decreases last.run

  if point == last { return true }
  parent = runs.get(last.run)?.origin.parent() else return false
  parent.run < last.run and is_in_history(runs, parent, point)
}

// Returns the segments that lead to `last`, oldest first.
pub fn stitch(tree: Family, last: Point) -> List<Segment> {
  proved require family.was_reached(tree.runs, last)

  // It goes from a run with no parent to `last`, and each run loaded where the one before stops.
  claim result.size > 0 and tree.runs[result[0].run].origin.parent() is none
  claim result[result.size - 1].end() == last
  claim every at in 1..result.size {
    tree.runs[result[at].run].origin.parent() == result[at - 1].end()
  }

  claim every segment in result { segment.after == tree.runs[segment.run].first_step() }
  claim every segment in result { family.was_reached(tree.runs, segment.end()) }

  claim every point: Point {
    result.any(segment => segment.end() == point) == is_in_history(tree.runs, last, point)
  }

  // No step is missing or there twice.
  claim every step: Int {
    result.count(segment => segment.after < step <= segment.through.step)
      == if result[0].after < step <= last.mark.step { 1 } else { 0 }
  }

  var segments = List<Segment>(), point = last
  loop {
    invariant family.was_reached(tree.runs, point) and point.mark.step <= last.mark.step
    invariant last == if segments.is_empty() { point } else { segments[0].end() }
    invariant every segment in segments {
      family.was_reached(tree.runs, segment.end())
        and segment.after == tree.runs[segment.run].first_step()
    }

    // The segments are newest first until the end, so each one loaded where the next stops.
    invariant every at in 1..segments.size {
      tree.runs[segments[at - 1].run].origin.parent() == segments[at].end()
    }

    invariant if segments.last() is some(child) { tree.runs[child.run].origin.parent() == point }
    invariant every step: Int {
      segments.count(segment => segment.after < step <= segment.through.step)
        == if point.mark.step < step <= last.mark.step { 1 } else { 0 }
    }

    invariant every other: Point {
      is_in_history(tree.runs, last, other)
        == (segments.any(segment => segment.end() == other)
          or is_in_history(tree.runs, point, other))
    }

    run = tree.runs[point.run]
    segments.push(Segment { run: point.run, after: run.first_step(), through: point.mark })
    point = run.origin.parent() else break
  }

  segments.reverse()
  segments
}

// Names the steps from `after` + 1 to `through`.
pub fn show_steps(after: Step, through: Step) -> Text {
  if after == through { "none" } else { "{(after + 1).with_commas()}-{through.with_commas()}" }
}
