// Stitches together the parts of runs that led to a result.

import ./events { Step }
import ./family { Family, Point, RunId }
import ./progress { Mark }

// The steps of one run from `after` + 1 to `through.step`. It has none if the run passed on just
// what it loaded.
pub data Segment { run: RunId, after: Step, through: Mark }

// Returns the segments that lead to `last`, oldest first.
pub fn stitch(tree: Family, last: Point) -> List<Segment> {
  var segments = List<Segment>(), point = last
  loop {
    run = tree.runs[point.run]
    segments.push(Segment { run: point.run, after: run.first_step(), through: point.mark })
    point = run.origin.parent() else break
  }

  segments.reverse()
  segments
}

// Names the steps from `after` + 1 to `through`.
pub fn show_steps(after: Step, through: Step) -> Text {
  if after == through { "none" } else { "{(after + 1).with_commas()}-{through.with_commas()}" }
}
