// Adds up the kept work behind each result, and behind several of them together.

part results_rules

import ./costs { Cost }
import ./events { Step }
import ./family { Family, Point }
import ./hours
import ./lineage
import ./timeline

pub data Summary { name: Text, step: Step, kept: Cost }

// Returns the results whose names begin with `prefix`. The one with the most kept work is first.
pub fn rank(tree: Family, prefix: Str) -> List<Summary> {
  claim every summary in result {
    is_true_of(tree, summary) and summary.name.starts_with(prefix)
  }

  claim every name, _ in tree.results {
    if name.starts_with(prefix) { result.any(summary => summary.name == name) }
  }

  claim every later in 0..result.size {
    every earlier in 0..later { ranks_above(result[earlier], result[later]) }
  }

  summarize(tree)
    .filter(summary => summary.name.starts_with(prefix))
    .sorted_by(summary => (-summary.kept, summary.name[..]))
}

// Returns the lab's kept work for the results whose names begin with `prefix`. That's less than the
// sum of their own if they share any.
pub fn total(tree: Family, prefix: Str) -> Cost {
  claim result == lineage.cost_behind(tree, chosen_points(tree, prefix))

  chosen = tree.results.filter((name, _) => name.starts_with(prefix))
  lineage.work_behind(tree, chosen.values())
}

// Returns a summary of each result, in the order in which the log first names them.
pub fn summarize(tree: Family) -> List<Summary> {
  claim result.map(summary => summary.name) == tree.results.keys()
  claim every summary in result { is_true_of(tree, summary) }
  claim has_no_name_twice(result)

  inherited = inherited_work(tree)
  var summaries = List<Summary>()
  for name, point in tree.results {
    summaries.push(Summary { name, step: point.mark.step, kept: work_to(tree, inherited, point) })
  }

  summaries
}

// Returns the work in the checkpoint that each run loaded. Walking each result's history instead
// would be too slow when many results follow many restarts.
fn inherited_work(tree: Family) -> List<Cost> {
  claim result.size == tree.runs.size
  claim every id, work in result { work == lineage.loaded_cost(tree, tree.runs[id]) }

  var inherited = List<Cost>()
  for run in tree.runs {
    work = if run.origin.parent() is some(point) { work_to(tree, inherited, point) } else { 0 }
    inherited.push(work)
  }

  inherited
}

fn work_to(tree: Family, inherited: [Cost], point: Point) -> Cost {
  proved require family.was_reached(tree.runs, point)
  proved require point.run < inherited.size
    and inherited[point.run] == lineage.loaded_cost(tree, tree.runs[point.run])
  claim result == lineage.cost_behind(tree, [point])

  proof lineage.cost_builds_on_parent(tree, point)
  inherited[point.run] + timeline.work_until(tree.runs[point.run], point.mark)
}
