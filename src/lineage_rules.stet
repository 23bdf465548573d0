// What it means for work to be behind a tip. The claims use these, and none of it is built.
part of lineage

pub spec fn is_before_a_tip(tree: Family, tips: [Point], point: Point) -> Bool {
  any last in tips { history.is_in_history(tree.runs, last, point) }
}

// It went into at least one of the tips.
pub spec fn is_behind(tree: Family, tips: [Point], id: Int, time: Int) -> Bool {
  0 <= id < tree.runs.size and any point: Point {
    point.run == id
      and is_before_a_tip(tree, tips, point)
      and went_into(tree.runs[id], point.mark, time)
  }
}

pub spec fn run_cost_behind(tree: Family, tips: [Point], id: Int) -> Int {
  run = tree.runs.get(id) else return 0
  cost_where(run, time => is_behind(tree, tips, id, time))
}

// All the lab's time that went into any of the tips, with each microsecond counted once.
pub spec fn cost_behind(tree: Family, tips: [Point]) -> Int {
  range_list(0, tree.runs.size).sum(id => run_cost_behind(tree, tips, id))
}

// The work in the checkpoint that the run loaded.
pub spec fn loaded_cost(tree: Family, run: Run) -> Int {
  if run.origin.parent() is some(parent) { cost_behind(tree, [parent]) } else { 0 }
}

// `furthest` is the run's last mark that's in the history of any tip.
pub spec fn is_furthest(tree: Family, tips: [Point], id: RunId, furthest: Mark?) -> Bool {
  (if furthest is some(mark) {
    is_before_a_tip(tree, tips, Point { run: id, mark })
      and family.was_reached(tree.runs, Point { run: id, mark })
  })
    and every point: Point {
      if point.run == id and is_before_a_tip(tree, tips, point) {
        furthest is some(mark) and progress.leads_to(point.mark, mark)
      }
    }
}

pub spec fn is_within(run: Run, furthest: Mark?, time: Int) -> Bool {
  furthest is some(mark) and went_into(run, mark, time)
}
