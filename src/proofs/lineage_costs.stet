// How the cost behind some tips compares with the cost behind others.
part of lineage

// No run is twice in a history, so a run's own work adds to that of the checkpoint that it loaded.
pub proof fn cost_builds_on_parent(tree: Family, last: Point) {
  require last.run < tree.runs.size
  claim cost_behind(tree, [last])
    == loaded_cost(tree, tree.runs[last.run]) + own_cost(tree.runs[last.run], last.mark)

  run = tree.runs[last.run]
  loaded: [Point] = if run.origin.parent() is some(parent) { [parent] } else { [] }
  prove every id in 0..tree.runs.size {
    run_cost_behind(tree, [last], id)
      == run_cost_behind(tree, loaded, id)
        + if id == last.run { own_cost(run, last.mark) } else { 0 }
  } by {
    run_cost_builds_on_parent(tree, last, loaded, id)
  }

  counting.sum_with_one_more(
    tree.runs.size,
    last.run,
    own_cost(run, last.mark),
    id => run_cost_behind(tree, loaded, id),
    id => run_cost_behind(tree, [last], id),
  )
  prove every id in 0..tree.runs.size { run_cost_behind(tree, [], id) == 0 } by {
    furthest_decides(tree, [], id, none)
  }
}

proof fn run_cost_builds_on_parent(tree: Family, last: Point, loaded: [Point], id: RunId) {
  require last.run < tree.runs.size, id < tree.runs.size
  require if tree.runs[last.run].origin.parent() is some(parent) {
    loaded == [parent]
  } else {
    loaded.is_empty()
  }

  claim run_cost_behind(tree, [last], id)
    == run_cost_behind(tree, loaded, id)
      + if id == last.run { own_cost(tree.runs[id], last.mark) } else { 0 }

  run = tree.runs[id]
  if loaded.first() is some(parent) { history_goes_back(tree.runs, parent) }

  if id == last.run {
    prove every time in lifetime(run) {
      is_behind(tree, [last], id, time) == went_into(run, last.mark, time)
        and not is_behind(tree, loaded, id, time)
    }
  } else {
    prove every time in lifetime(run) {
      is_behind(tree, [last], id, time) == is_behind(tree, loaded, id, time)
    }
  }
}

proof fn history_goes_back(runs: [Run], last: Point) {
  claim every point: Point {
    if history.is_in_history(runs, last, point) { point == last or point.run < last.run }
  }

  decreases last.run

  if runs.get(last.run)?.origin.parent() is some(parent) and parent.run < last.run {
    history_goes_back(runs, parent)
  }
}

pub proof fn more_tips_cost_no_less(tree: Family, fewer: [Point], more: [Point]) {
  require every tip in fewer { more.has(tip) }
  claim cost_behind(tree, fewer) <= cost_behind(tree, more)

  prove every id in 0..tree.runs.size {
    run_cost_behind(tree, fewer, id) <= run_cost_behind(tree, more, id)
  }
}
