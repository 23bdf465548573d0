part of retries

// `reach` is the furthest of the later runs of this job that `counts` picks, or 0.
spec fn is_best(
  runs: [Run],
  reaches: [Step],
  id: Int,
  reach: Step,
  counts: fn(RunId) -> Bool,
) -> Bool {
  0 <= id < runs.size
    and reaches.size == runs.size
    and (reach == 0 or any later in id + 1..runs.size {
      runs[later].launch.job == runs[id].launch.job and counts(later) and reaches[later] == reach
    })
    and every later in id + 1..runs.size {
      if runs[later].launch.job == runs[id].launch.job and counts(later) { reaches[later] <= reach }
    }
}

spec fn is_fallback_reach(runs: [Run], reaches: [Step], id: RunId, reach: Step) -> Bool {
  is_best(runs, reaches, id, reach, later => later < runs.size and goes_back(runs, id, runs[later]))
}

spec fn are_by_job(runs: [Run], positions: [Position]) -> Bool {
  positions.size == runs.size and every a in 0..runs.size {
    every b in 0..runs.size {
      (positions[b].first <= positions[a].own < positions[b].own)
        == (a < b and runs[a].launch.job == runs[b].launch.job)
    }
  }
}

// `done` has just the runs whose turn is before that of `id`.
spec fn is_next(runs: [Run], done: [RunId], id: RunId) -> Bool {
  id < runs.size
    and every other in 0..runs.size { done.has(other) == (turn(runs, other) < turn(runs, id)) }
}

// The line has been raised for this run, which is either in it or above it.
spec fn has_seen(runs: [Run], done: [RunId], line: Line, id: RunId) -> Bool {
  id < runs.size
    and ((done.has(id) and line_of(runs[id]) == line)
      or (line is :children(parent) and done.has(parent) and goes_back(runs, parent, runs[id])))
}

spec fn held(lines: Map<Line, Slots>, line: Line, slot: Size) -> Step {
  if lines.get(line) is some(slots) { slots.holds(slot) } else { 0 }
}

// A line's slots are right for every run that could be in it or below it.
spec fn tracks(
  runs: [Run],
  reaches: [Step],
  positions: [Position],
  done: [RunId],
  lines: Map<Line, Slots>,
) -> Bool {
  every line: Line {
    every id, position in positions {
      if not (line is :children(parent) and id <= parent) {
        is_best(
          runs,
          reaches,
          id,
          held(lines, line, position.own),
          later => has_seen(runs, done, line, later),
        )
      }
    }
  }
}

proof fn sees_its_history(tree: Family, done: [RunId], id: RunId) {
  require is_next(tree.runs, done, id)
  claim every later in id + 1..tree.runs.size {
    has_seen(tree.runs, done, line_of(tree.runs[id]), later)
      == goes_back(tree.runs, id, tree.runs[later])
  }
}

proof fn reads_its_fallbacks(
  tree: Family,
  reaches: [Step],
  positions: [Position],
  done: [RunId],
  id: RunId,
  lines: Map<Line, Slots>,
) {
  require is_next(tree.runs, done, id),
    positions.size == tree.runs.size,
    tracks(tree.runs, reaches, positions, done, lines)
  claim is_fallback_reach(
    tree.runs,
    reaches,
    id,
    held(lines, line_of(tree.runs[id]), positions[id].own),
  )
}

proof fn still_tracks(
  tree: Family,
  reaches: [Step],
  positions: [Position],
  done: [RunId],
  id: RunId,
  before: Map<Line, Slots>,
  after: Map<Line, Slots>,
) {
  require is_next(tree.runs, done, id),
    are_by_job(tree.runs, positions),
    reaches.size == tree.runs.size
  require tracks(tree.runs, reaches, positions, done, before)
  require every line: Line {
    every position in positions {
      held(after, line, position.own)
        == if line == line_of(tree.runs[id]) or line == :children(id) {
          max(
            held(before, line_of(tree.runs[id]), position.own),
            if positions[id].first <= position.own < positions[id].own { reaches[id] } else { 0 },
          )
        } else {
          held(before, line, position.own)
        }
    }
  }

  claim tracks(tree.runs, reaches, positions, done + [id], after)

  sees_its_history(tree, done, id)
  (runs, own) = (tree.runs, line_of(tree.runs[id]))
  prove every later in id + 1..runs.size {
    has_seen(runs, done + [id], :children(id), later) == has_seen(runs, done, own, later)
  }

  prove every later in 0..runs.size {
    has_seen(runs, done + [id], own, later) == (later == id or has_seen(runs, done, own, later))
  }

  prove every line: Line {
    every later in 0..runs.size {
      if line != own and line != :children(id) {
        has_seen(runs, done + [id], line, later) == has_seen(runs, done, line, later)
      }
    }
  }
}

proof fn fallback_is_a_retry(tree: Family, reaches: [Step], id: RunId, reach: Step) {
  require is_fallback_reach(tree.runs, reaches, id, reach)
  require every at, furthest in reaches { got_to(tree.runs, at, furthest) }
  claim if tree.runs[id].ending.is_interrupted and reach > 0 {
    was_retried(tree.runs, id, Retry { from: tree.runs[id].progress.first, reach })
  }
}
