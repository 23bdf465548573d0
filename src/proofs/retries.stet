part of retries

proof fn parent_got_there(tree: Family, id: RunId, parent: Point, step: Step) {
  require id < tree.runs.size, tree.runs[id].origin.parent() == parent, got_to(tree.runs, id, step)
  claim got_to(tree.runs, parent.run, step)

  prove every heir in 0..tree.runs.size {
    if descends(tree.runs, heir, id) { descends(tree.runs, heir, parent.run) }
  }
}

proof fn no_heir_is_further(tree: Family, reaches: [Step], heir: RunId, id: RunId) {
  require reaches.size == tree.runs.size,
    heir < reaches.size,
    id < reaches.size,
    descends(tree.runs, heir, id)
  require every child, run in tree.runs {
    if run.origin.parent() is some(point) { reaches[point.run] >= reaches[child] }
  }

  claim reaches[heir] <= reaches[id]
  decreases heir

  if heir != id and tree.runs[heir].origin.parent() is some(point) {
    no_heir_is_further(tree, reaches, point.run, id)
  }
}

// `later` describes the runs from `start` on that have this source.
spec fn lists_attempts(
  runs: [Run],
  reaches: [Step],
  start: Int,
  source: Source,
  later: [Attempts],
) -> Bool {
  reaches.size == runs.size
    and 0 <= start
    and (every b in 0..later.size {
      every a in 0..b {
        later[a].since >= later[b].since and later[a].reach <= later[b].reach
      }
    })
    and (every entry in later {
      (any id in start..runs.size {
        source_of(runs[id]) == source and runs[id].first_load_time == entry.since
      })
        and any id in start..runs.size {
          source_of(runs[id]) == source
            and runs[id].first_load_time >= entry.since
            and reaches[id] == entry.reach
        }
    })
    and every id in start..runs.size {
      if source_of(runs[id]) == source {
        any entry in later {
          entry.since == runs[id].first_load_time and entry.reach >= reaches[id]
        }
      }
    }
}
