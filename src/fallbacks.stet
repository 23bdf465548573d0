// Finds how far each job got after going back to before one of its runs.
//
// Histories can be long, so this doesn't walk them. It goes down the family tree instead, with a
// slot for each run. A run that begins on the way raises the slots of its job's earlier runs to its
// reach, and a run reads its own slot when its turn comes.
part of retries

// Runs in one line begin at steps of the same run, or have no parent and begin alike.
type Line = root(Source) | children(RunId)

fn line_of(run: Run) -> Line {
  if run.origin.parent() is some(point) { :children(point.run) } else { :root(source_of(run)) }
}

// Returns, for each run, the furthest reach of its job's later runs that began in its history, no
// further on than it did. That's 0 if there are none.
fn fallback_reaches(tree: Family, reaches: [Step]) -> List<Step> {
  proved require reaches.size == tree.runs.size
  claim result.size == tree.runs.size
  claim every id, reach in result { is_fallback_reach(tree.runs, reaches, id, reach) }

  (positions, size) = position_by_job(tree.runs)
  var found = List<Step>.filled(tree.runs.size, 0), lines = Map<Line, Slots>()
  ids = downward(tree.runs)
  for at, id in ids {
    invariant every done in ids[..at] { is_fallback_reach(tree.runs, reaches, done, found[done]) }
    invariant every _, slots in lines { slots.size == size }
    invariant tracks(tree.runs, reaches, positions, ids[..at], lines)

    spec before = lines
    edit line = lines.get_or_insert(line_of(tree.runs[id]), Slots.new(size))
    found[id] = line.get(positions[id].own)
    line.raise(positions[id].first, positions[id].own, reaches[id])
    inherited = copy line
    lines[:children(id)] = inherited
    proof reads_its_fallbacks(tree, reaches, positions, ids[..at], id, before)
    proof still_tracks(tree, reaches, positions, ids[..at], id, before, lines)
  }

  found
}

// Returns the runs with parents before their children, and each line by step. Of runs at the same
// step, the later comes first, as it may be a retry of the earlier.
fn downward(runs: [Run]) -> List<RunId> {
  claim every id in 0..runs.size { result.has(id) }
  claim every at, id in result { is_next(runs, result[..at], id) }

  var ids: List<RunId> = List.filled_by(runs.size, id => id)
  ids.sort_by(id => turn(runs, id))
  ids
}

fn turn(runs: [Run], id: RunId) -> (Int, Step, Int) {
  require id < runs.size

  parent: Int = runs[id].origin.parent()?.run else -1
  (parent, runs[id].first_step(), -id)
}

// A run's slot is `own`, and its job's earlier runs have `first..own`.
data Position { first: Size, own: Size }

// Returns each run's position, and the number of slots.
fn position_by_job(runs: [Run]) -> (List<Position>, Size) {
  claim are_by_job(runs, result.0) and every position in result.0 { position.own < result.1 }

  var counts = Map<Text, Size>(), numbers = List<Size>()
  for id, run in runs {
    invariant numbers.size == id
    invariant every done in 0..id {
      counts.get(runs[done].launch.job) is some(count) and numbers[done] < count
    }

    invariant every later in 0..id {
      every earlier in 0..later {
        if runs[earlier].launch.job == runs[later].launch.job { numbers[earlier] < numbers[later] }
      }
    }

    edit count = counts.get_or_insert(run.launch.job, 0)
    numbers.push(count)
    count += 1
  }

  var firsts = Map<Text, Size>(), size: Size = 0
  for job, count in counts {
    invariant every name, _ in counts { firsts.has(name) or _rest.has(name) }
    invariant every name, first in firsts { counts.get(name) is some(own) and first + own <= size }
    invariant every a, first in firsts {
      every b, other in firsts {
        a == b or first + counts[a] <= other or other + counts[b] <= first
      }
    }

    firsts[job] = size
    size += count
  }

  var positions = List<Position>()
  for id, run in runs {
    invariant positions.size == id
    invariant every done, position in positions {
      position.first == firsts[runs[done].launch.job]
        and position.own == position.first + numbers[done]
    }

    first = firsts[run.launch.job]
    positions.push(Position { first, own: first + numbers[id] })
  }

  (positions, size)
}
