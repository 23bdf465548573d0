// Finds the steps that were computed again after a run was interrupted.

part fallbacks, retries_rules, proofs/fallbacks, proofs/retries

import ./events { Step }
import ./family { Family, Point, Run, RunId }
import ./progress { Mark }
import ./slots { Slots }

// After the interruption, a run resumed at `from`, and it or its descendants got as far as `reach`.
pub data Retry { from: Mark, reach: Step }

// Runs with the same source began in the same state. Nothing links two runs from scratch but their
// job's name.
type Source = job(Text) | outside(Text, Step) | state(RunId, Step)

fn source_of(run: Run) -> Source {
  match run.origin {
    :scratch => :job(run.launch.job)
    :outside(file, step) => :outside(file, step)
    :checkpoint(_, point) => :state(point.run, point.mark.step)
  }
}

// `reach` is the furthest that any run from one source got, of those that began at `since` or
// later.
data Attempts { since: Moment, reach: Step }

// Returns the retries of each run. A retry loads one of the run's saves. Or, if the run saved none
// of its work, the retry may begin where the run did. A later run of the same job may always begin
// there, or further back in the run's history.
pub fn find(tree: Family) -> List<List<Retry>> {
  claim result.size == tree.runs.size
  claim every id, found in result { stands_for_retries(tree.runs, id, found) }

  reaches = furthest_steps(tree)
  fallbacks = fallback_reaches(tree, reaches)
  var retries = List.filled(tree.runs.size, List<Retry>())
  var attempts = Map<Source, List<Attempts>>()  // Each list has the latest first.
  for id, run in reverse tree.runs {
    invariant retries.size == tree.runs.size
    invariant every lost, found in retries { is_sound(tree.runs, lost, found) }
    invariant every lost in 0..tree.runs.size {
      every retry in id..tree.runs.size {
        if resumed_at(tree.runs, lost, retry) is some(from)
            and (lost >= id or tree.runs[retry].origin.parent()?.run == lost) {
          has_retry(retries[lost], from, reaches[retry])
        }
      }
    }

    invariant every source: Source {
      lists_attempts(tree.runs, reaches, id, source, attempts.get(source) else [])
    }

    first = run.progress.first
    if run.origin.parent() is some(point)
        and tree.runs[point.run].was_interrupted_by(run.first_load_time) {
      retries[point.run].push(Retry { from: point.mark, reach: reaches[id] })
    }

    edit later = attempts.get_or_insert(source_of(run), [])
    count = later.partition_point(other => run.was_interrupted_by(other.since))
    if count > 0 and not has_saved_work(run) {
      retries[id].push(Retry { from: first, reach: later[count - 1].reach })
    }

    proof fallback_is_a_retry(tree, reaches, id, fallbacks[id])
    if run.ending.is_interrupted and fallbacks[id] > first.step {
      retries[id].push(Retry { from: first, reach: fallbacks[id] })
    }

    later.push(Attempts {
      since: run.first_load_time,
      reach: max(reaches[id], later.last()?.reach else 0),
    })
  }

  retries
}

fn has_saved_work(run: Run) -> Bool { run.saved is some(mark) and mark.step > run.first_step() }

// Returns the furthest step that each run or any of its descendants reached.
fn furthest_steps(tree: Family) -> List<Step> {
  claim result.size == tree.runs.size
  claim every id, reach in result { is_furthest(tree.runs, id, reach) }

  var reaches: List<Step> = tree.runs.map(run => run.last_step())
  for id, run in reverse tree.runs {
    invariant every at, reach in reaches {
      reach >= tree.runs[at].last_step() and got_to(tree.runs, at, reach)
    }

    // Children come after their parent, so a run's reach is final by the time that it's passed up.
    invariant every child in id..tree.runs.size {
      if tree.runs[child].origin.parent() is some(point) { reaches[point.run] >= reaches[child] }
    }

    if run.origin.parent() is some(point) {
      proof parent_got_there(tree, id, point, reaches[id])
      reaches[point.run] = max(reaches[point.run], reaches[id])
    }
  }

  prove every id, reach in reaches {
    every heir in 0..tree.runs.size {
      if descends(tree.runs, heir, id) { reaches[heir] <= reach }
    }
  } by {
    no_heir_is_further(tree, reaches, heir, id)
  }

  reaches
}
