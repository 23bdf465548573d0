// What a retry is. The claims use these, and none of it is built.
part of retries

// `heir` is the run `id`, or one of its descendants.
spec fn descends(runs: [Run], heir: RunId, id: RunId) -> Bool {
  decreases heir

  if heir == id { return true }
  parent = runs.get(heir)?.origin.parent() else return false
  parent.run < heir and descends(runs, parent.run, id)
}

// The run, or one of its descendants, stopped at this step.
spec fn got_to(runs: [Run], id: RunId, step: Step) -> Bool {
  any heir, run in runs { descends(runs, heir, id) and run.last_step() == step }
}

spec fn began_alike(a: Run, b: Run) -> Bool {
  match (a.origin, b.origin) {
    (:scratch, :scratch) => a.launch.job == b.launch.job
    (:outside(_, _), :outside(_, _)) => a.origin == b.origin
    (:checkpoint(_, x), :checkpoint(_, y)) => x.run == y.run and x.mark.step == y.mark.step
    else => false
  }
}

// `other` loaded a checkpoint of the history that the run `id` began with, or began as that did.
spec fn goes_back(runs: [Run], id: RunId, other: Run) -> Bool {
  decreases id
  claim if result and other.origin.parent() is some(point) { point.run < id }

  run = runs.get(id) else return false
  parent = run.origin.parent() else return began_alike(run, other)
  if parent.run >= id { return false }
  if other.origin.parent() is some(point)
      and point.run == parent.run
      and point.mark.step <= parent.mark.step {
    return true
  }

  goes_back(runs, parent.run, other)
}

// Returns the mark of the run `lost` from which `retry` took over, or none if it isn't a retry.
spec fn resumed_at(runs: [Run], lost: Int, retry: Int) -> Mark? {
  if not (0 <= lost < retry < runs.size) { return none }
  (earlier, later) = (runs[lost], runs[retry])
  if earlier.ending is :ended or later.first_load_time < earlier.until { return none }
  if later.origin.parent() is some(point) and point.run == lost { return point.mark }
  if later.launch.job == earlier.launch.job and goes_back(runs, lost, later) {
    return earlier.progress.first
  }

  if (earlier.saved?.step else 0) > earlier.first_step() { return none }
  if began_alike(earlier, later) { earlier.progress.first } else { none }
}

// Some run took over from `lost` at `retry.from`, and its line got to `retry.reach`.
pub spec fn was_retried(runs: [Run], lost: Int, retry: Retry) -> Bool {
  any id in 0..runs.size {
    resumed_at(runs, lost, id) == retry.from and got_to(runs, id, retry.reach)
  }
}

// Each of `found` happened, and any retry that's left out got no further than one that's there, or
// than where it took over.
pub spec fn stands_for_retries(runs: [Run], lost: Int, found: [Retry]) -> Bool {
  is_sound(runs, lost, found) and every retry: Retry {
    if was_retried(runs, lost, retry) { has_retry(found, retry.from, retry.reach) }
  }
}

spec fn is_sound(runs: [Run], lost: Int, found: [Retry]) -> Bool {
  every retry in found { was_retried(runs, lost, retry) }
}

spec fn has_retry(found: [Retry], from: Mark, reach: Step) -> Bool {
  reach <= from.step or any retry in found { retry.from == from and retry.reach >= reach }
}

spec fn is_furthest(runs: [Run], id: RunId, reach: Step) -> Bool {
  got_to(runs, id, reach) and every heir, run in runs {
    if descends(runs, heir, id) { run.last_step() <= reach }
  }
}
