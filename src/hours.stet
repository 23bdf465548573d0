// Divides each run's time into kept work, pending work, repeated work, startup and abandoned
// branches.

part hours_rules, proofs/hours

import ./costs { Cost }
import ./family { Family, Point, Run, RunId }
import ./history
import ./lineage { is_before_a_tip, is_behind, is_within }
import ./live { Prospects }
import ./period { Period }
import ./progress { Mark }
import ./proofs/counting
import ./retries { Retry }
import ./spans { Span, covered, is_in, time_in }
import ./timeline { is_startup, lifetime }

pub table Share | title: Str {
  kept          | "Kept work"
  pending       | "Pending work"
  repeated      | "Repeated work"
  startup       | "Startup"
  abandoned     | "Abandoned branches"
}

pub data Hours {
  kept: Cost = 0,
  pending: Cost = 0,
  repeated: Cost = 0,
  startup: Cost = 0,
  abandoned: Cost = 0,
}

pub fn Hours.of(self, share: Share) -> Cost {
  match share {
    :kept => @kept
    :pending => @pending
    :repeated => @repeated
    :startup => @startup
    :abandoned => @abandoned
  }
}

pub fn Hours.total(self) -> Cost { @kept + @pending + @repeated + @startup + @abandoned }

pub fn sum(parts: [Hours]) -> Hours {
  claim result.kept == parts.sum(part => part.kept)
  claim result.pending == parts.sum(part => part.pending)
  claim result.repeated == parts.sum(part => part.repeated)
  claim result.startup == parts.sum(part => part.startup)
  claim result.abandoned == parts.sum(part => part.abandoned)

  Hours {
    kept: parts.sum(part => part.kept),
    pending: parts.sum(part => part.pending),
    repeated: parts.sum(part => part.repeated),
    startup: parts.sum(part => part.startup),
    abandoned: parts.sum(part => part.abandoned),
  }
}

// No time is lost or counted twice.
spec fn adds_up(spent: Hours, run: Run, period: Period) -> Bool {
  from = max(run.launch.time, period.from else run.launch.time)
  to = min(run.until, period.to else run.until)
  spent.kept + spent.pending + spent.repeated + spent.startup + spent.abandoned
    == max(to.micros() - from.micros(), 0) * run.launch.devices
}

// How far into a run the results' histories go, and those of the live jobs. If it's still running,
// a result may yet need all of it.
data Needs { kept: Mark?, pending: Mark?, is_running: Bool }

// Returns the hours that each run spent in the period. `is_live` says that the cluster is still
// running.
pub fn divide(tree: Family, period: Period = Period {}, is_live: Bool = false) -> List<Hours> {
  claim result.size == tree.runs.size
  claim every id, run in tree.runs { adds_up(result[id], run, period) }

  // Each microsecond of the period is in the share that `fate` gives it, which the whole log
  // decides.
  claim every id, run in tree.runs {
    has_shares(result[id], run, period, time => fate(tree, is_live, id, time))
  }

  claim every id, spent in result {
    every share: Share { spent.of(share) == due(tree, period, is_live, id, share) }
  }

  prospects = if is_live { live.find(tree) } else { Prospects {} }
  kept = lineage.furthest_marks(tree, tree.results.values())
  pending = lineage.furthest_marks(tree, prospects.checkpoints)
  retried = retries.find(tree)
  var hours = List<Hours>()
  for id, run in tree.runs {
    invariant hours.size == id
    invariant every done in 0..id {
      adds_up(hours[done], tree.runs[done], period)
        and has_shares(
          hours[done],
          tree.runs[done],
          period,
          time => fate(tree, is_live, done, time),
        )
    }

    proof retries_are_on_its_way(tree, id, retried[id])
    needs = Needs { kept: kept[id], pending: pending[id], is_running: prospects.running.has(id) }
    proof lineage.furthest_decides(tree, tree.results.values(), id, kept[id])
    proof lineage.furthest_decides(tree, prospects.checkpoints, id, pending[id])
    spent = divide_run(run, period, needs, retried[id])
    proof fates_agree(tree, is_live, id, period, needs, retried[id], spent)
    hours.push(spent)
  }

  hours
}

fn divide_run(run: Run, period: Period, needs: Needs, retried: [Retry]) -> Hours {
  proved require run.is_in_order()
  proved require if needs.kept is some(mark) { run.progress.passes_through(mark) }
  proved require if needs.pending is some(mark) { run.progress.passes_through(mark) }
  proved require every retry in retried { run.progress.passes_through(retry.from) }
  claim adds_up(result, run, period)
  claim has_shares(result, run, period, time => fate_in_run(run, needs, retried, time))
  claim never panics

  start = period.clip(run.launch.time)
  end = period.clip(run.until)
  ready = period.clip(timeline.ready_time(run))
  kept_end = if needs.kept is some(mark) {
    period.clip(timeline.finish_time(run, mark))
  } else {
    ready
  }

  pending_end = match needs.pending {
    _ if needs.is_running => end
    some(mark) => max(period.clip(timeline.finish_time(run, mark)), kept_end)
    none => kept_end
  }

  spans = retried.filter_map(retry => redone_span(run, retry)?.within(period))
  repeated = covered(spans, pending_end)
  prove spans.all(span => span.to <= end)
  proof count_fates(
    run,
    period,
    ready,
    kept_end,
    pending_end,
    spans,
    time => fate_in_run(run, needs, retried, time),
  )
  devices = run.launch.devices
  Hours {
    startup: costs.of(ready - start, devices),
    kept: costs.of(kept_end - ready, devices),
    pending: costs.of(pending_end - kept_end, devices),
    repeated: costs.of(repeated, devices),
    abandoned: costs.of(end - pending_end - repeated, devices),
  }
}

// Returns when the run did the steps that the retry did again. The time after the run's last report
// went on steps that nobody counted, and is repeated if the retry caught up with that report.
fn redone_span(run: Run, retry: Retry) -> Span? {
  proved require run.is_in_order() and run.progress.passes_through(retry.from)
  claim if result is some(span) { span.from <= span.to <= run.until }
  claim every time in lifetime(run) {
    redoes(run, retry, time) == (result is some(span) and span.has(time))
  }

  if retry.reach <= retry.from.step { return none }
  to = if retry.reach >= run.last_step() { run.until } else { run.progress.time_at(retry.reach) }
  prove every mark: Mark {
    if run.progress.passes_through(mark) and mark.step < retry.reach < run.last_step() {
      mark.time <= to
    }
  } by {
    progress.later_step_is_no_earlier(run.progress, mark, Mark { time: to, step: retry.reach })
  }

  Span { from: retry.from.time, to }
}
