// What really became of the pretend cluster's time. This restates the rules apart from the code
// that it checks, on purpose.

import ../hours { Hours, Share }
import ../losses { Loss }
import ./cluster { Cluster, Process, Snapshot, Work }

fn began_alike(a: Process, b: Process) -> Bool {
  a.loaded == b.loaded and (a.loaded != Snapshot {} or a.job == b.job)
}

// Returns true if a later run of the same job began with just a part of what the lost run began
// with.
fn fell_back(cluster: Cluster, lost_id: Int, id: Int) -> Bool {
  (lost, retry) = (cluster.runs[lost_id], cluster.runs[id])
  if id <= lost_id or retry.job != lost.job { return false }
  if retry.loaded.saver is some(saver) {
    return lost.loaded.ancestors.has(saver)
      and retry.loaded.work.all(work => lost.loaded.work.has(work))
  }

  founder = cluster.runs[lost.loaded.ancestors.first() else lost_id]
  retry.loaded.outside == lost.loaded.outside
    and (retry.loaded.outside is not none or founder.job == lost.job)
}

// Returns true if a retry of the run began at or before `from`, and went on to `to` or beyond.
fn was_done_again(cluster: Cluster, lost_id: Int, from: Int, to: Int) -> Bool {
  lost = cluster.runs[lost_id]
  interrupted_at = lost.interrupted_at else return false
  for id, retry in cluster.runs {
    if retry.began < interrupted_at or retry.first() > from { continue }
    is_retry = retry.loaded.saver == lost_id
      or (not lost.has_saved_work() and began_alike(lost, retry))
      or fell_back(cluster, lost_id, id)
    if not is_retry { continue }

    goal = max(to, max(retry.first(), lost.first()) + 1)
    if retry.last() >= goal { return true }
    if cluster.runs.any(heir => heir.loaded.ancestors.has(id) and heir.last() >= goal) {
      return true
    }
  }

  false
}

fn Process.cost(self, minutes: Int) -> i128 { i128(60_000_000) * minutes * @devices }

pub fn cost_of(cluster: Cluster, work: Work) -> i128 {
  run = cluster.runs[work.run]
  run.cost(run.steps[work.step - run.first() - 1])
}

pub fn is_last_of_live_job(cluster: Cluster, id: Int) -> Bool {
  run = cluster.runs[id]
  not cluster.runs[id + 1..].any(later => later.job == run.job)
    and run.interrupted_at is not none
    and cluster.latest_row - 60 * run.last_row <= 24 * 60
}

fn is_still_running(cluster: Cluster, id: Int) -> Bool {
  is_last_of_live_job(cluster, id) and not cluster.runs[id].is_killed
}

// Returns the steps that the live jobs have loaded, or would load if they went on.
fn awaited_work(cluster: Cluster) -> List<Work> {
  var awaited = List<Work>()
  for id, last in cluster.runs {
    if not is_last_of_live_job(cluster, id) { continue }
    run = cluster.runs.last_where(
      own => own.job == last.job and (own.is_ready() or own.interrupted_at is none)
    ) else continue
    if is_still_running(cluster, id) and last.is_ready() {
      awaited.extend(last.loaded.work)
    } else if run.interrupted_at is not none {
      awaited.extend((run.furthest_save else run.loaded).work)
    }
  }

  awaited
}

// Returns what became of the run's time, in order, with the minutes of each part.
fn fates(cluster: Cluster, id: Int, is_live: Bool) -> List<(Share, Int)> {
  run = cluster.runs[id]
  is_running = is_live and is_still_running(cluster, id)
  awaited: List<Work> = if is_live { awaited_work(cluster) } else { [] }
  var parts: List<(Share, Int)> = [(:startup, run.startup)]
  for at, minutes in run.steps {
    work = Work { run: id, step: run.first() + at + 1 }
    if cluster.results.any((_, snapshot) => snapshot.work.has(work)) {
      parts.push((:kept, minutes))
    } else if is_running or awaited.has(work) {
      parts.push((:pending, minutes))
    } else if was_done_again(cluster, id, work.step - 1, work.step) {
      parts.push((:repeated, minutes))
    } else {
      parts.push((:abandoned, minutes))
    }
  }

  if is_running {
    parts.push((:pending, run.unreported))
  } else if was_done_again(cluster, id, run.last(), run.last()) {
    parts.push((:repeated, run.unreported))
  } else {
    parts.push((:abandoned, run.unreported))
  }

  parts
}

// What's asked of the cluster. The period is in minutes.
pub data Question { from: Int = 0, to: Int = Int.max_value(), is_live: Bool = false }

pub fn hours_of(cluster: Cluster, id: Int, asked: Question = Question {}) -> Hours {
  run = cluster.runs[id]
  var counted = Hours {}, clock = 60 * run.started
  for (share, minutes) in fates(cluster, id, asked.is_live) {
    cost = run.cost(max(min(clock + minutes, asked.to) - max(clock, asked.from), 0))
    clock += minutes
    match share {
      :kept => counted.kept += cost
      :pending => counted.pending += cost
      :repeated => counted.repeated += cost
      :startup => counted.startup += cost
      :abandoned => counted.abandoned += cost
    }
  }

  counted
}

fn is_restart(cluster: Cluster, id: Int, is_live: Bool) -> Bool {
  run = cluster.runs[id]
  if cluster.runs[..id].last_where(earlier => earlier.job == run.job)?.interrupted_at is not none {
    return true
  }

  saver = run.loaded.saver else return false
  if is_live and is_still_running(cluster, saver) { return false }
  cluster.runs[saver].interrupted_at is some(at) and at <= run.began
}

pub fn loss_of(cluster: Cluster, job: Str, asked: Question) -> Loss {
  var loss = Loss {}
  for id, run in cluster.runs {
    if run.job != job { continue }
    spent = hours_of(cluster, id, asked)
    loss.spent = hours.sum([loss.spent, spent])
    loss.lost += spent.repeated
    if is_restart(cluster, id, asked.is_live) {
      loss.lost += spent.startup
      if asked.from <= 60 * run.started < asked.to { loss.restarts += 1 }
    }
  }

  loss
}
