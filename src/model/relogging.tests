// Logs the pretend cluster's work in other ways, none of which may change the answers.

import ../curve
import ../events { Event }
import ../helpers { events_of_logs }
import ../hours
import ../losses
import ../order
import ../period { Period }
import ../replay
import ../report
import ../results
import ./answers { expect_true_hours }
import ./cluster { Layout, simulate_cluster }

test "a stop that's logged up to a minute before its job's last row changes nothing" (
  seed: u32,
  layout: Layout,
) {
  var cluster = simulate_cluster(seed, layout)
  logged = events_of_logs(cluster.logs.values())
  var early = copy logged
  for edit row in early {
    if not row.action.is_stop() { continue }
    tied = logged.filter(other => other.job == row.job and other.time == row.time)
    if tied.size > 1 and not tied.any(other => other.action is :start(_) | :load(_, _)) {
      row.time -= [1us, 400ms, 20s, 60s][cluster.rng.below(4)]
    }
  }

  expect report.text(replay.rebuild(order.chronological(early)))
    == report.text(replay.rebuild(order.chronological(logged)))
}

test "a run keeps its late rows, even if its job starts again at their time" (
  seed: u32,
  layout: Layout,
) {
  var cluster = simulate_cluster(seed, layout), logged = cluster.logged()
  ordered = order.chronological(logged)
  for at, stop in ordered {
    if not stop.action.is_stop() { continue }
    tied = ordered[..at].filter(row => row.job == stop.job and row.time == stop.time)

    // Any of these would be taken to begin the next run.
    if tied.is_empty() or tied.any(row => row.action is :start(_) | :load(_, _) | :step(0)) {
      continue
    }

    edit early = logged.first_where(row => row == stop) else panic("no stop has moved")
    early.time -= [1us, 400ms, 20s, 60s][cluster.rng.below(4)]
  }

  expect_true_hours(cluster, replay.rebuild(order.chronological(logged)))
}

test "a run's first steps may be in a log of their own, at the time of its load" (
  seed: u32,
  layout: Layout,
) {
  var cluster = simulate_cluster(seed, layout), logged = cluster.logged()
  ordered = order.chronological(logged)
  metrics = 2 * cluster.rng.below(cluster.logs.size + 1)
  for edit row in logged {
    row.place.log = if is_step_at_first_load(ordered, row) {
      metrics
    } else {
      2 * row.place.log + 1
    }
  }

  logged.sort_by(row => row.place.log)
  expect_true_hours(cluster, replay.rebuild(order.chronological(logged)))
}

// The job's only load of this time comes straight after its start, and no earlier run could have a
// row then.
fn is_step_at_first_load(ordered: [Event], row: Event) -> Bool {
  if row.action is not :step(_) { return false }
  own = ordered.filter(other => other.job == row.job and other.time <= row.time)
  start = own.find_last_where(other => other.action is :start(_)) else panic("it has started")
  own.get(start + 1) is some(first)
    and first.action is :load(_, _)
    and first.time == row.time
    and not own[start + 2..].any(other => other.action is :load(_, _))
    and (own[start].time < row.time
      or own[..start].last_items(1).all(last => last.action.is_stop() and last.time < row.time))
}

// Returns what the report, `--losses`, `--results` and every `--history` print for these rows.
fn all_output(logged: List<Event>, is_live: Bool) -> Text {
  tree = replay.rebuild(order.chronological(logged))
  lab = hours.sum(hours.divide(tree))
  report.text(tree, is_live)
    + report.losses_text(losses.rank(tree, Period {}, is_live), is_live)
    + report.chosen_text(results.rank(tree, ""), results.total(tree, ""), lab)
    + tree.results.map((_, last) => curve.csv_text(tree, last)).join("")
}

test "logging any loads twice in a row changes nothing that's printed" (
  seed: u32,
  layout: Layout,
  is_live: Bool,
) {
  var cluster = simulate_cluster(seed, layout), doubled = List<Event>()
  logged = cluster.logged()
  for row in logged {
    doubled.push(row)
    if row.action is :load(_, _) and cluster.one_in(2) { doubled.push(row) }
  }

  expect all_output(doubled, is_live) == all_output(logged, is_live)
}
