// Compares the program's answers with the truth about the pretend cluster.

import ../curve
import ../family { Family }
import ../history
import ../hours { Hours }
import ../losses { Loss }
import ../period { Period }
import ../report
import ../results
import ./cluster { Cluster, Layout, Work, simulate_cluster }
import ./truth { Question }

test "each result's history is just the steps that went into it" (seed: u32, layout: Layout) {
  var cluster = simulate_cluster(seed, layout)
  tree = cluster.rebuild()
  expect tree.results.size == cluster.results.size
  for name, snapshot in cluster.results {
    var found = List<(Text, Int)>()
    for segment in history.stitch(tree, tree.results[name]) {
      for done in segment.after..segment.through.step {
        found.push((tree.runs[segment.run].launch.label(), done + 1))
      }
    }

    expect found == snapshot.work.map(work => (cluster.label(work.run), work.step))
  }
}

test "each result's curve rises through its own steps, at their true cost" (
  seed: u32,
  layout: Layout,
) {
  var cluster = simulate_cluster(seed, layout)
  tree = cluster.rebuild()
  for name, snapshot in cluster.results {
    samples = curve.samples(tree, tree.results[name])
    steps = samples.map(sample => sample.mark.step)
    expect steps.first() == snapshot.base and steps.last() == snapshot.step()
    expect every at in 1..steps.size { steps[at - 1] < steps[at] }
    for sample in samples[1..] {
      done = snapshot.work[..sample.mark.step - snapshot.base]
      expect tree.runs[sample.run].launch.label() == cluster.label(done[done.size - 1].run)
      expect sample.work == done.sum(work => truth.cost_of(cluster, work))
    }
  }
}

pub fn expect_true_hours(cluster: Cluster, tree: Family, is_live: Bool = false) {
  var found = Map<Text, Hours>(), expected = Map<Text, Hours>()
  for id, counted in hours.divide(tree, is_live: is_live) {
    found[tree.runs[id].launch.label()] = counted
  }

  for id in 0..cluster.runs.size {
    expected[cluster.label(id)] = truth.hours_of(cluster, id, Question { is_live })
  }

  expect found == expected
}

test "each run's hours are what became of its steps" (seed: u32, layout: Layout) {
  var cluster = simulate_cluster(seed, layout)
  tree = cluster.rebuild()
  expect_true_hours(cluster, tree)
}

test "on a live cluster, the steps that live jobs have or await are pending" (
  seed: u32,
  layout: Layout,
) {
  var cluster = simulate_cluster(seed, layout)
  cluster.add_latecomer()
  tree = cluster.rebuild()
  expect_true_hours(cluster, tree, is_live: true)
}

test "each job's line has its true losses in the period" (
  seed: u32,
  layout: Layout,
  is_live: Bool,
) {
  var cluster = simulate_cluster(seed, layout)
  cluster.add_latecomer()
  from = 20 * cluster.rng.below(3 * cluster.now)
  to = from + 20 * cluster.rng.between(1, 3 * cluster.now)
  period = Period { from: Moment.from_seconds(60 * from), to: Moment.from_seconds(60 * to) }
  lines = losses.rank(cluster.rebuild(), period, is_live)
  expected = ["job0", "job1", "job2", "latecomer"]
    .map(job => losses.Line {
      job,
      loss: truth.loss_of(cluster, job, Question { from, to, is_live }),
    })
    .filter(line => line.loss != Loss {})
  expect lines == expected.sorted_by(line => -line.loss.lost)
}

// Every time here is in whole minutes, so none is halfway between two hundredths of an hour.
fn hours_text(cost: i128) -> Text { (F64(Int(cost / 60_000_000)) / 60.0).to_fixed(2) }

test "the report prints the lab's true hours, and each result's" (seed: u32, layout: Layout) {
  var cluster = simulate_cluster(seed, layout)
  lines = report.text(cluster.rebuild()).lines().map(line => line.words().list().join(" "))
  spent = List.filled_by(cluster.runs.size, id => truth.hours_of(cluster, id))
  shares: [(Str, i128)] = [
    ("Kept work", spent.sum(run => run.kept)),
    ("Repeated work", spent.sum(run => run.repeated)),
    ("Startup", spent.sum(run => run.startup)),
    ("Abandoned branches", spent.sum(run => run.abandoned)),
  ]
  for at, (name, cost) in shares {
    expect lines[at + 1].starts_with("{name} {hours_text(cost)} ")
  }

  expect lines[5].starts_with("Total {hours_text(shares.sum(((_, cost)) => cost))} ")

  var separately = i128(0)
  for name, snapshot in cluster.results {
    work = snapshot.work.sum(done => truth.cost_of(cluster, done))
    separately += work
    expect lines.has("RESULT {name}: step {snapshot.step()}, {hours_text(work)} hours kept")
  }

  expect lines.any(
    line => line.starts_with("The results add up to {hours_text(separately)} hours.")
  ) == (separately > shares[0].1)
}

test "the chosen results have their true hours, and each step is in their total once" (
  seed: u32,
  layout: Layout,
) {
  var cluster = simulate_cluster(seed, layout)
  tree = cluster.rebuild()
  for prefix in ["", "paper-", "paper-a", "paper-b"] {
    var expected = List<results.Summary>(), steps = List<Work>()
    for name in cluster.results.keys().sorted() {
      if not name.starts_with(prefix) { continue }
      snapshot = cluster.results[name]
      kept = snapshot.work.sum(work => truth.cost_of(cluster, work))
      expected.push(results.Summary { name, step: snapshot.step(), kept })
      for work in snapshot.work { steps.push_unique(work) }
    }

    expect results.rank(tree, prefix) == expected.sorted_by(summary => -summary.kept)
    expect results.total(tree, prefix) == steps.sum(work => truth.cost_of(cluster, work))
  }
}

test "the pretend cluster has all four kinds of hours, and is untidy" {
  var cluster = simulate_cluster(1, :one_log)
  lab = hours.sum(List.filled_by(cluster.runs.size, id => truth.hours_of(cluster, id)))
  expect lab.kept > 0 and lab.repeated > 0 and lab.startup > 0 and lab.abandoned > 0

  runs = cluster.rebuild().runs
  expect every ending in family.Ending.all { runs.any(run => run.ending == ending) }
  expect runs.any(run => run.origin is :outside(_, _))
  expect cluster.runs.any(run => run.unreported > 0)
  expect cluster.runs.any(run => run.steps.min() != run.steps.max())
}

test "the pretend cluster has jobs that are running, waiting and no longer live" {
  var kinds = Set<Text>()
  for seed in 0..20 {
    var cluster = simulate_cluster(u32(seed), :one_log)
    cluster.add_latecomer()
    for job in ["job0", "job1", "job2"] {
      id = cluster.runs.find_last_where(run => run.job == job) else continue
      last = cluster.runs[id]
      if last.interrupted_at is none { continue }
      kinds.add(match (truth.is_last_of_live_job(cluster, id), last.is_ready(), last.is_killed) {
        (false, _, _) => "stale"
        (true, false, _) => "passed over"
        (true, true, true) => "killed"
        (true, true, false) => "running"
      })
    }
  }

  expect kinds.size == 4
}
