// A pretend cluster that writes a log, and knows the truth behind it. Every step takes an hour, and
// a checkpoint is the whole list of the steps that went into it, so nothing has to be stitched.

import random
import ./curve
import ./helpers { family_of }
import ./history
import ./hours { Hours }

// One step, as it was computed by one run.
data Work { run: Int, step: Int }

// `saver` and `ancestors` are runs.
data Snapshot { saver: Int, ancestors: List<Int>, work: List<Work> }

data Process {
  job: Text,
  devices: Int,
  began: Int,
  loaded: Snapshot? = none,
  work: List<Work> = [],
  is_ready: Bool = false,
  startup: Int = 0,
  writing: (Text, Snapshot)? = none,
  has_saved_work: Bool = false,
  killed_at: Int? = none,
}

fn Process.first(self) -> Int { @loaded?.work.size else 0 }
fn Process.ancestors(self) -> List<Int> { @loaded?.ancestors else [] }

data Cluster {
  now: Int = 0,
  rows: List<Text> = [],
  runs: List<Process> = [],
  live: Map<Text, Int> = Map(),
  files: Map<Text, Snapshot> = Map(),
  results: Map<Text, Snapshot> = Map(),
}

fn Cluster.log(edit self, job: Str, cells: Str) { @rows.push("{@now} {job} {cells}") }

fn Cluster.pass_an_hour(edit self) {
  @now += 1
  for _, id in @live {
    edit run = @runs[id]
    if run.is_ready {
      run.work.push(Work { run: id, step: run.work.size + 1 })
    } else {
      run.startup += 1
    }
  }
}

fn Cluster.launch(edit self, job: Str, devices: Int) {
  @live[job] = @runs.size
  @runs.push(Process { job, devices, began: @now })
}

// Loads the file if there is one, and otherwise starts from scratch.
fn Cluster.get_ready(edit self, job: Str, file: Str) {
  id = @live[job]
  if @files.get(file) is some(snapshot) {
    @runs[id] = Process { ..@runs[id], loaded: snapshot, work: snapshot.work, began: @now }
    @log(job, "load - {file}")
  }

  @runs[id].is_ready = true
  @log(job, "step {@runs[id].work.size}")
}

fn Cluster.stop(edit self, job: Str, event: Str) {
  id = @live.swap_remove(job) else return
  @log(job, if @runs[id].is_ready { "{event} {@runs[id].work.size}" } else { "{event}" })
  if event == "kill" { @runs[id].killed_at = @now }
}

fn Cluster.finish_save(edit self, job: Str) {
  id = @live[job]
  (file, snapshot) = @runs[id].writing.take() else return
  if snapshot.work.size > @runs[id].first() { @runs[id].has_saved_work = true }

  // Without this report, no reader could tell a save in the background from a pause to save.
  if @runs[id].work.size > snapshot.work.size { @log(job, "step {@runs[id].work.size}") }
  @log(job, "saved {snapshot.work.size} {file}")
  @files[file] = snapshot
}

fn Cluster.act(edit self, edit rng: random.Rng) {
  job = "job{rng.below(3)}"
  file = "file{rng.below(3)}"
  id = @live.get(job) else {
    devices = 1 + rng.below(3)
    @launch(job, devices)
    return @log(job, "start - - {devices}")
  }

  run = copy @runs[id]
  choice = rng.below(16)
  if choice < 3 {
    return @stop(job, if choice == 0 { "end" } else { "kill" })
  }

  if not run.is_ready { return @get_ready(job, file) }

  step = run.work.size
  snapshot = Snapshot { saver: id, ancestors: run.ancestors() + [id], work: run.work }
  match choice {
    3..=7 => {
      @log(job, "saving {step} {file}")
      @runs[id].writing = (file, snapshot)
      if choice > 4 { @finish_save(job) }
    }
    8..=10 => @finish_save(job)
    11 => {
      name = "result{rng.below(4)}"
      @log(job, "result {step} {name}")
      @results[name] = snapshot
    }
    12 if @files.has(file) => {
      @log(job, "step {step}")
      @runs[id].killed_at = @now
      @launch(job, run.devices)
      @get_ready(job, file)
    }
    else => @log(job, "step {step}")
  }
}

fn simulate_cluster(seed: u32) -> Cluster {
  var rng = random.new(seed), cluster = Cluster {}
  for _ in 0..120 {
    if rng.below(3) == 0 { cluster.pass_an_hour() } else { cluster.act(edit rng) }
  }

  for job in cluster.live.keys() { cluster.stop(job, "kill") }
  cluster
}

fn began_alike(a: Process, b: Process) -> Bool {
  if a.loaded is none and b.loaded is none { return a.job == b.job }
  a.loaded?.saver == b.loaded?.saver and a.first() == b.first()
}

fn Cluster.was_done_again(self, work: Work) -> Bool {
  lost = @runs[work.run]
  killed_at = lost.killed_at else return false
  for id, retry in @runs {
    if retry.began < killed_at or retry.first() >= work.step { continue }
    if retry.loaded?.saver != work.run and (lost.has_saved_work or not began_alike(lost, retry)) {
      continue
    }

    if retry.work.size >= work.step { return true }
    if @runs.any(heir => heir.ancestors().has(id) and heir.work.size >= work.step) { return true }
  }

  false
}

fn Cluster.hours_of(self, run: Process) -> Hours {
  one_hour = i128(3_600_000_000) * run.devices
  var counted = Hours { startup: one_hour * run.startup }
  for work in run.work[run.first()..] {
    if @results.any((_, snapshot) => snapshot.work.has(work)) {
      counted.kept += one_hour
    } else if @was_done_again(work) {
      counted.repeated += one_hour
    } else {
      counted.abandoned += one_hour
    }
  }

  counted
}

fn Cluster.label(self, id: Int) -> Text {
  job = @runs[id].job
  number = @runs[..=id].count(run => run.job == job)
  if number == 1 { job } else { "{job}#{number}" }
}

test "each result's history is just the steps that went into it" (seed: u32) {
  cluster = simulate_cluster(seed)
  tree = family_of(cluster.rows.map(row => row[..]))
  expect tree.results.size == cluster.results.size
  for name, snapshot in cluster.results {
    var found = List<(Text, Int)>()
    for segment in history.stitch(tree, tree.results[name]) {
      for done in segment.after..segment.through.step {
        found.push((tree.runs[segment.run].launch.label(), done + 1))
      }
    }

    expect found == snapshot.work.map(work => (cluster.label(work.run), work.step))
  }
}

test "each result's curve rises through its own steps, at their true cost" (seed: u32) {
  cluster = simulate_cluster(seed)
  tree = family_of(cluster.rows.map(row => row[..]))
  for name, snapshot in cluster.results {
    samples = curve.samples(tree, tree.results[name])
    steps = samples.map(sample => sample.mark.step)
    expect steps.first() == 0 and steps.last() == snapshot.work.size
    expect every at in 1..steps.size { steps[at - 1] < steps[at] }
    for sample in samples[1..] {
      done = snapshot.work[..sample.mark.step]
      expect tree.runs[sample.run].launch.label() == cluster.label(done[done.size - 1].run)
      expect sample.work == i128(3_600_000_000) * done.sum(work => cluster.runs[work.run].devices)
    }
  }
}

test "each run's hours are what became of its steps" (seed: u32) {
  cluster = simulate_cluster(seed)
  tree = family_of(cluster.rows.map(row => row[..]))
  var found = Map<Text, Hours>(), expected = Map<Text, Hours>()
  for id, counted in hours.divide(tree) { found[tree.runs[id].launch.label()] = counted }
  for id, run in cluster.runs { expected[cluster.label(id)] = cluster.hours_of(run) }
  expect found == expected
}

test "the pretend cluster has all four kinds of hours" {
  cluster = simulate_cluster(1)
  lab = hours.sum(cluster.runs.map(run => cluster.hours_of(run)))
  expect lab.kept > 0 and lab.repeated > 0 and lab.startup > 0 and lab.abandoned > 0
}
