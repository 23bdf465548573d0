// A pretend cluster that writes logs, and knows the truth behind them. A checkpoint is the whole
// list of the steps that went into it, so nothing has to be stitched, and each step has its own
// time, so nothing has to be spread between reports.

import random
import ./curve
import ./events { Event }
import ./family { Family }
import ./helpers { events_of_logs }
import ./history
import ./hours { Hours, Share }
import ./losses { Loss }
import ./order
import ./period { Period }
import ./replay
import ./report
import ./results

// One step, as it was computed by one run.
data Work { run: Int, step: Int }

// `saver` and `ancestors` are runs. `outside` is the file that the lineage began with, at `base`.
data Snapshot {
  saver: Int? = none,
  ancestors: List<Int> = [],
  outside: Text? = none,
  base: Int = 0,
  work: List<Work> = [],
}

fn Snapshot.step(self) -> Int { @base + @work.size }

// Times are in hours, and lengths of time in minutes.
data Process {
  job: Text,
  devices: Int,
  started: Int,
  began: Int,
  last_row: Int,
  loaded: Snapshot = Snapshot {},
  ready_at: Int? = none,
  has_just_loaded: Bool = false,
  has_reported: Bool = false,
  startup: Int = 0,
  steps: List<Int> = [],  // how long each reported step took
  unreported: Int = 0,    // how long it has worked since then
  writing: (Text, Snapshot)? = none,
  furthest_save: Snapshot? = none,
  is_killed: Bool = false,
  interrupted_at: Int? = none,
}

fn Process.is_ready(self) -> Bool { @ready_at is not none }
fn Process.first(self) -> Int { @loaded.step() }
fn Process.last(self) -> Int { @first() + @steps.size }
fn Process.has_saved_work(self) -> Bool { @furthest_save is some(save) and save.step() > @first() }

fn Process.spend(edit self, minutes: Int) {
  if @is_ready() { @unreported += minutes } else { @startup += minutes }
}

// A prefix can choose one, two, three or all of these.
const result_names: List<Text> = ["paper-a", "paper-ab", "paper-b", "old-paper-a"]

// Unless there's one log, the scheduler has a log of its own for starts, kills and ends.
type Layout = one_log | jobs_together | jobs_apart

// file0 and file1 come from outside the log, and file1 may be overwritten.
data Cluster {
  rng: random.Rng,
  layout: Layout,
  now: Int = 0,
  latest_row: Int = 0,  // in minutes
  logs: Map<Text, List<Text>> = Map(),
  name_users: Set<Text> = Set(),     // the jobs that have named a file or a result this hour
  shutting_down: Set<Text> = Set(),  // the jobs whose end is later in this hour
  runs: List<Process> = [],
  live: Map<Text, Int> = Map(),
  files: Map<Text, Snapshot> = Map.of_pairs([
    ("file0", Snapshot { outside: "file0", base: 5 }),
    ("file1", Snapshot { outside: "file1", base: 5 }),
  ]),
  results: Map<Text, Snapshot> = Map(),
}

fn Cluster.one_in(edit self, n: Int) -> Bool { @rng.below(n) == 0 }

fn Cluster.log(edit self, id: Int, cells: Str, minute: Int = 0) {
  @runs[id].last_row = @now
  @latest_row = max(@latest_row, 60 * @now + minute)
  job = copy @runs[id].job
  event = cells.cut(' ').0
  @runs[id].has_just_loaded = event == "load"
  if event is "load" | "saved" | "result" { @name_users.add(job) }
  writer = match @layout {
    :one_log => "all"
    _ if event is "start" | "kill" | "end" => "scheduler"
    :jobs_together => "jobs"
    :jobs_apart => "{job}"
  }

  @logs.get_or_insert(writer, []).push("{@now}:{minute.zero_pad(2)}:00 {job} {cells}")
}

// Nothing could order two logs' uses of one name at one time. Nor could it tell which run a load is
// from, if a job loads, stops and starts again all at once. So then the job waits an hour.
fn Cluster.has_to_wait(self, job: Str) -> Bool {
  if @shutting_down.has(job) { return true }
  if @layout is :jobs_apart and @name_users.any(user => user != job) { return true }
  @layout is not :one_log
    and not @live.has(job)
    and @runs.any(run => run.job == job and run.ready_at == @now)
}

fn Cluster.pass_an_hour(edit self) {
  @now += 1
  @name_users.clear()
  @shutting_down.clear()
  for _, id in @live { @runs[id].spend(60) }
}

// Decides how many steps the run has done since its last report, and returns the step that it's at.
// The caller has to log that.
fn Cluster.count_steps(edit self, id: Int) -> Int {
  count = 1 + @rng.below(5)
  edit run = @runs[id]
  if run.unreported > 0 { run.steps.grow_by(count, run.unreported / count) }
  run.unreported = 0
  run.has_reported = true
  run.last()
}

fn Cluster.report(edit self, id: Int) {
  step = @count_steps(id)
  @log(id, "step {step}")
}

fn Cluster.launch(edit self, job: Str, devices: Int) -> Int {
  @live[job] = @runs.size
  @runs.push(Process { job, devices, started: @now, began: @now, last_row: @now })
  @runs.size - 1
}

// Loads the file if there is one, and otherwise starts from scratch.
fn Cluster.get_ready(edit self, id: Int, file: Str) {
  @runs[id].ready_at = @now
  snapshot = copy @files.get(file) else return @report(id)
  @runs[id] = Process { ..@runs[id], loaded: snapshot, began: @now }
  @log_load(id, file)
}

fn Cluster.log_load(edit self, id: Int, file: Str) {
  step = if @files[file].saver is none or @one_in(2) { "{@files[file].step()}" } else { "-" }
  @log(id, "load {step} {file}")
  if @one_in(2) { @report(id) }
}

// The run has done nothing since it loaded the state that this file holds.
fn Cluster.is_loading(self, id: Int, file: Str) -> Bool {
  run = @runs[id]
  run.has_just_loaded
    and @files.get(file) is some(snapshot)
    and (snapshot.saver, snapshot.step()) == (run.loaded.saver, run.first())
}

// The run reads more of the state that it began with, so it was still starting up.
fn Cluster.go_on_loading(edit self, id: Int, file: Str) {
  edit run = @runs[id]
  run.startup += replace(edit run.unreported, 0)
  run.ready_at = @now
  @log_load(id, file)
}

// Settles the run's time after its last row has been logged.
fn Cluster.close(edit self, id: Int, is_interrupted: Bool) {
  edit run = @runs[id]
  @live.swap_remove(run.job)
  unseen = 60 * (@now - run.last_row)
  if run.is_ready() { run.unreported -= unseen } else { run.startup -= unseen }

  if is_interrupted { run.interrupted_at = run.last_row }
  if run.has_reported and (is_interrupted or run.unreported > 15) { return }
  tail = replace(edit run.unreported, 0)
  if run.steps.is_empty() { run.startup += tail } else { run.steps[run.steps.size - 1] += tail }
}

fn Cluster.stop(edit self, id: Int, event: Str) {
  step = if @runs[id].is_ready() and @one_in(2) { "{@count_steps(id)}" } else { "-" }
  minutes = if event == "end" and step == "-" { [0, 1, 15, 16][@rng.below(4)] } else { 0 }
  if minutes > 0 { @shutting_down.add(@runs[id].job) }
  @runs[id].spend(minutes)
  @log(id, "{event} {step}", minutes)
  @runs[id].is_killed = event == "kill"
  @close(id, event == "kill")
}

// A save in the background may go on, since it's still the same process.
fn Cluster.roll_back(edit self, id: Int, file: Str) {
  run = copy @runs[id]
  @runs[id].last_row = @now
  @close(id, true)
  next = @launch(run.job, run.devices)
  if not @one_in(4) { @runs[next].writing = run.writing }
  @get_ready(next, file)
}

// Returns the run's state now or, at times, at a step that it has passed.
fn Cluster.take_snapshot(edit self, id: Int) -> Snapshot {
  var step = @count_steps(id)
  run = copy @runs[id]
  if @one_in(4) {
    @report(id)
    step = @rng.between(run.first(), step)
  }

  var snapshot = Snapshot { ..run.loaded, saver: id, ancestors: run.loaded.ancestors + [id] }
  for done in run.first()..step { snapshot.work.push(Work { run: id, step: done + 1 }) }
  snapshot
}

fn Cluster.finish_save(edit self, id: Int) {
  (file, snapshot) = @runs[id].writing.take() else return
  saver = snapshot.saver else panic("a run took this snapshot")
  if snapshot.step() >= (@runs[saver].furthest_save?.step() else 0) {
    @runs[saver].furthest_save = snapshot
  }

  // Without this report, no reader could tell a save in the background from a pause to save.
  if saver == id and @runs[id].unreported > 0 { @report(id) }
  @log(id, "saved {snapshot.step()} {file}")
  @files[file] = snapshot
}

fn Cluster.act(edit self) {
  job = "job{@rng.below(3)}"
  if @has_to_wait(job) { return @pass_an_hour() }
  id = copy @live.get(job) else {
    devices = 1 + @rng.below(3)
    return @log(@launch(job, devices), "start - - {devices}")
  }

  choice = @rng.below(18)
  to_load = "file{@rng.below(5)}"
  match choice {
    0 => @stop(id, "end")
    1 | 2 => @stop(id, "kill")
    3 => @close(id, true)  // It dies with no row to say so.
    _ if not @runs[id].is_ready() => @get_ready(id, to_load)
    _ if @is_loading(id, to_load) => @go_on_loading(id, to_load)
    4..=8 => {
      (file, snapshot) = ("file{1 + @rng.below(3)}", @take_snapshot(id))
      @log(id, "saving {snapshot.step()} {file}")
      @runs[id].writing = (file, snapshot)
      if choice > 5 { return @finish_save(id) }
      if @files.has(to_load) and @one_in(3) { @roll_back(id, to_load) }
    }
    9..=11 => @finish_save(id)
    12 => {
      (name, snapshot) = (result_names[@rng.below(4)], @take_snapshot(id))
      @log(id, "result {snapshot.step()} {name}")
      @results[name] = snapshot
    }
    13 if @files.has(to_load) => @roll_back(id, to_load)
    else => @report(id)
  }
}

// Returns the rows of all the logs, which are named in any order.
fn Cluster.logged(edit self) -> List<Event> {
  var logs = @logs.values()
  @rng.shuffle(edit logs)
  events_of_logs(logs)
}

// Returns the tree that the program makes of the logs.
fn Cluster.rebuild(edit self) -> Family { replay.rebuild(order.chronological(@logged())) }

fn simulate_cluster(seed: u32, layout: Layout) -> Cluster {
  var cluster = Cluster { rng: random.new(seed), layout }
  for _ in 0..200 {
    if cluster.one_in(3) { cluster.pass_an_hour() } else { cluster.act() }
  }

  for id in cluster.live.values() { cluster.close(id, true) }
  cluster
}

fn began_alike(a: Process, b: Process) -> Bool {
  a.loaded == b.loaded and (a.loaded != Snapshot {} or a.job == b.job)
}

// Returns true if a later run of the same job began with just a part of what the lost run began
// with.
fn Cluster.fell_back(self, lost_id: Int, id: Int) -> Bool {
  (lost, retry) = (@runs[lost_id], @runs[id])
  if id <= lost_id or retry.job != lost.job { return false }
  if retry.loaded.saver is some(saver) {
    return lost.loaded.ancestors.has(saver)
      and retry.loaded.work.all(work => lost.loaded.work.has(work))
  }

  founder = @runs[lost.loaded.ancestors.first() else lost_id]
  retry.loaded.outside == lost.loaded.outside
    and (retry.loaded.outside is not none or founder.job == lost.job)
}

// Returns true if a retry of the run began at or before `from`, and went on to `to` or beyond.
fn Cluster.was_done_again(self, lost_id: Int, from: Int, to: Int) -> Bool {
  lost = @runs[lost_id]
  interrupted_at = lost.interrupted_at else return false
  for id, retry in @runs {
    if retry.began < interrupted_at or retry.first() > from { continue }
    is_retry = retry.loaded.saver == lost_id
      or (not lost.has_saved_work() and began_alike(lost, retry))
      or @fell_back(lost_id, id)
    if not is_retry { continue }

    goal = max(to, max(retry.first(), lost.first()) + 1)
    if retry.last() >= goal { return true }
    if @runs.any(heir => heir.loaded.ancestors.has(id) and heir.last() >= goal) { return true }
  }

  false
}

fn Process.cost(self, minutes: Int) -> i128 { i128(60_000_000) * minutes * @devices }

fn Cluster.cost(self, work: Work) -> i128 {
  run = @runs[work.run]
  run.cost(run.steps[work.step - run.first() - 1])
}

// The run is the last of a live job.
fn Cluster.is_live(self, id: Int) -> Bool {
  run = @runs[id]
  not @runs[id + 1..].any(later => later.job == run.job)
    and run.interrupted_at is not none
    and @latest_row - 60 * run.last_row <= 24 * 60
}

fn Cluster.is_running(self, id: Int) -> Bool { @is_live(id) and not @runs[id].is_killed }

// Returns the steps that the live jobs have loaded, or would load if they went on.
fn Cluster.awaited_work(self) -> List<Work> {
  var awaited = List<Work>()
  for id, last in @runs {
    if not @is_live(id) { continue }
    run = @runs.last_where(
      own => own.job == last.job and (own.is_ready() or own.interrupted_at is none)
    ) else continue
    if @is_running(id) and last.is_ready() {
      awaited.extend(last.loaded.work)
    } else if run.interrupted_at is not none {
      awaited.extend((run.furthest_save else run.loaded).work)
    }
  }

  awaited
}

// Returns what became of the run's time, in order, with the minutes of each part.
fn Cluster.timeline(self, id: Int, is_live: Bool) -> List<(Share, Int)> {
  run = @runs[id]
  is_running = is_live and @is_running(id)
  awaited: List<Work> = if is_live { @awaited_work() } else { [] }
  var parts: List<(Share, Int)> = [(:startup, run.startup)]
  for at, minutes in run.steps {
    work = Work { run: id, step: run.first() + at + 1 }
    if @results.any((_, snapshot) => snapshot.work.has(work)) {
      parts.push((:kept, minutes))
    } else if is_running or awaited.has(work) {
      parts.push((:pending, minutes))
    } else if @was_done_again(id, work.step - 1, work.step) {
      parts.push((:repeated, minutes))
    } else {
      parts.push((:abandoned, minutes))
    }
  }

  if is_running {
    parts.push((:pending, run.unreported))
  } else if @was_done_again(id, run.last(), run.last()) {
    parts.push((:repeated, run.unreported))
  } else {
    parts.push((:abandoned, run.unreported))
  }

  parts
}

// What's asked of the cluster. The period is in minutes.
data Question { from: Int = 0, to: Int = Int.max_value(), is_live: Bool = false }

fn Cluster.hours_of(self, id: Int, asked: Question = Question {}) -> Hours {
  run = @runs[id]
  var counted = Hours {}, clock = 60 * run.started
  for (share, minutes) in @timeline(id, asked.is_live) {
    cost = run.cost(max(min(clock + minutes, asked.to) - max(clock, asked.from), 0))
    clock += minutes
    match share {
      :kept => counted.kept += cost
      :pending => counted.pending += cost
      :repeated => counted.repeated += cost
      :startup => counted.startup += cost
      :abandoned => counted.abandoned += cost
    }
  }

  counted
}

fn Cluster.is_restart(self, id: Int, is_live: Bool) -> Bool {
  run = @runs[id]
  if @runs[..id].last_where(earlier => earlier.job == run.job)?.interrupted_at is not none {
    return true
  }

  saver = run.loaded.saver else return false
  if is_live and @is_running(saver) { return false }
  @runs[saver].interrupted_at is some(at) and at <= run.began
}

fn Cluster.loss_of(self, job: Str, asked: Question) -> Loss {
  var loss = Loss {}
  for id, run in @runs {
    if run.job != job { continue }
    spent = @hours_of(id, asked)
    loss.spent = hours.sum([loss.spent, spent])
    loss.lost += spent.repeated
    if @is_restart(id, asked.is_live) {
      loss.lost += spent.startup
      if asked.from <= 60 * run.started < asked.to { loss.restarts += 1 }
    }
  }

  loss
}

// Another job comes and goes up to 25 hours later, by when the others may no longer be live.
fn Cluster.add_latecomer(edit self) {
  @now += [0, @rng.between(15, 25)][@rng.below(2)]
  id = @launch("latecomer", 1)
  @log(id, "start")
  @stop(id, "end")
}

fn Cluster.label(self, id: Int) -> Text {
  job = @runs[id].job
  number = @runs[..=id].count(run => run.job == job)
  if number == 1 { job } else { "{job}#{number}" }
}

test "each result's history is just the steps that went into it" (seed: u32, layout: Layout) {
  var cluster = simulate_cluster(seed, layout)
  tree = cluster.rebuild()
  expect tree.results.size == cluster.results.size
  for name, snapshot in cluster.results {
    var found = List<(Text, Int)>()
    for segment in history.stitch(tree, tree.results[name]) {
      for done in segment.after..segment.through.step {
        found.push((tree.runs[segment.run].launch.label(), done + 1))
      }
    }

    expect found == snapshot.work.map(work => (cluster.label(work.run), work.step))
  }
}

test "each result's curve rises through its own steps, at their true cost" (
  seed: u32,
  layout: Layout,
) {
  var cluster = simulate_cluster(seed, layout)
  tree = cluster.rebuild()
  for name, snapshot in cluster.results {
    samples = curve.samples(tree, tree.results[name])
    steps = samples.map(sample => sample.mark.step)
    expect steps.first() == snapshot.base and steps.last() == snapshot.step()
    expect every at in 1..steps.size { steps[at - 1] < steps[at] }
    for sample in samples[1..] {
      done = snapshot.work[..sample.mark.step - snapshot.base]
      expect tree.runs[sample.run].launch.label() == cluster.label(done[done.size - 1].run)
      expect sample.work == done.sum(work => cluster.cost(work))
    }
  }
}

fn Cluster.expect_true_hours(self, tree: Family) {
  var found = Map<Text, Hours>(), expected = Map<Text, Hours>()
  for id, counted in hours.divide(tree) { found[tree.runs[id].launch.label()] = counted }
  for id in 0..@runs.size { expected[@label(id)] = @hours_of(id) }
  expect found == expected
}

test "each run's hours are what became of its steps" (seed: u32, layout: Layout) {
  var cluster = simulate_cluster(seed, layout)
  tree = cluster.rebuild()
  cluster.expect_true_hours(tree)
}

test "on a live cluster, the steps that live jobs have or await are pending" (
  seed: u32,
  layout: Layout,
) {
  var cluster = simulate_cluster(seed, layout)
  cluster.add_latecomer()
  tree = cluster.rebuild()
  var found = Map<Text, Hours>(), expected = Map<Text, Hours>()
  for id, counted in hours.divide(tree, is_live: true) {
    found[tree.runs[id].launch.label()] = counted
  }

  for id in 0..cluster.runs.size {
    expected[cluster.label(id)] = cluster.hours_of(id, Question { is_live: true })
  }

  expect found == expected
}

test "each job's line has its true losses in the period" (
  seed: u32,
  layout: Layout,
  is_live: Bool,
) {
  var cluster = simulate_cluster(seed, layout)
  cluster.add_latecomer()
  from = 20 * cluster.rng.below(3 * cluster.now)
  to = from + 20 * cluster.rng.between(1, 3 * cluster.now)
  period = Period { from: Moment.from_seconds(60 * from), to: Moment.from_seconds(60 * to) }
  lines = losses.rank(cluster.rebuild(), period, is_live)
  expected = ["job0", "job1", "job2", "latecomer"]
    .map(job => losses.Line { job, loss: cluster.loss_of(job, Question { from, to, is_live }) })
    .filter(line => line.loss != Loss {})
  expect lines == expected.sorted_by(line => -line.loss.lost)
}

// Every time here is in whole minutes, so none is halfway between two hundredths of an hour.
fn in_hours(cost: i128) -> Text { (F64(Int(cost / 60_000_000)) / 60.0).to_fixed(2) }

test "the report prints the lab's true hours, and each result's" (seed: u32, layout: Layout) {
  var cluster = simulate_cluster(seed, layout)
  lines = report.text(cluster.rebuild()).lines().map(line => line.words().list().join(" "))
  spent = List.filled_by(cluster.runs.size, id => cluster.hours_of(id))
  shares: [(Str, i128)] = [
    ("Kept work", spent.sum(run => run.kept)),
    ("Repeated work", spent.sum(run => run.repeated)),
    ("Startup", spent.sum(run => run.startup)),
    ("Abandoned branches", spent.sum(run => run.abandoned)),
  ]
  for at, (name, cost) in shares { expect lines[at + 1].starts_with("{name} {in_hours(cost)} ") }
  expect lines[5].starts_with("Total {in_hours(shares.sum(((_, cost)) => cost))} ")

  var separately = i128(0)
  for name, snapshot in cluster.results {
    work = snapshot.work.sum(done => cluster.cost(done))
    separately += work
    expect lines.has("RESULT {name}: step {snapshot.step()}, {in_hours(work)} hours kept")
  }

  expect lines.any(line => line.starts_with("The results add up to {in_hours(separately)} hours."))
    == (separately > shares[0].1)
}

test "the chosen results have their true hours, and each step is in their total once" (
  seed: u32,
  layout: Layout,
) {
  var cluster = simulate_cluster(seed, layout)
  tree = cluster.rebuild()
  for prefix in ["", "paper-", "paper-a", "paper-b"] {
    var expected = List<results.Summary>(), steps = List<Work>()
    for name in cluster.results.keys().sorted() {
      if not name.starts_with(prefix) { continue }
      snapshot = cluster.results[name]
      kept = snapshot.work.sum(work => cluster.cost(work))
      expected.push(results.Summary { name, step: snapshot.step(), kept })
      for work in snapshot.work { steps.push_unique(work) }
    }

    expect results.rank(tree, prefix) == expected.sorted_by(summary => -summary.kept)
    expect results.total(tree, prefix) == steps.sum(work => cluster.cost(work))
  }
}

test "a stop that's logged up to a minute before its job's last row changes nothing" (
  seed: u32,
  layout: Layout,
) {
  var cluster = simulate_cluster(seed, layout)
  logged = events_of_logs(cluster.logs.values())
  var early = copy logged
  for edit row in early {
    if not row.action.is_stop() { continue }
    tied = logged.filter(other => other.job == row.job and other.time == row.time)
    if tied.size > 1 and not tied.any(other => other.action is :start(_) | :load(_, _)) {
      row.time -= [1us, 400ms, 20s, 60s][cluster.rng.below(4)]
    }
  }

  expect report.text(replay.rebuild(order.chronological(early)))
    == report.text(replay.rebuild(order.chronological(logged)))
}

test "a run keeps its late rows, even if its job starts again at their time" (
  seed: u32,
  layout: Layout,
) {
  var cluster = simulate_cluster(seed, layout), logged = cluster.logged()
  ordered = order.chronological(logged)
  for at, stop in ordered {
    if not stop.action.is_stop() { continue }
    tied = ordered[..at].filter(row => row.job == stop.job and row.time == stop.time)

    // Any of these would be taken to begin the next run.
    if tied.is_empty() or tied.any(row => row.action is :start(_) | :load(_, _) | :step(0)) {
      continue
    }

    edit early = logged.first_where(row => row == stop) else panic("no stop has moved")
    early.time -= [1us, 400ms, 20s, 60s][cluster.rng.below(4)]
  }

  cluster.expect_true_hours(replay.rebuild(order.chronological(logged)))
}

test "a run's first steps may be in a log of their own, at the time of its load" (
  seed: u32,
  layout: Layout,
) {
  var cluster = simulate_cluster(seed, layout), logged = cluster.logged()
  ordered = order.chronological(logged)
  metrics = 2 * cluster.rng.below(cluster.logs.size + 1)
  for edit row in logged {
    row.place.log = if is_step_at_first_load(ordered, row) {
      metrics
    } else {
      2 * row.place.log + 1
    }
  }

  logged.sort_by(row => row.place.log)
  cluster.expect_true_hours(replay.rebuild(order.chronological(logged)))
}

// The job's only load of this time comes straight after its start, and no earlier run could have a
// row then.
fn is_step_at_first_load(ordered: [Event], row: Event) -> Bool {
  if row.action is not :step(_) { return false }
  own = ordered.filter(other => other.job == row.job and other.time <= row.time)
  start = own.find_last_where(other => other.action is :start(_)) else panic("it has started")
  own.get(start + 1) is some(first)
    and first.action is :load(_, _)
    and first.time == row.time
    and not own[start + 2..].any(other => other.action is :load(_, _))
    and (own[start].time < row.time
      or own[..start].last_items(1).all(last => last.action.is_stop() and last.time < row.time))
}

// Returns what the report, `--losses`, `--results` and every `--history` print for these rows.
fn all_output(logged: List<Event>, is_live: Bool) -> Text {
  tree = replay.rebuild(order.chronological(logged))
  lab = hours.sum(hours.divide(tree))
  report.text(tree, is_live)
    + report.losses_text(losses.rank(tree, Period {}, is_live), is_live)
    + report.chosen_text(results.rank(tree, ""), results.total(tree, ""), lab)
    + tree.results.map((_, last) => curve.csv_text(tree, last)).join("")
}

test "logging any loads twice in a row changes nothing that's printed" (
  seed: u32,
  layout: Layout,
  is_live: Bool,
) {
  var cluster = simulate_cluster(seed, layout), doubled = List<Event>()
  logged = cluster.logged()
  for row in logged {
    doubled.push(row)
    if row.action is :load(_, _) and cluster.one_in(2) { doubled.push(row) }
  }

  expect all_output(doubled, is_live) == all_output(logged, is_live)
}

test "the pretend cluster has all four kinds of hours, and is untidy" {
  var cluster = simulate_cluster(1, :one_log)
  lab = hours.sum(List.filled_by(cluster.runs.size, id => cluster.hours_of(id)))
  expect lab.kept > 0 and lab.repeated > 0 and lab.startup > 0 and lab.abandoned > 0

  runs = cluster.rebuild().runs
  expect every ending in family.Ending.all { runs.any(run => run.ending == ending) }
  expect runs.any(run => run.origin is :outside(_, _))
  expect cluster.runs.any(run => run.unreported > 0)
  expect cluster.runs.any(run => run.steps.min() != run.steps.max())
}

test "the pretend cluster has jobs that are running, waiting and no longer live" {
  var kinds = Set<Text>()
  for seed in 0..20 {
    var cluster = simulate_cluster(u32(seed), :one_log)
    cluster.add_latecomer()
    for job in ["job0", "job1", "job2"] {
      id = cluster.runs.find_last_where(run => run.job == job) else continue
      last = cluster.runs[id]
      if last.interrupted_at is none { continue }
      kinds.add(match (cluster.is_live(id), last.is_ready(), last.is_killed) {
        (false, _, _) => "stale"
        (true, false, _) => "passed over"
        (true, true, true) => "killed"
        (true, true, false) => "running"
      })
    }
  }

  expect kinds.size == 4
}
