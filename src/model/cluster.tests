// A pretend cluster that writes logs, and knows the truth behind them. A checkpoint is the whole
// list of the steps that went into it, so nothing has to be stitched, and each step has its own
// time, so nothing has to be spread between reports.

import random
import ../events { Event }
import ../family { Family }
import ../helpers { events_of_logs }
import ../order
import ../replay

// One step, as it was computed by one run.
pub data Work { run: Int, step: Int }

// `saver` and `ancestors` are runs. `outside` is the file that the lineage began with, at `base`.
pub data Snapshot {
  saver: Int? = none,
  ancestors: List<Int> = [],
  outside: Text? = none,
  base: Int = 0,
  work: List<Work> = [],
}

pub fn Snapshot.step(self) -> Int { @base + @work.size }

// Times are in hours, and lengths of time in minutes.
pub data Process {
  job: Text,
  devices: Int,
  started: Int,
  began: Int,
  last_row: Int,
  loaded: Snapshot = Snapshot {},
  ready_at: Int? = none,
  has_just_loaded: Bool = false,
  has_reported: Bool = false,
  startup: Int = 0,
  steps: List<Int> = [],  // how long each reported step took
  unreported: Int = 0,    // how long it has worked since then
  writing: (Text, Snapshot)? = none,
  furthest_save: Snapshot? = none,
  is_killed: Bool = false,
  interrupted_at: Int? = none,
}

pub fn Process.is_ready(self) -> Bool { @ready_at is not none }
pub fn Process.first(self) -> Int { @loaded.step() }
pub fn Process.last(self) -> Int { @first() + @steps.size }

pub fn Process.has_saved_work(self) -> Bool {
  @furthest_save is some(save) and save.step() > @first()
}

fn Process.spend(edit self, minutes: Int) {
  if @is_ready() { @unreported += minutes } else { @startup += minutes }
}

// A prefix can choose one, two, three or all of these.
const result_names: List<Text> = ["paper-a", "paper-ab", "paper-b", "old-paper-a"]

// Unless there's one log, the scheduler has a log of its own for starts, kills and ends.
pub type Layout = one_log | jobs_together | jobs_apart

// file0 and file1 come from outside the log, and file1 may be overwritten.
pub data Cluster {
  rng: random.Rng,
  layout: Layout,
  now: Int = 0,
  latest_row: Int = 0,  // in minutes
  logs: Map<Text, List<Text>> = Map(),
  name_users: Set<Text> = Set(),     // the jobs that have named a file or a result this hour
  shutting_down: Set<Text> = Set(),  // the jobs whose end is later in this hour
  runs: List<Process> = [],
  live: Map<Text, Int> = Map(),
  files: Map<Text, Snapshot> = Map.of_pairs([
    ("file0", Snapshot { outside: "file0", base: 5 }),
    ("file1", Snapshot { outside: "file1", base: 5 }),
  ]),
  results: Map<Text, Snapshot> = Map(),
}

pub fn Cluster.one_in(edit self, n: Int) -> Bool { @rng.below(n) == 0 }

fn Cluster.log(edit self, id: Int, cells: Str, minute: Int = 0) {
  @runs[id].last_row = @now
  @latest_row = max(@latest_row, 60 * @now + minute)
  job = copy @runs[id].job
  event = cells.cut(' ').0
  @runs[id].has_just_loaded = event == "load"
  if event is "load" | "saved" | "result" { @name_users.add(job) }
  writer = match @layout {
    :one_log => "all"
    _ if event is "start" | "kill" | "end" => "scheduler"
    :jobs_together => "jobs"
    :jobs_apart => "{job}"
  }

  @logs.get_or_insert(writer, []).push("{@now}:{minute.zero_pad(2)}:00 {job} {cells}")
}

// Nothing could order two logs' uses of one name at one time. Nor could it tell which run a load is
// from, if a job loads, stops and starts again all at once. So then the job waits an hour.
fn Cluster.has_to_wait(self, job: Str) -> Bool {
  if @shutting_down.has(job) { return true }
  if @layout is :jobs_apart and @name_users.any(user => user != job) { return true }
  @layout is not :one_log
    and not @live.has(job)
    and @runs.any(run => run.job == job and run.ready_at == @now)
}

fn Cluster.pass_an_hour(edit self) {
  @now += 1
  @name_users.clear()
  @shutting_down.clear()
  for _, id in @live { @runs[id].spend(60) }
}

// Decides how many steps the run has done since its last report, and returns the step that it's at.
// The caller has to log that.
fn Cluster.count_steps(edit self, id: Int) -> Int {
  count = 1 + @rng.below(5)
  edit run = @runs[id]
  if run.unreported > 0 { run.steps.grow_by(count, run.unreported / count) }
  run.unreported = 0
  run.has_reported = true
  run.last()
}

fn Cluster.report(edit self, id: Int) {
  step = @count_steps(id)
  @log(id, "step {step}")
}

fn Cluster.launch(edit self, job: Str, devices: Int) -> Int {
  @live[job] = @runs.size
  @runs.push(Process { job, devices, started: @now, began: @now, last_row: @now })
  @runs.size - 1
}

// Loads the file if there is one, and otherwise starts from scratch.
fn Cluster.get_ready(edit self, id: Int, file: Str) {
  @runs[id].ready_at = @now
  snapshot = copy @files.get(file) else return @report(id)
  @runs[id] = Process { ..@runs[id], loaded: snapshot, began: @now }
  @log_load(id, file)
}

fn Cluster.log_load(edit self, id: Int, file: Str) {
  step = if @files[file].saver is none or @one_in(2) { "{@files[file].step()}" } else { "-" }
  @log(id, "load {step} {file}")
  if @one_in(2) { @report(id) }
}

// The run has done nothing since it loaded the state that this file holds.
fn Cluster.is_loading(self, id: Int, file: Str) -> Bool {
  run = @runs[id]
  run.has_just_loaded
    and @files.get(file) is some(snapshot)
    and (snapshot.saver, snapshot.step()) == (run.loaded.saver, run.first())
}

// The run reads more of the state that it began with, so it was still starting up.
fn Cluster.go_on_loading(edit self, id: Int, file: Str) {
  edit run = @runs[id]
  run.startup += replace(edit run.unreported, 0)
  run.ready_at = @now
  @log_load(id, file)
}

// Settles the run's time after its last row has been logged.
fn Cluster.close(edit self, id: Int, is_interrupted: Bool) {
  edit run = @runs[id]
  @live.swap_remove(run.job)
  unseen = 60 * (@now - run.last_row)
  if run.is_ready() { run.unreported -= unseen } else { run.startup -= unseen }

  if is_interrupted { run.interrupted_at = run.last_row }
  if run.has_reported and (is_interrupted or run.unreported > 15) { return }
  tail = replace(edit run.unreported, 0)
  if run.steps.is_empty() { run.startup += tail } else { run.steps[run.steps.size - 1] += tail }
}

fn Cluster.stop(edit self, id: Int, event: Str) {
  step = if @runs[id].is_ready() and @one_in(2) { "{@count_steps(id)}" } else { "-" }
  minutes = if event == "end" and step == "-" { [0, 1, 15, 16][@rng.below(4)] } else { 0 }
  if minutes > 0 { @shutting_down.add(@runs[id].job) }
  @runs[id].spend(minutes)
  @log(id, "{event} {step}", minutes)
  @runs[id].is_killed = event == "kill"
  @close(id, event == "kill")
}

// A save in the background may go on, since it's still the same process.
fn Cluster.roll_back(edit self, id: Int, file: Str) {
  run = copy @runs[id]
  @runs[id].last_row = @now
  @close(id, true)
  next = @launch(run.job, run.devices)
  if not @one_in(4) { @runs[next].writing = run.writing }
  @get_ready(next, file)
}

// Returns the run's state now or, at times, at a step that it has passed.
fn Cluster.take_snapshot(edit self, id: Int) -> Snapshot {
  var step = @count_steps(id)
  run = copy @runs[id]
  if @one_in(4) {
    @report(id)
    step = @rng.between(run.first(), step)
  }

  var snapshot = Snapshot { ..run.loaded, saver: id, ancestors: run.loaded.ancestors + [id] }
  for done in run.first()..step { snapshot.work.push(Work { run: id, step: done + 1 }) }
  snapshot
}

fn Cluster.finish_save(edit self, id: Int) {
  (file, snapshot) = @runs[id].writing.take() else return
  saver = snapshot.saver else panic("a run took this snapshot")
  if snapshot.step() >= (@runs[saver].furthest_save?.step() else 0) {
    @runs[saver].furthest_save = snapshot
  }

  // Without this report, no reader could tell a save in the background from a pause to save.
  if saver == id and @runs[id].unreported > 0 { @report(id) }
  @log(id, "saved {snapshot.step()} {file}")
  @files[file] = snapshot
}

fn Cluster.act(edit self) {
  job = "job{@rng.below(3)}"
  if @has_to_wait(job) { return @pass_an_hour() }
  id = copy @live.get(job) else {
    devices = 1 + @rng.below(3)
    return @log(@launch(job, devices), "start - - {devices}")
  }

  choice = @rng.below(18)
  to_load = "file{@rng.below(5)}"
  match choice {
    0 => @stop(id, "end")
    1 | 2 => @stop(id, "kill")
    3 => @close(id, true)  // It dies with no row to say so.
    _ if not @runs[id].is_ready() => @get_ready(id, to_load)
    _ if @is_loading(id, to_load) => @go_on_loading(id, to_load)
    4..=8 => {
      (file, snapshot) = ("file{1 + @rng.below(3)}", @take_snapshot(id))
      @log(id, "saving {snapshot.step()} {file}")
      @runs[id].writing = (file, snapshot)
      if choice > 5 { return @finish_save(id) }
      if @files.has(to_load) and @one_in(3) { @roll_back(id, to_load) }
    }
    9..=11 => @finish_save(id)
    12 => {
      (name, snapshot) = (result_names[@rng.below(4)], @take_snapshot(id))
      @log(id, "result {snapshot.step()} {name}")
      @results[name] = snapshot
    }
    13 if @files.has(to_load) => @roll_back(id, to_load)
    else => @report(id)
  }
}

// Returns the rows of all the logs, which are named in any order.
pub fn Cluster.logged(edit self) -> List<Event> {
  var logs = @logs.values()
  @rng.shuffle(edit logs)
  events_of_logs(logs)
}

// Returns the tree that the program makes of the logs.
pub fn Cluster.rebuild(edit self) -> Family { replay.rebuild(order.chronological(@logged())) }

// Another job comes and goes up to 25 hours later, by when the others may no longer be live.
pub fn Cluster.add_latecomer(edit self) {
  @now += [0, @rng.between(15, 25)][@rng.below(2)]
  id = @launch("latecomer", 1)
  @log(id, "start")
  @stop(id, "end")
}

pub fn Cluster.label(self, id: Int) -> Text {
  job = @runs[id].job
  number = @runs[..=id].count(run => run.job == job)
  if number == 1 { job } else { "{job}#{number}" }
}

pub fn simulate_cluster(seed: u32, layout: Layout) -> Cluster {
  var cluster = Cluster { rng: random.new(seed), layout }
  for _ in 0..200 {
    if cluster.one_in(3) { cluster.pass_an_hour() } else { cluster.act() }
  }

  for id in cluster.live.values() { cluster.close(id, true) }
  cluster
}
