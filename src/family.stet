// The family tree: every run of every job, what it resumed from, and the results.

import ./events { Devices, Step }
import ./progress { Mark, Progress }

// A position in `Family.runs`.
pub type RunId = Size

// A run's state at one step, as it's held by a checkpoint or a result.
pub data Point { run: RunId, mark: Mark }

pub type Origin =
  | scratch
  | outside(file: Text, step: Step)  // a checkpoint that no job in the log saved
  | checkpoint(file: Text, point: Point)

pub fn Origin.step(self) -> Step {
  match self {
    :scratch => 0
    :outside(_, step) => step
    :checkpoint(_, point) => point.mark.step
  }
}

pub fn Origin.file(self) -> Str? {
  match self {
    :scratch => none
    :outside(file, _) | :checkpoint(file, _) => file
  }
}

pub fn Origin.parent(self) -> Point? {
  if self is :checkpoint(_, point) { point } else { none }
}

// The log can't tell apart two files from outside it, so those only need the same step.
pub fn Origin.is_same_state(self, other: Origin) -> Bool {
  @parent()?.run == other.parent()?.run and @step() == other.step()
}

pub table Ending | label: Str    | is_interrupted: Bool {
  unknown        | "no end"      | true
  killed         | "killed"      | true
  rolled_back    | "rolled back" | true
  ended          | "ended"       | false
}

// `number` counts a job's runs from 1. A job has another run when it's requeued or loads again.
pub data Launch { job: Text, number: Size, devices: Devices, time: Moment }

// A name with a # always gets its number, so that the job a#2 isn't taken for a's second run.
pub fn Launch.label(self) -> Text {
  if @number == 1 and not @job.has('#') { @job } else { "{@job}#{@number}" }
}

// A run begins in four stages, each no earlier than the one before:
//
//   launch.time          Its start, or its load in mid-run. Its hours count from here.
//   first_load_time      This decides whether it's a retry or a restart.
//   last_load_time       It may load one state several times. Its work can begin after the last.
//   timeline.ready_time  Its last row at the step where it began. Its startup ends here.
//
// If it has no load, the two in the middle are the time of its launch. `until` is the time of its
// latest row, and `saved` is its furthest completed save.
pub data Run {
  launch: Launch,
  origin: Origin,
  first_load_time: Moment,
  progress: Progress,
  until: Moment,
  ending: Ending = :unknown,
  saved: Mark? = none,
}

pub fn Run.last_load_time(self) -> Moment { @progress.first.time }
pub fn Run.first_step(self) -> Step { @progress.first.step }
pub fn Run.last_step(self) -> Step { @progress.last().step }

// A run that loads while another is still going is a branch beside it, and not a retry.
pub fn Run.was_interrupted_by(self, time: Moment) -> Bool {
  @ending.is_interrupted and @until <= time
}

// How long a run may take to end after the last row at its latest step.
const max_shutdown: Duration = 15m

// An end that gives its step is itself such a row, so it's never silent.
pub fn Run.ends_in_silence(self) -> Bool {
  @ending is :ended and @progress.reports.last() is some(last) and @until - last.time > max_shutdown
}

pub spec fn Run.has_reported(self) -> Bool { not @progress.reports.is_empty() }

// All that the run did is between its launch and its latest row.
pub spec fn Run.is_in_order(self) -> Bool {
  @launch.time <= @first_load_time <= @last_load_time() and @progress.last().time <= @until
}

// Runs are in the order in which they began to work, so a parent comes before its children.
pub type Family {
  pub readonly runs: List<Run> = [],
  pub readonly results: Map<Text, Point> = Map(),
}
  claim every run in @runs { run.first_step() == run.origin.step() }
  claim every id, run in @runs {
    if run.origin.parent() is some(point) { point.run < id and was_reached(@runs, point) }
  }
  claim every run in @runs {
    if run.origin.parent() is some(point) { point.mark.time <= run.first_load_time }
  }
  claim every run in @runs { run.is_in_order() }
  claim every id, run in @runs {
    every earlier in 0..id {
      may_follow(@runs[earlier], run.launch, run.origin, run.first_load_time)
    }
  }
  claim every run in @runs {
    if run.saved is some(mark) { run.has_reported() and run.progress.passes_through(mark) }
  }
  claim every _, point in @results { was_reached(@runs, point) }

// Two runs of one job never overlap, so no hour is charged to both. And runs are in the order of
// their loads.
pub spec fn may_follow(
  earlier: Run,
  launch: Launch,
  origin: Origin,
  first_load_time: Moment,
) -> Bool {
  (earlier.launch.job != launch.job or earlier.until <= launch.time)
    and (origin is :scratch or earlier.first_load_time <= first_load_time)
}

pub spec fn is_latest(runs: [Run], id: Int) -> Bool {
  0 <= id < runs.size
    and every later in id + 1..runs.size { runs[later].launch.job != runs[id].launch.job }
}

// The point's run really was at that step, at that time.
pub spec fn was_reached(runs: [Run], point: Point) -> Bool {
  point.run < runs.size
    and runs[point.run].has_reported()
    and runs[point.run].first_step() <= point.mark.step <= runs[point.run].last_step()
    and runs[point.run].progress.passes_through(point.mark)
}

pub fn Family.new() -> Family { Family {} }

pub fn Family.begin(edit self, take launch: Launch, take origin: Origin, time: Moment) -> RunId {
  proved require if origin.parent() is some(point) {
    was_reached(@runs, point) and point.mark.time <= time
  }

  proved require launch.time <= time
  proved require every run in @runs { may_follow(run, launch, origin, time) }

  first = Mark { time, step: origin.step() }
  @runs.push(Run {
    launch,
    origin,
    first_load_time: time,
    progress: Progress.new(first),
    until: time,
  })

  @runs.size - 1
}

// Notes that the run was still alive at `time`.
pub fn Family.extend(edit self, id: RunId, time: Moment) {
  proved require is_latest(@runs, id) and @runs[id].until <= time

  @runs[id].until = time
}

// Notes that the run was still loading at `time`, so that its work only begins there.
pub fn Family.go_on_loading(edit self, id: RunId, time: Moment) {
  proved require is_latest(@runs, id) and @runs[id].until <= time and not @runs[id].has_reported()

  edit run = @runs[id]
  run.until = time
  run.progress = Progress.new(Mark { time, step: run.first_step() })
}

pub fn Family.stop(edit self, id: RunId, ending: Ending) { @runs[id].ending = ending }

// Returns false if the run is already past this step.
pub fn Family.report(edit self, id: RunId, mark: Mark) -> Bool {
  proved require id < @runs.size and mark.time == @runs[id].until

  @runs[id].progress.report(mark)
}

// Returns the state that a save or a result holds, or none if the step is from before the run
// began. A save may finish in the background, and so be of a step that the run has since passed.
pub fn Family.capture(edit self, id: RunId, mark: Mark) -> Point? {
  proved require id < @runs.size and mark.time == @runs[id].until
  claim if result is some(point) { was_reached(@runs, point) }

  if mark.step < @runs[id].first_step() { return none }
  if @report(id, mark) { return Point { run: id, mark } }
  Point { run: id, mark: Mark { ..mark, time: @runs[id].progress.time_at(mark.step) } }
}

pub fn Family.note_save(edit self, point: Point) {
  proved require was_reached(@runs, point)

  progress.keep_furthest(edit @runs[point.run].saved, point.mark)
}

pub fn Family.set_result(edit self, name: Str, point: Point) {
  proved require was_reached(@runs, point)

  @results[name] = point
}
