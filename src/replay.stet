// Rebuilds the family tree by going through the events in order, with what each file held then.

part replay_rules, proofs/replay

import ./events { Devices, Event, Problem, Step }
import ./family { Ending, Family, Launch, Origin, Point, Run, RunId }
import ./progress { Mark }

// A job that's starting has no run yet, as only its next row shows whether it loads a checkpoint.
type State = starting(Launch) | running(run: RunId, phase: Phase) | stopped

// A run has just loaded for as long as its job's latest row is a load.
type Phase = just_loaded | under_way

type Job { state: State = :stopped, launches: Size = 0 }

type Replay {
  now: Moment,  // the time of the latest row
  family: Family = Family.new(),
  jobs: Map<Text, Job> = Map(),
  saves: Map<Text, Point> = Map(),                      // the last completed save of each file
  saving: Map<Text, Map<(Text, Step), Point>> = Map(),  // each job's open saves since its start
}
  claim every _, point in @saves { family.was_reached(@family.runs, point) }
  claim every _, begun in @saving {
    every (_, step), point in begun {
      point.mark.step == step and family.was_reached(@family.runs, point)
    }
  }
  claim every run in @family.runs { run.until <= @now }
  claim every name, job in @jobs {
    match job.state {
      :starting(launch) =>
        launch.job == name and launch.time <= @now and is_after_its_runs(@family.runs, launch)
      :running(id, phase) => family.is_latest(@family.runs, id)
        and @family.runs[id].launch.job == name
        and (phase is :under_way or has_only_loaded(@family.runs[id]))
      :stopped => true
    }
  }

// The events have to be in order of time. Fails with the first row that contradicts the ones before
// it.
pub fn rebuild(ordered: [Event]) -> Family {
  // Each load's run descends from the last completed save of its file before it, and begins with
  // that load unless the job's previous row was a load too.
  claim if succeeds {
    every at in 0..ordered.size { is_resumed(result.runs, ordered[..at], ordered[at]) }
  }

  // The results are just those that the log names, each as its last row gives it.
  claim if succeeds { has_results(result, ordered) }

  // Every start has its run, even if no row follows it.
  claim if succeeds {
    every event in ordered { is_launched(result.runs, event) }
  }

  // No run is counted past its job's rows, even if it has no kill or end.
  claim if succeeds {
    every run in result.runs { has_row_at(ordered, run.launch.job, run.until) }
  }

  // Every row is applied, in order, and the log is refused just if one of them is.
  claim before Replay.apply(_, event) { ordered.get(Replay.apply.calls.size) == event }
  claim if succeeds { Replay.apply.calls.size == ordered.size }
  claim fails == (Replay.apply failed)

  first = ordered.first() else return Family.new()
  var replay = Replay { now: first.time }
  for at, event in ordered {
    invariant Replay.apply.calls.size == at
    invariant has_results(replay.family, ordered[..at])
    invariant has_saves(replay, ordered[..at])
    invariant has_open_saves(replay, ordered[..at])
    invariant every job: Text {
      replay.has_just_loaded(job) == ends_with_load(ordered[..at], job)
    }

    invariant every done in 0..at {
      is_resumed(replay.family.runs, ordered[..done], ordered[done])
    }

    invariant every row in ordered[..at] { replay.is_launching(row) }
    invariant replay.has_times_of(ordered)

    spec before = replay
    replay.apply(event)
    proof times_stay_logged(before, event, replay, ordered)
  }

  names = replay.jobs.keys()
  for at, name in names {
    invariant has_results(replay.family, ordered)
    invariant every done in 0..ordered.size {
      is_resumed(replay.family.runs, ordered[..done], ordered[done])
    }

    invariant every row in ordered { replay.is_launching(row) }
    invariant replay.has_times_of(ordered)
    invariant every job, _ in replay.jobs {
      replay.state(job) is not :starting(_) or names[at..].has(job)
    }

    spec before = replay.family
    replay.leave_unfinished(name)

    // Without this step, the proof needs a long search.
    proof results_stay(before, replay.family, ordered)
  }

  replay.family
}

fn Replay.apply(edit self, event: Event) {
  require event.time >= @now

  // A row is refused if it contradicts the ones before it, and for no other reason.
  claim fails == contradicts(old self, event)
  claim if fails Problem(problem) { problem.place == event.place }

  // A save is open from its `saving` until its `saved`, or its job's next start.
  claim if succeeds {
    every job: Text, file: Text, step: Step {
      if not is_about_save(event, job, file, step) {
        @open_save(job, file, step) == (old self).open_save(job, file, step)
      } else if event.action is :saving(_, _) {
        @open_save(job, file, step) is some(point) and @is_state_of(job, step, point)
      } else {
        @open_save(job, file, step) is none
      }
    }
  }

  // A file changes only when a save of it completes, and then holds the run that began the save, at
  // that step.
  claim every file: Text {
    if succeeds and event.action is :saved(written, step) and written == file {
      @saves.get(file) is some(point) and match save_outlasting_load(old self, event) {
        some(begun) => point == begun
        none => @is_state_of(event.job, step, point)
      }
    } else {
      @saves.get(file) == (old @saves).get(file)
    }
  }

  claim if succeeds { @has_just_loaded(event.job) == (event.action is :load(_, _)) }

  // Unless it repeats the job's previous row, a load begins a new run, whose parent is what the
  // file holds.
  claim if succeeds and event.action is :load(file, _) and not loads_again(old self, event) {
    @state(event.job) is :running(id, _)
      and (old @family.runs).size <= id < @family.runs.size
      and @family.runs[id].origin.parent() == (old @saves).get(file)
  }

  // Nothing that happens later gives a run another parent, or another time at which it began.
  claim every id, run in old @family.runs {
    id < @family.runs.size
      and @family.runs[id].origin == run.origin
      and @family.runs[id].first_load_time == run.first_load_time
  }

  // A result is the state of the job that names it, at the step that it gives. Nothing else changes
  // one.
  claim every name: Text {
    if succeeds and event.action is :result(named, step) and named == name {
      @family.results.get(name) is some(point) and @is_state_of(event.job, step, point)
    } else {
      @family.results.get(name) == (old @family.results).get(name)
    }
  }

  // A run's time goes from its start to its last row, and no other job's row touches it.
  claim if succeeds { is_timed(old self, event, self) }
  claim leaves_others_alone(old self, event, self)

  // The run gets the row's step, save and ending, and no others.
  claim if succeeds { is_recorded(old self, event, self) }

  @now = event.time
  match event.action {
    :start(devices) => {
      @saving.swap_remove(event.job)
      @start(event, devices)
    }
    :load(file, step) => @resume(event, @origin(event, file, step))
    :step(step) => @report(event, step)
    :saving(file, step) => {
      point = @capture(event, step)
      @saving.get_or_insert(event.job, Map())[(file, step)] = point
    }
    :saved(file, step) => {
      point = @finish_save(event, file, step)
      @family.note_save(point)
      @saves[file] = point
    }
    :result(name, step) => @family.set_result(name, @capture(event, step))
    :kill(step) => @stop(event, step, :killed)
    :end(step) => @stop(event, step, :ended)
  }
}

fn Replay.state(self, job: Str) -> State { @jobs.get(job)?.state else :stopped }

fn Replay.start(edit self, event: Event, devices: Devices) {
  @leave_unfinished(event.job)
  edit job = @jobs.get_or_insert(event.job, Job {})
  job.launches += 1
  job.state = :starting(Launch { job: event.job, number: job.launches, devices, time: @now })
}

// A job with no kill or end is counted up to its last row.
fn Replay.leave_unfinished(edit self, job: Str) {
  if @state(job) is :starting(launch) { _ = @begin(launch, :scratch, launch.time) }
}

fn Replay.begin(edit self, launch: Launch, origin: Origin, time: Moment) -> RunId {
  proved require if origin.parent() is some(point) { family.was_reached(@family.runs, point) }
  proved require launch.time <= time <= @now and (origin is :scratch or time == @now)
  proved require is_after_its_runs(@family.runs, launch)

  id = @family.begin(launch, origin, time)
  @jobs[launch.job].state = :running(id, if origin is :scratch { :under_way } else { :just_loaded })
  id
}

// Returns the run that this row belongs to.
fn Replay.current_run(edit self, event: Event) -> RunId {
  id = match @state(event.job) {
    :starting(launch) => @begin(launch, :scratch, launch.time)
    :running(run, phase) => {
      if phase is :just_loaded { @jobs[event.job].state = :running(run, :under_way) }
      run
    }
    :stopped => fail event.problem("{event.job} isn't running: it needs a start before this row")
  }

  @family.extend(id, @now)
  id
}

// Returns what a load of `file` reads now. `stated` is the step that the load's row gives.
fn Replay.origin(self, event: Event, file: Str, stated: Step?) -> Origin {
  point = @saves.get(file) else {
    step = stated else fail event.problem(
      "{file} has no completed save before this load. If it comes from outside the log, give its step"
    )
    return :outside(file, step)
  }

  if stated is some(step) and step != point.mark.step {
    fail event.problem(
      "this load is of step {step}, but the last completed save of {file} is of step {point.mark.step}"
    )
  }

  :checkpoint(file, point)
}

fn Replay.resume(edit self, event: Event, origin: Origin) {
  proved require if origin.parent() is some(point) { family.was_reached(@family.runs, point) }

  // Two of a job's processes may each log its load, or it may read one state from several files.
  if @state(event.job) is :running(id, :just_loaded)
      and @family.runs[id].origin.is_same_state(origin) {
    return @family.go_on_loading(id, @now)
  }

  // A job that loads in mid-run throws its state away, just as if it had been restarted.
  if @state(event.job) is not :starting(_) {
    id = @current_run(event)
    @family.stop(id, :rolled_back)
    @start(event, @family.runs[id].launch.devices)
  }

  :starting(launch) = @state(event.job) else panic("the job has just been started")
  _ = @begin(launch, origin, @now)
}

fn Replay.report(edit self, event: Event, step: Step) {
  id = @current_run(event)
  if not @family.report(id, Mark { time: @now, step }) {
    reached = @family.runs[id].last_step()
    fail event.problem("{event.job} goes back from step {reached} to {step} without a load")
  }
}

fn Replay.capture(edit self, event: Event, step: Step) -> Point {
  id = @current_run(event)
  @family.capture(id, Mark { time: @now, step }) else {
    first = @family.runs[id].first_step()
    fail event.problem("{event.job} resumed at step {first}, so it never had step {step}")
  }
}

// A save in the background can outlast a load in mid-run, and still holds the run that began it.
fn Replay.finish_save(edit self, event: Event, file: Text, step: Step) -> Point {
  id = @current_run(event)
  if edit @saving.get(event.job) is some(begun)
      and begun.swap_remove((file, step)) is some(point)
      and point.run != id {
    return point
  }

  @capture(event, step)
}

fn Replay.stop(edit self, event: Event, last_step: Step?, ending: Ending) {
  if last_step is some(step) { @report(event, step) }
  @family.stop(@current_run(event), ending)
  @jobs[event.job].state = :stopped
}
