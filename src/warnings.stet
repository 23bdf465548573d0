// Finds the rows at which the log leaves room for doubt, and says how each was read.

import ./events { Action, Event, Problem, Step }
import ./family { Family }
import ./late
import ./live

// `first_saves` and `first_loads` have each file's first row at the latest time that it has one.
type Watch {
  found: List<Problem> = [],
  running: Map<Text, Event> = Map(),  // each job's latest row
  stops: Map<Text, Moment> = Map(),  // the logged time of each job's latest stop
  starts: Map<Text, Int> = Map(),  // how many times each job has started
  writers: Map<Text, Map<Text, Step>> = Map(),  // each file's furthest open save, by job
  cut_short: Map<Text, Text> = Map(),  // a job that stopped in mid-save since the file's last save
  open_saves: Map<Text, OpenSaves> = Map(),  // by job
  first_saves: Map<Text, Event> = Map(),
  first_loads: Map<Text, Event> = Map(),
  results: Set<Text> = Set(),
  silent_ends: Set<(Text, Moment)> = Set(),  // by job and time, until they're warned of
  later_loads: Set<(Text, Moment)> = Set(),  // the job and time of each load after a run's first
}

// The file and step of each save that a job hasn't completed, by when it began.
type OpenSaves { before_load: Set<(Text, Step)> = Set(), since_load: Set<(Text, Step)> = Set() }

// The events have to be in order of time, and `tree` is what they were rebuilt into. The warnings
// are in the order of their rows. `is_live` says that the cluster is still running.
pub fn find(ordered: [Event], tree: Family, is_live: Bool = false) -> List<Problem> {
  var watch = Watch {}
  for run in tree.runs {
    if run.ends_in_silence() { watch.silent_ends.add((run.launch.job, run.until)) }
    if run.ending is :reloaded { watch.later_loads.add((run.launch.job, run.until)) }
    last_load = run.progress.first.time
    if run.began < last_load { watch.later_loads.add((run.launch.job, last_load)) }
  }

  for second in ordered.chunks_by(event => event.time.seconds()) {
    watch.see_restarts(second)
    watch.see_later_loads(second)
    for event in second { watch.see(event) }
  }

  for _, event in watch.running {
    is_still_going = is_live and live.is_recent(event.time, ordered[ordered.size - 1].time)
    if not is_still_going { watch.found.push(no_end(event)) }
  }

  watch.found.sorted_by(warning => (warning.place.log, warning.place.line))
}

fn no_end(last: Event) -> Problem {
  last.problem("{last.job} has no kill or end, so it's counted up to this row")
}

// Returns the position of each job's start, if its old run could have rows in this second too.
fn Watch.find_restarts(self, second: [Event]) -> Map<Text, Size> {
  var has_run = Set<Text>(), restarts = Map<Text, Size>(), quick_restarts = Map<Text, Size>()
  for at, event in second {
    if event.action.is_stop() { has_run.add(event.job) }
    if event.action is not :start(_) { continue }
    if has_run.has(event.job) or @running.has(event.job) {
      restarts[event.job] = at
    } else if @stops.get(event.job) is some(stop) and late.is_within_grace(stop, event.time) {
      quick_restarts[event.job] = at
    }

    has_run.add(event.job)
  }

  // A row that went to the new run would have been late if its log had been named first, unless
  // that log itself has begun the run.
  var begun = Set<(Text, Size)>()
  for event in second {
    restart = quick_restarts.get(event.job) else continue
    start = second[restart]
    follows_start = event.place.log == start.place.log and event.place.line >= start.place.line
    if event.time != start.time or follows_start { continue }

    writer = (event.job, event.place.log)
    if event.action.begins_run() { begun.add(writer) }
    if event.action.is_work() and not begun.has(writer) and not restarts.has(event.job) {
      restarts[event.job] = restart
    }
  }

  restarts
}

// If a job restarts in one log, only the time says which run its rows in another are from. That
// leaves doubt at the time of the restart or, if it has no fraction, all through its second.
fn Watch.see_restarts(edit self, second: [Event]) {
  restarts = @find_restarts(second)
  for at, event in second {
    restart = restarts.get(event.job) else continue
    start = second[restart]
    if event.action.is_stop() or event.action is :start(_) or event.place.log == start.place.log {
      continue
    }

    if event.time == start.time or start.time == Moment.from_seconds(start.time.seconds()) {
      run = if at < restart { "old" } else { "new" }
      @found.push(
        event.problem(
          "another log restarts {event.job} in this second, and this row is taken to be from the {run} run"
        )
      )
    }
  }
}

// Only a job's first load is known to come before the work that another log has at its time.
fn Watch.see_later_loads(edit self, second: [Event]) {
  if second.all(event => event.place.log == second[0].place.log) { return }

  var work_logs = Map<(Text, Moment), Set<Size>>()
  for event in second {
    when = (event.job, event.time)
    if event.action.is_work() and @later_loads.has(when) {
      work_logs.get_or_insert(when, Set()).add(event.place.log)
    }
  }

  for event in second {
    if event.action is :load(_, _)
        and work_logs.get((event.job, event.time)) is some(logs)
        and logs.any(log => log != event.place.log) {
      @found.push(
        event.problem(
          "another log has a step, save or result of {event.job} at the time of this load, "
            + "so the logs are read in the order that they're named"
        )
      )
    }
  }
}

fn Watch.see(edit self, event: Event) {
  previous = @running.swap_remove(event.job)
  if not event.action.is_stop() { @running[event.job] = event }

  if event.action.is_stop() or event.action is :start(_) { @drop_saves(event.job) }

  if previous?.action is :start(_) and @starts[event.job] > 1 and shows_work(event.action) {
    @found.push(
      event.problem("{event.job} restarted with no load or step 0, so its steps count from scratch")
    )
  }

  match event.action {
    :start(_) => {
      @starts.increment(event.job)
      if previous is some(last) { @found.push(no_end(last)) }
    }
    :load(file, _) => @see_load(event, file)
    :saving(file, step) => {
      edit furthest = @writers.get_or_insert(file, Map()).get_or_insert(event.job, step)
      furthest = max(furthest, step)
      edit open = @open_saves.get_or_insert(event.job, OpenSaves {})
      open.before_load.swap_remove((file, step))
      open.since_load.add((file, step))
    }
    :saved(file, step) => @see_saved(event, file, step)
    :result(name, _) => {
      if @results.has(name) {
        @found.push(event.problem("this replaces the earlier result {name}"))
      }

      @results.add(name)
    }
    :kill(_) => @see_stop(event, "kill")
    :end(_) => @see_stop(event, "end")
    :step(_) => {}
  }
}

fn Watch.see_stop(edit self, event: Event, word: Str) {
  @stops[event.job] = event.time - event.delay
  if @silent_ends.swap_remove((event.job, event.time)) {
    @found.push(
      event.problem(
        "{event.job} ends with no step, over 15 minutes after its last one, so the time between is abandoned"
      )
    )
  }

  if event.delay < 1s { return }
  later = event.delay.seconds().with_noun("second", "seconds")
  @found.push(
    event.problem(
      "{event.job} has rows after this {word}, so it's taken to have stopped {later} later"
    )
  )
}

fn shows_work(action: Action) -> Bool {
  match action {
    :start(_) | :load(_, _) => false
    :step(step) | :saving(_, step) | :saved(_, step) | :result(_, step) => step > 0
    :kill(step) | :end(step) => step is some(last) and last > 0
  }
}

fn Watch.see_saved(edit self, event: Event, file: Text, step: Step) {
  @cut_short.swap_remove(file)
  if edit @writers.get(file) is some(jobs)
      and jobs.get(event.job) is some(begun)
      and begun <= step {
    jobs.swap_remove(event.job)
  }

  if edit @open_saves.get(event.job) is some(open) {
    open.since_load.swap_remove((file, step))
    if open.before_load.swap_remove((file, step)) {
      @found.push(
        event.problem(
          "{event.job} began this save before a load, so it holds the earlier run's steps"
        )
      )
    }
  }

  if is_tied(@first_saves.get(file), event) or is_tied(@first_loads.get(file), event) {
    @found.push(tie(event, file))
  }

  keep_first(edit @first_saves, file, event)
}

fn Watch.see_load(edit self, event: Event, file: Str) {
  if edit @open_saves.get(event.job) is some(open) {
    open.before_load.add_all(replace(edit open.since_load, Set()))
  }

  if not @first_saves.has(file) {
    @found.push(event.problem("{file} is from outside the log, so the work in it isn't counted"))
  } else if @unfinished_saver(file) is some(job) {
    @found.push(
      event.problem("{job} hadn't finished saving {file}, so this loads the last completed save")
    )
  }

  if is_tied(@first_saves.get(file), event) { @found.push(tie(event, file)) }
  keep_first(edit @first_loads, file, event)
}

// A job's saves can't complete once it has stopped.
fn Watch.drop_saves(edit self, job: Str) {
  open = @open_saves.swap_remove(job) else return
  for (file, _) in open.before_load.union(open.since_load) {
    if @writers[file].swap_remove(job) is not none { @cut_short[file] = job }
  }
}

// Returns a job that's saving the file now, or was cut short in that since its last completed save.
fn Watch.unfinished_saver(self, file: Str) -> Text? {
  if @cut_short.get(file) is some(job) { return job }
  for job, _ in try @writers.get(file) { return job }
  none
}

// Within one log, the order of the rows settles a tie. Between two logs, nothing does.
fn is_tied(earlier: read Event?, event: Event) -> Bool {
  earlier is some(other) and other.time == event.time and other.place.log != event.place.log
}

fn tie(event: Event, file: Str) -> Problem {
  event.problem("another log uses {file} at the same time, and this row is taken to be the later")
}

fn keep_first(edit firsts: Map<Text, Event>, file: Str, event: Event) {
  if firsts.get(file)?.time != event.time { firsts[file] = event }
}
