// Puts the events of all the logs into the order in which they happened.

import ./events { Event, Place }
import ./first_loads
import ./late
import ./reorder

pub fn chronological(take logged: List<Event>) -> List<Event> {
  // The result is just the logged rows, in order of time, once their stops have moved.
  claim late.is_by_time(result)
  claim any late.move_stops(merged) returned moved {
    is_permutation(merged, logged) and moved == result
  }

  late.move_stops(merge(logged))
}

// Events with the same time stay as they're written, apart from starts, stops and first loads. A
// scheduler's log and a job's own logs often share a second, and none can say which came first.
fn merge(take logged: List<Event>) -> List<Event> {
  // No row is lost or repeated, and time never goes back.
  claim is_permutation(result, logged)
  claim every later in 0..result.size {
    every earlier in 0..later { result[earlier].time <= result[later].time }
  }

  var by_time = logged, ordered = List<Event>(), past = Past {}
  by_time.sort_by(event => event.time)
  ties = by_time.chunks_by(event => event.time)
  for at, tied in ties {
    invariant ordered.size <= by_time.size and is_permutation(ordered, by_time[..ordered.size])
    invariant ties[at..] == by_time[ordered.size..].chunks_by(event => event.time)
    invariant every position, event in ordered { event.time == by_time[position].time }

    spec done = ordered
    untied = untie(tied, past)
    prove done.size + tied.size <= by_time.size
      and tied == by_time[done.size..done.size + tied.size]
    prove every event in tied { event.time == tied[0].time }
    prove every event in untied { event.time == tied[0].time }
    prove untied.size == tied.size
    prove by_time[..done.size + tied.size] == by_time[..done.size] + tied
    prove ties[at + 1..] == by_time[done.size + tied.size..].chunks_by(event => event.time)
    for position, event in untied {
      invariant ordered == done + untied[..position]

      past.see(event)
      ordered.push(event)
    }
  }

  ordered
}

// What the rows before a tie say about its jobs.
type Past {
  running: Set<Text> = Set(),
  stops: Map<Text, Moment> = Map(),  // when each of the other jobs stopped
  loads: first_loads.Past = first_loads.Past {},
}

fn Past.see(edit self, event: Event) {
  @loads.see(event)
  if event.action is :start(_) {
    @running.add(event.job)
    @stops.swap_remove(event.job)
  } else if event.action.is_stop() {
    @running.swap_remove(event.job)
    @stops[event.job] = event.time
  }
}

// The row is a start that comes while its job's last run may still have late rows.
fn Past.is_quick_restart(self, event: Event) -> Bool {
  event.action is :start(_)
    and @stops.get(event.job) is some(stop)
    and late.is_within_grace(stop, event.time)
}

fn untie(tied: [Event], past: Past) -> List<Event> {
  claim is_permutation(result, tied)

  in_runs = hold_starts(place_starts_and_stops(tied, past.running), last_late_rows(tied, past))
  first_loads.put_first(in_runs, past.loads)
}

// Moves a start to the front unless its job is running, and a stop to the back unless its job
// starts again at the same time.
fn place_starts_and_stops(tied: [Event], running: Set<Text>) -> List<Event> {
  claim is_permutation(result, tied)

  var starts = List<Event>(), others = List<Event>()
  var started = Set<Text>(), restarted = Set<Text>()
  for event in tied {
    if event.action is not :start(_) {
      others.push(event)
    } else if running.has(event.job) or started.has(event.job) {
      restarted.add(event.job)
      others.push(event)
    } else {
      started.add(event.job)
      starts.push(event)
    }
  }

  others.sort_by(event => event.action.is_stop() and not restarted.has(event.job))
  if not restarted.is_empty() { others = place_restarts(others, restarted) }
  starts + others
}

// A job may be requeued within the second of its last save and its next load. If the scheduler logs
// that apart from the job's own rows, it goes just before the row with which the new run begins, or
// after them all if there's none. Only starts and stops move, so no load passes a save.
fn place_restarts(tied: [Event], restarted: Set<Text>) -> List<Event> {
  claim is_permutation(result, tied)

  var own_logs = Set<(Text, Size)>(), last_starts = Map<(Text, Size), Size>()
  for at, event in tied {
    if event.action is :start(_) {
      last_starts[writer(event)] = at
    } else if not event.action.is_stop() {
      own_logs.add(writer(event))
    }
  }

  var beginnings = Map<Text, Size>()
  for at, event in reverse tied {
    if own_logs.has(writer(event)) and event.action.begins_run() { beginnings[event.job] = at }
  }

  var keys = List<(Size, Int)>()
  for at, event in tied {
    beginning = beginnings.get(event.job) else tied.size
    (position, turn) = match last_starts.get(writer(event)) {
      _ if not restarted.has(event.job) or own_logs.has(writer(event)) => (at, Turn.unmoved)
      none => (beginning, Turn.stop_alone)
      some(last_start) if at <= last_start => (beginning, Turn.restart)
      some(_) => (tied.size, Turn.last_stop)
    }

    keys.push((position, Int(turn)))
  }

  reorder.by_keys(tied, keys)
}

// The order of rows that are sent to the same position.
type Turn = stop_alone | restart | last_stop | unmoved

fn writer(event: Event) -> (Text, Size) { (event.job, event.place.log) }

// Returns the last row that's from the old run of each job that's restarted quickly at this time.
// The new run begins at the job's load, its step 0, or a start in a log that has some of its work.
fn last_late_rows(tied: [Event], past: Past) -> Map<Text, Place> {
  var waiting = Set<Text>(), last_rows = Map<Text, Place>()
  for event in tied {
    if past.is_quick_restart(event) { waiting.add(event.job) }
  }

  if waiting.is_empty() { return last_rows }

  work_logs = Set.of(tied.filter(event => event.action.is_work()).map(writer))
  for event in tied {
    if event.action is :start(_) and not work_logs.has(writer(event)) { continue }
    if event.action.begins_run() { waiting.swap_remove(event.job) }
    if event.action.is_work() and waiting.has(event.job) { last_rows[event.job] = event.place }
  }

  last_rows
}

// Moves each job's starts behind its last late row, along with the stops of the runs that they
// begin.
fn hold_starts(take tied: List<Event>, last_late: Map<Text, Place>) -> List<Event> {
  claim is_permutation(result, tied)

  if last_late.is_empty() { return tied }

  var holds = Map<Text, Size>()
  for at, event in tied {
    if last_late.get(event.job) == event.place { holds[event.job] = at }
  }

  var keys = List<(Size, Bool)>()
  for at, event in tied {
    hold = holds.get(event.job) else at
    is_held = at < hold and event.action is :start(_) | :kill(_) | :end(_)
    keys.push((if is_held { hold } else { at }, is_held))
  }

  reorder.by_keys(tied, keys)
}
