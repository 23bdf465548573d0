// Puts the events of all the logs into the order in which they happened.

import ./events { Event }

// Events with the same time stay as they're written, apart from starts and stops. A scheduler's log
// and a job's own log often share a second, and neither can say which of them came first.
pub fn chronological(take logged: List<Event>) -> List<Event> {
  var by_time = logged, ordered = List<Event>(), running = Set<Text>()
  by_time.sort_by(event => event.time)
  for tied in by_time.chunks_by(event => event.time) {
    for event in untie(tied, running) {
      if event.action is :start(_) { running.add(event.job) }
      if event.action.is_stop() { running.swap_remove(event.job) }
      ordered.push(event)
    }
  }

  ordered
}

// Moves a start to the front unless its job is running, and a stop to the back unless its job
// starts again at the same time.
fn untie(tied: [Event], running: Set<Text>) -> List<Event> {
  var starts = List<Event>(), others = List<Event>()
  var started = Set<Text>(), restarted = Set<Text>()
  for event in tied {
    if event.action is not :start(_) {
      others.push(event)
    } else if running.has(event.job) or started.has(event.job) {
      restarted.add(event.job)
      others.push(event)
    } else {
      started.add(event.job)
      starts.push(event)
    }
  }

  others.sort_by(event => event.action.is_stop() and not restarted.has(event.job))
  starts + others
}
