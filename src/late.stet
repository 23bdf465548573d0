// A scheduler often logs a stop just before its job's last rows, as when the job saves on being
// preempted. This moves each such stop to where it really came.

part late_rules, proofs/late

import ./events { Event }
import ./reorder

// How long after its logged stop a run may still have rows.
const grace: Duration = 60s

pub fn is_within_grace(stop: Moment, time: Moment) -> Bool { time - stop <= grace }

pub fn move_stops(take ordered: List<Event>) -> List<Event> {
  proved require is_by_time(ordered)

  // No row is lost or repeated, and only a stop with late rows changes, to the last one's time.
  claim is_permutation(result, range_list(0, ordered.size).map(at => as_moved(ordered, at)))
  claim is_by_time(result)

  // If every row comes while its job is running, nothing moves.
  claim if every at, row in ordered { not is_work(row) or is_running(ordered[..at], row.job) } {
    result == ordered
  }

  last_rows = last_late_rows(ordered)
  if last_rows.is_empty() {
    prove every at, row in ordered { as_moved(ordered, at) == row }

    return ordered
  }

  prove every stop, last in last_rows {
    last < ordered.size
      and is_work(ordered[last])
      and not is_running(ordered[..last], ordered[last].job)
  } by {
    stays_stopped(ordered, stop, last)
  }

  // A stop that moves goes just after its last late row.
  spec logged = ordered
  var moved = ordered, keys = List<(Size, Bool)>()
  for at in 0..moved.size {
    invariant moved.size == logged.size and every other, row in moved {
      row == if other < at { as_moved(logged, other) } else { logged[other] }
    }

    invariant keys.size == at and every done, key in keys {
      key.0 < logged.size and moved[done].time == logged[key.0].time
    }

    if last_rows.get(at) is some(last) {
      moved[at].delay = moved[last].time - moved[at].time
      moved[at].time = moved[last].time
      keys.push((last, true))
    } else {
      keys.push((at, false))
    }
  }

  reorder.by_keys(moved, keys)
}

// Returns the position of each stop that has late rows, with that of the last of them.
fn last_late_rows(ordered: [Event]) -> Map<Size, Size> {
  claim every stop: Size { result.get(stop) == last_late(ordered, stop, ordered.size) }

  var last_rows = Map<Size, Size>(), running = Set<Text>(), stops = Map<Text, Size>()
  for at, event in ordered {
    invariant every job: Text { running.has(job) == is_running(ordered[..at], job) }
    invariant every job, stop in stops {
      is_waiting(ordered, stop, at) and ordered[stop].job == job
    }

    invariant every stop in 0..at {
      if is_waiting(ordered, stop, at) { stops.get(ordered[stop].job) == stop }
    }

    invariant every stop: Size { last_rows.get(stop) == last_late(ordered, stop, at) }

    match event.action {
      :start(_) => {
        running.add(event.job)
        stops.swap_remove(event.job)
      }

      // A stop never moves past a load or a second stop, so that those are still refused.
      :load(_, _) => stops.swap_remove(event.job)
      :kill(_) | :end(_) => {
        stops.swap_remove(event.job)
        if running.swap_remove(event.job) { stops[event.job] = at }
      }
      :step(_) | :saving(_, _) | :saved(_, _) | :result(_, _) => {
        if stops.get(event.job) is some(stop) and is_within_grace(ordered[stop].time, event.time) {
          last_rows[stop] = at
        }
      }
    }
  }

  last_rows
}
