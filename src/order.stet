// Puts the events of all the logs into the order in which they happened.

import ./events { Event }
import ./late
import ./ties

// A stop only moves to its late rows once the ties are settled, since those decide which rows of a
// restart's time are late.
pub fn chronological(take logged: List<Event>) -> List<Event> {
  // The result is just the logged rows, in order of time, once their stops have moved.
  claim late.is_by_time(result)
  claim any late.move_stops(merged) returned moved {
    is_permutation(merged, logged) and moved == result
  }

  late.move_stops(merge(logged))
}

fn merge(take logged: List<Event>) -> List<Event> {
  // No row is lost or repeated, and time never goes back.
  claim is_permutation(result, logged)
  claim every later in 0..result.size {
    every earlier in 0..later { result[earlier].time <= result[later].time }
  }

  var by_time = logged, ordered = List<Event>(), past = ties.Past {}
  by_time.sort_by(event => event.time)
  groups = by_time.chunks_by(event => event.time)
  for at, tied in groups {
    invariant ordered.size <= by_time.size and is_permutation(ordered, by_time[..ordered.size])
    invariant groups[at..] == by_time[ordered.size..].chunks_by(event => event.time)
    invariant every position, event in ordered { event.time == by_time[position].time }

    spec done = ordered
    untied = ties.untie(tied, past)
    prove done.size + tied.size <= by_time.size
      and tied == by_time[done.size..done.size + tied.size]
    prove every event in tied { event.time == tied[0].time }
    prove every event in untied { event.time == tied[0].time }
    prove untied.size == tied.size
    prove by_time[..done.size + tied.size] == by_time[..done.size] + tied
    prove groups[at + 1..] == by_time[done.size + tied.size..].chunks_by(event => event.time)
    spec rows = untied
    for position, event in take untied {
      invariant ordered == done + rows[..position]

      past.see(event)
      ordered.push(event)
    }
  }

  ordered
}
