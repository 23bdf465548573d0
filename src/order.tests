import ./events { Action }
import ./helpers { events_of }

// Returns the rows' positions, in their new order.
fn order_of(rows: [Str]) -> List<Int> {
  chronological(events_of(rows)).map(event => event.place.line - 2)
}

test "sorts by time, and keeps tied saves and loads as they're written" {
  expect order_of(["3 a step 9", "1 a start", "2 a step 5"]) == [1, 2, 0]
  expect order_of(["1 b load - f", "1 a saved 5 f", "1 c load - f"]) == [0, 1, 2]
}

test "a job's own rows go between the scheduler's start and kill" {
  expect order_of(["1 a step 0", "1 a start"]) == [1, 0]
  expect order_of(["1 a start", "2 a kill", "2 a saved 5 f"]) == [0, 2, 1]
  expect order_of(["1 a start", "2 a kill", "3 a load - f", "3 a start"]) == [0, 1, 3, 2]
}

test "a job that's requeued at once stops before it starts again" {
  expect order_of(["1 a start", "2 a kill", "2 a start", "2 a load - f"]) == [0, 1, 2, 3]
  expect order_of(["1 a start", "1 a kill", "1 a start"]) == [0, 1, 2]
  expect order_of(["1 a start", "2 a step 5", "2 a start"]) == [0, 1, 2]
}

test "no event is lost, and time never goes back" (drawn: List<(Bool, Bool, Action)>) {
  var logged = List<Event>()
  for line, (is_late, is_first_job, action) in drawn {
    logged.push(Event {
      place: events.Place { log: 0, line },
      time: helpers.hour(if is_late { 1 } else { 0 }),
      job: if is_first_job { "a" } else { "b" },
      action,
    })
  }

  ordered = chronological(logged)
  expect ordered.map(event => event.time).is_sorted()
  expect ordered.sorted_by(event => event.place.line) == logged
}
