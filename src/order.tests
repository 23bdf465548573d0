import random
import ./events { Action }
import ./helpers { events_of, events_of_logs }

// Returns the rows' positions, in their new order.
fn order_of(rows: [Str]) -> List<Int> {
  chronological(events_of(rows)).map(event => event.place.line - 2)
}

test "sorts by time, and keeps tied saves and loads as they're written" {
  expect order_of(["3 a step 9", "1 a start", "2 a step 5"]) == [1, 2, 0]
  expect order_of(["1 b load - f", "1 a saved 5 f", "1 c load - f"]) == [0, 1, 2]
}

test "a job's own rows go between the scheduler's start and kill" {
  expect order_of(["1 a step 0", "1 a start"]) == [1, 0]
  expect order_of(["1 a start", "2 a kill", "2 a saved 5 f"]) == [0, 2, 1]
  expect order_of(["1 a start", "2 a kill", "3 a load - f", "3 a start"]) == [0, 1, 3, 2]
}

test "a job that's requeued at once stops before it starts again" {
  expect order_of(["1 a start", "2 a kill", "2 a start", "2 a load - f"]) == [0, 1, 2, 3]
  expect order_of(["1 a start", "1 a kill", "1 a start"]) == [0, 1, 2]
  expect order_of(["1 a start", "2 a step 5", "2 a start"]) == [0, 1, 2]
}

// Merges two logs' rows for a job that's running, in either order, and returns their events.
fn merged(scheduler: [Str], own: [Str]) -> Text {
  var logs: List<List<Text>> = [scheduler.map(row => "1 a {row}"), own.map(row => "1 a {row}")]
  logs[0].insert(0, "0 a start")
  if each(false, true) { logs.reverse() }
  chronological(events_of_logs(logs))[1..]
    .map(event => logs[event.place.log][event.place.line - 2].words().list()[2])
    .join(" ")
}

test "a requeue in another log goes between the old run's rows and the new run's" {
  expect merged(["kill", "start"], ["saved 30 f", "load - f", "step 30"])
    == "saved kill start load step"
}

test "the new run begins with a load or with step 0, and otherwise has no rows yet" {
  expect merged(["kill", "start"], ["saved 30 f", "step 0"]) == "saved kill start step"
  expect merged(["kill", "start"], ["step 30", "saved 30 f"]) == "step saved kill start"
}

test "a requeue is placed even if its stop is missing, or the job logs half of it" {
  expect merged(["start"], ["step 30", "load - f"]) == "step start load"
  expect merged(["start"], ["end"]) == "end start"
  expect merged(["kill"], ["saved 30 f", "start", "load - f"]) == "saved kill start load"
}

test "a new run that stops at once does so after its rows" {
  expect merged(["kill", "start", "end"], ["load - f", "result 30 r"])
    == "kill start load result end"
}

test "no event is lost, time never goes back, and only starts, stops and tied loads move" (
  drawn: List<(Bool, Bool, Bool, Action)>,
) {
  var logged = List<Event>()
  for line, (is_late, is_first_job, is_first_log, action) in drawn {
    logged.push(Event {
      place: events.Place { log: if is_first_log { 0 } else { 1 }, line },
      time: helpers.hour(if is_late { 1 } else { 0 }),
      job: if is_first_job { "a" } else { "b" },
      action,
    })
  }

  ordered = chronological(logged)
  expect ordered.map(event => event.time).is_sorted()
  expect ordered.sorted_by(event => event.place.line) == logged
  for tied in ordered.filter(is_own_row).chunks_by(event => event.time) {
    has_tied_load = any load in tied {
      is_load(load)
        and tied.any(
          row => not is_load(row) and row.job == load.job and row.place.log != load.place.log
        )
    }

    expect is_in_order(tied, is_written_before)
    expect has_tied_load or tied.map(event => event.place.line).is_sorted()
  }
}

fn is_own_row(event: Event) -> Bool { event.action is not (:start(_) | :kill(_) | :end(_)) }

const own_rows: List<Text> = [
  "load - f", "step 0", "step 5", "saving 0 f", "saved 5 f", "result 5 r",
]

test "rows are late until the new run's load, its step 0, or a start in a log that has such rows" (
  seed: u32,
) {
  var rng = random.new(seed), logs = List.filled(3, List<Text>())
  for _ in 0..rng.below(6) {
    logs[rng.below(3)].push("2:01:00 a {own_rows[rng.below(6)]}")
  }

  starter = rng.below(3)
  logs[starter].insert(rng.below(logs[starter].size + 1), "2:01:00 a start")
  written = events_of_logs(logs)

  has_such_rows = logs[starter].any(row => not row.contains("start") and not row.contains("load"))
  beginning = written.find_where(
    row => row.action is :load(_, _) | :step(0) or (has_such_rows and row.action is :start(_))
  ) else written.size
  late_rows = written[..beginning].filter(is_own_row)

  ordered = chronological(events_of_logs(logs + [["0 a start", "2 a kill"]]))[1..]
  expect ordered[..late_rows.size] == late_rows
  expect ordered[late_rows.size].action is :kill(_)
    and ordered[late_rows.size + 1].action is :start(_)
}

// Jobs a and b start at hour 0, while c saves step 5 to f and g, and step 9 to h. Returns the order
// of the logs' rows, which are all at hour 1.
fn first_rows(logs: [List<Text>]) -> Text {
  earlier: List<Text> = [
    "0 a start", "0 b start", "0 c start", "0 c saved 5 f", "0 c saved 5 g", "0 c saved 9 h",
  ]
  chronological(
    events_of_logs(logs.map(rows => rows.map(row => "1 {row}")) + [earlier])
  )[earlier.size..]
    .map(event => logs[event.place.log][event.place.line - 2])
    .join(", ")
}

test "a first load takes along those that repeat it, but not a rollback" {
  expect first_rows([["a step 5"], ["a load - f", "a load - g"]])
    == "a load - f, a load - g, a step 5"
  expect first_rows([["a load - f", "a step 5"], ["a load 5 f"]])
    == "a load - f, a load 5 f, a step 5"
  expect first_rows([["a step 5"], ["a load - f", "a load - h"]])
    == "a load - f, a step 5, a load - h"
}

test "a first load doesn't pass a save of its file in an earlier log" {
  expect first_rows([["a step 20"], ["c saved 20 f"], ["a load - f"]])
    == "c saved 20 f, a load - f, a step 20"
}

test "the rows that a first load takes along keep their order in their own job" {
  expect first_rows([["a step 30", "c step 20"], ["c saved 30 f", "a load - f"]])
    == "c step 20, c saved 30 f, a load - f, a step 30"
}

test "two loads that each wait for the other stay as they're named, and hold up no third" {
  expect first_rows([["a saved 5 x", "b load - f"], ["b saved 5 y", "a load - f"]])
    == "a saved 5 x, b load - f, b saved 5 y, a load - f"
  expect first_rows([
    ["d start", "d step 5"],
    ["a saved 5 x", "b load - f"],
    ["b saved 5 y", "a load - f", "d load - g"],
  ]) == "d start, a saved 5 x, b load - f, b saved 5 y, a load - f, d load - g, d step 5"
}

test "a first load doesn't pass the rows of its job's old run" {
  expect first_rows([["c step 20"], ["c load - f"], ["c kill", "c start"]])
    == "c step 20, c kill, c start, c load - f"
}

fn is_load(row: Event) -> Bool { row.action is :load(_, _) }
fn uses_file(row: Event) -> Bool { row.action is :load(_, _) | :saving(_, _) | :saved(_, _) }

// A log's order holds between two rows of one job, and between any two saves or loads.
fn is_written_before(a: Event, b: Event) -> Bool {
  a.place.log == b.place.log
    and a.place.line < b.place.line
    and (a.job == b.job or (uses_file(a) and uses_file(b)))
}

// Its log has only loads of the job up to `a`, and `b` is a step, save or result of that job.
fn loads_for(rows: [Event], a: Event, b: Event) -> Bool {
  a.job == b.job
    and is_load(a)
    and not is_load(b)
    and rows.all(row => is_load(row) or row.job != a.job or not is_written_before(row, a))
}

fn is_in_order(rows: [Event], goes_before: fn(Event, Event) -> Bool) -> Bool {
  every at, row in rows { not rows[at + 1..].any(later => goes_before(later, row)) }
}

fn can_be_ordered(take rows: List<Event>, goes_before: fn(Event, Event) -> Bool) -> Bool {
  while rows.find_where(row => not rows.any(other => goes_before(other, row))) is some(free) {
    rows.remove(free)
  }

  rows.is_empty()
}

test "first loads go before their jobs' work whenever the logs' own orders allow it" (seed: u32) {
  kinds = ["load 5 f", "load 5 g", "step 5", "saving 5 h", "saved 5 h", "result 5 r"]
  var rng = random.new(seed)
  for _ in 0..20 {
    var logs = List.filled(2 + rng.below(2), List<Text>())
    for _ in 0..rng.below(12) {
      logs[rng.below(logs.size)].push("1 job{rng.below(3)} {kinds[rng.below(6)]}")
    }

    rows = events_of_logs(logs)
    ordered =
      chronological(events_of_logs(logs + [["0 job0 start", "0 job1 start", "0 job2 start"]]))[3..]
    expect is_in_order(ordered, is_written_before)
    expect is_in_order(ordered, (a, b) => loads_for(rows, a, b))
      == can_be_ordered(rows, (a, b) => is_written_before(a, b) or loads_for(rows, a, b))
    if is_in_order(rows, (a, b) => loads_for(rows, a, b)) { expect ordered == rows }
  }
}
