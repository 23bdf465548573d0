import random
import ./events { Action, Place, Problem }
import ./helpers { family_of, hour, line_and_message }
import ./order

// Describes each run by where it came from, as in "b<a@100".
fn descent(rows: [Str]) -> Text {
  tree = family_of(rows)
  tree.runs
    .map(
      run => run.launch.label() + match run.origin {
        :scratch => ""
        :outside(file, step) => "<{file}@{step}"
        :checkpoint(_, point) => "<{tree.runs[point.run].launch.label()}@{point.mark.step}"
      }
    )
    .join(" ")
}

fn refusal(rows: [Str]) -> Text {
  _ = family_of(rows) catch Problem(e) { return line_and_message(e) }
  "accepted"
}

test "a load reads what the file held then, whoever overwrites it before or after" {
  expect descent([
    "0 a start", "1 a saved 100 f", "2 a saved 200 f",
    "3 b start", "4 b load - f", "5 b saved 250 f",
    "6 c start", "7 c load - f", "8 a saved 900 f",
  ]) == "a b<a@200 c<b@250"
}

test "a save that didn't finish is nobody's parent" {
  expect descent([
    "0 a start", "1 a saved 100 f", "2 a saving 200 f", "3 a kill", "4 b start", "5 b load - f",
  ]) == "a b<a@100"
}

test "of two saves that overlap, the last to finish counts" {
  expect descent([
    "0 a start", "0 b start", "1 a saving 10 f", "2 b saving 20 f", "3 b saved 20 f",
    "4 a saved 10 f", "5 c start", "6 c load - f",
  ]) == "a b c<a@10"
}

test "a job can descend from one that started after it" {
  expect descent(["0 b start", "1 a start", "2 a saved 5 f", "3 b load - f"]) == "a b<a@5"
}

test "a requeue and a load in mid-run each begin a new run" {
  rows: [Str] = [
    "0 a start - - 4", "1 a saved 10 f", "2 a kill",
    "3 a start - - 8", "4 a load - f", "5 a step 30", "6 a load - f", "7 a end 20",
  ]
  expect descent(rows) == "a a#2<a@10 a#3<a@10"
  expect family_of(rows).runs.map(run => (run.launch.devices, run.ending, run.until))
    == [(4, :killed, hour(2)), (8, :rolled_back, hour(6)), (8, :ended, hour(7))]
}

test "a checkpoint from outside the log begins a family" {
  expect descent(["0 a start", "1 a load 70 base"]) == "a<base@70"
}

// f and g hold step 10 of job a, h its step 20, and k step 10 of job b.
const saved_files: List<Str> = [
  "0 a start", "1 a saved 10 f", "2 a saved 10 g", "3 a saved 20 h", "0 b start", "3 b saved 10 k",
  "4 c start",
]

test "a second load of the same state is a row of the run that the first began" {
  (first, second) = each(("- f", "- f"), ("- f", "10 g"), ("7 base", "7 optimizer"))
  [_, _, run] = family_of(
    saved_files + ["5 c load {first}", "6 c load {second}", "7 c load {second}"]
  ).runs else panic("c has one run")
  expect run.origin.file() == first.cut(' ').1
  expect (run.first_load_time, run.progress.first.time, run.until) == (hour(5), hour(7), hour(7))
}

test "any other second load is a rollback" {
  rows: List<Str> = saved_files + ["5 c load - f"]
  expect descent(rows + ["6 c load - h"]) == "a b c<a@10 c#2<a@20"
  expect descent(rows + ["6 c load - k"]) == "a b c<a@10 c#2<b@10"
  expect descent(rows + ["6 c load 10 base", "6 c load 11 base"])
    == "a b c<a@10 c#2<base@10 c#3<base@11"
  expect descent(rows + ["5 c step 10", "5 c load - f"]) == "a b c<a@10 c#2<a@10"
  expect descent(rows + ["5 b saved 10 f", "5 c load - f"]) == "a b c<a@10 c#2<b@10"
  expect descent(
    saved_files + ["4 a saving 30 h", "5 a load - f", "6 a saved 30 h", "7 a load - f"]
  ) == "a b a#2<a@10 a#3<a@10 c"
}

test "a second load is refused as any load is" {
  expect refusal(saved_files + ["5 c load - f", "5 c load 20 g"])
    == "10: this load is of step 20, but the last completed save of g is of step 10"
  expect refusal(saved_files + ["5 c load 7 base", "5 c load - base"])
    .starts_with("10: base has no completed save before this load")
}

test "a log that contradicts itself is refused" {
  expect refusal(["0 a step 1"]) == "2: a isn't running: it needs a start before this row"
  expect refusal(["0 a start", "1 a kill", "2 a load 1 f"]).starts_with("4: a isn't running")
  expect refusal(["0 a start", "1 a step 9", "2 a {each("step", "kill", "end")} 8"])
    == "4: a goes back from step 9 to 8 without a load"
  expect refusal(["0 a start", "1 a load 9 f", "2 a {each("saving", "saved", "result")} 8 g"])
    == "4: a resumed at step 9, so it never had step 8"
  expect refusal(["0 a start", "1 a load 9 f", "2 a step 20", "3 a saved 8 g"])
    == "5: a resumed at step 9, so it never had step 8"
  expect refusal(["0 a start", "1 a saving 5 f", "2 b start", "3 b load - f", "4 a saved 5 f"])
    .starts_with("5: f has no completed save before this load")
  expect refusal(["0 a start", "1 a saved 5 f", "2 b start", "3 b load 6 f"])
    == "5: this load is of step 6, but the last completed save of f is of step 5"
}

// Returns true if a job that has had these rows may have this one next.
fn may_come_next(own: [Event], row: Event) -> Bool {
  if row.action is :start(_) { return true }
  last = own.last_where(other => other.action is :start(_) | :kill(_) | :end(_)) else return false
  if last.action is :start(_) { return true }
  row.action is :step(_) | :saving(_, _) | :saved(_, _) | :result(_, _)
    and row.time - last.time <= 60s
}

// Every row is at step 0, so only its kind and its time can get it refused.
test "a stopped run takes its job's steps, saves and results for a minute, and no more" (
  seed: u32,
) {
  actions: [Action] = [
    :start(1),
    :load("base", 0),
    :step(0),
    :saving("f", 0),
    :saved("f", 0),
    :result("r", 0),
    :kill(none),
    :end(0),
  ]
  var rng = random.new(seed), accepted = List<Event>(), refused = List<Event>(), time = hour(0)
  for line in 0..60 {
    time += [1us, 10s, 20s, 30s][rng.below(4)]
    (job, action) = ("job{rng.below(2)}", copy actions[rng.below(actions.size)])
    row = Event { place: Place { log: rng.below(2), line }, time, job, action }
    own = accepted.filter(other => other.job == job)
    if may_come_next(own, row) { accepted.push(row) } else { refused.push(row) }
  }

  runs = rebuild(order.chronological(accepted)).runs
  for job in ["job0", "job1"] {
    own = accepted.filter(row => row.job == job)
    var last_times = List<Moment>()
    for at, row in own {
      next = own.get(at + 1)?.action
      if next is none or next is :start(_) { last_times.push(row.time) }
    }

    stopped = runs.filter(run => run.launch.job == job and run.ending is not :rolled_back)
    expect stopped.map(run => run.until) == last_times
  }

  // The rows that follow a bad one don't excuse it.
  for row in refused {
    _ = rebuild(order.chronological(accepted + [row])) catch Problem(e) {
      expect e.place == row.place
      continue
    }

    expect false
  }
}

// Job a starts at hour 0 and is killed at hour 2, on line 3.
fn after_kill(rows: List<Str>) -> Text { refusal(["0 a start", "2 a kill"] + rows) }

test "the minute after a stop counts from its logged time" {
  expect after_kill(["02:00:40 a step 5", "02:01:00 a step 6"]) == "accepted"
  expect after_kill(["02:00:40 a step 5", "02:01:00.000001 a step 6"])
    .starts_with("5: a isn't running")
}

test "a late load and a second stop are refused, even among late rows of the same time" {
  bad = each("02:00:10 a load 5 f", "02:00:10 a kill", "02:00:10 a end")
  expect after_kill([bad, "02:00:10 a step 5"]).starts_with("4: a isn't running")
  expect after_kill(["02:00:10 a step 5", bad, "02:00:20 a step 6"])
    .starts_with("5: a isn't running")
}

test "a stop that moves is held to its step as if it had been logged there" {
  expect refusal(["0 a start", "2 a kill 9", "02:00:10 a saved 9 f"]) == "accepted"
  expect refusal(["0 a start", "2 a kill 8", "02:00:10 a saved 9 f"])
    == "3: a goes back from step 9 to 8 without a load"
  expect refusal(["0 a start", "2 a kill 8", "02:00:10 a saved 9 f", "02:00:10 a start"])
    == "3: a goes back from step 9 to 8 without a load"
}

test "a row between a stop and a start of the same time belongs to the stopped run" {
  expect descent(["0 a start", "2 a kill", "2 a saved 9 f", "2 a start", "2 a load - f"])
    == "a a#2<a@9"
}

// Returns each run's last step, and how long after hour 2 it lasted, if job a was killed then.
fn runs_after_kill(rows: List<Str>) -> List<(Int, Duration)> {
  family_of(["0 a start", "2 a kill"] + rows).runs
    .map(run => (run.last_step(), run.until - hour(2)))
}

test "a row from the time of its job's next start is late, unless the new run has begun" {
  expect runs_after_kill(["02:00:10 a step 5", "02:00:10 a start"]) == [(5, 10s), (0, 10s)]
  expect runs_after_kill(["02:00:10 a start", "02:00:10 a step 5"]) == [(0, 0s), (5, 10s)]
  expect runs_after_kill(["02:01:01 a step 5", "02:01:01 a start"]) == [(0, 0s), (5, 61s)]
}

test "late rows go before a new run that stops at once" {
  expect runs_after_kill(["02:00:10 a kill", "02:00:10 a step 5", "02:00:10 a start"])
    == [(5, 10s), (0, 10s)]
  expect runs_after_kill([
    "02:00:10 a step 5", "02:00:10 a start", "02:00:10 a kill", "02:00:10 a start",
  ]) == [(5, 10s), (0, 10s), (0, 10s)]
}

test "a run remembers its furthest completed save, and when it held that state" {
  rows: List<Str> = ["0 a start", "2 a saved 20 f"]
  for later in ["3 a step 20", "3 a saved 10 f", "3 a saving 30 f", "3 a result 30 r"] {
    expect family_of(rows + [later]).runs[0].saved == Mark { time: hour(2), step: 20 }
  }

  expect family_of(rows + ["3 a saved 20 g"]).runs[0].saved == Mark { time: hour(3), step: 20 }
  expect family_of(rows + ["4 a step 40", "5 a saved 30 f"]).runs[0].saved
    == Mark { time: hour(3), step: 30 }
}
