import random
import ./helpers { line_and_message, log_text }
import ./order
import ./replay

// These warnings need no tree, so the rows may be ones that would be refused.
fn row_warnings(ordered: [Event]) -> List<Problem> { find(ordered, Family.new()) }

fn warnings_for(rows: [Str], other_log: [Str] = []) -> List<Text> {
  logged = events.parse(log_text(rows), 0) + events.parse(log_text(other_log), 1)
  row_warnings(order.chronological(logged)).map(line_and_message)
}

test "a job with no end is named at its last row" {
  expect warnings_for(["0 a start", "1 a step 5", "2 a start", "3 b start", "4 b kill"]) == [
    "3: a has no kill or end, so it's counted up to this row",
    "4: a has no kill or end, so it's counted up to this row",
  ]
}

test "a load warns of a checkpoint from outside, and of an unfinished save" {
  expect warnings_for([
    "0 a start", "1 a load 5 f", "2 a saving 6 f", "2 a saved 6 f", "3 a load - f",
    "4 a saving 7 f", "5 a load - f", "6 a end",
  ])
    == [
      "3: f is from outside the log, so the work in it isn't counted",
      "8: a hadn't finished saving f, so this loads the last completed save",
    ]
}

test "a result's name can be used again" {
  expect warnings_for(["0 a start", "1 a result 5 r", "2 a result 6 r", "3 a end"])
    == ["4: this replaces the earlier result r"]
}

test "a tie over a file is only in doubt between two logs" {
  saver: [Str] = ["0 a start", "1 a saved 5 f", "2 a saved 6 f", "3 a end"]
  loader: [Str] = ["0 b start", "2 b load - f", "3 b end"]
  message = "another log uses f at the same time, and this row is taken to be the later"
  expect warnings_for(saver, loader) == ["3: {message}"]
  expect warnings_for(loader, saver) == ["4: {message}"]
  expect warnings_for(saver, ["0 b start", "2 b saved 9 f", "3 b end"]) == ["3: {message}"]
  expect warnings_for(saver + loader).is_empty()
}

test "a load warns of a save that's still going on, even if another has completed meanwhile" {
  rows: List<Str> = [
    "0 a start", "0 b start", "0 c start", "1 a saving 10 f", "3 b saved 20 f", "5 c load - f",
    "9 b end", "9 c end",
  ]
  warning = "7: a hadn't finished saving f, so this loads the last completed save"
  expect warnings_for(rows + ["9 a end"]) == [warning]
  expect warnings_for(rows + ["2 a saving 15 f", "4 a saved 10 f", "9 a end"]) == [warning]
  expect warnings_for(rows + ["4 a saved 10 f", "9 a end"]).is_empty()
  expect warnings_for(rows + ["2 a kill"]).is_empty()
  expect warnings_for(rows + ["2 a kill", "2 a start", "9 a end"]).is_empty()
  expect warnings_for(rows + ["4 a load - f", "9 a end"])
    == [warning, "10: a hadn't finished saving f, so this loads the last completed save"]
}

test "a save that outlasts its job's load is named when it completes" {
  rows: List<Str> = [
    "0 a start", "1 a saved 10 f", "2 a saving 20 g", "4 a load - f", "6 a saved 20 g", "9 a end",
  ]
  expect warnings_for(rows)
    == ["6: a began this save before a load, so it holds the earlier run's steps"]
  expect warnings_for(rows + ["7 a saved 20 g"]) == warnings_for(rows)
  expect warnings_for(rows + [each("3 a saved 20 g", "5 a saving 20 g")]).is_empty()
  expect warnings_for(rows + ["3 a kill", "3 a start"]).is_empty()
}

test "a load warns of a save that was cut short after the last completed one" {
  warning = "a hadn't finished saving f, so this loads the last completed save"
  expect warnings_for([
    "0 a start", "1 a saving 10 f", "2 a saving 20 f", "3 a saved 10 f", "4 a kill",
    "5 a start", "5 a load - f", "6 a end",
  ]) == ["8: {warning}"]
  expect warnings_for([
    "0 a start", "0 b start", "1 a saving 10 f", "3 b saved 20 f", "4 a kill",
    "5 b load - f", "6 b end",
  ]) == ["7: {warning}"]
}

type Use = saving | saved | load | kill | start
type Small = Int where 0 <= it <= 2

// Returns true if the save that `rows` begin with was neither completed, nor cut short before
// another save of its file was.
fn is_unfinished(rows: [Event]) -> Bool {
  :saving(file, step) = rows[0].action else return false
  var is_cut_short = false
  for row in rows {
    is_own = row.job == rows[0].job
    if is_own and row.action is :kill(_) | :start(_) { is_cut_short = true }
    if row.action is :saved(written, done) and written == file {
      if is_cut_short or (is_own and done >= step) { return false }
    }
  }

  true
}

test "a load is warned of just if a save of its file is unfinished" (
  drawn: List<(Bool, Use, Small)>,
) {
  var rows: List<Text> = ["0 a saved 0 f"]
  for (is_a, use, step) in drawn { rows.push("0 {if is_a { "a" } else { "b" }} {use} {step} f") }

  logged = helpers.events_of_logs([rows])
  var expected = List<Size>()
  for at, row in logged {
    if row.action is :load(_, _) and any begun in 0..at { is_unfinished(logged[begun..at]) } {
      expected.push(row.place.line)
    }
  }

  warned = row_warnings(logged).filter(warning => warning.message.contains("hadn't finished"))
  expect warned.map(warning => warning.place.line) == expected
}

test "a restart that goes on with no load is named at its first step" {
  rows: List<Str> = ["0 a start", "3 a saved 30 f", "3 a kill", "4 a start", "9 a end"]
  expect warnings_for(rows + ["5 a {each("step 40", "saving 40 f", "saved 40 f", "result 40 r")}"])
    == ["7: a restarted with no load or step 0, so its steps count from scratch"]
  expect warnings_for(rows + [each("4 a load - f", "4 a step 0"), "5 a step 40"]).is_empty()
}

fn restart_warning(line: Int, run: Str) -> Text {
  "{line}: another log restarts a in this second, and this row is taken to be from the {run} run"
}

test "a row in the second of a restart in another log says which run it went to" {
  scheduler: List<Str> = ["0 a start", "3 a kill", "3 a start", "6 a end"]
  own: List<Str> = ["1 a step 10", "3 a saved 30 f", "3 a load - f", "5 a step 50"]
  expect warnings_for(scheduler, own) == [restart_warning(3, "old"), restart_warning(4, "new")]
  expect warnings_for(own[..2] + scheduler + own[2..]).is_empty()
  expect warnings_for(
    ["0 a start", "3 a kill", "4 a start", "6 a end"],
    ["3 a saved 30 f", "4 a load - f"],
  ).is_empty()
}

test "a row at the time of a quick restart is warned of if any order of the logs makes it late" {
  scheduler: List<Str> = ["0 a start", "3 a kill", "3:01:00 a start", "6 a end"]
  expect warnings_for(scheduler, ["1 a saved 10 f", "3:01:00 a load - f", "3:01:00 a step 10"])
    .is_empty()
  expect warnings_for(scheduler, ["3:01:00 a step 0", "3:01:00 a saved 0 f"]).is_empty()
  expect warnings_for(scheduler + ["3:01:00 a step 10"], ["1 a saved 10 f", "3:01:00 a load - f"])
    .all(warning => not warning.contains("another log restarts"))
  expect warnings_for(scheduler + ["3:01:00 a load - f"], ["1 a saved 10 f", "3:01:00 a step 10"])
    == [restart_warning(3, "new")]
}

// Job a is requeued at `restart` after hour 3, and its own log has a load 900 ms after that hour.
fn warnings_with_fractions(restart: Duration) -> List<Text> {
  var logged = helpers.events_of_logs([
    ["0 a start", "3 a kill", "3 a start", "6 a end"],
    ["1 a saved 10 f", "3 a load - f"],
  ])
  for edit row in logged {
    if row.time == helpers.hour(3) {
      row.time += if row.place.log == 0 { restart } else { 900ms }
    }
  }

  row_warnings(order.chronological(logged)).map(line_and_message)
}

test "a restart with no fraction of a second could have been anywhere in that second" {
  expect warnings_with_fractions(each(0ms, 900ms)) == [restart_warning(3, "new")]
  expect warnings_with_fractions(500ms).is_empty()
}

// Describes all of a tree but its times.
fn shape(logged: List<Event>) -> Text {
  tree = replay.rebuild(order.chronological(logged))
  runs = tree.runs.map(run => (run.origin.parent()?.run else -1, run.first_step(), run.last_step()))
  "{runs} {tree.results.map((_, point) => point.run)}"
}

test "however a requeue is logged, it's read rightly, refused or warned of" {
  old_run: List<Text> = [
    "0 a step 0",
    "1 a saved 10 f",
    each("2 a step 20", "3 a step 30", "3 a saved 30 f", "3 a result 30 early", "3 a load - f"),
  ]
  beginning: Text = each("3 a load - f", "4 a load - f", "3 a step 0", "4 a step 0")
  ending: List<Text> = ["5 a result 50 r"]
  truth = shape(helpers.events_of_logs([
    ["0 a start"] + old_run + ["3 a kill", "3 a start", beginning] + ending + ["6 a end"],
  ]))

  new_run = if each(false, true) { ending } else { [beginning] + ending }
  var logs: List<List<Text>> = match each(0..3) {
    0 => [old_run + new_run]
    1 => [old_run, new_run]
    else => [new_run, old_run]
  }

  scheduler = each(0, logs.size)
  logs.insert(scheduler, ["0 a start", "3 a kill", "3 a start", "6 a end"])
  var logged = helpers.events_of_logs(logs)
  fraction = each(0ms, 500ms)
  for edit row in logged {
    if row.place.log != scheduler { row.time += fraction }
  }

  found = shape(logged) catch Problem(_) { return }
  expect found == truth or not row_warnings(order.chronological(logged)).is_empty()
}

// Returns the lines of `loads` that are warned of for a tie with a step at hour 3 in another log.
fn tied_loads(loads: List<Text>) -> List<Size> {
  var logs: List<List<Text>> = [loads + ["0 a start"], ["3 a step 5"]]
  if each(false, true) { logs.reverse() }
  ordered = order.chronological(helpers.events_of_logs(logs))
  find(ordered, replay.rebuild(ordered))
    .filter(warning => warning.message.contains("at the time of this load"))
    .map(warning => warning.place.line)
}

test "a load that ties with a step in another log is warned of, unless it's among the job's first rows" {
  expect tied_loads(["3 a load 5 f", "3 a load 5 g"]).is_empty()
  expect tied_loads(["2 a load 5 f", "3 a load 5 g"]) == [3]
  expect tied_loads(["2 a step 1", "3 a load 5 f"]) == [3]
}

// Returns three logs whose rows all have one time, and then a log of what came before.
fn draw_tie(edit rng: random.Rng) -> List<List<Text>> {
  kinds = [
    "load - f", "load - f", "load - g", "step 5", "step 0", "saved 5 h", "saved 5 k", "result 5 r",
    "start", "kill",
  ]
  var logs = List.filled(3, List<Text>())
  for _ in 0..2 + rng.below(6) {
    logs[rng.below(3)].push("3:00:30 job{rng.below(2)} {kinds[rng.below(kinds.size)]}")
  }

  var earlier: List<Text> = ["0 f start", "0 f saved 5 f", "0 g start", "0 g saved 5 g"]
  for job in ["job0", "job1"] {
    last = ["start", "start", "load - f", "step 0", "kill"][rng.below(5)]
    earlier += ["1 {job} start", "3 {job} {last}"]
    edit log = logs[rng.below(3)]
    if last == "kill" { log.insert(rng.below(log.size + 1), "3:00:30 {job} start") }
  }

  logs + [earlier]
}

// Returns each load with each step, save or result of its job that follows it.
fn loads_before_work(ordered: [Event]) -> Set<(events.Place, events.Place)> {
  var pairs = Set<(events.Place, events.Place)>()
  for at, load in ordered {
    if load.action is not :load(_, _) { continue }
    for row in ordered[at..] {
      if row.job == load.job and row.action.is_work() { pairs.add((load.place, row.place)) }
    }
  }

  pairs
}

test "if the order of the logs decides whether a load precedes its job's work, there's a warning" (
  seed: u32,
) {
  namings = [[0, 1, 2], [0, 2, 1], [1, 0, 2], [1, 2, 0], [2, 0, 1], [2, 1, 0]]
  var rng = random.new(seed)
  for _ in 0..20 {
    logged = helpers.events_of_logs(draw_tie(edit rng))
    orders = namings.map(
      naming => order.chronological(logged.sorted_by(row => naming.find(row.place.log) else 3))
    )
    if orders.all(ordered => loads_before_work(ordered) == loads_before_work(orders[0])) {
      continue
    }

    for ordered in orders {
      tree = replay.rebuild(ordered) catch Problem(_) { continue }
      expect find(ordered, tree).any(warning => warning.message.starts_with("another log"))
    }
  }
}

test "a stop is named once if it moves by a second or more, whichever log has its late rows" {
  stop = each("kill", "end")
  scheduler: List<Str> = ["0 a start", "2 a {stop}"]
  expect warnings_for(scheduler, ["02:00:00.999999 a step 5"]).is_empty()
  own: List<Str> = ["02:00:00.5 a step 5", "02:00:01 a saving 5 f", "02:00:01 a saved 5 f"]
  expected = "3: a has rows after this {stop}, so it's taken to have stopped 1 second later"
  expect warnings_for(scheduler, own) == [expected]
  expect warnings_for(scheduler + own) == [expected]
}

test "a save that completes just after its job's kill wasn't cut short" {
  expect warnings_for([
    "0 a start",
    "1 a saving 5 f",
    "2 a kill",
    "02:00:00.5 a saved 5 f",
    "3 b start",
    "3 b load - f",
    "4 b end",
  ]).is_empty()
}

// Returns the lines that are warned of for an end that comes after a long silence.
fn silent_end_lines(rows: [Str]) -> List<Size> {
  ordered = order.chronological(helpers.events_of(rows))
  find(ordered, replay.rebuild(ordered))
    .filter(warning => warning.message.contains("ends with no step"))
    .map(warning => warning.place.line)
}

test "an end is named just if its run's last hours are abandoned for want of a step" {
  rows: List<Str> = ["0 a start", "1 a step 10"]
  expect silent_end_lines(rows + ["1:15:00.000001 a end"]) == [4]
  expect silent_end_lines(rows + [each("1:15:00 a end", "9 a end 10", "9 a kill")]).is_empty()
  expect silent_end_lines(["0 a start", "1 a load 5 base", "9 a end"]).is_empty()
  expect silent_end_lines(rows + ["9 a end", "9 a start", "9 a end"]) == [4]
  expect silent_end_lines(rows + ["9 a end", "9:00:30 a result 10 r"]).is_empty()
  expect silent_end_lines(rows + ["1:15:00 a end", "1:15:30 a result 5 r"]) == [4]
}

test "on a live cluster, only a live job's last run needs no kill or end" {
  ordered = order.chronological(helpers.events_of([
    "0 stale start",
    "0 edge start",
    "0 again start",
    "00:59:59.999999 stale step 5",
    "1 edge step 5",
    "2 again step 5",
    "25 again start",
  ]))
  expect find(ordered, replay.rebuild(ordered), is_live: true).map(line_and_message) == [
    "5: stale has no kill or end, so it's counted up to this row",
    "7: again has no kill or end, so it's counted up to this row",
  ]
}
