import ./helpers { family_of }

// Shows the lab's total in whole hours, and leaves out the shares that are empty.
fn shares(rows: [Str], is_live: Bool = false) -> Text {
  lab = sum(divide(family_of(rows), is_live: is_live))
  named: [(Str, Cost)] = [
    ("kept", lab.kept),
    ("pending", lab.pending),
    ("repeated", lab.repeated),
    ("startup", lab.startup),
    ("abandoned", lab.abandoned),
  ]
  one_hour = costs.of(1h, 1)
  expect named.all(((_, share)) => share % one_hour == 0)
  named
    .filter(((_, share)) => share != 0)
    .map(((name, share)) => "{name} {share / one_hour}")
    .join(", ")
}

test "an uninterrupted job is startup and kept work, on each of its devices" {
  expect shares(["0 a start - - 8", "1 a step 0", "5 a result 100 r", "6 a end 100"])
    == "kept 40, startup 8"
}

test "work that two results share counts once" {
  expect shares([
    "0 a start",
    "10 a saved 100 f",
    "10 a end",
    "10 b start",
    "11 b load - f",
    "13 b result 120 one",
    "10 c start",
    "11 c load - f",
    "14 c result 130 two",
  ]) == "kept 15, startup 2"
}

test "a branch with no result is abandoned, and so is a job's work past its result" {
  expect shares([
    "0 a start", "2 a saved 20 f", "5 a result 50 r", "9 a end 90",
    "3 b start", "3 b load - f", "10 b saved 90 g", "10 b end",
  ]) == "kept 5, abandoned 11"
}

test "work whose checkpoint was overwritten by another job is abandoned" {
  expect shares([
    "0 a start", "7 a saved 70 f", "7 a kill", "6 b start", "8 b saved 20 f", "8 b kill",
    "9 c start", "9 c load - f", "10 c result 30 r",
  ]) == "kept 3, abandoned 7"
}

test "a save in the background keeps only the steps that it holds" {
  expect shares([
    "0 a start", "2 a saving 20 f", "3 a step 30", "4 a saved 20 f", "4 a end",
    "5 b start", "5 b load - f", "6 b result 30 r",
  ]) == "kept 3, abandoned 2"
}

test "a save with no step reported during it is a pause, and goes with the step that it saves" {
  expect shares([
    "0 a start", "2 a saving 20 f", "3 a saved 20 f", "4 a end 40",
    "5 b start", "5 b load - f", "6 b result 30 r",
  ]) == "kept 4, abandoned 1"
}

test "a job that hangs after its save doesn't keep that time" {
  expect shares([
    "0 a start", "1 a saved 10 f", "6 a step 10", "6 a kill",
    "6 b start", "6 b load - f", "7 b result 10 r",
  ]) == "kept 1, startup 1, abandoned 5"
}

test "a job that never gets to a step is all startup" {
  expect shares(["0 a start", "2 a kill"]) == "startup 2"
  expect shares(["0 a start", "1 a load 5 base", "3 a kill"]) == "startup 3"
  expect shares(["0 a start", "1 a step 0", "3 a end 0"]) == "startup 3"
  expect shares(["0 a start", "1 a load 5 base", "3 a end"]) == "startup 3"
  expect shares(["0 a start"]) == ""
}

// Job a saves step 20 at hour 2, and is killed at step 50 at hour 5.
fn after_kill(rows: [Str]) -> Text {
  var all_rows: List<Str> = ["0 a start", "2 a saved 20 f", "5 a kill 50"]
  all_rows.extend(rows)
  shares(all_rows)
}

test "steps lost to a kill and done again are repeated" {
  expect after_kill(["6 b start", "7 b load - f", "15 b result 100 r"])
    == "kept 10, repeated 3, startup 1"
}

test "lost steps that nobody got back to are abandoned" {
  expect after_kill([]) == "abandoned 5"
  expect after_kill(["6 b start", "6 b load - f", "7 b result 30 r"])
    == "kept 3, repeated 1, abandoned 2"
  expect after_kill(["6 b start", "6 b load - f", "6 b result 20 r"]) == "kept 2, abandoned 3"
}

test "a retry that's killed before it saves is repeated too" {
  expect after_kill([
    "6 b start", "6 b load - f", "7 b kill 30",
    "8 c start", "8 c load - f", "9 c saved 25 f", "9 c kill",
    "10 d start", "10 d load - f", "14 d result 65 r",
  ]) == "kept 7, repeated 4"
}

test "two retries of the same steps don't make them count twice" {
  expect after_kill([
    "6 b start", "6 b load - f", "10 b result 60 one",
    "6 c start", "6 c load - f", "10 c result 60 two",
  ]) == "kept 10, repeated 3"
}

test "a branch that began before the kill isn't a retry" {
  expect after_kill(["3 b start", "3 b load - f", "11 b result 100 r"]) == "kept 10, abandoned 3"
}

test "a killed branch whose saves nobody resumed is abandoned" {
  expect after_kill([
    "6 b start", "6 b load - f", "12 b saved 80 g", "13 b kill 90",
    "14 c start", "14 c load - f", "22 c result 100 r",
  ]) == "kept 10, repeated 3, abandoned 7"
}

test "work is repeated even in a lineage that has no result" {
  expect after_kill(["6 b start", "6 b load - f", "10 b end 60"]) == "repeated 3, abandoned 6"
}

test "a later save to another file doesn't hide a repeat, but a result that uses it is kept" {
  expect after_kill(["3 a saved 30 best", "6 b start", "6 b load - f", "10 b result 60 r"])
    == "kept 6, repeated 3"
  expect after_kill(["3 a result 30 early", "6 b start", "6 b load - f", "10 b result 60 r"])
    == "kept 7, repeated 2"
}

test "an unfinished save, and the time after the last report, are repeated" {
  expect shares([
    "0 a start", "2 a saved 20 f", "4 a saving 40 f", "5 a kill",
    "6 b start", "6 b load - f", "8 b result 40 r",
  ]) == "kept 4, repeated 3"
}

test "starting from scratch repeats only the same job's work" {
  expect shares(["0 a start", "2 a kill 20", "3 a start", "6 a result 30 r"])
    == "kept 3, repeated 2"
  expect shares(["0 a start", "2 a kill 20", "3 b start", "6 b result 30 r"])
    == "kept 3, abandoned 2"
}

test "a rollback in mid-run repeats work" {
  expect shares(["0 a start", "2 a saved 20 f", "5 a step 50", "5 a load - f", "9 a result 60 r"])
    == "kept 6, repeated 3"
}

test "a run with no kill or end was interrupted at its last row, and one that ended wasn't" {
  rows: List<Str> = [
    "0 a start", "2 a saved 20 f", "5 a step 50", "6 b start", "6 b load - f", "10 b result 60 r",
  ]
  expect shares(rows) == "kept 6, repeated 3"
  expect shares(rows + ["5 a end"]) == "kept 6, abandoned 3"
}

test "runs from outside the log begin alike only if they load the same file at the same step" {
  rows: List<Str> = ["0 a start", "0 a load 10 base", "2 a kill 30", "3 b start", "6 b result 40 r"]
  expect shares(rows + ["3 b load 10 base"]) == "kept 3, repeated 2"
  expect shares(rows + ["3 b load 10 other"]) == "kept 3, abandoned 2"
  expect shares(rows + ["3 b load 5 base"]) == "kept 3, abandoned 2"
}

test "a run has saved work if any of its saves has some, even if its latest has none" {
  rows: List<Str> = [
    "0 a start",
    "0 a load 0 base",
    "1 a step 10",
    "3 a saved 0 initial",
    "3 a kill 30",
    "4 b start",
    "4 b load 0 base",
    "8 b result 40 r",
  ]
  expect shares(rows) == "kept 4, repeated 3"
  expect shares(rows + ["2 a saved 20 f"]) == "kept 4, abandoned 3"
}

test "if one step is needed at two times, it's kept until the later" {
  (early, late) = each(("result 20 r", "saved 20 f"), ("saved 20 f", "result 20 r"))
  expect shares([
    "0 a start",
    "2 a {early}",
    "3 a {late}",
    "4 a end 30",
    "5 b start",
    "5 b load - f",
    "6 b result 30 other",
  ]) == "kept 4, abandoned 1"
}

test "a job that loads before the last late row of a killed run is a branch, and not a retry" {
  rows: List<Str> = [
    "0 a start", "2 a saved 20 f", "04:59:30 a kill", "5 a step 50", "4 b start",
    "9 b result 60 r",
  ]
  expect shares(rows + ["5 b load - f"]) == "kept 6, repeated 3, startup 1"
  expect shares(rows + ["04:59:40 b load - f", "5 b step 20"]) == "kept 6, startup 1, abandoned 3"
}

test "the time before an end with no step is abandoned if it's over 15 minutes" {
  expect shares(["0 a start - - 8", "1 a step 0", "5 a result 100 r", "6 a end"])
    == "kept 32, startup 8, abandoned 8"
  expect shares(["0 a start - - 4", "5 a result 100 r", "5:15:00 a end"]) == "kept 21"
  expect shares(["0 a start", "1 a step 0", "3 a end"]) == "startup 1, abandoned 2"
}

test "only a row at a run's latest step breaks its silence" {
  rows: List<Str> = ["0 a start", "2 a result 20 r", "9 a end"]
  expect shares(rows + ["9 a {each("step 20", "saving 20 f", "saved 20 f")}"]) == "kept 9"
  expect shares(rows + ["9 a saved 10 f"]) == "kept 2, abandoned 7"
}

test "a run that ends in silence is divided as if it had ended at its last step's last row" {
  expect shares(["0 a start", "2 a result 20 r", "5 a step 20", "9 a end"]) == "kept 5, abandoned 4"
}

test "a job that starts over repeats its work, whether or not it had saved" {
  rows: List<Str> = [
    "0 a start",
    "1 a step 10",
    "3 a saved 0 initial",
    "3 a kill 30",
    "4 a start",
    "8 a result 40 r",
  ]
  expect shares(rows) == "kept 4, repeated 3"
  expect shares(rows + ["2 a saved 20 f"]) == "kept 4, repeated 3"
}

// Job p saves steps 10, 20 and 30, and ends. Job a goes on from step 20, saves, and is killed at
// step 60. Then it starts again at hour 8. Every 10 steps take an hour.
fn after_restart(rows: List<Str>) -> Text {
  shares(
    [
      "0 p start",
      "1 p saved 10 ten",
      "2 p saved 20 twenty",
      "3 p saved 30 thirty",
      "3 p end",
      "3 a start",
      "3 a load - twenty",
      "6 a saved 50 last",
      "7 a kill 60",
      "8 a start",
    ] + rows
  )
}

test "a job's retry may load any checkpoint of its history, whichever job saved it" {
  expect after_restart(["8 a load - twenty", "12 a result 60 r"])
    == "kept 6, repeated 4, abandoned 1"
  expect after_restart(["8 a load - ten", "13 a result 60 r"]) == "kept 6, repeated 4, abandoned 2"
}

test "a checkpoint past where a run branched off isn't in its history" {
  expect after_restart(["8 a load - thirty", "11 a result 60 r"]) == "kept 6, abandoned 4"
}

test "starting from scratch isn't a retry if another job began the history" {
  expect after_restart(["14 a result 60 r"]) == "kept 6, abandoned 7"
}

test "a retry from further back repeats only as far as it or its descendants got" {
  expect after_restart(["8 a load - ten", "9 a result 20 r"]) == "kept 2, abandoned 6"
  expect after_restart(["8 a load - ten", "10 a result 30 r"]) == "kept 3, repeated 1, abandoned 5"
  expect after_restart([
    "8 a load - ten", "9 a saved 20 f", "9 a end", "9 b start", "9 b load - f", "12 b result 50 r",
  ]) == "kept 5, repeated 3, abandoned 3"
}

test "a job's retry may load the outside file that its history began with, at the same step" {
  rows: List<Str> = [
    "0 p start", "0 p load 10 base", "1 p saved 20 f", "1 p end",
    "1 a start", "1 a load - f", "2 a saved 30 g", "4 a start", "8 a result 50 r",
  ]
  expect shares(rows + ["3 a kill 40", "4 a load 10 base"]) == "kept 4, repeated 2, abandoned 1"
  expect shares(rows + ["3 a end 40", "4 a load 10 base"]) == "kept 4, abandoned 3"
  expect shares(rows + ["3 a kill 40", each("4 a load 5 base", "4 a load 10 other", "4 a step 0")])
    == "kept 4, abandoned 3"
}

fn live_shares(rows: [Str]) -> Text { shares(rows, is_live: true) }

test "a run that's still going is pending, but for its startup and what's kept" {
  rows: List<Str> = ["0 a start", "1 a step 0", "3 a result 20 r", "6 a step 50"]
  expect live_shares(rows) == "kept 2, pending 3, startup 1"
  expect live_shares(rows + ["8 a saved 40 f"]) == "kept 2, pending 5, startup 1"
  expect live_shares(rows + ["31 b start"]) == "kept 2, startup 1, abandoned 3"
}

test "a killed job's work is pending up to its save, even if it hung there" {
  expect live_shares(["0 a start", "2 a saved 20 f", each("5 a kill 50", "5 a kill 20")])
    == "pending 2, abandoned 3"
}

test "a history that several live jobs need is pending once, with the shutdown that goes with it" {
  expect live_shares([
    "0 a start", "2 a saved 20 f", "3 a end 20",
    "4 b start", "4 b load - f", "5 b step 30", "4 c start", "4 c load - f", "5 c kill 30",
  ]) == "pending 4, abandoned 1"
}

test "pending work isn't repeated, even if a retry did it again" {
  rows: List<Str> = [
    "0 a start", "2 a saved 20 f", "4 a saved 40 g", "5 a kill 50",
    "6 b start", "6 b load - f", "10 b end 60",
  ]
  expect shares(rows) == "repeated 3, abandoned 6"
  expect live_shares(rows) == "pending 4, repeated 1, abandoned 4"
}

test "the time between two loads of one state is startup, and has no steps spread over it" {
  loads: List<Str> = ["0 a start", "1 a load 10 weights", "3 a load 10 optimizer"]
  expect shares(loads + ["7 a step 50", "7 a result 20 r", "7 a end"])
    == "kept 1, startup 3, abandoned 3"
  expect shares(loads + ["7 a {each("kill", "end")}"]) == "startup 7"
}

test "the first of two loads decides whether a run is a retry" {
  rows: List<Str> = [
    "0 a start", "1 a saved 10 f", "3 a kill 30", "2 b start", "4 b load - f", "6 b result 30 r",
  ]
  expect shares(rows + ["2 b load - f"]) == "kept 3, startup 2, abandoned 2"
  expect shares(rows + ["3 b load - f"]) == "kept 3, repeated 2, startup 2"
}
