import ./helpers { family_of }

// Names the runs that are still going, and then each checkpoint, as in "b a@10".
fn prospects(rows: [Str]) -> Text {
  tree = family_of(rows)
  found = find(tree)
  running = found.running.map(id => tree.runs[id].launch.label())
  checkpoints =
    found.checkpoints.map(point => "{tree.runs[point.run].launch.label()}@{point.mark.step}")
  (running + checkpoints).join(" ")
}

// Job a loads p's save of step 10, saves step 20 at hour 3, and is at step 30 at hour 4.
fn after_saving(rows: [Str]) -> Text {
  before: List<Str> = [
    "0 p start", "1 p saved 10 base", "1 p end",
    "2 a start", "2 a load - base", "3 a saved 20 f", "4 a step 30",
  ]
  prospects(before + rows)
}

test "a run with no stop is still going, from the checkpoint that it loaded" {
  expect after_saving([]) == "a p@10"
  expect after_saving(["5 a load - f"]) == "a#2 a@20"
  expect after_saving(["5 a start", "6 a load 5 outside"]) == "a#2"
  expect prospects([]) == ""
}

test "a killed run would go on from its furthest completed save, or from what it loaded" {
  expect after_saving(["5 a kill"]) == "a@20"
  expect after_saving([each("5 a saving 30 f", "5 a saved 15 f"), "5 a kill"]) == "a@20"
  expect after_saving(["5 a kill", "6 a start", "6 a load - base", "7 a kill 40"]) == "p@10"
}

test "a job that ended isn't live" {
  expect after_saving(["5 a end"]) == ""
  expect after_saving(["5 a kill", "6 a start", "7 a end"]) == ""
}

test "a job is live until 24 hours after its last row" {
  expect after_saving(["28 b start", "28 b end"]) == "a p@10"
  expect after_saving(["28 b start", "28:00:00.000001 b end"]) == ""
  expect after_saving(["5 a kill", "29 b start"]) == "b a@20"
  expect after_saving(["5 a kill", "29:00:00.000001 b start"]) == "b"
  expect after_saving(["5 a kill", "99 a start", "99 a kill"]) == "a@20"
}

test "a run with no end, load or step is passed over, and the one before is taken as killed" {
  expect after_saving(["6 a start"]) == "a#2 a@20"
  expect after_saving(["5 a kill", "6 a start", "7 a kill", "8 a start", "9 a kill"]) == "a@20"
  expect after_saving(["5 a end", "6 a start", "7 a kill"]) == ""
  expect after_saving(["5 a kill", "6 a start", "7 a end", "8 a start", "9 a kill"]) == ""
  expect after_saving(["5 a kill", "6 a start", "7 a kill 0"]) == ""
}
