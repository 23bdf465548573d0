import ./helpers { family_of }

fn history_of(rows: [Str], name: Str) -> Text {
  tree = family_of(rows)
  stitch(tree, tree.results[name])
    .map(
      segment => "{tree.runs[segment.run].launch.label()}:{segment.after}-{segment.through.step}"
    )
    .join(" ")
}

test "a history leaves out lost steps and other branches" {
  rows: [Str] = [
    "0 a start",
    "1 a saved 100 f",
    "2 a kill 150",
    "3 b start",
    "3 b load - f",
    "4 b kill 120",
    "5 c start",
    "5 c load - f",
    "6 c saved 200 g",
    "7 c result 300 long",
    "8 d start",
    "8 d load - g",
    "9 d result 220 short",
  ]
  expect history_of(rows, "long") == "a:0-100 c:100-300"
  expect history_of(rows, "short") == "a:0-100 c:100-200 d:200-220"
}

test "a result can be of a step that its job has passed" {
  expect history_of(["0 a start", "5 a step 500", "6 a result 300 best"], "best") == "a:0-300"
}

test "a history starts where a checkpoint from outside left off" {
  expect history_of(["0 a start", "1 a load 70 base", "2 a result 90 r"], "r") == "a:70-90"
}

test "a job that only evaluates adds no step" {
  rows: [Str] = ["0 a start", "1 a saved 9 f", "2 b start", "2 b load - f", "3 b result 9 r"]
  expect history_of(rows, "r") == "a:0-9 b:9-9"
}

test "a save that completes after a rollback holds the steps from before it" {
  rows: List<Str> = [
    "0 a start", "1 a saved 10 f", "3 a saving 30 g", "4 a load - f", "5 a saved 30 g",
    "7 b start", "7 b load - g", "8 b result 40 r",
  ]
  expect history_of(rows + ["6 a end {each(20, 60)}"], "r") == "a:0-30 b:30-40"
  expect history_of(rows + ["4 a saving 30 g"], "r") == "a:0-10 a#2:10-30 b:30-40"
}

test "a save that was cut short by a restart isn't completed by the next run's" {
  expect history_of(
    [
      "0 a start", "1 a saved 10 f", "3 a saving 30 g", "4 a start", "4 a load - f",
      "5 a saved 30 g", "7 b start", "7 b load - g", "8 b result 40 r",
    ],
    "r",
  ) == "a:0-10 a#2:10-30 b:30-40"
}
