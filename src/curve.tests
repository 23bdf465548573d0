import ./helpers { family_of, hour }

// Gives each sample as STEP:HOURS.
fn curve_of(rows: [Str]) -> Text {
  tree = family_of(rows)
  samples(tree, tree.results["r"])
    .map(sample => "{sample.mark.step}:{sample.work / costs.of(1h, 1)}")
    .join(" ")
}

test "a step is there once, however often it was reported or computed" {
  expect curve_of([
    "0 a start", "1 a step 0", "2 a step 10", "3 a step 10", "4 a saved 20 f", "5 a step 30",
    "6 a kill", "7 b start", "8 b load - f", "8 b saved 20 f", "9 b kill", "10 c start - - 2",
    "11 c load - f", "12 c step 20", "15 c step 30", "16 c result 40 r", "17 c step 50",
  ]) == "0:0 10:2 20:3 30:9 40:11"
}

test "a result with no steps of its own is one sample" {
  expect curve_of(["0 a start", "1 a load 70 base", "2 a result 70 r"]) == "70:0"
}

test "a long silence before an end isn't in the curve" {
  expect curve_of([
    "0 a start", "1 a saved 10 f", "20 a end", "21 b start", "21 b load - f", "22 b result 20 r",
  ]) == "0:0 10:1 20:2"
}

fn first_time(rows: [Str]) -> Moment {
  tree = family_of(rows)
  samples(tree, tree.results["r"])[0].mark.time
}

test "a curve begins when its first run was ready, or at its save or result if that's earlier" {
  stop = each("5 a kill 0", "5 a step 0", "1:10:00 a end")
  heir: List<Str> = ["1 b start", "1 b load - f", "1:05:00 b result 10 r"]
  expect first_time(heir + ["0 a start", "0:59:00 a saved 0 f", stop]) == hour(1) - 1m
  expect first_time(["0 a start", "1 a result 0 r", stop]) == hour(1)
  expect first_time(["0 a start", "1 a saved 0 f", "2 a step 0", "3 a result 10 r"]) == hour(2)
}
