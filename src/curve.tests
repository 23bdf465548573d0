import ./helpers { family_of }

// Gives each sample as STEP:HOURS.
fn curve_of(rows: [Str]) -> Text {
  tree = family_of(rows)
  samples(tree, tree.results["r"])
    .map(sample => "{sample.mark.step}:{sample.work / hours.cost(1h, 1)}")
    .join(" ")
}

test "a step is there once, however often it was reported or computed" {
  expect curve_of([
    "0 a start", "1 a step 0", "2 a step 10", "3 a step 10", "4 a saved 20 f", "5 a step 30",
    "6 a kill", "7 b start", "8 b load - f", "8 b saved 20 f", "9 b kill", "10 c start - - 2",
    "11 c load - f", "12 c step 20", "15 c step 30", "16 c result 40 r", "17 c step 50",
  ]) == "0:0 10:2 20:3 30:9 40:11"
}

test "a result with no steps of its own is one sample" {
  expect curve_of(["0 a start", "1 a load 70 base", "2 a result 70 r"]) == "70:0"
}

test "a long silence before an end isn't in the curve" {
  expect curve_of([
    "0 a start", "1 a saved 10 f", "20 a end", "21 b start", "21 b load - f", "22 b result 20 r",
  ]) == "0:0 10:1 20:2"
}
