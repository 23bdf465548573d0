import ./helpers { family_of }

// Shows the lab's total in whole hours, and leaves out the shares that are empty.
fn shares(rows: [Str]) -> Text {
  lab = sum(divide(family_of(rows)))
  named: [(Str, Cost)] = [
    ("kept", lab.kept),
    ("repeated", lab.repeated),
    ("startup", lab.startup),
    ("abandoned", lab.abandoned),
  ]
  one_hour = cost(1h, 1)
  expect named.all(((_, share)) => share % one_hour == 0)
  named
    .filter(((_, share)) => share != 0)
    .map(((name, share)) => "{name} {share / one_hour}")
    .join(", ")
}

test "an uninterrupted job is startup and kept work, on each of its devices" {
  expect shares(["0 a start - - 8", "1 a step 0", "5 a result 100 r", "6 a end"])
    == "kept 40, startup 8"
}

test "work that two results share counts once" {
  expect shares([
    "0 a start",
    "10 a saved 100 f",
    "10 a end",
    "10 b start",
    "11 b load - f",
    "13 b result 120 one",
    "10 c start",
    "11 c load - f",
    "14 c result 130 two",
  ]) == "kept 15, startup 2"
}

test "a branch with no result is abandoned, and so is a job's work past its result" {
  expect shares([
    "0 a start", "2 a saved 20 f", "5 a result 50 r", "9 a end 90",
    "3 b start", "3 b load - f", "10 b saved 90 g", "10 b end",
  ]) == "kept 5, abandoned 11"
}

test "work whose checkpoint was overwritten by another job is abandoned" {
  expect shares([
    "0 a start", "7 a saved 70 f", "7 a kill", "6 b start", "8 b saved 20 f", "8 b kill",
    "9 c start", "9 c load - f", "10 c result 30 r",
  ]) == "kept 3, abandoned 7"
}

test "a save in the background keeps only the steps that it holds" {
  expect shares([
    "0 a start", "2 a saving 20 f", "3 a step 30", "4 a saved 20 f", "4 a end",
    "5 b start", "5 b load - f", "6 b result 30 r",
  ]) == "kept 3, abandoned 2"
}

test "a job that hangs after its save doesn't keep that time" {
  expect shares([
    "0 a start", "1 a saved 10 f", "6 a step 10", "6 a kill",
    "6 b start", "6 b load - f", "7 b result 10 r",
  ]) == "kept 1, startup 1, abandoned 5"
}

test "a job that never gets to a step is all startup" {
  expect shares(["0 a start", "2 a kill"]) == "startup 2"
  expect shares(["0 a start", "1 a load 5 base", "3 a kill"]) == "startup 3"
  expect shares(["0 a start", "1 a step 0", "3 a end"]) == "startup 3"
  expect shares(["0 a start"]) == ""
}
