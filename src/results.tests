import ./helpers { device_hours, family_of }

// Two jobs branch from the saves of a third, which has two devices and was killed once.
fn branches() -> Family {
  family_of([
    "0 a start - - 2",
    "1 a step 0",
    "3 a saved 20 f",
    "4 a kill 30",
    "5 a start - - 2",
    "6 a load - f",
    "8 a saved 40 g",
    "9 a result 50 base",
    "9 a end",
    "10 b start",
    "11 b load - f",
    "12 b result 25 paper-small",
    "12 b end",
    "13 c start",
    "14 c load - g",
    "17 c result 70 paper-large",
    "17 c end",
  ])
}

test "a result's kept work is that of its whole history" {
  expect summarize(branches()) == [
    Summary { name: "base", step: 50, kept: device_hours(10) },
    Summary { name: "paper-small", step: 25, kept: device_hours(5) },
    Summary { name: "paper-large", step: 70, kept: device_hours(11) },
  ]
}

test "a checkpoint from outside the log brings no work with it" {
  expect summarize(family_of(["0 a start", "1 a load 50 f", "2 a result 50 r"]))
    == [Summary { name: "r", step: 50, kept: 0 }]
}

fn ranked(tree: Family, prefix: Str) -> List<Text> {
  rank(tree, prefix).map(summary => summary.name)
}

test "a result is chosen if its name begins with the prefix, just as it's spelled" {
  expect ranked(branches(), "") == ["paper-large", "base", "paper-small"]
  expect ranked(branches(), "paper-") == ["paper-large", "paper-small"]
  expect ranked(branches(), "base") == ["base"]
  expect ranked(branches(), each("Paper", "small", "base ", "paper-*")).is_empty()
}

test "results are ranked by their exact kept time, and then by the code points of their names" {
  expect ranked(family_of(["0 j start", "1 j result 5 a", "01:00:00.000001 j result 6 b"]), "")
    == ["b", "a"]

  names: List<Text> = ["B", "a", "a10", "a9", "é", "\u{ff5e}", "\u{1f600}"]
  rows = names.reversed().map(name => "1 j result 5 {name}")
  expect ranked(family_of(rows.map(row => row[..]) + ["0 j start"]), "") == names
}

test "the total has shared work once, and none that only other results need" {
  expect total(branches(), "paper-") == device_hours(12)
  expect total(branches(), "paper-small") == device_hours(5)
  expect total(branches(), "") == device_hours(14)
}

test "a result that was replaced adds nothing to the total" {
  tree = family_of(["0 a start", "4 a result 40 r", "5 b start", "6 b result 10 r"])
  expect total(tree, "r") == device_hours(1)
}
