import ./helpers { family_of }

fn in_hours(count: Int) -> Cost { hours.cost(count * 1h, 1) }

// Two jobs branch from the saves of a third, which has two devices and was killed once.
fn branches() -> Family {
  family_of([
    "0 a start - - 2",
    "1 a step 0",
    "3 a saved 20 f",
    "4 a kill 30",
    "5 a start - - 2",
    "6 a load - f",
    "8 a saved 40 g",
    "9 a result 50 base",
    "9 a end",
    "10 b start",
    "11 b load - f",
    "12 b result 25 paper-small",
    "12 b end",
    "13 c start",
    "14 c load - g",
    "17 c result 70 paper-large",
    "17 c end",
  ])
}

test "a result's kept work is that of its whole history" {
  expect summarize(branches()) == [
    Summary { name: "base", step: 50, kept: in_hours(10) },
    Summary { name: "paper-small", step: 25, kept: in_hours(5) },
    Summary { name: "paper-large", step: 70, kept: in_hours(11) },
  ]
}

test "a checkpoint from outside the log brings no work with it" {
  expect summarize(family_of(["0 a start", "1 a load 50 f", "2 a result 50 r"]))
    == [Summary { name: "r", step: 50, kept: 0 }]
}
