import ./helpers { hour }

fn progress_of(first_step: Step, reports: [(Int, Step)]) -> Progress {
  var progress = Progress.new(Mark { time: hour(0), step: first_step })
  for (at, step) in reports { expect progress.report(Mark { time: hour(at), step }) }
  progress
}

test "a step that was reported twice has its later time" {
  progress = progress_of(100, [(1, 100), (3, 200), (4, 200), (6, 300)])
  expect progress.time_at(100) == hour(1)
  expect progress.time_at(200) == hour(4)
  expect progress.time_at(300) == hour(6)
}

test "steps between two reports share their time evenly" {
  progress = progress_of(0, [(4, 100), (5, 100), (7, 300)])
  expect progress.time_at(0) == hour(0)
  expect progress.time_at(25) == hour(1)
  expect progress.time_at(200) == hour(6)
}

test "a share of a time is rounded down to the microsecond" {
  expect progress_of(0, [(1, 7)]).time_at(3) == hour(0) + 1_542_857_142us
}

test "the largest step over thousands of years doesn't overflow" {
  progress = progress_of(0, [(70_000_000, Int.max_value() - 1)])
  expect progress.time_at(Int.max_value() / 2) == hour(35_000_000)
}

test "a step count can't go back" {
  var progress = progress_of(100, [])
  expect not progress.report(Mark { time: hour(1), step: 99 })
  expect progress.last().step == 100
}
