import ./helpers { device_hours, family_of, hour }

fn restarts_in(rows: [Str], is_live: Bool = false) -> List<Text> {
  tree = family_of(rows)
  var labels = List<Text>()
  for id, found in find_restarts(tree, is_live) {
    if found { labels.push(tree.runs[id].launch.label()) }
  }

  labels
}

fn ranked(rows: [Str]) -> List<Text> { rank(family_of(rows), Period {}).map(line => line.job) }

test "a run is a restart if its job's previous run was interrupted" {
  expect restarts_in(["0 a start", each("1 a kill", "1 a step 5"), "2 a start"]) == ["a#2"]
  expect restarts_in(["0 a start", "1 a saved 5 f", "2 a load - f"]) == ["a#2"]
  expect restarts_in(["0 a start", "1 a kill", "2 a start", "3 a end", "4 a start"]) == ["a#2"]
  expect restarts_in(["0 a start", "1 a kill", "2 b start"]).is_empty()
}

test "a run is a restart if it loads an interrupted run's save, at or after the interruption" {
  rows: List<Str> = ["0 a start", "1 a saved 5 f", "0 b start"]
  expect restarts_in(rows + ["3 a kill", each("3 b load - f", "4 b load - f")]) == ["b"]
  expect restarts_in(rows + ["3 a kill", "02:59:59.999999 b load - f"]).is_empty()
  expect restarts_in(rows + ["3 a end", "4 b load - f"]).is_empty()
  expect restarts_in(rows + ["3 a kill", "4 b load 5 other"]).is_empty()
}

test "on a live cluster, it's no restart to load the save of a run that's still going" {
  rows: List<Str> = ["0 a start", "1 a saved 5 f", "0 b start"]
  loading = rows + [each("1 b load - f", "25 b load - f")]
  expect restarts_in(loading, is_live: true).is_empty() and restarts_in(loading) == ["b"]
  expect restarts_in(rows + ["25:00:00.000001 b load - f"], is_live: true) == ["b"]
}

test "a live job's run was interrupted if it was killed, or isn't the job's last" {
  rows: List<Str> = ["0 a start", "1 a saved 5 f", "3 b start", "4 b load - f"]
  expect restarts_in(rows + ["2 a kill"], is_live: true) == ["b"]
  expect restarts_in(rows + [each("2 a start", "2 a load - f")], is_live: true).sorted()
    == ["a#2", "b"]
}

test "a run that follows its own job's interruption is a restart, whatever it loads" {
  rows: List<Str> = ["0 a start", "1 a saved 5 f", "2 b start", "4 b start", "5 b load - f"]
  expect restarts_in(rows + [each("3 b kill", "3 b load - f")], is_live: true) == ["b#2"]
}

test "a job loses its repeated work and its restarts' startup, but not its first startup" {
  tree = family_of([
    "0 a start - - 2", "1 a step 0", "2 a saved 10 f", "5 a kill 40",
    "6 a start", "8 a load - f", "12 a result 50 r", "12 a end",
  ])
  loss = total(rank(tree, Period {}))
  expect loss.restarts == 1 and loss.lost == device_hours(8)
  expect loss.spent == hours.sum(hours.divide(tree))
}

test "jobs are ranked by their exact loss, and then by the code points of their names" {
  expect ranked([
    "0 a start",
    "0 b start",
    "1 a kill",
    "1 b kill",
    "2 a start",
    "2 b start",
    "3 a kill",
    "03:00:00.000001 b kill",
  ]) == ["b", "a"]

  names: List<Text> = ["B", "a", "a10", "a9", "é", "\u{ff5e}", "\u{1f600}"]
  rows = names.reversed().flat_map(name => ["0 {name} start", "1 {name} end"])
  expect ranked(rows.map(row => row[..])) == names
}

test "a job with no time is left out, unless it has a restart" {
  expect ranked(["0 a start", "0 b start", "1 b start"]) == ["b"]
}

// Its second run is a restart, which starts at hour 6 and is ready at hour 8.
fn loss_between(from: Int, to: Int) -> Loss {
  tree = family_of([
    "0 a start", "1 a step 0", "2 a saved 10 f", "5 a kill 40",
    "6 a start", "8 a load - f", "12 a result 50 r", "12 a end",
  ])
  total(rank(tree, Period { from: hour(from), to: hour(to) }))
}

test "a period only chooses which moments count, whatever comes after it" {
  expect loss_between(1, 4) == Loss {
    lost: device_hours(2),
    spent: Hours { kept: device_hours(1), repeated: device_hours(2) },
  }

  expect loss_between(9, 11) == Loss { spent: Hours { kept: device_hours(2) } }
  expect loss_between(5, 6) == Loss {} and loss_between(12, 99) == Loss {}
}

test "a restart counts where its run starts, and its startup is lost where it's spent" {
  an_hour = Hours { startup: device_hours(1) }
  expect loss_between(6, 7) == Loss { restarts: 1, lost: device_hours(1), spent: an_hour }
  expect loss_between(7, 8) == Loss { restarts: 0, lost: device_hours(1), spent: an_hour }
}
