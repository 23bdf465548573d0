import random
import ./curve
import ./events { Problem }
import ./helpers { family_of, hour }
import ./period { Period }

fn random_row(at: Int, edit rng: random.Rng) -> Text {
  step = rng.below(at + 3)
  name = "name{rng.below(2)}"
  cells = match rng.below(12) {
    0 | 1 => "start - - {1 + rng.below(3)}"
    2 => "load - {name}"
    3 => "load {step} {name}"
    4 => "step {step}"
    5 => "saving {step} {name}"
    6 | 7 => "saved {step} {name}"
    8 => "result {step} {name}"
    9 => "kill"
    10 => "kill {step}"
    else => "end"
  }

  "{at} job{rng.below(3)} {cells}"
}

// Rows are drawn blindly, and each stays unless the log would be refused. So these logs needn't be
// ones that the pretend cluster could write, and their true hours aren't known.
fn untidy_family(seed: u32) -> Family {
  var rng = random.new(seed), rows = List<Text>(), now = 0, tree = Family.new()
  for _ in 0..50 {
    now += rng.below(2)
    rows.push(random_row(now, edit rng))
    tree = family_of(rows.map(row => row[..])) catch Problem(_) {
      _ = rows.pop()
      continue
    }
  }

  tree
}

test "any log that's accepted has a report, in which shared work counts once" (seed: u32) {
  tree = untidy_family(seed)
  lines = text(tree).lines()
  expect lines.count(line => line.contains("* job")) == tree.runs.size

  var longest = List<Cost>.filled(tree.runs.size, 0)
  for _, point in tree.results {
    segments = history.stitch(tree, point)
    for segment in segments {
      longest[segment.run] = max(longest[segment.run], work_in(tree, segment))
    }

    work = curve.samples(tree, point).map(sample => sample.work)
    expect work.is_sorted() and work.last() == segments.sum(segment => work_in(tree, segment))
  }

  expect hours.divide(tree).map(spent => spent.kept) == longest
}

test "a chosen result's line has the step and hours of its section in the report" (seed: u32) {
  tree = untidy_family(seed)
  prefix = each("", "name0", "name1")
  lab = hours.sum(hours.divide(tree))
  lines = chosen_text(results.rank(tree, prefix), results.total(tree, prefix), lab).lines()
  expect lines.size == tree.results.count((name, _) => name.starts_with(prefix)) + 2
  for line in lines[1..lines.size - 1] {
    cells = line.words().list()
    kept = if cells[2] == "-" { "0.00" } else { cells[2] }
    expect text(tree).lines().has("RESULT {cells[0]}: step {cells[1]}, {kept} hours kept")
  }

  expect results.total(tree, "") == lab.kept
}

fn losses_by_job(lines: [Line]) -> Map<Text, Loss> {
  Map.of(lines.group_by(line => line.job).values(), own => (own[0].job, losses.total(own)))
}

test "adjoining periods add up, and all of time has the report's shares" (
  seed: u32,
  edges: [u32; 3],
) {
  tree = untidy_family(seed)
  is_live = each(false, true)
  times = edges.map(edge => hour(0) + Int(edge % 2000) * 1m).sorted()
  (from, middle, to) = (each<Moment?>(none, times[0]), times[1], each<Moment?>(none, times[2]))
  halves = losses.rank(tree, Period { from, to: middle }, is_live)
    + losses.rank(tree, Period { from: middle, to }, is_live)
  expect losses_by_job(halves) == losses_by_job(losses.rank(tree, Period { from, to }, is_live))
  expect losses.total(losses.rank(tree, Period {}, is_live)).spent
    == hours.sum(hours.divide(tree, is_live: is_live))
}

test "a live cluster only moves repeated or abandoned time to pending" (seed: u32) {
  tree = untidy_family(seed)
  settled = hours.divide(tree)
  for id, spent in hours.divide(tree, is_live: true) {
    was = settled[id]
    expect was.pending == 0 and spent.total() == was.total()
    expect spent.kept == was.kept and spent.startup == was.startup
    expect spent.repeated <= was.repeated and spent.abandoned <= was.abandoned
  }
}

test "the longest time on the most devices doesn't overflow" {
  tree = family_of(["0 a start - - 4294967295", "70000000 a result 9223372036854775807 r"])
  expect text(tree).contains("step 9,223,372,036,854,775,807, 300647710650000000.00 hours kept")
}

test "hours and shares are rounded to the nearest" {
  expect costs.show(costs.of(17s, 1)) == "0.00" and costs.show(costs.of(18s, 1)) == "0.01"
  expect costs.show(costs.of(3599s, 1)) == "1.00"
  expect percent(2, 3) == "66.7%" and percent(0, 0) == "-"
}

test "shared work is mentioned only if there is some" {
  rows: List<Str> = ["0 a start", "2 a result 20 one"]
  expect not text(family_of(rows)).contains("add up to")
  expect not text(family_of(rows + ["0 b start", "3 b result 30 two"])).contains("add up to")
  expect text(family_of(rows + ["3 a result 30 two"])).ends_with(
    "The results add up to 5.00 hours. The work that they share counts once, which leaves 3.00.\n"
  )
}

test "families are set apart, and a run shows where it came from and how it stopped" {
  tree = family_of([
    "0 a start", "1 a load 10 base", "2 a saved 20 f", "3 a step 30", "3 a load - f",
    "5 a result 40 r", "4 b start", "6 b end",
  ])
  expected = """
    FAMILY TREE  parent     steps  kept  repeated  startup  abandoned  outcome
    * a          (outside)  11-30  1.00      1.00     1.00          -  rolled back
    * a#2        a          21-40  2.00         -        -          -  no end => r

    * b          -          none      -         -     2.00          -  ended
    """
  expect tree_section(tree, hours.divide(tree), shown_shares(false)) == "{expected}\n"
}

test "a job named a#2 isn't shown as the second run of a" {
  tree = family_of([
    "0 a start", "1 a start", "2 a end", "0 a#2 start", "3 a#2 saved 20 g",
    "4 c start", "4 c load - g",
  ])
  expect tree.runs.map(run => run.launch.label()) == ["a", "a#2", "a#2#1", "c"]
  expect parent_name(tree, tree.runs[3].origin) == "a#2#1"
}

test "a count of restarts has commas" {
  expect loss_row("a", Loss { restarts: 1234 }, Share.all)[..3] == ["a", "1,234", "-"]
}
