// Writes the report for people: the lab's hours, the family tree and each result's history. Or,
// in its place, the table of each job's losses.

import printf
import unicode
import ./drawing
import ./family { Family, Origin }
import ./history { Segment }
import ./hours { Cost, Hours }
import ./losses { Line, Loss }

pub fn text(tree: Family) -> Text {
  if tree.runs.is_empty() { return "The log has no jobs.\n" }

  run_hours = hours.divide(tree)
  lab = hours.sum(run_hours)
  [lab_section(lab), tree_section(tree, run_hours), results_section(tree, lab)].join("\n")
}

fn lab_section(lab: Hours) -> Text {
  total = lab.total()
  shares: [(Str, Cost)] = [
    ("Kept work", lab.kept),
    ("Repeated work", lab.repeated),
    ("Startup", lab.startup),
    ("Abandoned branches", lab.abandoned),
    ("Total", total),
  ]
  var rows: List<List<Text>> = [["COMPUTING TIME", "hours", "share"]]
  for (name, share) in shares { rows.push([name, hours.show(share), percent(share, total)]) }
  unicode.format_table(rows, [:left, :right, :right])
}

fn percent(part: Cost, whole: Cost) -> Text {
  if whole == 0 { return "-" }
  tenths = part.mul_div(1000, whole, :half_up) else panic("a share is no more than the whole")
  "{tenths / 10}.{tenths % 10}%"
}

fn tree_section(tree: Family, run_hours: [Hours]) -> Text {
  var made = List.filled(tree.runs.size, List<Text>())
  for name, point in tree.results { made[point.run].push(name) }

  var rows: List<List<Text>> = [
    ["FAMILY TREE", "parent", "steps", "kept", "repeated", "startup", "abandoned", "outcome"],
  ]
  for position, drawn in drawing.families(tree) {
    if position > 0 { rows.push([]) }
    for row in drawn {
      run = tree.runs[row.run]
      spent = run_hours[row.run]
      results = if made[row.run].is_empty() { "" } else { " => {made[row.run].join(", ")}" }
      rows.push([
        "{row.graph} {run.launch.label()}",
        parent_name(tree, run.origin),
        history.show_steps(run.first_step(), run.last_step()),
        hours_cell(spent.kept),
        hours_cell(spent.repeated),
        hours_cell(spent.startup),
        hours_cell(spent.abandoned),
        "{run.ending.label}{results}",
      ])
    }
  }

  unicode.format_table(rows, [:left, :left, :left, :right, :right, :right, :right])
}

fn hours_cell(amount: Cost) -> Text {
  if amount == 0 { "-" } else { hours.show(amount) }
}

fn parent_name(tree: Family, origin: Origin) -> Text {
  match origin {
    :scratch => "-"
    :outside(_, _) => "(outside)"
    :checkpoint(_, point) => tree.runs[point.run].launch.label()
  }
}

fn results_section(tree: Family, lab: Hours) -> Text {
  if tree.results.is_empty() {
    return "The log has no results, so no work counts as kept.\n"
  }

  var parts = List<Text>(), separately: Cost = 0
  for name, point in tree.results {
    segments = history.stitch(tree, point)
    work = segments.sum(segment => work_in(tree, segment))
    separately += work
    parts.push(
      "RESULT {printf.replace_control_chars(name)}: step {point.mark.step.with_commas()}, "
        + "{hours.show(work)} hours kept\n{segment_table(tree, segments)}"
    )
  }

  if separately > lab.kept {
    parts.push(
      "The results add up to {hours.show(separately)} hours. "
        + "The work that they share counts once, which leaves {hours.show(lab.kept)}.\n"
    )
  }

  parts.join("\n")
}

fn work_in(tree: Family, segment: Segment) -> Cost {
  proved require family.was_reached(tree.runs, segment.end())

  hours.work_until(tree.runs[segment.run], segment.through)
}

fn segment_table(tree: Family, segments: [Segment]) -> Text {
  proved require every segment in segments { family.was_reached(tree.runs, segment.end()) }

  var rows: List<List<Text>> = [["  steps", "job", "loaded", "hours"]]
  for segment in segments {
    run = tree.runs[segment.run]
    rows.push([
      "  {history.show_steps(segment.after, segment.through.step)}",
      run.launch.label(),
      run.origin.file() else "-",
      hours.show(work_in(tree, segment)),
    ])
  }

  unicode.format_table(rows, [:left, :left, :left, :right])
}

pub fn losses_text(lines: [Line]) -> Text {
  if lines.is_empty() { return "No job ran in this period.\n" }

  var rows: List<List<Text>> = [
    ["JOB", "restarts", "lost", "kept", "repeated", "startup", "abandoned", "total"],
  ]
  for line in lines { rows.push(loss_row(line.job, line.loss)) }
  rows.push(loss_row("Total", losses.total(lines)))
  unicode.format_table(rows, [:left, :right, :right, :right, :right, :right, :right, :right])
}

fn loss_row(name: Str, loss: Loss) -> List<Text> {
  spent = loss.spent
  amounts = [loss.lost, spent.kept, spent.repeated, spent.startup, spent.abandoned, spent.total()]
  [name, loss.restarts.with_commas()] + amounts.map(amount => hours_cell(amount))
}
