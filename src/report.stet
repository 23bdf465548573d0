// Writes the report for people: the lab's hours, the family tree and each result's history. Or,
// in its place, a table of the chosen results or of each job's losses.

import printf
import unicode { Align }
import ./costs { Cost }
import ./drawing
import ./family { Family, Origin }
import ./history { Segment }
import ./hours { Hours, Share }
import ./losses { Line, Loss }
import ./results { Summary }
import ./timeline

pub fn text(tree: Family, is_live: Bool = false) -> Text {
  if tree.runs.is_empty() { return "The log has no jobs.\n" }

  run_hours = hours.divide(tree, is_live: is_live)
  lab = hours.sum(run_hours)
  shares = shown_shares(is_live)
  [
    lab_section(lab, shares),
    tree_section(tree, run_hours, shares),
    results_section(tree, lab),
  ].join("\n")
}

fn shown_shares(is_live: Bool) -> List<Share> {
  Share.all.filter(share => is_live or share is not :pending)
}

fn lab_section(lab: Hours, shares: [Share]) -> Text {
  total = lab.total()
  var rows: List<List<Text>> = [["COMPUTING TIME", "hours", "share"]]
  for share in shares {
    rows.push([share.title, costs.show(lab.of(share)), percent(lab.of(share), total)])
  }

  rows.push(["Total", costs.show(total), percent(total, total)])
  unicode.format_table(rows, [:left, :right, :right])
}

fn percent(part: Cost, whole: Cost) -> Text {
  if whole == 0 { return "-" }
  tenths = part.mul_div(1000, whole, :half_up) else panic("a share is no more than the whole")
  "{tenths / 10}.{tenths % 10}%"
}

fn tree_section(tree: Family, run_hours: [Hours], shares: [Share]) -> Text {
  var made = List.filled(tree.runs.size, List<Text>())
  for name, point in tree.results { made[point.run].push(name) }

  var rows: List<List<Text>> = [
    ["FAMILY TREE", "parent", "steps"] + share_names(shares) + ["outcome"],
  ]
  for position, drawn in drawing.families(tree) {
    if position > 0 { rows.push([]) }
    for row in drawn {
      run = tree.runs[row.run]
      products = if made[row.run].is_empty() { "" } else { " => {made[row.run].join(", ")}" }
      names: List<Text> = [
        "{row.graph} {run.launch.label()}",
        parent_name(tree, run.origin),
        history.show_steps(run.first_step(), run.last_step()),
      ]
      rows.push(names + share_cells(run_hours[row.run], shares) + ["{run.ending.label}{products}"])
    }
  }

  unicode.format_table(rows, alignments(left: 3, right: shares.size))
}

fn alignments(left: Size, right: Size) -> List<Align> {
  List.filled(left, Align.left) + List.filled(right, Align.right)
}

fn share_names(shares: [Share]) -> List<Text> { shares.map(share => share.name) }

fn share_cells(spent: Hours, shares: [Share]) -> List<Text> {
  shares.map(share => hours_cell(spent.of(share)))
}

fn hours_cell(amount: Cost) -> Text {
  if amount == 0 { "-" } else { costs.show(amount) }
}

fn parent_name(tree: Family, origin: Origin) -> Text {
  match origin {
    :scratch => "-"
    :outside(_, _) => "(outside)"
    :checkpoint(_, point) => tree.runs[point.run].launch.label()
  }
}

fn results_section(tree: Family, lab: Hours) -> Text {
  if tree.results.is_empty() {
    return "The log has no results, so no work counts as kept.\n"
  }

  var parts = List<Text>(), separately: Cost = 0
  for summary in results.summarize(tree) {
    segments = history.stitch(tree, tree.results[summary.name])
    separately += summary.kept
    parts.push(
      "RESULT {printf.replace_control_chars(summary.name)}: step {summary.step.with_commas()}, "
        + "{costs.show(summary.kept)} hours kept\n{segment_table(tree, segments)}"
    )
  }

  if separately > lab.kept {
    parts.push(
      "The results add up to {costs.show(separately)} hours. "
        + "The work that they share counts once, which leaves {costs.show(lab.kept)}.\n"
    )
  }

  parts.join("\n")
}

fn work_in(tree: Family, segment: Segment) -> Cost {
  proved require family.was_reached(tree.runs, segment.end())

  timeline.work_until(tree.runs[segment.run], segment.through)
}

fn segment_table(tree: Family, segments: [Segment]) -> Text {
  proved require every segment in segments { family.was_reached(tree.runs, segment.end()) }

  var rows: List<List<Text>> = [["  steps", "job", "loaded", "hours"]]
  for segment in segments {
    run = tree.runs[segment.run]
    rows.push([
      "  {history.show_steps(segment.after, segment.through.step)}",
      run.launch.label(),
      run.origin.file() else "-",
      costs.show(work_in(tree, segment)),
    ])
  }

  unicode.format_table(rows, [:left, :left, :left, :right])
}

// `together` is the kept work of all the chosen results, with what they share counted once.
pub fn chosen_text(chosen: [Summary], together: Cost, lab: Hours) -> Text {
  var rows: List<List<Text>> = [["RESULT", "step", "kept", "share"]]
  for summary in chosen {
    rows.push(chosen_row(summary.name, summary.step.with_commas(), summary.kept, lab))
  }

  rows.push(chosen_row("Total", "", together, lab))
  unicode.format_table(rows, alignments(left: 1, right: 3))
}

fn chosen_row(name: Str, step: Str, kept: Cost, lab: Hours) -> List<Text> {
  [name, step, hours_cell(kept), percent(kept, lab.total())]
}

pub fn losses_text(lines: [Line], is_live: Bool) -> Text {
  if lines.is_empty() { return "No job ran in this period.\n" }

  shares = shown_shares(is_live)
  var rows: List<List<Text>> = [["JOB", "restarts", "lost"] + share_names(shares) + ["total"]]
  for line in lines { rows.push(loss_row(line.job, line.loss, shares)) }
  rows.push(loss_row("Total", losses.total(lines), shares))
  unicode.format_table(rows, alignments(left: 1, right: rows[0].size - 1))
}

fn loss_row(name: Str, loss: Loss, shares: [Share]) -> List<Text> {
  [name, loss.restarts.with_commas(), hours_cell(loss.lost)]
    + share_cells(loss.spent, shares)
    + [hours_cell(loss.spent.total())]
}
