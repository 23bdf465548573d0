// One result's progress, step by step, as if its jobs had been a single run.

import csv
import printf
import time
import ./family { Family, Point, RunId }
import ./history
import ./hours { Cost }
import ./progress { Mark }

// `work` is all the kept work that it took to get to `mark`.
pub data Sample { run: RunId, mark: Mark, work: Cost }

// Returns the step at which the lineage began, and then each reported step that led to `last`.
pub fn samples(tree: Family, last: Point) -> List<Sample> {
  proved require family.was_reached(tree.runs, last)

  var found = List<Sample>(), earlier: Cost = 0
  for segment in history.stitch(tree, last) {
    run = tree.runs[segment.run]
    if found.is_empty() {
      mark = Mark { time: hours.ready_time(run), step: segment.after }
      found.push(Sample { run: segment.run, mark, work: 0 })
    }

    if segment.through.step == segment.after { continue }
    between = run.progress.reports.filter(mark => segment.after < mark.step < segment.through.step)
    marks = between.chunks_by(mark => mark.step).map(same => same[same.size - 1])
    for mark in marks + [segment.through] {
      found.push(Sample { run: segment.run, mark, work: earlier + hours.work_until(run, mark) })
    }

    earlier += hours.work_until(run, segment.through)
  }

  found
}

pub fn csv_text(tree: Family, last: Point) -> Text {
  proved require family.was_reached(tree.runs, last)

  var out = csv.Writer.for_people(',', line_ending: :lf)
  out.write_row(["step", "job", "time", "kept_seconds"])
  for sample in samples(tree, last) {
    out.write_row([
      "{sample.mark.step}",
      printf.replace_control_chars(tree.runs[sample.run].launch.label()),
      time.format(sample.mark.time),
      "{sample.work / hours.cost(1s, 1)}",
    ])
  }

  out.take_text()
}
