// One result's progress, step by step, as if its jobs had been a single run.

import csv
import printf
import time
import ./costs { Cost }
import ./events { Step }
import ./family { Family, Point, RunId }
import ./history
import ./progress { Mark, Progress }
import ./timeline

// `work` is all the kept work that it took to get to `mark`.
pub data Sample { run: RunId, mark: Mark, work: Cost }

spec fn is_rising(found: [Sample]) -> Bool {
  every at in 1..found.size {
    found[at - 1].mark.step < found[at].mark.step and found[at - 1].mark.time <= found[at].mark.time
  }
}

spec fn is_from_history(tree: Family, last: Point, sample: Sample) -> Bool {
  sample.run < tree.runs.size and any point: Point {
    history.is_in_history(tree.runs, last, point)
      and point.run == sample.run
      and tree.runs[sample.run].first_step() <= sample.mark.step <= point.mark.step
  }
}

// Returns the step at which the lineage began, and then each reported step that led to `last`.
pub fn samples(tree: Family, last: Point) -> List<Sample> {
  proved require family.was_reached(tree.runs, last)

  // The steps rise to the result's and the times never go back. Each step is from the part of a run
  // that's in the result's history.
  claim is_rising(result)
  claim result.size > 0 and result[result.size - 1].mark.step == last.mark.step
  claim every sample in result { is_from_history(tree, last, sample) }

  var found = List<Sample>(), earlier: Cost = 0
  segments = history.stitch(tree, last)
  for at, segment in segments {
    invariant found.is_empty() == (at == 0)
    invariant if at > 0 {
      found[found.size - 1].mark.step == segments[at - 1].through.step
        and found[found.size - 1].mark.time <= segments[at - 1].through.time
    }

    // Each segment begins at the step where the last sample is, so the steps go on rising.
    invariant is_rising(found) and every sample in found { is_from_history(tree, last, sample) }

    prove history.is_in_history(tree.runs, last, segment.end())
    run = tree.runs[segment.run]
    if found.is_empty() {
      // A run's startup can go on after it has saved the state that it began with.
      mark = Mark { time: min(timeline.ready_time(run), segment.through.time), step: segment.after }
      found.push(Sample { run: segment.run, mark, work: 0 })
    }

    if segment.through.step == segment.after { continue }
    marks = reports_between(run.progress, segment.after, segment.through.step) + [segment.through]
    prove every next in 1..marks.size { marks[next - 1].time <= marks[next].time } by {
      progress.later_step_is_no_earlier(run.progress, marks[next - 1], marks[next])
    }

    for position, mark in marks {
      invariant found.last() is some(latest)
        and if position == 0 {
          latest.mark.step == segment.after and latest.mark.time <= marks[0].time
        } else {
          latest.mark == marks[position - 1]
        }

      found.push(Sample { run: segment.run, mark, work: earlier + timeline.work_until(run, mark) })
    }

    earlier += timeline.work_until(run, segment.through)
  }

  found
}

// Returns the last report of each step that's after `after` and before `before`.
fn reports_between(way: Progress, after: Step, before: Step) -> List<Mark> {
  claim every mark in result { after < mark.step < before and way.passes_through(mark) }
  claim every at in 1..result.size { result[at - 1].step < result[at].step }

  var marks = List<Mark>()
  for at, mark in way.reports {
    if after < mark.step < before and way.reports.get(at + 1)?.step != mark.step {
      marks.push(mark)
    }
  }

  marks
}

pub fn csv_text(tree: Family, last: Point) -> Text {
  proved require family.was_reached(tree.runs, last)

  var out = csv.Writer.for_people(',', line_ending: :lf)
  out.write_row(["step", "job", "time", "kept_seconds"])
  for sample in samples(tree, last) {
    out.write_row([
      "{sample.mark.step}",
      printf.replace_control_chars(tree.runs[sample.run].launch.label()),
      time.format(sample.mark.time),
      "{sample.work / costs.of(1s, 1)}",
    ])
  }

  out.take_text()
}
