// How far one run of a job had got at each time.

import ./events { Step }

// At `time`, `step` steps had been completed.
pub data Mark { time: Moment, step: Step }

// `first` is where the run began: at the step that it loaded, or at step 0.
pub type Progress { pub readonly first: Mark, pub readonly reports: List<Mark> = [] }
  claim @first.step <= @last().step

pub fn Progress.new(first: Mark) -> Progress { Progress { first } }

pub fn Progress.last(self) -> Mark { @reports.last() else @first }

// Returns false, and records nothing, if the step count has gone back.
pub fn Progress.report(edit self, mark: Mark) -> Bool {
  require mark.time >= @last().time
  claim result == (mark.step >= (old self).last().step)
  claim @first == old @first
  claim @reports == if result { old @reports + [mark] } else { old @reports }

  if mark.step < @last().step { return false }
  @reports.push(mark)
  true
}

// Returns the last time at which the run was known to be at `step`. If it never reported that step,
// the steps between two reports are taken to be equally long.
pub fn Progress.time_at(self, step: Step) -> Moment {
  require @first.step <= step <= @last().step

  count = @reports.partition_point(mark => mark.step <= step)
  before = if count == 0 { @first } else { @reports[count - 1] }
  if before.step == step { return before.time }

  after = @reports[count]
  share = (after.time - before.time).micros()
      .mul_div(step - before.step, after.step - before.step, :floor)
    else panic("a share of a time is no longer than that time")
  before.time + share * 1us
}
