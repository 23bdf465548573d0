// How far one run of a job had got at each time.

import ./events { Step }

// At `time`, `step` steps had been completed.
pub data Mark { time: Moment, step: Step }

// Of two marks at one step, the later is the further.
pub fn keep_furthest(edit furthest: Mark?, mark: Mark) {
  if furthest is some(other) and (other.step, other.time) >= (mark.step, mark.time) { return }
  furthest = mark
}

// `first` is where the run's work could begin: at its last load, or at step 0 as it was launched.
pub type Progress { pub readonly first: Mark, pub readonly reports: List<Mark> = [] }
  // Neither the time nor the step ever goes back.
  claim every mark in @reports { leads_to(@first, mark) }
  claim every later in 0..@reports.size {
    every earlier in 0..later { leads_to(@reports[earlier], @reports[later]) }
  }

pub spec fn leads_to(earlier: Mark, later: Mark) -> Bool {
  earlier.time <= later.time and earlier.step <= later.step
}

pub fn Progress.new(first: Mark) -> Progress { Progress { first } }

pub fn Progress.last(self) -> Mark { @reports.last() else @first }

spec fn Progress.before(self, at: Int) -> Mark { @reports.get(at - 1) else @first }

// The run began at this mark or reported it, or it's on the straight line between two such marks.
pub spec fn Progress.passes_through(self, mark: Mark) -> Bool {
  mark == @first
    or any at, after in @reports { mark == after or is_between(@before(at), mark, after) }
}

spec fn is_between(before: Mark, mark: Mark, after: Mark) -> Bool {
  before.step < mark.step < after.step
    and mark.time.micros() - before.time.micros()
      == (after.time.micros() - before.time.micros()) * (mark.step - before.step)
        / (after.step - before.step)
}

// Of any two marks that a run passed through, the one with more steps isn't the earlier.
pub proof fn later_step_is_no_earlier(progress: Progress, a: Mark, b: Mark) {
  require progress.passes_through(a), progress.passes_through(b), a.step < b.step
  claim a.time <= b.time
}

// A run passes through nothing before its first mark or after its last.
pub proof fn passes_within(progress: Progress, mark: Mark) {
  require progress.passes_through(mark)
  claim leads_to(progress.first, mark) and leads_to(mark, progress.last())
}

// Returns false, and records nothing, if the step count has gone back.
pub fn Progress.report(edit self, mark: Mark) -> Bool {
  require mark.time >= @last().time
  claim result == (mark.step >= (old self).last().step)
  claim @first == old @first
  claim @reports == if result { old @reports + [mark] } else { old @reports }
  claim every passed: Mark {
    if (old self).passes_through(passed) { @passes_through(passed) }
  }

  claim if result { @passes_through(mark) }

  if mark.step < @last().step { return false }
  @reports.push(mark)
  true
}

// Returns the last time at which the run was known to be at `step`. If it never reported that step,
// the steps between two reports are taken to be equally long.
pub fn Progress.time_at(self, step: Step) -> Moment {
  require @first.step <= step <= @last().step
  claim @first.time <= result <= @last().time
  claim every mark in @reports {
    if mark.step <= step { mark.time <= result } else { result <= mark.time }
  }

  claim @passes_through(Mark { time: result, step })

  count = @reports.partition_point(mark => mark.step <= step)
  before = if count == 0 { @first } else { @reports[count - 1] }
  if before.step == step { return before.time }

  after = @reports[count]
  share = (after.time - before.time).micros()
      .mul_div(step - before.step, after.step - before.step, :floor)
    else panic("a share of a time is no longer than that time")
  before.time + share * 1us
}
