// Warns where a file may not hold what its user expects.

import ./events { Event, Problem, Step }

// All that's known of the saves of one file.
type File {
  is_saved: Bool = false,
  savers: Map<Text, Step> = Map(),  // the jobs that are saving it now, with their furthest steps
  cut_short: Text? = none,          // a job that stopped in mid-save, since it was last saved
}

fn File.begin_save(edit self, job: Str, step: Step) {
  edit furthest = @savers.get_or_insert(job, step)
  furthest = max(furthest, step)
}

fn File.complete_save(edit self, job: Str, step: Step) {
  @is_saved = true
  @cut_short = none
  if @savers.get(job) is some(furthest) and furthest <= step { @savers.swap_remove(job) }
}

fn File.drop_saver(edit self, job: Str) {
  if @savers.swap_remove(job) is not none { @cut_short = job }
}

fn File.unfinished_saver(self) -> Text? {
  if @cut_short is some(job) { return job }
  for job, _ in @savers { return job }
  none
}

// Finds the loads of a file that has no completed save, or an unfinished one too.
pub fn doubtful_loads(ordered: [Event]) -> List<Problem> {
  var found = List<Problem>(), files = Map<Str, File>()
  var names = Map<Str, List<Str>>()  // the files that each running job has begun to save
  for event in ordered {
    match event.action {
      :saving(name, step) => {
        files.get_or_insert(name, File {}).begin_save(event.job, step)
        names.get_or_insert(event.job, []).push(name)
      }
      :saved(name, step) => files.get_or_insert(name, File {}).complete_save(event.job, step)
      :start(_) | :kill(_) | :end(_) => for name in names.swap_remove(event.job) else [] {
        files[name].drop_saver(event.job)
      }
      :load(name, _) => if files.get(name)?.is_saved != true {
        found.push(event.problem("{name} is from outside the log, so the work in it isn't counted"))
      } else if files[name].unfinished_saver() is some(job) {
        found.push(
          event.problem(
            "{job} hadn't finished saving {name}, so this loads the last completed save"
          )
        )
      }
      :step(_) | :result(_, _) => {}
    }
  }

  found
}

// `open` has the file and step of each save that a job has begun, with its count of `loads` then.
type Saver { loads: Size = 0, open: Map<(Text, Step), Size> = Map() }

pub fn saves_that_outlast_a_load(ordered: [Event]) -> List<Problem> {
  var found = List<Problem>(), savers = Map<Str, Saver>()
  for event in ordered {
    match event.action {
      :saving(file, step) => {
        edit saver = savers.get_or_insert(event.job, Saver {})
        saver.open[(file, step)] = saver.loads
      }
      :load(_, _) => if edit savers.get(event.job) is some(saver) { saver.loads += 1 }
      :saved(file, step) => {
        edit saver = savers.get(event.job) else continue
        if saver.open.swap_remove((file, step)) is some(loads) and loads < saver.loads {
          found.push(
            event.problem(
              "{event.job} began this save before a load, so it holds the earlier run's steps"
            )
          )
        }
      }
      :start(_) | :kill(_) | :end(_) => savers.swap_remove(event.job)
      :step(_) | :result(_, _) => {}
    }
  }

  found
}
