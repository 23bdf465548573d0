# Notes

## Open questions
None.

## Rules that must always hold
1. A resumed job descends from the last completed save of the file that it loaded. An unfinished save, an overwritten one or a later one is never its parent.
2. A result's history has each step once, in order and with no gap.
3. A result's history has no step from a discarded branch.
4. Every hour that a job ran is in exactly one of kept work, pending work, repeated work, startup and abandoned branches.
5. Work that several results share counts once in the lab's total, and in the `Total` of `--results`.
6. A log that contradicts itself is refused, with the file and the line, and gets no report.
7. Calling work repeated never changes what's kept.
8. Periods add up. Before rounding, two adjoining periods give each job just what the joined period does, in every column of `--losses`, and with no period the shares are the report's.
9. `--live` only moves repeated or abandoned time to pending. Without it, nothing is pending.
10. A result's line in `--results` has the same step and kept hours as its section in the report, whichever other results are chosen.
11. With `--live`, a job's first run is never a restart for loading the save of a run that's still going.
12. The times in `--history` never go back.
13. Logging a `load` twice in a row, at one time, changes nothing on standard output.
14. If the order in which logs are named decides whether a job's `load` comes before its own step, save or result, there's a warning.

## Other rules
**Runs**
- A `start` of a job that has run before begins another run, and so does a `load` in mid-run. That load counts as an interruption, which is shown as "rolled back".
- If a run loads one state twice, the time of its first load decides whether it's a retry or a restart, and its steps are spread from its last.
- If a job's name has a `#`, even its first run is numbered. So the job `a#2` is shown as `a#2#1`.
- A run with no `kill` or `end` counts as interrupted at its last row, with a warning. But if `--live` is given and it's a live job's last run, it's still going: it gets no warning, and loading its save doesn't make a run a restart.
- A restarted job that reports work before any `load` or step 0 is taken to have begun from scratch, with a warning.
- A run from scratch is a retry only of an earlier run with the same job name, whose history that job began from scratch.
- A run's own history has the checkpoints of its ancestors, whichever job saved them, up to the step at which it left each one. A copy that a run outside that history saved isn't in it, even if it's of the same step.
- A killed run that saved some of its work, but whose saves nobody loaded afterwards, can only be retried by its own job. It's abandoned even if another job went over the same steps from an older checkpoint.
- A log doesn't say what a job was meant for, so a branch that's stopped on purpose should be logged with `end`, and not `kill`. A run that ended has no retry.
- Work can be repeated in a lineage that has no result.

**Files and results**
- File names are compared as they're spelled, across all jobs, so `last.pt` and `./last.pt` are two files. One name is one file, whichever job saves it, with no warning. Log whole paths.
- A load during or after an unfinished save reads the last completed one, with a warning. A save is in doubt until its job completes one of that file at that step or later, or until it's cut short and the file is then saved again.
- A `saved` completes the job's open `saving` of that file and step. If the job has loaded since, the file holds the steps of the run that began the save, with a warning. A `start` cuts short all of the job's open saves.
- A load of a file with no completed save begins a new family at the step that it gives, with a warning. It's refused if it gives none.
- A load that gives a step is refused if the file's last completed save is of another step.
- A save or a result may be of a step that its run has passed, but not of one from before the run began. Any other step count that goes back is refused. A lineage has one count of steps, so a job can't count from zero after a load.
- Only a `result` row makes a result. A job that merely ends hasn't made one.
- A second result with the same name replaces the first, with a warning.

**Time**
- Rows with the same time stay in the order that they're written, and logs in the order that they're named. But a job's `start` goes before its other rows, apart from late ones, and its `kill` or `end` after them, unless it starts again at that time, with or without a stop.
- A first load that goes before its job's rows in an earlier log takes along the saves and loads that are written before it. Where it can, it also keeps each job's other rows, and the uses of each name, in the order that the logs are named.
- Loads that repeat a first load go first with it, in any log that has them before the job's other rows. Here they only have to read the same step of the same job, or outside files at the same step.
- A log that's refused gets no warnings, even if a tie led to that.
- If a job stops and starts at one time, and that's logged apart from its own rows, the new run begins at the job's first `load` or `step` 0 of that time. Its rows before that belong to the old run, and so do all of them if it has neither. That's wrong if the old run loaded in the very second that it was stopped, if the runs' own logs aren't named oldest first, or if only the job logs fractions of a second.
- A stop that moves to its last late row is read as if it had been logged there. So it's refused if it gives a step that a late row has passed, and a job that loaded before its new time isn't a retry.
- If some order of the logs would make a row late at the time of its job's next `start`, that `start` gets the warnings of a restart, even if the row goes to the new run.
- A row in the second of its job's restart in another log gets a warning, unless the restart's time has a fraction of a second and differs from the row's. Two starts in one second are a restart too.
- If two logs use one file at the same time, and either saves it, there's a warning.
- The time between two reports is spread evenly over their steps.
- A save goes with the step that it saves, unless a later step is reported before it completes. So a job that saves in the background should report its step just before `saved`.
- A save or a result of a step that its run has passed doesn't show the run at its latest step, so the 15 minutes before an `end` don't begin again there. A `load` doesn't count as reporting a step.
- The time between a run's last step and a `kill` is never kept, and is repeated if a retry caught up with that step.
- The first line of `--history` is dated at the end of its first run's startup, or at the save or result that the history takes from that run if that's earlier.
- Hours are added exactly and rounded when they're shown, so a column can differ from its total in the last place.

**Losses**
- A run that begins with a `load` in mid-run is a restart, and so is one that follows a run with no stop. A run that's a restart for both reasons counts once.
- Only a live job's last run can be still going. Loading a save of an earlier run of that job, after that run was interrupted, is a restart even with `--live`, and even if the last run is passed over.
- A restart's startup is lost in the period in which it's spent, even if the restart counts in the one before.
- A job with no time and no restart is left out even if no period is given. A log with no jobs prints `No job ran in this period.`
- The warnings are about the whole log, whatever the period.

**Chosen results**
- Work that a chosen result shares with one that isn't chosen counts in full, in its line and in `Total`.
- `kept` is a dash only if there's no time at all, in `Total` too. A few seconds are `0.00`. `share` is a dash only if the lab has no computing time.
- The warnings are about the whole log, whichever results are chosen.

**Pending work**
- Whether a job is live goes by the whole log, whatever the period, and by the job's last row, even if that's in a run that's passed over.
- Any row that gives a step, even step 0, keeps a run from being passed over. Several runs in a row can be passed over.
- A live job's last run gets no warning for having no stop, even if it's passed over. The run before it still does.
- A killed run's furthest save is the one of the highest step, and the later of two at that step. It counts even if its file has been overwritten since. A save that completes after a `load` is the earlier run's.
- `--live` may be given with `--history`, where it only leaves out those warnings.
