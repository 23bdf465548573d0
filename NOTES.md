# Notes

## Open questions
None.

## Rules that must always hold
1. A resumed job descends from the last completed save of the file that it loaded. An unfinished save, an overwritten one or a later one is never its parent.
2. A result's history has each step once, in order and with no gap, and none from a discarded branch. The times in `--history` never go back.
3. Every hour that a job ran is in exactly one of kept work, pending work, repeated work, startup and abandoned branches. Work in a result's history is kept, even if a retry did it again.
4. Work that several results share counts once in the lab's total, and once in the `Total` of `--results` if any of them is chosen. A result's line there has the same step and kept hours as its section in the report, whichever others are chosen.
5. A log that contradicts itself is refused, with the file and the line, and gets no report.
6. Periods add up. Before rounding, two adjoining periods give each job just what the joined period does, in every column of `--losses`, and with no period the shares are the report's.
7. `--live` only moves repeated or abandoned time to pending. Without it, nothing is pending.
8. With `--live`, a job's first run is never a restart for loading the save of a run that's still going.
9. Logging a `load` twice in a row, at one time, changes nothing on standard output.
10. If the order in which logs are named decides whether a job's `load` comes before its own step, save or result, there's a warning.

## Other rules
**Runs**
- A rollback is shown as "rolled back", and the run that it begins is a restart.
- A run with no `kill` or `end` counts as interrupted at its last row, with a warning. `--live` only excepts a live job's last run. That holds even if the last run is passed over, so the run before it still gets the warning, and loading that run's save afterwards is still a restart.
- If a run loads one state twice, the time of its first load decides whether it's a retry or a restart, and its steps are spread from its last.
- If a job's name has a `#`, even its first run is numbered. So the job `a#2` is shown as `a#2#1`.
- A restarted job that reports work before any `load` or step 0 is taken to have begun from scratch, with a warning.
- A run's own history has the checkpoints of its ancestors, whichever job saved them, up to the step at which it left each one.
- Work can be repeated in a lineage that has no result.

**Files and results**
- File names are compared as they're spelled, across all jobs, so `last.pt` and `./last.pt` are two files. One name is one file, whichever job saves it, with no warning. Log whole paths.
- A load during or after an unfinished save gets a warning. A save is in doubt until its job completes one of that file at that step or later, or until it's cut short and the file is then saved again.
- A `saved` completes the job's open `saving` of that file and step. If the job has loaded since, the file holds the steps of the run that began the save, with a warning. A `start` cuts short all of the job's open saves.
- A load of a file with no completed save begins a new family at the step that it gives, with a warning.
- Only a `result` row makes a result, and a second with the same name replaces the first, with a warning.

**The order of rows**
- Rows with the same time stay in the order that they're written, and logs in the order that they're named. But a job's `start` goes before its other rows, apart from late ones, and its `kill` or `end` after them, unless it starts again at that time, with or without a stop.
- A first load that goes before its job's rows in an earlier log takes along the saves and loads that are written before it. Where it can, it also keeps each job's other rows, and the uses of each name, in the order that the logs are named.
- Loads that repeat a first load go first with it, in any log that has them before the job's other rows. Here they only have to read the same step of the same job, or outside files at the same step.
- If a job stops and starts at one time, and that's logged apart from its own rows, the new run begins at the job's first `load` or `step` 0 of that time. Its rows before that belong to the old run, and so do all of them if it has neither. That's wrong if the old run loaded in the very second that it was stopped, if the runs' own logs aren't named oldest first, or if only the job logs fractions of a second.
- A stop that moves to its last late row is read as if it had been logged there, so it's refused if it gives a step that a late row has passed.

**Warnings**
- The warnings, and whether a job is live, go by the whole log, whichever period or results are chosen.
- A log that's refused gets no warnings, even if a tie led to that.
- A row in the second of its job's restart in another log gets a warning, unless the restart's time has a fraction of a second and differs from the row's. Two starts in one second count as such a restart. So does a `start` at whose time some order of the logs would make a row late, even if the row goes to the new run.

**Time**
- The time between two reports is spread evenly over their steps.
- A save or a result may be of a step that its run has passed. It then doesn't show the run at its latest step, so the 15 minutes before an `end` don't begin again there. A `load` doesn't count as reporting a step.
- The time between a run's last step and a `kill` is never kept, and is repeated if a retry caught up with that step.
- The first line of `--history` is dated at the end of its first run's startup, or at the save or result that the history takes from that run if that's earlier.

**Tables**
- Hours are added exactly and rounded when they're shown, so a column can differ from its total in the last place.
- In `--losses`, a run that's a restart for both reasons counts once. Its startup is lost in the period in which it's spent, even if the restart counts in the one before.
- `--losses` leaves out a job with no time and no restart even if no period is given. With no job to list, it prints `No job ran in this period.`
- In `--results`, `kept` is a dash only if there's no time at all, in `Total` too. A few seconds are `0.00`. `share` is a dash only if the lab has no computing time.

**Pending work**
- Whether a job is live goes by its last row, even if that's in a run that's passed over.
- Any row that gives a step, even step 0, keeps a run from being passed over. Several runs in a row can be passed over.
- A killed run's furthest save is the one of the highest step, and the later of two at that step. It counts even if its file has been overwritten since, or if it completed after the job's next `load`.
