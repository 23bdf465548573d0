# Hours Lost to Restarts

On a lab's shared cluster, jobs are interrupted, resumed and branched from checkpoints, which are saved copies of their progress. That makes it hard to say what a result really cost. This command reads the cluster's logs, works out which job continued which, and shows which computing hours survived into a result and where the rest went.

## A first run
Build the program, and give it the example log:

    stet build
    tmp/main examples/lab.csv

It prints one warning, on standard error, and then the report:

```
hours-lost: warning: examples/lab.csv:10: pretrain hadn't finished saving last.pt, so this loads the last completed save
COMPUTING TIME       hours   share
Kept work            88.00   67.7%
Repeated work        18.00   13.8%
Startup               8.00    6.2%
Abandoned branches   16.00   12.3%
Total               130.00  100.0%

FAMILY TREE    parent      steps         kept  repeated  startup  abandoned  outcome
* pretrain     -           1-3,000      32.00     16.00     2.00          -  killed
* pretrain#2   pretrain    2,001-5,000  48.00         -     4.00          -  ended => base-model
|-* high-rate  pretrain#2  3,001-4,000      -         -     1.00      16.00  ended
* tune         pretrain#2  4,001-4,450   4.00      2.00     0.50          -  killed
* tune-again   tune        4,301-4,600   4.00         -     0.50          -  ended => tuned-model

RESULT base-model: step 5,000, 80.00 hours kept
  steps        job         loaded   hours
  1-2,000      pretrain    -        32.00
  2,001-5,000  pretrain#2  last.pt  48.00

RESULT tuned-model: step 4,600, 72.00 hours kept
  steps        job         loaded   hours
  1-2,000      pretrain    -        32.00
  2,001-4,000  pretrain#2  last.pt  32.00
  4,001-4,300  tune        last.pt   4.00
  4,301-4,600  tune-again  tune.pt   4.00

The results add up to 152.00 hours. The work that they share counts once, which leaves 88.00.
```

The first table divides all the lab's time, where an hour is one device for one hour. Kept work led to a result, and repeated work was lost to an interruption and done again. Startup is the time before a job began to compute, and abandoned branches are the rest.

The family tree has a line for each run of a job, so `pretrain#2` is the second run of `pretrain`. A run's parent is the run whose checkpoint it loaded. Below the tree, each result has its history, which lists the runs that computed its steps.

The warning says that `pretrain` was killed while it was saving step 3,000. Its second run therefore went on from step 2,000, and 16 hours of work were repeated.

## The log
To use the program on your own cluster, have your jobs or your scheduler write a log like this one. A log is a CSV file with a header. Every time needs a zone, and any other columns are ignored.

```
time,job,event,step,name,devices
2027-01-04T08:00:00Z,train,start,,,8
2027-01-04T08:15:00Z,train,step,0,,
2027-01-04T10:15:00Z,train,saved,1000,last.pt,
2027-01-04T11:15:00Z,train,kill,1500,,
2027-01-04T12:00:00Z,train,start,,,8
2027-01-04T12:15:00Z,train,load,,last.pt,
2027-01-04T14:15:00Z,train,result,2000,model,
2027-01-04T14:15:00Z,train,end,2000,,
```

| event | It means | Its cells |
|-|-|-|
| `start` | The job began to use the cluster. | `devices`, which is 1 if it's empty |
| `load` | It read a checkpoint. | `name` is the file. `step` is needed only if the file wasn't saved in the log. |
| `step` | This many steps are done, counted from the start of the lineage. | `step` |
| `saving` | It began a save. This row can be left out, unless the job may load before the save completes. | `step`, `name` |
| `saved` | The save completed, and replaced what the file held. | `step`, `name` |
| `result` | The state at this step is a result. | `step`, and the result's `name` |
| `kill` | It was interrupted, as by preemption, a crash or a time limit. | `step`, if it's known |
| `end` | It finished, or was stopped on purpose. | `step`, if it's known |

Have a job log its step when it's ready to compute, even if that's step 0, since that marks the end of its startup. **Give each new experiment a new job name,** because under the old name it counts as a retry of that job's interrupted runs.

You can name any number of logs, such as the scheduler's and each job's, and the program merges them by time. They should share a clock, and give times to the same precision. If each run of a job has its own log, name them oldest first. If you name no log, the program reads standard input.

A log that contradicts itself is refused, with the file and the line at fault, and the program exits with 1. It exits with 2 if an option is wrong, an option that takes a value is given twice or a file can't be read, and with 3 if its output was lost.

## How the hours are divided
A run lasts from a job's `start` to its `kill` or `end`, so time in the queue isn't counted. Each moment of a run goes to one of these shares:

- **Startup** lasts until a run's last row at the step where it began. A run that never reports a step is all startup.
- **Kept work** is the steps in any result's history. Steps that results share count once.
- **Pending work** is the other work that a live job may yet turn into a result. It only appears with `--live`, and counts once, however many jobs need it.
- **Repeated work** is the other steps of an interrupted run that were computed again by a retry, or by the retry's descendants.
- **Abandoned branches** are all the rest.

A **retry** resumes after the interruption, from one of the interrupted run's saves. If that run saved none of its work, a retry may also begin where the run did. Whether or not it saved, a later run of the same job is also a retry in two more cases:

- It loads a checkpoint from the run's own history, at or before the point where the run began.
- It begins as that history began, which is from the same outside file and step, or from scratch if this job began the history from scratch.

A retry that doesn't get past the step where the run began repeats none of its time.

The time between a run's last step and its `end` goes with that step. But if an `end` with no step comes more than 15 minutes after the last row that shows the run at its latest step, all the time between them is abandoned, with a warning. The run's earlier time is divided as if it had ended at that row.

## Options
Each of these examples also prints the warning from the first run.

### One result's progress
    tmp/main --history tuned-model examples/lab.csv

```
step,job,time,kept_seconds
0,pretrain,2027-01-04T08:15:00.000Z,0
1000,pretrain,2027-01-04T10:15:00.000Z,57600
2000,pretrain,2027-01-04T12:15:00.000Z,115200
3000,pretrain#2,2027-01-04T18:30:00.000Z,172800
4000,pretrain#2,2027-01-04T20:30:00.000Z,230400
4300,tune,2027-01-04T23:00:00.000Z,244800
4600,tune-again,2027-01-05T08:15:00.000Z,259200
```

`--history RESULT` prints that result's progress as CSV in place of the report, as if one run had done it all. `kept_seconds` is the kept work up to each step, in seconds of one device.

### The hours behind a paper
    tmp/main --results '' examples/lab.csv

```
RESULT        step   kept  share
base-model   5,000  80.00  61.5%
tuned-model  4,600  72.00  55.4%
Total               88.00  67.7%
```

`--results PREFIX` prints this table in place of the report. It chooses the results whose names begin with PREFIX, exactly as it's spelled, as in `--results paper-`. An empty PREFIX chooses them all. `step` and `kept` are those of the result's section in the report, and `share` is `kept` as a percentage of all the lab's computing time. The result with the most kept time comes first, by exact time, and ties go by name, in code point order.

`Total` counts shared work once, so it can be less than the sum of the lines. These two models share 64 hours of pretraining.

The program exits with 2 if no result is chosen, or if `--history`, `--losses`, `--from` or `--to` is also given.

### The jobs that lost the most
    tmp/main --losses --from 2027-01-04T00:00:00Z --to 2027-01-11T00:00:00Z examples/lab.csv

```
JOB         restarts   lost   kept  repeated  startup  abandoned   total
pretrain           1  20.00  80.00     16.00     6.00          -  102.00
tune               0   2.00   4.00      2.00     0.50          -    6.50
tune-again         1   0.50   4.00         -     0.50          -    4.50
high-rate          0      -      -         -     1.00      16.00   17.00
Total              2  22.50  88.00     18.00     8.00      16.00  130.00
```

`--losses` prints this table in place of the report, so it can't be used with `--history`. A run is a **restart** if its job's previous run was interrupted, or if it loads an interrupted run's save, at or after that interruption. `lost` is the job's repeated work plus the startup of its restarts, and isn't another share. The job that lost most comes first, by exact time, and ties go by name, in code point order.

`--from` and `--to` limit the table to a period, which includes its start and not its end. Either may be left out, and times are written as in the log. Give the program the whole log, and not just the week's. The whole log decides every moment's share, and the period only chooses which moments count, so a week's figures can change as the log grows. A restart counts in the period in which its run starts, and a job with no time and no restart in the period is left out.

### A cluster that's still running
Work that hasn't reached a result yet normally counts as repeated or abandoned. If jobs are still going, as they will be for a weekly report, add `--live`. The report and `--losses` then have a fifth share, pending work. With `--history` or `--results`, it only leaves out the warnings about runs that are still going.

A job is **live** if its last run has no `end`, and its last row is at most 24 hours before the latest row of all the logs. What's pending depends on that last run:

- If it has no `kill`, it's still going. Its work and the history that it loaded are pending, apart from what is already kept. There's no warning that it hasn't stopped, and loading its save doesn't make a run a restart.
- If it was killed, the history of its furthest completed save is pending, or that of the checkpoint that it loaded if it saved none. Its unsaved steps aren't pending.
- If it has no load and no step, it's passed over. The job's run before it is then taken as killed, or gives nothing if it ended.

## Limits
The program only knows what the log tells it. Most of these cases get no warning.

**Rows that are missing or wrong**
- A job that logs only its saves, and is killed before its first, is all startup. Have it log a `step` when it's ready, and regularly after that.
- Unless a later step was reported first, the time up to a `saved` or a `result` goes with that row's step, even if it was spent on later steps that were thrown away. If a job saves in the background or names an older step as its result, have it log its current `step` just before.
- A missing `load` is only noticed under the old job name. Under a new name, the job seems to begin from scratch, and its result loses the earlier hours. Log every load.
- A count of devices is ignored unless it's on the `start` row, in a column named `devices`. Check the header, or each job counts as one device.
- A log that's cut off in its last cell is read as whole, so step 5000 can become step 50. Before you read a log that's still being written, check that your copy ends with a line break.
- With `--live`, one row that's dated far ahead makes every other job look gone, so their work is no longer pending. Check the latest date in your logs.

**What a log can't say**
- A run has one parent, so a job that loads two different checkpoints, such as its own and a teacher's, descends only from the second. Log only the load that the job continues from.
- A copied or renamed checkpoint can't be logged. Log its loads under the name that it was saved with. If that name will be overwritten, have the job log a second `saved` under the copy's name when it saves.
- If another job makes a backup by loading and saving a checkpoint, resuming from the backup isn't a retry, so the lost work is abandoned and isn't in `lost`. Log the backup as a second `saved` of the first job.
- A fine-tuning job can't count its steps from zero. Add the step of the checkpoint that it loaded to every step that it logs.
- A job can't name a step from before it resumed as its result, such as an earlier run's best checkpoint, and the whole log is refused. Log a short job that loads that checkpoint and names the result.

**Figures that may surprise you**
- A result can be charged for hours after it was made, if the job that saved its checkpoint hangs and then logs an `end` at the same step. Log that stop as a `kill`, or leave out its step.
- A killed job's late row moves its kill later, as described below. Another job that loaded its save in between is then neither a restart nor a retry, and the only warning is that the kill moved. Have the new job wait for the old one to exit before it loads.
- Hours can't be grouped by owner or project. Put those in the jobs' names, and add up their lines from `--losses`.
- Two `Total`s from `--results` can't be added, since they may share work. Give all of a paper's results one prefix.

## Fine points
NOTES.md has the rules that are finer still.

### A second load
A job may load one state twice in a row, as when two of its processes each log the load, or it reads its weights and then its optimizer. That's one run if the job has no row between the loads, and both read the same step of the same run, or both read outside files at the same step. The run keeps the first load's file and parent, and the second is refused or warned of as any load is. **Any other second load is a rollback,** which interrupts the run and begins another.

### Rows after a stop
A `step`, `saving`, `saved` or `result` may come up to 60 seconds after its job's logged `kill` or `end`, in any log, and before the job's next run begins. The stop is then taken to come just after the last such row, with a warning if it moves by a second or more. A later row is refused, and so are a late `load` and a second stop.

Such a late row may have the very time of the next `start`. The new run begins at the first of these at that time: the job's `load`, its `step` 0, or a `start` in a log that also has a step, save or result of the job then. If there's none, those rows are all late.

### Rows with the same time
If a job's first rows after its `start` share a time, and those in one log begin with a `load`, that load goes before the job's steps, saves and results in the other logs. Each log's saves and loads keep their written order, and rows that belong to the job's old run stay there.

These ties can't be settled. The logs go as they're named, with a warning:
- Two logs use one file at once, and either saves it, or they both name one result.
- A load in mid-run, or one that repeats a load of an earlier time, ties with its job's step, save or result in another log.
- A first load can't go first without changing the order of some log's saves and loads.

Nor can anything say which run a row is from, if another log stops and starts its job at that time, or starts it while the row could still be late. It's placed as above and in NOTES.md, with a warning.

These ties get no warning of their own:
- If two logs have one job loading different states at once, the one that's named later is a rollback.
- If two logs have one job at different steps at once, they go as they're named, and a step that then goes back is refused.
- If a running job has a stop in one log and a `start` in another, and no other row at that time, the stop is the old run's.
- If two logs both start a job at one time, the order in which they're named can change its hours. Log each `start` only once.

## What's proved
Stet's compiler proves the statements below for every possible log. In short, a resumed job descends from the last completed save of its file, a result's history has each step once, and every hour is counted once, in the right share. `stet prove` checks the proofs, and `stet test --scripts` runs the tests.

The proofs begin with the rows that were read, and end with the tree, the histories and the exact figures. Passing the options to the proved code, and putting each figure in its printed place, are only tested.

**Rows**
- Merging the logs loses no row and repeats none, and leaves them in order of time. A stop gets the time of its last late row, and no other row changes. If no row is late, nothing moves. The order of rows with the same time, including a stop that has moved, is only tested, and all that follows takes it as given.
- Once the stops have moved, these rows are refused, with their file and line, and no other row that could be read is:
  - any row but a `start`, if its job isn't running
  - a `step`, `kill` or `end` whose step goes back
  - a save or a result of a step from before its run began, unless it completes a save that was begun before a `load`
  - a `load` of a step that the file doesn't hold, or of an unknown file with no step

**The family tree**
- A load begins a run that descends from the last completed save of its file, and no later row changes that parent. The one exception is a second load in a row of the same state, which begins no run, and only moves the point at which its run's work can begin. A save holds the steps of the run that began it.
- The results are just those that the log names. Each is the state of the job that last named it, at the step that it gave.
- Every start has a run. A run's time goes from its start, or its load in mid-run, to its last row, on the devices that it started with. Each row gives its step, save or ending to its own run, and two runs of one job never overlap. If a job's very last row is a `start`, it's only tested that this run has no step and no stop.

**Histories**
- A result's history goes from a run with no parent to the result, and each part ends at the checkpoint that the next one loaded. Every step between is in exactly one part.
- The steps for `--history` rise to the result's, and each is within a part of that history. Its times never go back. Their values and its seconds are only tested, and so is its listing every reported step.

**Hours**
- Each microsecond of a run is in exactly one share, which is the one that "How the hours are divided" and NOTES.md give it. Those rules are stated apart from the code, in the files src/*_rules.stet. No share is negative, and the lab's shares are the sums of the runs'.
- Time is kept just if it was spent on the steps of some result's history, and then counts once, however many results need it.
- A result's kept hours are the time spent on its history's steps, and likewise for each part of that history. They leave out startup, repeated work and the work in a checkpoint from outside the log.
- Work before a step that a result takes is never repeated or abandoned, and work after its run has passed all such steps is never kept.
- If a run gave any step, no time is kept or startup that's over 15 minutes after the last row at its latest step. Logging that step again, even in a save or a result, begins the 15 minutes again.
- Nothing is repeated unless its run was interrupted, and another started or loaded at that time or later.
- `--live` only moves repeated or abandoned time to pending, and without it nothing is pending. If a live job's last run has no stop, none of that run is repeated or abandoned, and nor is the work before a step that it loaded. Nothing is pending once every job has ended or been gone for over 24 hours.

**Chosen results**
- The table has one line for each result that begins with the prefix, and no other, in the order given above. A line has its result's step and kept hours, whatever else is chosen. That the printed line matches the result's section in the report is only tested.
- `Total` is the kept work of all the chosen results, with what they share counted once. It's never less than one of the lines, or more than the report's kept work, and with an empty prefix it equals that. The `share` column is only tested.

**Losses**
- The table has one line for each job with any time or any restart in the period, and no other, in the order given above. A line's restarts, lost time and shares are what its job's runs have in the period, by the rules in src/losses_rules.stet. The `total` column is only tested.
- With `--live`, a job's first run is never a restart for loading the save of a run that's still going. `--live` adds no restart, and hides none that loads a killed run's save or follows its own job's interrupted run.
- Before rounding, two adjoining periods give each job just what the joined period does, in each of those figures. The `Total` line has the sums of all the runs', so with no period its shares are the report's.

The claims share a few one-line helpers with the code, such as a run's first and last step and its parent, which are only tested. The proofs don't rule out a crash, except in dividing one run's hours.

## What's only tested
Tests, and no proofs, cover reading the CSV and the options, the order of rows with the same time, the warnings, the wording of refusals, the exit codes, the drawing of the tree, rounding and all that's printed.

Histories, hours, pending work, the losses in a period, the chosen results and the printed totals are compared with a pretend cluster that remembers what became of every step. Its jobs work at an uneven pace, die with no row, stop with no step at once or long after their last one, roll back in mid-save, load a state twice and load checkpoints from outside. It writes one log, or splits its rows between a scheduler's and the jobs'. It avoids the ties that it could write and no reader could settle: two logs using one name at once, and a job that begins its work, stops and starts again all at once. Logging its stops up to a minute early, or its first steps in a log of their own, has to give the same hours, and logging its loads twice the same output.

Small drawn ties are read with their logs named in every order. If that decides whether a load comes before its job's step, save or result, each order has to be warned of or refused.

## Size
A log of 100,000 jobs and 900,000 rows takes about a second and 240 MB, and a log in which most rows have the same time can take 350 MB. 100,000 runs of one job take about as long, and so do 100,000 live jobs that share a history of 100,000 runs. The report lists every result's whole history, so it's long if many results each follow many restarts: 5,000 restarts in a row, with a result in each, print 450 MB in 7 seconds, and take 1 GB of memory. `--results` lists no histories, so 100,000 such restarts take it under a second.
