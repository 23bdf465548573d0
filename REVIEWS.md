# Reviews
Both bugs below have since been fixed, and so have cases 1, 2 and 5 of the first review.

## 2027-01-07, at 3cd7197
One small bug was found, in a time that `--history` prints. No hours were found that break the rules in README.md and NOTES.md.

### Bug: time can go backwards in `--history`
```
time,job,event,step,name
2027-01-04T00:00:00Z,base,start,,
2027-01-04T00:01:00Z,base,saved,0,init.pt
2027-01-04T00:02:00Z,train,start,,
2027-01-04T00:03:00Z,train,load,,init.pt
2027-01-04T01:03:00Z,train,step,100,
2027-01-04T02:03:00Z,train,result,200,model
2027-01-04T02:03:00Z,train,end,,
2027-01-04T05:00:00Z,base,kill,0,
```
`base` saves its first weights, hangs and is killed. `--history model` should have step 0 at 00:01, when the state that `train` loaded was saved, since SPEC.md asks for one continuous progress history. It does if the kill gives step 1, or no step. Here it puts step 0 three hours after the result, with no warning:
```
step,job,time,kept_seconds
0,base,2027-01-04T05:00:00.000Z,0
100,train,2027-01-04T01:03:00.000Z,3600
200,train,2027-01-04T02:03:00.000Z,7200
```

### For the owner to decide
Each of these was run. None breaks a written rule, but each could hurt a user. The rows are one job's, on one device, and it starts at 00:00.

1. **A late save in the second of the next start loses the whole run.** `kill` at 10:00:00, `saved` 100 and then `start` at 10:00:30, a `load`, and a result an hour later. The result has 1.00 kept hours, even though one log has the rows in their true order. With the `start` a second later it has 11.01. The only warning is that the job "restarted with no load". NOTES.md names this tie.
2. **A second `--results` replaces the first, with no warning.** `--results base --results tuned examples/lab.csv` gives a `Total` of 72.00. An author who meant both models needed 88.00, or a refusal.
3. **Discarded hours are kept if no later step is reported in time.** `saving` 100 at 01:00, then `saved` 100 and `kill` 300 at 03:00, and a retry that takes 2 hours to a result at 300. That gives 5 hours kept and none repeated, where 2 were repeated. Likewise `saved` 100 at 01:00 and `result` 100 at 20:00 keep all 20 hours. Neither gets a warning. NOTES.md names the first.
4. **Naming an earlier run's best checkpoint as the result gets the whole log refused.** A job saves steps 100 and 200, resumes from 200, and logs `result` 100. It's told that it "never had step 100", though that step is in its history. NOTES.md has this rule.
5. **A `load` that's logged twice is a restart,** as when two of a job's processes each log it. A job that was never interrupted gets 1 restart, and the rest of its startup is `lost`, with no warning.
6. **A log that's cut short in its last cell is read as whole.** If `step` is the last column, a result at 5000 that's cut to `50` has 0.10 kept hours for 10.00, and with `--live` no warning.

### What was tried
- 6,000 random logs, shuffled over two files, against a separate model of the rules, with gaps at and around 15 minutes and 24 hours. `--losses` with and without periods and `--live`, `--results`, the results' headings in the report and the last seconds of `--history` all agreed. Checking that times rise found the bug.
- 6,000 logs full of ties, and none was refused. 4,000 more, without the ties that NOTES.md names, were split between a scheduler's log and the jobs'. That changed 23 answers, all where the scheduler logs only kills. 20 were refusals, as when a job is killed, started and killed in one second. In 3, a job with no stop starts again and is killed at once, and the kill goes to the old run.
- The 60 seconds to the microsecond, odd prefixes, options that clash, and 15 ways to write a time, in a log and in `--from`.
- Names with control characters, quotes, emoji, `#` or `Total`. A byte-order mark, CR LF, blank lines, examples/lab.csv cut at every byte or given twice, links, pipes, the program's own output and a full disk.
- Seven shapes of 100,000 runs, results or open saves, 3 million steps in one run, and 40,000 logs at once. The slowest took 1.1 s.

## 2027-01-07, at 93bad5f
A second review of the same code, which looked where the first didn't. It found one more bug. The one above is still open, and an `end` with no step also causes it, if it's within 15 minutes of the save.

### Bug: a result loses its history, with no warning, if another log has its job's `load` in the same second
jobs.csv:
```
time,job,event,step,name
2027-01-04T00:00:00Z,train,start,,
2027-01-04T10:00:00Z,train,saved,1000,last.pt
2027-01-04T10:00:00Z,train,end,,
2027-01-04T11:00:00Z,export,start,,
2027-01-04T11:01:00Z,export,load,,last.pt
2027-01-04T11:02:00Z,export,end,,
```
artifacts.csv:
```
time,job,event,step,name
2027-01-04T11:01:00Z,export,result,1000,model
```
`export` loads step 1,000 and names it as the result, so `model` descends from `train` and has 10.00 kept hours. That's the answer for `jobs.csv artifacts.csv`. For `artifacts.csv jobs.csv`, which is what `*.csv` gives, it has 0.02. All the training is abandoned, the tree has a run that never happened, and there's no warning:
```
FAMILY TREE  parent  steps    kept  repeated  startup  abandoned  outcome
* train      -       1-1,000     -         -        -      10.00  ended
* export#2   train   none        -         -     0.02          -  ended

* export     -       1-1,000  0.02         -        -          -  rolled back => model
```
The same happens to the `step` that README.md asks a job to log when it's ready. A job that was never interrupted then gets a restart, and its startup is abandoned.

This order does follow NOTES.md, where tied logs go as they're named. But these logs meet all that README.md asks of merged logs, and it says that just two ties can't be settled, and that both get a warning. This is neither, so it should be read rightly, or at least get a warning.

### For the owner to decide
Each of these was run. None breaks a written rule, and none gets a warning unless that's said.

1. **A job that loads two files descends only from the second.** A student resumes from its own step 1,000, loads its teacher's step 50, and logs step 1,000 a minute later. Its result has 2.02 kept hours, and its own first 10 are abandoned. With the loads swapped, it has 11.00.
2. **A count of devices can be ignored.** With the header `device` for `devices`, a job on 8 has 3.00 hours for 24.00. A count on any row but `start` is ignored too, as when only the job's own log knows it.
3. **A result can be charged for hours after it was made.** `a` saves step 100 at 01:00, `b` makes a result from it at 02:00, and `a` hangs until `end` 100 at 20:00. The result has 21.00 kept hours, or 2.00 if that row is a `kill`.
4. **One job with a wrong date empties the pending share.** With `--live`, a job that was just killed has 10.00 hours pending. Add another job that's dated a year ahead, and they're abandoned.
5. **A missing `load` is only noticed under the old job name.** `j1` saves step 1,000 after 10 hours and is killed. `j2` starts, logs step 1,000 a minute later, and has a result an hour after that. It has 1.02 kept hours for 11.00.
6. **Resuming from a backup hides the loss.** A job saves step 100, another job copies that save, and the first is killed at 1,000 and resumes from the copy. `lost` is a dash, where it's 9.00 from the original. NOTES.md has this rule.
7. **A late row can hide another job's restart.** `a` is killed, `b` loads its save 10 seconds later, and `a` logs a `saving` after 10 more. The restart and its 1.00 lost hour vanish, and the only warning is that the kill moved. NOTES.md has this rule.

### What was tried
- 10,000 random logs of five jobs against a separate model of what's only tested: the tree's drawing, read back into parents, its steps and outcomes, each result's parts, every step and job of `--history` and its times within a part, and seven kinds of warning with their lines. All agreed, but for the first review's bug, and warnings where a stop or a restart ties with another job's rows, which the model didn't reorder.
- About 30 small logs by hand, with a job's rows split by kind between logs, saves that outlast a rollback, two stops, requeues within a second, and the largest step and count of devices over the years 0 to 9999.
- Stray and unclosed quotes, lone CRs, NULs, UTF-16, a 20 MB cell, joined logs, nine spellings of a step, and names and values that begin with a dash. A slow reader of standard error lost none of 400,000 warnings.
- Nine more large shapes, such as 100,000 jobs that save and load one file at once, 100,000 branches from one long run, and a binary tree. The slowest took 1.1 s. A log of 4.5 GB and 10 million rows took 6 s and 5.6 GB, from a file or a pipe.
