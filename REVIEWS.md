# Reviews

## 2027-01-07, at 3cd7197
One small bug was found, in a time that `--history` prints. No hours were found that break the rules in README.md and NOTES.md.

### Bug: time can go backwards in `--history`
```
time,job,event,step,name
2027-01-04T00:00:00Z,base,start,,
2027-01-04T00:01:00Z,base,saved,0,init.pt
2027-01-04T00:02:00Z,train,start,,
2027-01-04T00:03:00Z,train,load,,init.pt
2027-01-04T01:03:00Z,train,step,100,
2027-01-04T02:03:00Z,train,result,200,model
2027-01-04T02:03:00Z,train,end,,
2027-01-04T05:00:00Z,base,kill,0,
```
`base` saves its first weights, hangs and is killed. `--history model` should have step 0 at 00:01, when the state that `train` loaded was saved, since SPEC.md asks for one continuous progress history. It does if the kill gives step 1, or no step. Here it puts step 0 three hours after the result, with no warning:
```
step,job,time,kept_seconds
0,base,2027-01-04T05:00:00.000Z,0
100,train,2027-01-04T01:03:00.000Z,3600
200,train,2027-01-04T02:03:00.000Z,7200
```

### For the owner to decide
Each of these was run. None breaks a written rule, but each could hurt a user. The rows are one job's, on one device, and it starts at 00:00.

1. **A late save in the second of the next start loses the whole run.** `kill` at 10:00:00, `saved` 100 and then `start` at 10:00:30, a `load`, and a result an hour later. The result has 1.00 kept hours, even though one log has the rows in their true order. With the `start` a second later it has 11.01. The only warning is that the job "restarted with no load". NOTES.md names this tie.
2. **A second `--results` replaces the first, with no warning.** `--results base --results tuned examples/lab.csv` gives a `Total` of 72.00. An author who meant both models needed 88.00, or a refusal.
3. **Discarded hours are kept if no later step is reported in time.** `saving` 100 at 01:00, then `saved` 100 and `kill` 300 at 03:00, and a retry that takes 2 hours to a result at 300. That gives 5 hours kept and none repeated, where 2 were repeated. Likewise `saved` 100 at 01:00 and `result` 100 at 20:00 keep all 20 hours. Neither gets a warning. NOTES.md names the first.
4. **Naming an earlier run's best checkpoint as the result gets the whole log refused.** A job saves steps 100 and 200, resumes from 200, and logs `result` 100. It's told that it "never had step 100", though that step is in its history. NOTES.md has this rule.
5. **A `load` that's logged twice is a restart,** as when two of a job's processes each log it. A job that was never interrupted gets 1 restart, and the rest of its startup is `lost`, with no warning.
6. **A log that's cut short in its last cell is read as whole.** If `step` is the last column, a result at 5000 that's cut to `50` has 0.10 kept hours for 10.00, and with `--live` no warning.

### What was tried
- 6,000 random logs, shuffled over two files, against a separate model of the rules, with gaps at and around 15 minutes and 24 hours. `--losses` with and without periods and `--live`, `--results`, the results' headings in the report and the last seconds of `--history` all agreed. Checking that times rise found the bug.
- 6,000 logs full of ties, and none was refused. 4,000 more, without the ties that NOTES.md names, were split between a scheduler's log and the jobs'. That changed 23 answers, all where the scheduler logs only kills. 20 were refusals, as when a job is killed, started and killed in one second. In 3, a job with no stop starts again and is killed at once, and the kill goes to the old run.
- The 60 seconds to the microsecond, odd prefixes, options that clash, and 15 ways to write a time, in a log and in `--from`.
- Names with control characters, quotes, emoji, `#` or `Total`. A byte-order mark, CR LF, blank lines, examples/lab.csv cut at every byte or given twice, links, pipes, the program's own output and a full disk.
- Seven shapes of 100,000 runs, results or open saves, 3 million steps in one run, and 40,000 logs at once. The slowest took 1.1 s.
