#!/bin/sh
# Runs the built program, $PROGRAM, on large logs of nine shapes, and checks their totals.
set -eu

# Functions for the awk programs below. `t` is in seconds, and every log ends by February.
rows='
  function row(t, rest,  day) {
    day = int(t / 86400)
    printf "2027-%02d-%02dT%02d:%02d:%02dZ,%s\n", 1 + day / 31, 1 + day % 31,
      t / 3600 % 24, t / 60 % 60, t % 60, rest
  }

  # The job base has 100,000 runs of 9 seconds. Each is rolled back to the save that it just made.
  function rollbacks(with_results,  run) {
    row(0, "base,start,,")
    for (run = 0; run < 100000; run++) {
      row(run * 9, run == 0 ? "base,step,0," : "base,load,,last.pt")
      row(run * 9 + 9, "base,saved," run + 1 ",last.pt")
      if (with_results) row(run * 9 + 9, "base,result," run + 1 (run < 50000 ? ",early" : ",late") run)
    }
  }'

# Every job runs for 40 seconds: 4 of startup, 18 up to its save, and 18 more until it's stopped.
# In a chain each job resumes from the one before, and in a fan they all resume from the first.
write_log() {
  awk -v shape="$1" -v jobs="$2" "$rows"'
    BEGIN {
      print "time,job,event,step,name,devices"
      for (job = 0; job < jobs; job++) {
        first = shape == "chain" ? job * 18 : (job > 0 ? 18 : 0)
        t = job * 40; name = "job" job
        row(t, name ",start,,,1")
        row(t + 4, name (job == 0 ? ",step,0,," : ",load,,last.pt,"))
        for (done = 3; done < 18; done += 3) row(t + 4 + done, name ",step," first + done ",,")
        if (shape == "chain" || job == 0) row(t + 22, name ",saved," first + 18 ",last.pt,")
        if (shape == "results" || job == jobs - 1) row(t + 22, name ",result," first + 18 ",r" job ",")
        row(t + 40, name ",kill," first + 36 ",,")
      }
    }' > log.csv
}

expect_hours() {
  grep -q "^$1  *$2 " out || { echo "expected $2 hours of $1, but got:"; head -6 out; exit 1; }
}

run() {
  write_log "$1" 100000
  began=$(date +%s)
  "$PROGRAM" log.csv > out
  echo "$1: $(wc -l < log.csv) rows took $(( $(date +%s) - began )) s"
  expect_hours Startup 111.11
  expect_hours Total 1111.11
}

run chain
expect_hours 'Kept work' 500.00
expect_hours 'Repeated work' 500.00
"$PROGRAM" --history r99999 log.csv > history.csv
[ "$(wc -l < history.csv)" -eq 600002 ]
tail -1 history.csv | grep -q '^1800000,job99999,.*,1800000$'

run fan
expect_hours 'Kept work' 0.01
expect_hours 'Repeated work' 999.99

run results
expect_hours 'Kept work' 500.00

# Every job is requeued in the one second in which it saves and loads, and that's logged apart.
awk 'BEGIN {
  print "time,job,event" > "scheduler.csv"
  print "time,job,event,step,name" > "log.csv"
  for (job = 0; job < 100000; job++) {
    a = "2027-01-01T00:00:00Z,job" job; b = "2027-01-01T01:00:00Z,job" job
    c = "2027-01-01T02:00:00Z,job" job
    print a ",start\n" b ",kill\n" b ",start\n" c ",end" > "scheduler.csv"
    print b ",saved,10,f" job "\n" b ",load,,f" job "\n" c ",result,20,r" job > "log.csv"
  }
}'
"$PROGRAM" scheduler.csv log.csv > out 2> warnings
[ "$(grep -c 'another log restarts' warnings)" -eq 200000 ]
expect_hours 'Kept work' 200000.00
expect_hours Total 200000.00

# One job runs 100,000 times, for 36 seconds each. Half of the runs make a chain. The others fall
# back to ever older checkpoints, and each repeats one link, until the last starts from scratch.
awk "$rows"'
  BEGIN {
    print "time,job,event,step,name"
    for (run = 0; run < 100000; run++) {
      link = run < 50000 ? run : 99999 - run
      t = run * 40
      row(t, "job,start,,")
      row(t, link == 0 ? "job,step,0," : "job,load,,f" link - 1)
      row(t + 36, (run < 99999 ? "job,saved," : "job,result,") (link + 1) * 10 ",f" run)
      row(t + 36, "job,kill,,")
    }
  }' > log.csv
began=$(date +%s)
"$PROGRAM" log.csv > out
echo "one job: $(wc -l < log.csv) rows took $(( $(date +%s) - began )) s"
expect_hours 'Kept work' 0.01
expect_hours 'Repeated work' 500.00
expect_hours 'Abandoned branches' 499.99

# Every job is killed in the same second, and has its result 36 seconds later.
awk 'BEGIN {
  print "time,job,event,step,name"
  for (job = 0; job < 100000; job++) {
    print "2027-01-01T00:00:00Z,job" job ",start,,\n2027-01-01T01:00:00Z,job" job ",kill,,"
    print "2027-01-01T01:00:36Z,job" job ",result,10,r" job
  }
}' > log.csv
"$PROGRAM" log.csv > out 2> warnings
[ "$(grep -c 'stopped 36 seconds later' warnings)" -eq 100000 ]
expect_hours 'Kept work' 101000.00
expect_hours Total 101000.00

# One job is rolled back 100,000 times, 9 seconds apart, and loses no step. Then 100,000 live jobs
# each start up for 18 seconds, load its last save and work for 36. Half of them are then killed.
awk "$rows"'
  BEGIN {
    print "time,job,event,step,name"
    rollbacks(0)
    row(900000, "base,end,,")
    for (job = 0; job < 100000; job++) {
      row(900000, "job" job ",start,,")
      row(900018, "job" job ",load,,last.pt")
      row(900054, "job" job (job % 2 ? ",kill" : ",step") ",100010,")
    }
  }' > log.csv
began=$(date +%s)
"$PROGRAM" --live log.csv > out 2> warnings
echo "live: $(wc -l < log.csv) rows took $(( $(date +%s) - began )) s"
[ ! -s warnings ]
expect_hours 'Pending work' 750.00
expect_hours 'Abandoned branches' 500.00

# The period has the last 50,000 of base's runs, and half of the other jobs' work.
"$PROGRAM" --live --losses --from 2027-01-06T05:00:00Z --to 2027-01-11T10:00:36Z log.csv > out
[ "$(wc -l < out)" -eq 100003 ]
[ "$(tail -1 out | tr -s ' ')" = 'Total 50,000 - - 375.00 - 500.00 250.00 1125.00' ]

# One job is rolled back 100,000 times, 9 seconds apart, with a result each time, so each result's
# history has all the earlier ones. It's still running when 100,000 jobs load its last save.
awk "$rows"'
  BEGIN {
    print "time,job,event,step,name"
    rollbacks(1)
    for (job = 0; job < 100000; job++) {
      row(900000, "job" job ",start,,")
      row(900009, "job" job ",load,,last.pt")
    }
  }' > log.csv
began=$(date +%s)
"$PROGRAM" --live --results '' log.csv > out
echo "chosen: $(wc -l < log.csv) rows took $(( $(date +%s) - began )) s"
[ "$(wc -l < out)" -eq 100002 ]
[ "$(sed -n 2p out | tr -s ' ')" = 'late99999 100,000 250.00 50.0%' ]
[ "$(tail -1 out | tr -s ' ')" = 'Total 250.00 50.0%' ]
"$PROGRAM" --live --results early log.csv > out
[ "$(tail -1 out | tr -s ' ')" = 'Total 125.00 25.0%' ]
"$PROGRAM" --live --losses log.csv > out
[ "$(tail -1 out | tr -s ' ')" = 'Total 99,999 - 250.00 - - 250.00 - 500.00' ]

# Every job loads what the one before it saved, all in one second. Their results are in a log that's
# named first, and has the last job's first.
awk 'BEGIN {
  print "time,job,event,step,name" > "results.csv"
  print "time,job,event,step,name" > "log.csv"
  a = "2027-01-01T00:00:00Z,job"; b = "2027-01-01T01:00:00Z,job"
  for (job = 0; job < 100000; job++) {
    print a job ",start,," > "log.csv"
    if (job > 0) print b job ",load,,f" job - 1 "\n" b job ",load,,f" job - 1 > "log.csv"
    print b job ",saved,10,f" job "\n" b job ",end,," > "log.csv"
    print b 99999 - job ",result,10,r" job > "results.csv"
  }
}'
began=$(date +%s)
"$PROGRAM" --losses results.csv log.csv > out 2> warnings
echo "tied loads: $(cat results.csv log.csv | wc -l) rows took $(( $(date +%s) - began )) s"
[ ! -s warnings ]
[ "$(tail -1 out | tr -s ' ')" = 'Total 0 - 1.00 - 99999.00 - 100000.00' ]
