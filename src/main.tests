// These tests run the real main on a simulated machine.
import server/scenarios { CommandResult, run_command, start_command, write_file }
import ./helpers { log_text }

const lab: [u8] = embed "../examples/lab.csv"
const lab_report: [u8] = embed "../examples/lab.txt"

const big_job = """
  time,job,event,step,name,devices
  2027-01-04T00:00:00Z,big,start,,,64
  2027-01-04T01:00:00Z,big,step,0,,
  2027-01-04T05:00:00Z,big,saved,400,big.pt,
  2027-01-04T06:00:00Z,big,kill,500,,
  2027-01-04T08:00:00Z,big,start,,,64
  2027-01-04T08:30:00Z,big,load,,big.pt,
  2027-01-04T10:30:00Z,big,step,600,,
  """

fn warning(place: Str, message: Str) -> Text { "hours-lost: warning: {place}: {message}\n" }

fn no_stop_warning(place: Str, job: Str) -> Text {
  warning(place, "{job} has no kill or end, so it's counted up to this row")
}

fn outside_warning(place: Str, file: Str) -> Text {
  warning(place, "{file} is from outside the log, so the work in it isn't counted")
}

fn unfinished_save_warning(place: Str, job: Str) -> Text {
  warning(place, "{job} hadn't finished saving last.pt, so this loads the last completed save")
}

fn lab_warning(source: Str) -> Text { unfinished_save_warning("{source}:10", "pretrain") }

fn silent_end_warning(place: Str, job: Str) -> Text {
  warning(
    place,
    "{job} ends with no step, over 15 minutes after its last one, so the time between is abandoned",
  )
}

fn moved_kill_warning(place: Str, seconds: Int) -> Text {
  warning(
    place,
    "a has rows after this kill, so it's taken to have stopped {seconds} seconds later",
  )
}

fn restart_warning(place: Str, run: Str) -> Text {
  warning(
    place,
    "another log restarts a in this second, and this row is taken to be from the {run} run",
  )
}

fn with_tool(scene: fn()) {
  files: [(Str, [u8])] = [("lab.csv", lab)]
  scenarios.run(main, autostart: false, files: files, scene)
}

test "reports on the example, from a file or from standard input" with scenarios {
  with_tool(() => {
    stdout = lab_report.utf8_lossy()
    expect run_command("lab.csv") == CommandResult { stdout, stderr: lab_warning("lab.csv") }
    expect run_command("", input: lab)
      == CommandResult { stdout, stderr: lab_warning("standard input") }
  })
}

test "--history prints one result's progress" with scenarios {
  with_tool(() => {
    expected = """
      step,job,time,kept_seconds
      0,pretrain,2027-01-04T08:15:00.000Z,0
      1000,pretrain,2027-01-04T10:15:00.000Z,57600
      2000,pretrain,2027-01-04T12:15:00.000Z,115200
      3000,pretrain#2,2027-01-04T18:30:00.000Z,172800
      4000,pretrain#2,2027-01-04T20:30:00.000Z,230400
      4300,tune,2027-01-04T23:00:00.000Z,244800
      4600,tune-again,2027-01-05T08:15:00.000Z,259200
      """
    expect run_command("--history tuned-model lab.csv")
      == CommandResult { stdout: "{expected}\n", stderr: lab_warning("lab.csv") }
    expect run_command("--history other lab.csv") == CommandResult {
      exit_code: 2,
      stderr: "{lab_warning("lab.csv")}hours-lost: no result is named other\n",
    }
  })
}

test "a scheduler's log and a job's are merged, in either order" with scenarios {
  with_tool(() => {
    write_file("scheduler", log_text(["0 a start", "3 a kill", "4 a start", "6 a end"]))
    write_file("job", log_text(["0 a step 0", "3 a saved 30 f", "4 a load - f", "6 a result 50 r"]))
    merged = run_command("scheduler job")
    expect merged.exit_code == 0 and merged.stdout.contains("RESULT r: step 50, 5.00 hours kept")
    expect run_command("job scheduler") == merged
  })
}

test "a requeue within one second keeps its lineage, in either order" with scenarios {
  with_tool(() => {
    write_file("scheduler", log_text(["0 a start", "3 a kill", "3 a start", "5 a end"]))
    write_file("job", log_text(["0 a step 0", "3 a saved 30 f", "3 a load - f", "5 a result 50 r"]))
    merged = run_command("scheduler job")
    expect merged.exit_code == 0 and merged.stdout.contains("RESULT r: step 50, 5.00 hours kept")
    expect run_command("job scheduler") == merged
  })
}

test "a log with no jobs, no time or no results still has a report" with scenarios {
  with_tool(() => {
    expect run_command("") == CommandResult { stdout: "The log has no jobs.\n" }
    instant = run_command("", input: log_text(["0 a start", "0 a kill"]))
    expect instant.exit_code == 0 and instant.stdout.contains("The log has no results")
  })
}

test "a warning goes to standard error, and the report is still printed" with scenarios {
  with_tool(() => {
    printed = run_command("", input: log_text(["0 a start", "2 a result 5 r"]))
    expect printed.exit_code == 0 and printed.stdout.contains("no end => r")
    expect printed.stderr == no_stop_warning("standard input:3", "a")
  })
}

test "a bad log gets its file and line, and no report" with scenarios {
  with_tool(() => {
    write_file("bad", log_text(["0 a start", "1 b kill"]))
    expect run_command("lab.csv bad") == CommandResult {
      exit_code: 1,
      stderr: "hours-lost: bad:3: b isn't running: it needs a start before this row\n",
    }

    expect run_command("", input: concat(["time,job,event\n", [u8(255)]])) == CommandResult {
      exit_code: 1,
      stderr: "hours-lost: standard input:2: this line isn't UTF-8\n",
    }

    expect run_command("none")
      == CommandResult { exit_code: 2, stderr: "hours-lost: \"none\": no such file or folder\n" }
    expect run_command("--nope").exit_code == 2
  })
}

test "a report that can't be written exits with 3" with scenarios {
  with_tool(() => {
    tool = start_command("lab.csv", has_piped_output: true)
    tool.close_output()
    expect tool.wait_for_exit(1s) == 3
    expect tool.stderr().contains("hours-lost: output was lost: ")
  })
}

test "a name can't send codes to the terminal" with scenarios {
  with_tool(() => {
    rows: [Str] = ["0 \u{1b}a start", "1 \u{1b}a load 5 \u{1b}f", "2 \u{1b}a result 9 \u{1b}r"]
    printed = run_command(
      each("", "--losses", "--history \u{1b}r", "--results \u{1b}"),
      input: log_text(rows),
    )
    expect printed.exit_code == 0 and not (printed.stdout + printed.stderr).contains("\u{1b}")
  })
}

test "a result may come a fraction of a second after the scheduler's end" with scenarios {
  with_tool(() => {
    scheduler = """
      time,job,event,step,name,devices
      2027-01-04T20:00:00Z,a,start,,,8
      2027-01-04T22:30:00Z,a,end,,,
      """
    job = """
      time,job,event,step,name,devices
      2027-01-04T20:30:00Z,a,step,0,,
      2027-01-04T22:30:00.4Z,a,result,1000,model,
      """
    expected = """
      COMPUTING TIME      hours   share
      Kept work           16.00   80.0%
      Repeated work        0.00    0.0%
      Startup              4.00   20.0%
      Abandoned branches   0.00    0.0%
      Total               20.00  100.0%

      FAMILY TREE  parent  steps     kept  repeated  startup  abandoned  outcome
      * a          -       1-1,000  16.00         -     4.00          -  ended => model

      RESULT model: step 1,000, 16.00 hours kept
        steps    job  loaded  hours
        1-1,000  a    -       16.00
      """
    write_file("scheduler.csv", scheduler)
    write_file("job.csv", job)
    expect run_command(each("scheduler.csv job.csv", "job.csv scheduler.csv"))
      == CommandResult { stdout: "{expected}\n" }
  })
}

test "a job may save as it's preempted" with scenarios {
  with_tool(() => {
    scheduler = """
      time,job,event,step,name,devices
      2027-01-04T00:00:00Z,a,start,,,60
      2027-01-04T02:00:00Z,a,kill,,,
      2027-01-04T03:00:00Z,a,start,,,60
      2027-01-04T05:00:00Z,a,end,,,
      """
    job = """
      time,job,event,step,name,devices
      2027-01-04T00:30:00Z,a,step,0,,
      2027-01-04T01:30:00Z,a,saved,600,last.pt,
      2027-01-04T02:00:20Z,a,saving,900,last.pt,
      2027-01-04T02:01:00Z,a,saved,900,last.pt,
      2027-01-04T03:30:00Z,a,load,,last.pt,
      2027-01-04T03:30:00Z,a,step,900,,
      2027-01-04T05:00:00Z,a,result,1800,model,
      """
    expected = """
      COMPUTING TIME       hours   share
      Kept work           181.00   75.1%
      Repeated work         0.00    0.0%
      Startup              60.00   24.9%
      Abandoned branches    0.00    0.0%
      Total               241.00  100.0%

      FAMILY TREE  parent  steps       kept  repeated  startup  abandoned  outcome
      * a          -       1-900      91.00         -    30.00          -  killed
      * a#2        a       901-1,800  90.00         -    30.00          -  ended => model

      RESULT model: step 1,800, 181.00 hours kept
        steps      job  loaded   hours
        1-900      a    -        91.00
        901-1,800  a#2  last.pt  90.00
      """
    write_file("scheduler.csv", scheduler)
    write_file("job.csv", job)
    expect run_command(each("scheduler.csv job.csv", "job.csv scheduler.csv"))
      == CommandResult { stdout: "{expected}\n", stderr: moved_kill_warning("scheduler.csv:3", 60) }
  })
}

test "a row that's over a minute after the logged stop is refused" with scenarios {
  with_tool(() => {
    log = """
      time,job,event,step,name,devices
      2027-01-04T00:00:00Z,a,start,,,
      2027-01-04T00:30:00Z,a,step,0,,
      2027-01-04T02:00:00Z,a,kill,,,
      2027-01-04T02:00:40Z,a,saving,900,last.pt,
      2027-01-04T02:01:01Z,a,saved,900,last.pt,
      """
    write_file("log.csv", log)
    expect run_command("log.csv") == CommandResult {
      exit_code: 1,
      stderr: "hours-lost: log.csv:6: a isn't running: it needs a start before this row\n",
    }
  })
}

test "the hours between a save and an end with no step aren't kept" with scenarios {
  with_tool(() => {
    log = """
      time,job,event,step,name,devices
      2027-01-04T00:00:00Z,a,start,,,
      2027-01-04T00:00:00Z,a,step,0,,
      2027-01-04T01:00:00Z,a,saved,100,best.pt,
      2027-01-04T20:00:00Z,a,end,,,
      2027-01-04T21:00:00Z,b,start,,,
      2027-01-04T21:00:00Z,b,load,,best.pt,
      2027-01-04T21:00:00Z,b,step,100,,
      2027-01-04T22:00:00Z,b,result,200,model,
      2027-01-04T22:00:00Z,b,end,,,
      """
    expected = """
      COMPUTING TIME      hours   share
      Kept work            2.00    9.5%
      Repeated work        0.00    0.0%
      Startup              0.00    0.0%
      Abandoned branches  19.00   90.5%
      Total               21.00  100.0%

      FAMILY TREE  parent  steps    kept  repeated  startup  abandoned  outcome
      * a          -       1-100    1.00         -        -      19.00  ended
      * b          a       101-200  1.00         -        -          -  ended => model

      RESULT model: step 200, 2.00 hours kept
        steps    job  loaded   hours
        1-100    a    -         1.00
        101-200  b    best.pt   1.00
      """
    write_file("log.csv", log)
    expect run_command("log.csv")
      == CommandResult { stdout: "{expected}\n", stderr: silent_end_warning("log.csv:5", "a") }
  })
}

test "a job has 15 minutes to end with no step, and any time to end with one" with scenarios {
  with_tool(() => {
    log = """
      time,job,event,step,name,devices
      2027-01-04T00:00:00Z,a,start,,,4
      2027-01-04T00:00:00Z,b,start,,,4
      2027-01-04T00:00:00Z,c,start,,,4
      2027-01-04T00:00:00Z,d,start,,,4
      2027-01-04T00:30:00Z,a,step,0,,
      2027-01-04T00:30:00Z,b,step,0,,
      2027-01-04T00:30:00Z,c,step,0,,
      2027-01-04T00:30:00Z,d,step,0,,
      2027-01-04T01:30:00Z,a,result,100,ra,
      2027-01-04T01:30:00Z,b,result,100,rb,
      2027-01-04T01:30:00Z,c,result,100,rc,
      2027-01-04T01:45:00Z,a,end,,,
      2027-01-04T01:45:01Z,b,end,,,
      2027-01-04T03:30:00Z,c,end,100,,
      2027-01-04T03:30:00Z,d,end,,,
      """
    expected = """
      COMPUTING TIME      hours   share
      Kept work           21.00   50.0%
      Repeated work        0.00    0.0%
      Startup              8.00   19.0%
      Abandoned branches  13.00   31.0%
      Total               42.00  100.0%

      FAMILY TREE  parent  steps   kept  repeated  startup  abandoned  outcome
      * a          -       1-100   5.00         -     2.00          -  ended => ra

      * b          -       1-100   4.00         -     2.00       1.00  ended => rb

      * c          -       1-100  12.00         -     2.00          -  ended => rc

      * d          -       none       -         -     2.00      12.00  ended

      RESULT ra: step 100, 5.00 hours kept
        steps  job  loaded  hours
        1-100  a    -        5.00

      RESULT rb: step 100, 4.00 hours kept
        steps  job  loaded  hours
        1-100  b    -        4.00

      RESULT rc: step 100, 12.00 hours kept
        steps  job  loaded  hours
        1-100  c    -       12.00
      """
    write_file("log.csv", log)
    expect run_command("log.csv") == CommandResult {
      stdout: "{expected}\n",
      stderr: silent_end_warning("log.csv:14", "b") + silent_end_warning("log.csv:16", "d"),
    }
  })
}

test "a job that falls back to an older checkpoint repeats its steps since" with scenarios {
  with_tool(() => {
    log = """
      time,job,event,step,name,devices
      2027-01-04T00:00:00Z,a,start,,,
      2027-01-04T00:00:00Z,a,step,0,,
      2027-01-04T01:00:00Z,a,saved,100,100.pt,
      2027-01-04T02:00:00Z,a,saved,200,200.pt,
      2027-01-04T02:00:00Z,a,kill,,,
      2027-01-04T03:00:00Z,a,start,,,
      2027-01-04T03:00:00Z,a,load,,200.pt,
      2027-01-04T03:00:00Z,a,step,200,,
      2027-01-04T07:00:00Z,a,saved,600,600.pt,
      2027-01-04T08:00:00Z,a,kill,700,,
      2027-01-04T09:00:00Z,a,start,,,
      2027-01-04T09:30:00Z,a,kill,,,
      2027-01-04T10:00:00Z,a,start,,,
      2027-01-04T10:00:00Z,a,load,,100.pt,
      2027-01-04T10:00:00Z,a,step,100,,
      2027-01-04T17:00:00Z,a,result,800,model,
      2027-01-04T17:00:00Z,a,end,,,
      """
    expected = """
      COMPUTING TIME      hours   share
      Kept work            8.00   55.2%
      Repeated work        6.00   41.4%
      Startup              0.50    3.4%
      Abandoned branches   0.00    0.0%
      Total               14.50  100.0%

      FAMILY TREE  parent  steps    kept  repeated  startup  abandoned  outcome
      * a          -       1-200    1.00      1.00        -          -  killed
      |-* a#2      a       201-700     -      5.00        -          -  killed
      * a#4        a       101-800  7.00         -        -          -  ended => model

      * a#3        -       none        -         -     0.50          -  killed

      RESULT model: step 800, 8.00 hours kept
        steps    job  loaded  hours
        1-100    a    -        1.00
        101-800  a#4  100.pt   7.00
      """
    write_file("log.csv", log)
    expect run_command("log.csv") == CommandResult { stdout: "{expected}\n" }
  })
}

test "another job that goes on from an older checkpoint is still a branch" with scenarios {
  with_tool(() => {
    log = """
      time,job,event,step,name,devices
      2027-01-04T00:00:00Z,a,start,,,
      2027-01-04T00:00:00Z,a,step,0,,
      2027-01-04T02:00:00Z,a,saved,200,200.pt,
      2027-01-04T02:00:00Z,a,kill,,,
      2027-01-04T03:00:00Z,a,start,,,
      2027-01-04T03:00:00Z,a,load,,200.pt,
      2027-01-04T03:00:00Z,a,step,200,,
      2027-01-04T07:00:00Z,a,saved,600,600.pt,
      2027-01-04T08:00:00Z,a,kill,700,,
      2027-01-04T09:00:00Z,b,start,,,
      2027-01-04T09:00:00Z,b,load,,200.pt,
      2027-01-04T09:00:00Z,b,step,200,,
      2027-01-04T15:00:00Z,b,result,800,other,
      2027-01-04T15:00:00Z,b,end,,,
      2027-01-04T16:00:00Z,a,start,,,
      2027-01-04T16:00:00Z,a,load,,200.pt,
      2027-01-04T16:00:00Z,a,step,200,,
      2027-01-04T18:00:00Z,a,result,400,model,
      2027-01-04T18:00:00Z,a,end,,,
      """
    expected = """
      COMPUTING TIME      hours   share
      Kept work           10.00   66.7%
      Repeated work        2.00   13.3%
      Startup              0.00    0.0%
      Abandoned branches   3.00   20.0%
      Total               15.00  100.0%

      FAMILY TREE  parent  steps    kept  repeated  startup  abandoned  outcome
      * a          -       1-200    2.00         -        -          -  killed
      |-* a#2      a       201-700     -      2.00        -       3.00  killed
      |-* b        a       201-800  6.00         -        -          -  ended => other
      * a#3        a       201-400  2.00         -        -          -  ended => model

      RESULT other: step 800, 8.00 hours kept
        steps    job  loaded  hours
        1-200    a    -        2.00
        201-800  b    200.pt   6.00

      RESULT model: step 400, 4.00 hours kept
        steps    job  loaded  hours
        1-200    a    -        2.00
        201-400  a#3  200.pt   2.00

      The results add up to 12.00 hours. The work that they share counts once, which leaves 10.00.
      """
    write_file("log.csv", log)
    expect run_command("log.csv") == CommandResult { stdout: "{expected}\n" }
  })
}

test "a job that starts over from scratch repeats its whole history" with scenarios {
  with_tool(() => {
    log = """
      time,job,event,step,name,devices
      2027-01-04T00:00:00Z,a,start,,,
      2027-01-04T00:00:00Z,a,step,0,,
      2027-01-04T02:00:00Z,a,saved,200,last.pt,
      2027-01-04T02:00:00Z,a,kill,,,
      2027-01-04T03:00:00Z,a,start,,,
      2027-01-04T03:00:00Z,a,load,,last.pt,
      2027-01-04T03:00:00Z,a,step,200,,
      2027-01-04T05:00:00Z,a,saved,400,last.pt,
      2027-01-04T06:00:00Z,a,kill,500,,
      2027-01-04T07:00:00Z,a,start,,,
      2027-01-04T07:00:00Z,a,step,0,,
      2027-01-04T13:00:00Z,a,result,600,model,
      2027-01-04T13:00:00Z,a,end,,,
      """
    expected = """
      COMPUTING TIME      hours   share
      Kept work            6.00   54.5%
      Repeated work        5.00   45.5%
      Startup              0.00    0.0%
      Abandoned branches   0.00    0.0%
      Total               11.00  100.0%

      FAMILY TREE  parent  steps    kept  repeated  startup  abandoned  outcome
      * a          -       1-200       -      2.00        -          -  killed
      * a#2        a       201-500     -      3.00        -          -  killed

      * a#3        -       1-600    6.00         -        -          -  ended => model

      RESULT model: step 600, 6.00 hours kept
        steps  job  loaded  hours
        1-600  a#3  -        6.00
      """
    write_file("log.csv", log)
    expect run_command("log.csv") == CommandResult { stdout: "{expected}\n" }
  })
}

test "--losses ranks the example's jobs" with scenarios {
  with_tool(() => {
    expected = """
      JOB         restarts   lost   kept  repeated  startup  abandoned   total
      pretrain           1  20.00  80.00     16.00     6.00          -  102.00
      tune               0   2.00   4.00      2.00     0.50          -    6.50
      tune-again         1   0.50   4.00         -     0.50          -    4.50
      high-rate          0      -      -         -     1.00      16.00   17.00
      Total              2  22.50  88.00     18.00     8.00      16.00  130.00
      """
    expect run_command("--losses lab.csv")
      == CommandResult { stdout: "{expected}\n", stderr: lab_warning("lab.csv") }
  })
}

test "--losses goes by logged names, and counts a load in mid-run as a restart" with scenarios {
  with_tool(() => {
    log = """
      time,job,event,step,name,devices
      2027-01-04T00:00:00Z,b,start,,,
      2027-01-04T00:00:00Z,a#1,start,,,
      2027-01-04T00:00:00Z,Z,start,,,
      2027-01-04T01:00:00Z,b,step,0,,
      2027-01-04T01:00:00Z,a#1,step,0,,
      2027-01-04T01:00:00Z,Z,step,0,,
      2027-01-04T02:00:00Z,b,saved,10,b.pt,
      2027-01-04T02:00:00Z,a#1,saved,10,a.pt,
      2027-01-04T02:00:00Z,Z,end,10,,
      2027-01-04T03:00:00Z,b,step,20,,
      2027-01-04T03:00:00Z,b,load,,b.pt,
      2027-01-04T03:00:00Z,a#1,kill,20,,
      2027-01-04T03:30:00Z,b,step,10,,
      2027-01-04T04:00:00Z,a#1,start,,,
      2027-01-04T04:30:00Z,a#1,load,,a.pt,
      2027-01-04T05:00:00Z,Z,start,,,
      2027-01-04T05:30:00Z,b,result,30,rb,
      2027-01-04T05:30:00Z,b,end,,,
      2027-01-04T06:00:00Z,Z,step,0,,
      2027-01-04T06:30:00Z,a#1,result,30,ra,
      2027-01-04T06:30:00Z,a#1,end,,,
      2027-01-04T07:00:00Z,Z,end,10,,
      """
    expected = """
      JOB    restarts  lost  kept  repeated  startup  abandoned  total
      a#1           1  1.50  3.00      1.00     1.50          -   5.50
      b             1  1.50  3.00      1.00     1.50          -   5.50
      Z             0     -     -         -     2.00       2.00   4.00
      Total         2  3.00  6.00      2.00     5.00       2.00  15.00
      """
    write_file("log.csv", log)
    expect run_command("--losses log.csv") == CommandResult { stdout: "{expected}\n" }
  })
}

test "--losses says if no job ran, and can't be used with --history" with scenarios {
  with_tool(() => {
    expect run_command("--losses") == CommandResult { stdout: "No job ran in this period.\n" }
    expect run_command("--losses --history base-model lab.csv") == CommandResult {
      exit_code: 2,
      stderr: "hours-lost: --losses can't be used with --history (see --help)\n",
    }
  })
}

test "--from and --to cut the runs that cross them" with scenarios {
  with_tool(() => {
    expected = """
      JOB       restarts   lost   kept  repeated  startup  abandoned  total
      pretrain         1  14.00  20.00     10.00     4.00          -  34.00
      Total            1  14.00  20.00     10.00     4.00          -  34.00
      """
    expect run_command(
      "--losses --from 2027-01-04T13:00:00Z --to 2027-01-04T20:00:00+01:00 lab.csv"
    ) == CommandResult { stdout: "{expected}\n", stderr: lab_warning("lab.csv") }
  })
}

test "a period between a kill and a restart has no jobs" with scenarios {
  with_tool(() => {
    write_file("log.csv", big_job)
    expect run_command("--losses --from 2027-01-04T06:00:00Z --to 2027-01-04T08:00:00Z log.csv")
      == CommandResult {
        stdout: "No job ran in this period.\n",
        stderr: no_stop_warning("log.csv:8", "big"),
      }
  })
}

test "a period has to be readable, in order and with --losses" with scenarios {
  with_tool(() => {
    (early, late) = ("2027-01-04T06:00:00Z", "2027-01-04T08:00:00Z")
    no_losses = "--from and --to need --losses"
    backward = "--from has to be before --to"
    unreadable = "has to be a time, such as 2027-06-04T08:00:00Z"
    wrong: [(Text, Text)] = [
      ("--from {early}", no_losses),
      ("--to {late}", no_losses),
      ("--losses --from {late} --to {early}", backward),
      ("--losses --from {early} --to 2027-01-04T07:00:00+01:00", backward),
      ("--losses --from 2027-01-04", "--from {unreadable}"),
      ("--losses --to 2027-01-04T06:00:00", "--to {unreadable}"),
    ]
    write_file("log.csv", big_job)
    for (options, message) in wrong {
      expect run_command("{options} log.csv")
        == CommandResult { exit_code: 2, stderr: "hours-lost: {message} (see --help)\n" }
    }
  })
}

test "--live shows the work that's still going on as pending, with no warning" with scenarios {
  with_tool(() => {
    expected = """
      COMPUTING TIME       hours   share
      Kept work             0.00    0.0%
      Pending work        384.00   70.6%
      Repeated work        64.00   11.8%
      Startup              96.00   17.6%
      Abandoned branches    0.00    0.0%
      Total               544.00  100.0%

      FAMILY TREE  parent  steps    kept  pending  repeated  startup  abandoned  outcome
      * big        -       1-500       -   256.00     64.00    64.00          -  killed
      * big#2      big     401-600     -   128.00         -    32.00          -  no end

      The log has no results, so no work counts as kept.
      """
    write_file("log.csv", big_job)
    expect run_command("--live log.csv") == CommandResult { stdout: "{expected}\n" }
  })
}

test "a live job that's waiting has its saved work pending" with scenarios {
  with_tool(() => {
    log = """
      time,job,event,step,name,devices
      2027-01-04T00:00:00Z,stale,start,,,
      2027-01-04T00:00:00Z,stale,step,0,,
      2027-01-04T00:00:00Z,edge,start,,,
      2027-01-04T00:00:00Z,edge,step,0,,
      2027-01-04T05:45:00Z,stale,saved,10,s.pt,
      2027-01-04T05:45:00Z,stale,kill,,,
      2027-01-04T06:00:00Z,edge,saved,10,e.pt,
      2027-01-04T06:00:00Z,edge,kill,,,
      2027-01-04T10:00:00Z,queued,start,,,2
      2027-01-04T11:00:00Z,queued,step,0,,
      2027-01-04T13:00:00Z,queued,saved,200,q.pt,
      2027-01-04T14:00:00Z,queued,saving,300,q.pt,
      2027-01-04T14:30:00Z,queued,kill,,,
      2027-01-04T15:00:00Z,fresh,start,,,
      2027-01-04T15:00:00Z,fresh,step,0,,
      2027-01-04T18:00:00Z,fresh,saved,30,f.pt,
      2027-01-04T19:00:00Z,fresh,step,40,,
      2027-01-04T20:00:00Z,done,start,,,
      2027-01-04T20:00:00Z,done,step,0,,
      2027-01-04T22:00:00Z,done,saved,20,d.pt,
      2027-01-04T22:00:00Z,done,end,,,
      2027-01-05T04:00:00Z,fresh,start,,,
      2027-01-05T05:00:00Z,done,start,,,
      2027-01-05T06:00:00Z,fresh,kill,,,
      """
    expected = """
      JOB     restarts  lost  kept  pending  repeated  startup  abandoned  total
      fresh          1  2.00     -     3.00         -     2.00       1.00   6.00
      done           0     -     -        -         -        -       2.00   2.00
      edge           0     -     -     6.00         -        -          -   6.00
      queued         0     -     -     4.00         -     2.00       3.00   9.00
      stale          0     -     -        -         -        -       5.75   5.75
      Total          1  2.00     -    13.00         -     4.00      11.75  28.75
      """
    write_file("log.csv", log)
    expect run_command("--losses --live log.csv")
      == CommandResult { stdout: "{expected}\n", stderr: no_stop_warning("log.csv:18", "fresh") }
  })
}

test "live jobs' shared history is pending once, and the whole log decides that" with scenarios {
  with_tool(() => {
    log = """
      time,job,event,step,name,devices
      2027-01-04T00:00:00Z,base,start,,,
      2027-01-04T00:00:00Z,base,step,0,,
      2027-01-04T01:00:00Z,base,result,100,early,
      2027-01-04T02:00:00Z,base,saved,200,a.pt,
      2027-01-04T04:00:00Z,base,saved,400,b.pt,
      2027-01-04T05:00:00Z,base,kill,500,,
      2027-01-04T06:00:00Z,left,start,,,
      2027-01-04T06:00:00Z,right,start,,,
      2027-01-04T06:30:00Z,left,load,,b.pt,
      2027-01-04T06:30:00Z,right,load,,b.pt,
      2027-01-04T06:00:00Z,old,start,,,
      2027-01-04T07:00:00Z,old,load,,a.pt,
      2027-01-04T08:00:00Z,left,step,450,,
      2027-01-04T08:00:00Z,right,step,420,,
      2027-01-04T11:00:00Z,old,end,600,,
      """
    expected = """
      JOB    restarts  lost  kept  pending  repeated  startup  abandoned  total
      base          0  1.00  1.00     3.00      1.00        -          -   5.00
      old           1  1.00     -        -         -     1.00       0.50   1.50
      left          1  0.50     -     1.00         -     0.50          -   1.50
      right         1  0.50     -     1.00         -     0.50          -   1.50
      Total         3  3.00  1.00     5.00      1.00     2.00       0.50   9.50
      """
    write_file("log.csv", log)
    expect run_command("--losses --live --to 2027-01-04T07:30:00Z log.csv")
      == CommandResult { stdout: "{expected}\n" }
  })
}

test "--live shows a pending share of zero, and changes no result" with scenarios {
  with_tool(() => {
    printed = run_command("--live lab.csv").stdout
    expect printed.lines()[2] == "Pending work          0.00    0.0%"
    expect printed.cut_text("RESULT").1 == lab_report.utf8_lossy().cut_text("RESULT").1
    expect run_command("--live --history tuned-model lab.csv")
      == run_command("--history tuned-model lab.csv")
  })
}

test "with --live, loading a running job's save isn't a restart" with scenarios {
  with_tool(() => {
    log = """
      time,job,event,step,name,devices
      2027-01-04T00:00:00Z,train,start,,,8
      2027-01-04T00:30:00Z,train,step,0,,
      2027-01-04T04:30:00Z,train,saved,1000,last.pt,
      2027-01-04T04:45:00Z,eval,start,,,2
      2027-01-04T05:00:00Z,eval,load,,last.pt,
      2027-01-04T05:15:00Z,eval,step,1000,,
      2027-01-04T05:45:00Z,eval,end,1010,,
      2027-01-04T05:45:00Z,tune,start,,,
      2027-01-04T06:00:00Z,tune,load,,last.pt,
      2027-01-04T06:15:00Z,tune,step,1000,,
      2027-01-04T07:15:00Z,tune,kill,1100,,
      2027-01-04T07:30:00Z,tune,start,,,
      2027-01-04T07:45:00Z,tune,load,,last.pt,
      2027-01-04T08:00:00Z,tune,step,1000,,
      2027-01-04T10:00:00Z,tune,step,1200,,
      """
    with_live = """
      JOB    restarts  lost  kept  pending  repeated  startup  abandoned  total
      tune          1  1.50     -     2.00      1.00     1.00          -   4.00
      eval          0     -     -        -         -     1.00       1.00   2.00
      train         0     -     -    32.00         -     4.00          -  36.00
      Total         1  1.50     -    34.00      1.00     6.00       1.00  42.00
      """
    without_live = """
      JOB    restarts  lost  kept  repeated  startup  abandoned  total
      tune          2  2.00     -      1.00     1.00       2.00   4.00
      eval          1  1.00     -         -     1.00       1.00   2.00
      train         0     -     -         -     4.00      32.00  36.00
      Total         3  3.00     -      1.00     6.00      35.00  42.00
      """
    write_file("log.csv", log)
    expect run_command("--losses --live log.csv") == CommandResult { stdout: "{with_live}\n" }
    expect run_command("--losses log.csv") == CommandResult {
      stdout: "{without_live}\n",
      stderr: no_stop_warning("log.csv:4", "train") + no_stop_warning("log.csv:16", "tune"),
    }
  })
}

test "with --live, loading the save of a job that's gone is still a restart" with scenarios {
  with_tool(() => {
    log = """
      time,job,event,step,name,devices
      2027-01-04T00:00:00Z,gone,start,,,
      2027-01-04T00:30:00Z,gone,step,0,,
      2027-01-04T02:30:00Z,gone,saved,200,gone.pt,
      2027-01-04T03:00:00Z,train,start,,,
      2027-01-04T03:30:00Z,train,step,0,,
      2027-01-04T05:30:00Z,train,saved,200,train.pt,
      2027-01-05T04:00:00Z,from-gone,start,,,
      2027-01-05T04:00:00Z,from-train,start,,,
      2027-01-05T04:15:00Z,from-gone,load,,gone.pt,
      2027-01-05T04:15:00Z,from-train,load,,train.pt,
      2027-01-05T04:30:00Z,from-gone,step,200,,
      2027-01-05T04:30:00Z,from-train,step,200,,
      2027-01-05T05:30:00Z,from-gone,step,300,,
      2027-01-05T05:30:00Z,from-train,step,300,,
      """
    expected = """
      JOB         restarts  lost  kept  pending  repeated  startup  abandoned  total
      from-gone          1  0.50     -     1.00         -     0.50          -   1.50
      from-train         0     -     -     1.00         -     0.50          -   1.50
      gone               0     -     -     2.00         -     0.50          -   2.50
      train              0     -     -     2.00         -     0.50          -   2.50
      Total              1  0.50     -     6.00         -     2.00          -   8.00
      """
    write_file("log.csv", log)
    expect run_command("--losses --live log.csv")
      == CommandResult { stdout: "{expected}\n", stderr: no_stop_warning("log.csv:4", "gone") }
  })
}

const paper_log = """
  time,job,event,step,name,devices
  2027-01-04T00:00:00Z,vision,start,,,4
  2027-01-04T00:30:00Z,vision,step,0,,
  2027-01-04T02:30:00Z,vision,saved,1000,v.pt,
  2027-01-04T03:30:00Z,vision,kill,1500,,
  2027-01-04T04:00:00Z,vision,start,,,4
  2027-01-04T04:15:00Z,vision,load,,v.pt,
  2027-01-04T04:30:00Z,vision,step,1000,,
  2027-01-04T08:30:00Z,vision,result,3000,paper-vision,
  2027-01-04T08:30:00Z,vision,end,3000,,
  2027-01-04T09:00:00Z,speech,start,,,8
  2027-01-04T09:30:00Z,speech,step,0,,
  2027-01-04T14:30:00Z,speech,result,12000,paper-speech,
  2027-01-04T14:30:00Z,speech,end,12000,,
  2027-01-04T15:00:00Z,probe,start,,,
  2027-01-04T15:00:00Z,probe,step,0,,
  2027-01-04T17:00:00Z,probe,result,200,old-paper-probe,
  2027-01-04T17:00:00Z,probe,end,200,,
  """

test "--results lists the results that begin with the prefix" with scenarios {
  with_tool(() => {
    expected = """
      RESULT          step   kept  share
      paper-speech  12,000  40.00  51.3%
      paper-vision   3,000  24.00  30.8%
      Total                 64.00  82.1%
      """
    write_file("log.csv", paper_log)
    expect run_command("--results paper- log.csv") == CommandResult { stdout: "{expected}\n" }
  })
}

test "an empty prefix chooses every result, even one with no kept time" with scenarios {
  with_tool(() => {
    log = """
      time,job,event,step,name,devices
      2027-01-04T00:00:00Z,a,start,,,
      2027-01-04T00:00:00Z,a,step,0,,
      2027-01-04T02:00:00Z,a,result,100,small,
      2027-01-04T02:00:00Z,a,end,100,,
      2027-01-04T02:00:00Z,b,start,,,2
      2027-01-04T02:00:00Z,b,step,0,,
      2027-01-04T03:00:00Z,b,result,50,Wide,
      2027-01-04T03:00:00Z,b,end,50,,
      2027-01-04T03:00:00Z,c,start,,,
      2027-01-04T03:00:00Z,c,step,0,,
      2027-01-04T05:00:01Z,c,result,70,tall,
      2027-01-04T05:00:01Z,c,end,70,,
      2027-01-04T06:00:00Z,d,start,,,
      2027-01-04T06:30:00Z,d,load,5000,vendor.pt,
      2027-01-04T07:00:00Z,d,result,5000,baseline,
      2027-01-04T07:00:00Z,d,end,5000,,
      """
    expected = """
      RESULT     step  kept  share
      tall         70  2.00  28.6%
      Wide         50  2.00  28.6%
      small       100  2.00  28.6%
      baseline  5,000     -   0.0%
      Total            6.00  85.7%
      """
    write_file("log.csv", log)
    expect run_command("--results '' log.csv") == CommandResult {
      stdout: "{expected}\n",
      stderr: outside_warning("log.csv:15", "vendor.pt"),
    }
  })
}

test "with --results, --live only leaves out its warnings" with scenarios {
  with_tool(() => {
    log = """
      time,job,event,step,name,devices
      2027-01-04T00:00:00Z,first,start,,,2
      2027-01-04T00:00:00Z,first,step,0,,
      2027-01-04T04:00:00Z,first,result,400,model,
      2027-01-04T04:00:00Z,first,end,400,,
      2027-01-04T05:00:00Z,second,start,,,2
      2027-01-04T05:30:00Z,second,step,0,,
      2027-01-04T08:30:00Z,second,result,300,model,
      2027-01-04T10:30:00Z,second,step,500,,
      """
    expected = """
      RESULT  step  kept  share
      model    300  6.00  31.6%
      Total         6.00  31.6%
      """
    replaced = warning("log.csv:8", "this replaces the earlier result model")
    write_file("log.csv", log)
    expect run_command("--results model --live log.csv")
      == CommandResult { stdout: "{expected}\n", stderr: replaced }
    expect run_command("--results model log.csv") == CommandResult {
      stdout: "{expected}\n",
      stderr: replaced + no_stop_warning("log.csv:9", "second"),
    }
  })
}

test "--results counts the work that the example's results share once" with scenarios {
  with_tool(() => {
    expected = """
      RESULT        step   kept  share
      base-model   5,000  80.00  61.5%
      tuned-model  4,600  72.00  55.4%
      Total               88.00  67.7%
      """
    expect run_command("--results '' lab.csv")
      == CommandResult { stdout: "{expected}\n", stderr: lab_warning("lab.csv") }
  })
}

test "--results has dashes only where there's no time at all" with scenarios {
  with_tool(() => {
    instant = log_text(["0 a start", "0 a result 5 r", "0 a end"])
    expect run_command("--results r", input: instant).stdout.lines()[1..]
      == ["r          5     -      -", "Total            -      -"]
    brief = log_text(["0 a start", "00:00:01 a result 5 r", "00:00:01 a end"])
    expect run_command("--results r", input: brief).stdout.lines()[1..]
      == ["r          5  0.00  100.0%", "Total         0.00  100.0%"]
  })
}

test "--results prints no table if it chooses no result" with scenarios {
  with_tool(() => {
    write_file("log.csv", paper_log)
    expect run_command("--results Paper log.csv")
      == CommandResult { exit_code: 2, stderr: "hours-lost: no result begins with Paper\n" }
    expect run_command("--results ''", input: each("", log_text(["0 a start", "1 a end"])))
      == CommandResult { exit_code: 2, stderr: "hours-lost: no result begins with \"\"\n" }
  })
}

test "--results can't be used with --history, --losses or a period" with scenarios {
  with_tool(() => {
    other = each(
      "--losses",
      "--history paper-vision",
      "--from 2027-01-04T06:00:00Z",
      "--to 2027-01-04T06:00:00Z",
    )
    write_file("log.csv", paper_log)
    expect run_command("--results paper- {other} log.csv") == CommandResult {
      exit_code: 2,
      stderr: "hours-lost: --results can't be used with --history, --losses, --from or --to (see --help)\n",
    }
  })
}

test "an option that's given twice is refused, even with the same value" with scenarios {
  with_tool(() => {
    (option, arguments) = each(
      ("--results", "--results base --results tuned"),
      ("--results", "--results base --results=base"),
      ("--history", "--history base --history base"),
      ("--from", "--losses --from 1970-01-01T01:00:00Z --from 1970-01-01T02:00:00Z"),
      ("--to", "--to 1970-01-01T02:00:00Z --losses --to 1970-01-01T02:00:00Z"),
    )
    write_file("log.csv", log_text([
      "0 a start",
      "4 a result 400 base",
      "4 a end",
      "5 b start",
      "6 b result 100 tuned",
      "6 b end",
    ]))
    expect run_command("{arguments} log.csv") == CommandResult {
      exit_code: 2,
      stderr: "hours-lost: {option} was given twice (see --help)\n",
    }
  })
}

test "--history begins when the first weights were saved, even if their job then hung"
    with scenarios {
  with_tool(() => {
    log = """
      time,job,event,step,name,devices
      2027-01-04T00:00:00Z,base,start,,,
      2027-01-04T00:01:00Z,base,saved,0,init.pt,
      2027-01-04T00:02:00Z,train,start,,,
      2027-01-04T00:03:00Z,train,load,,init.pt,
      2027-01-04T01:03:00Z,train,step,100,,
      2027-01-04T02:03:00Z,train,result,200,model,
      2027-01-04T02:03:00Z,train,end,,,
      2027-01-04T05:00:00Z,base,kill,0,,
      """
    expected = """
      step,job,time,kept_seconds
      0,base,2027-01-04T00:01:00.000Z,0
      100,train,2027-01-04T01:03:00.000Z,3600
      200,train,2027-01-04T02:03:00.000Z,7200
      """
    write_file("log.csv", log)
    expect run_command("--history model log.csv") == CommandResult { stdout: "{expected}\n" }
  })
}

test "loading the same state twice isn't a restart, but loading another is" with scenarios {
  with_tool(() => {
    log = """
      time,job,event,step,name,devices
      2027-01-04T00:00:00Z,a,start,,,
      2027-01-04T01:00:00Z,a,saved,100,weights.pt,
      2027-01-04T01:00:00Z,a,saved,100,optimizer.pt,
      2027-01-04T02:00:00Z,a,kill,200,,
      2027-01-04T03:00:00Z,a,start,,,
      2027-01-04T03:10:00Z,a,load,,weights.pt,
      2027-01-04T03:20:00Z,a,load,,optimizer.pt,
      2027-01-04T03:30:00Z,a,step,100,,
      2027-01-04T04:30:00Z,a,saved,200,best.pt,
      2027-01-04T05:30:00Z,a,saved,300,last.pt,
      2027-01-04T05:30:00Z,a,end,,,
      2027-01-04T06:00:00Z,b,start,,,
      2027-01-04T06:10:00Z,b,load,,last.pt,
      2027-01-04T06:10:00Z,b,load,,last.pt,
      2027-01-04T06:30:00Z,b,step,300,,
      2027-01-04T07:30:00Z,b,result,400,model-b,
      2027-01-04T07:30:00Z,b,end,,,
      2027-01-04T08:00:00Z,c,start,,,
      2027-01-04T08:10:00Z,c,load,,last.pt,
      2027-01-04T08:15:00Z,c,load,,best.pt,
      2027-01-04T08:30:00Z,c,step,200,,
      2027-01-04T09:30:00Z,c,result,300,model-c,
      2027-01-04T09:30:00Z,c,end,,,
      """
    expected = """
      JOB    restarts  lost  kept  repeated  startup  abandoned  total
      a             1  1.50  3.00      1.00     0.50          -   4.50
      c             1  0.25  1.00         -     0.50          -   1.50
      b             0     -  1.00         -     0.50          -   1.50
      Total         2  1.75  5.00      1.00     1.50          -   7.50
      """
    write_file("log.csv", log)
    expect run_command("--losses log.csv") == CommandResult { stdout: "{expected}\n" }
  })
}

test "a save is late even at the time of its job's next start" with scenarios {
  with_tool(() => {
    log = """
      time,job,event,step,name,devices
      2027-01-04T00:00:00Z,a,start,,,
      2027-01-04T10:00:00Z,a,kill,,,
      2027-01-04T10:00:30Z,a,saved,100,last.pt,
      2027-01-04T10:00:30Z,a,start,,,
      2027-01-04T10:30:00Z,a,load,,last.pt,
      2027-01-04T11:30:00Z,a,result,110,model,
      2027-01-04T11:30:00Z,a,end,,,
      """
    expected = """
      COMPUTING TIME      hours   share
      Kept work           11.01   95.7%
      Repeated work        0.00    0.0%
      Startup              0.49    4.3%
      Abandoned branches   0.00    0.0%
      Total               11.50  100.0%

      FAMILY TREE  parent  steps     kept  repeated  startup  abandoned  outcome
      * a          -       1-100    10.01         -        -          -  killed
      * a#2        a       101-110   1.00         -     0.49          -  ended => model

      RESULT model: step 110, 11.01 hours kept
        steps    job  loaded   hours
        1-100    a    -        10.01
        101-110  a#2  last.pt   1.00
      """
    write_file("log.csv", log)
    expect run_command("log.csv")
      == CommandResult { stdout: "{expected}\n", stderr: moved_kill_warning("log.csv:3", 30) }
  })
}

test "a late save at the time of a start in another log is warned of" with scenarios {
  with_tool(() => {
    scheduler = """
      time,job,event,step,name,devices
      2027-01-04T00:00:00Z,a,start,,,6
      2027-01-04T10:00:00Z,a,kill,,,
      2027-01-04T10:01:00Z,a,start,,,6
      2027-01-04T11:31:00Z,a,end,,,
      """
    job = """
      time,job,event,step,name,devices
      2027-01-04T00:00:00Z,a,step,0,,
      2027-01-04T10:01:00Z,a,saved,100,last.pt,
      2027-01-04T10:31:00Z,a,load,,last.pt,
      2027-01-04T11:31:00Z,a,result,110,model,
      """
    expected = """
      RESULT  step   kept  share
      model    110  66.10  95.7%
      Total         66.10  95.7%
      """
    write_file("scheduler.csv", scheduler)
    write_file("job.csv", job)
    expect run_command("--results model scheduler.csv job.csv") == CommandResult {
      stdout: "{expected}\n",
      stderr: moved_kill_warning("scheduler.csv:3", 60) + restart_warning("job.csv:3", "old"),
    }
  })
}

test "a result keeps its history if another log has its job's load at the same time"
    with scenarios {
  with_tool(() => {
    artifacts = """
      time,job,event,step,name,devices
      2027-01-04T11:01:00Z,export,result,1000,model,
      """
    jobs = """
      time,job,event,step,name,devices
      2027-01-04T00:00:00Z,train,start,,,
      2027-01-04T10:00:00Z,train,saved,1000,last.pt,
      2027-01-04T10:00:00Z,train,end,,,
      2027-01-04T11:00:00Z,export,start,,,
      2027-01-04T11:01:00Z,export,load,,last.pt,
      2027-01-04T11:02:00Z,export,end,,,
      """
    expected = """
      COMPUTING TIME      hours   share
      Kept work           10.00   99.7%
      Repeated work        0.00    0.0%
      Startup              0.03    0.3%
      Abandoned branches   0.00    0.0%
      Total               10.03  100.0%

      FAMILY TREE  parent  steps     kept  repeated  startup  abandoned  outcome
      * train      -       1-1,000  10.00         -        -          -  ended
      * export     train   none         -         -     0.03          -  ended => model

      RESULT model: step 1,000, 10.00 hours kept
        steps    job     loaded   hours
        1-1,000  train   -        10.00
        none     export  last.pt   0.00
      """
    write_file("artifacts.csv", artifacts)
    write_file("jobs.csv", jobs)
    expect run_command(each("artifacts.csv jobs.csv", "jobs.csv artifacts.csv"))
      == CommandResult { stdout: "{expected}\n" }
  })
}

test "a step that ties with its job's first load in another log makes no restart" with scenarios {
  with_tool(() => {
    metrics = """
      time,job,event,step,name,devices
      2027-01-04T04:00:00Z,tune,step,400,,
      2027-01-04T06:00:00Z,tune,result,600,model,
      """
    jobs = """
      time,job,event,step,name,devices
      2027-01-04T00:00:00Z,base,start,,,
      2027-01-04T03:30:00Z,tune,start,,,2
      2027-01-04T04:00:00Z,base,saved,400,base.pt,
      2027-01-04T04:00:00Z,base,end,,,
      2027-01-04T04:00:00Z,tune,load,,base.pt,
      2027-01-04T06:00:00Z,tune,end,,,
      """
    expected = """
      JOB    restarts  lost  kept  repeated  startup  abandoned  total
      base          0     -  4.00         -        -          -   4.00
      tune          0     -  4.00         -     1.00          -   5.00
      Total         0     -  8.00         -     1.00          -   9.00
      """
    write_file("metrics.csv", metrics)
    write_file("jobs.csv", jobs)
    expect run_command(each("--losses metrics.csv jobs.csv", "--losses jobs.csv metrics.csv"))
      == CommandResult { stdout: "{expected}\n" }
  })
}

test "a load in mid-run that ties with a step in another log is warned of" with scenarios {
  with_tool(() => {
    metrics = """
      time,job,event,step,name,devices
      2027-01-04T03:00:00Z,a,step,300,,
      2027-01-04T06:00:00Z,a,result,400,model,
      """
    jobs = """
      time,job,event,step,name,devices
      2027-01-04T00:00:00Z,a,start,,,
      2027-01-04T01:00:00Z,a,saved,100,last.pt,
      2027-01-04T03:00:00Z,a,load,,last.pt,
      2027-01-04T06:00:00Z,a,end,,,
      """
    expected = """
      JOB    restarts  lost  kept  repeated  startup  abandoned  total
      a             1  2.00  4.00      2.00        -          -   6.00
      Total         1  2.00  4.00      2.00        -          -   6.00
      """
    write_file("metrics.csv", metrics)
    write_file("jobs.csv", jobs)
    expect run_command("--losses metrics.csv jobs.csv") == CommandResult {
      stdout: "{expected}\n",
      stderr: warning(
        "jobs.csv:4",
        "another log has a step, save or result of a at the time of this load, "
          + "so the logs are read in the order that they're named",
      ),
    }
  })
}

test "--results counts a shared run only as far as the chosen results took it" with scenarios {
  with_tool(() => {
    log = """
      time,job,event,step,name,devices
      2027-01-04T00:00:00Z,base,start,,,4
      2027-01-04T01:00:00Z,base,step,0,,
      2027-01-04T03:00:00Z,base,saved,200,early.pt,
      2027-01-04T05:00:00Z,base,saved,400,late.pt,
      2027-01-04T06:00:00Z,base,result,500,base-model,
      2027-01-04T06:00:00Z,base,end,,,
      2027-01-04T07:00:00Z,small,start,,,
      2027-01-04T07:30:00Z,small,load,,early.pt,
      2027-01-04T09:30:00Z,small,result,300,paper-small,
      2027-01-04T09:30:00Z,small,end,,,
      2027-01-04T07:00:00Z,large,start,,,2
      2027-01-04T07:30:00Z,large,load,,late.pt,
      2027-01-04T10:30:00Z,large,result,700,paper-large,
      2027-01-04T10:30:00Z,large,end,,,
      """
    expected = """
      RESULT       step   kept  share
      paper-large   700  22.00  65.7%
      paper-small   300  10.00  29.9%
      Total              24.00  71.6%
      """
    write_file("log.csv", log)
    expect run_command("--results paper- log.csv") == CommandResult { stdout: "{expected}\n" }
  })
}

test "a load reads another job's save of its file, if its own was cut short" with scenarios {
  with_tool(() => {
    log = """
      time,job,event,step,name,devices
      2027-01-04T00:00:00Z,a,start,,,
      2027-01-04T00:00:00Z,a,step,0,,
      2027-01-04T00:00:00Z,b,start,,,
      2027-01-04T00:00:00Z,b,step,0,,
      2027-01-04T01:00:00Z,a,saved,100,last.pt,
      2027-01-04T02:00:00Z,b,saved,50,last.pt,
      2027-01-04T02:00:00Z,b,end,,,
      2027-01-04T03:00:00Z,a,saving,300,last.pt,
      2027-01-04T04:00:00Z,a,kill,,,
      2027-01-04T05:00:00Z,a,start,,,
      2027-01-04T05:30:00Z,a,load,,last.pt,
      2027-01-04T07:30:00Z,a,result,150,model,
      2027-01-04T07:30:00Z,a,end,,,
      """
    expected = """
      COMPUTING TIME      hours   share
      Kept work            4.00   47.1%
      Repeated work        0.00    0.0%
      Startup              0.50    5.9%
      Abandoned branches   4.00   47.1%
      Total                8.50  100.0%

      FAMILY TREE  parent  steps   kept  repeated  startup  abandoned  outcome
      * a          -       1-300      -         -        -       4.00  killed

      * b          -       1-50    2.00         -        -          -  ended
      * a#2        b       51-150  2.00         -     0.50          -  ended => model

      RESULT model: step 150, 4.00 hours kept
        steps   job  loaded   hours
        1-50    b    -         2.00
        51-150  a#2  last.pt   2.00
      """
    expect run_command("", input: log) == CommandResult {
      stdout: "{expected}\n",
      stderr: unfinished_save_warning("standard input:12", "a"),
    }
  })
}

test "a save that outlasts a rollback holds the steps from before it" with scenarios {
  with_tool(() => {
    log = """
      time,job,event,step,name,devices
      2027-01-04T00:00:00Z,a,start,,,
      2027-01-04T00:00:00Z,a,step,0,,
      2027-01-04T01:00:00Z,a,saved,100,old.pt,
      2027-01-04T03:00:00Z,a,saving,300,new.pt,
      2027-01-04T04:00:00Z,a,step,400,,
      2027-01-04T04:00:00Z,a,load,,old.pt,
      2027-01-04T05:00:00Z,a,saved,300,new.pt,
      2027-01-04T08:00:00Z,a,end,500,,
      2027-01-04T09:00:00Z,b,start,,,
      2027-01-04T09:00:00Z,b,load,,new.pt,
      2027-01-04T10:00:00Z,b,result,400,model,
      2027-01-04T10:00:00Z,b,end,,,
      """
    expected = """
      COMPUTING TIME      hours   share
      Kept work            4.00   44.4%
      Repeated work        1.00   11.1%
      Startup              0.00    0.0%
      Abandoned branches   4.00   44.4%
      Total                9.00  100.0%

      FAMILY TREE  parent  steps    kept  repeated  startup  abandoned  outcome
      * a          -       1-400    3.00      1.00        -          -  rolled back
      |-* a#2      a       101-500     -         -        -       4.00  ended
      * b          a       301-400  1.00         -        -          -  ended => model

      RESULT model: step 400, 4.00 hours kept
        steps    job  loaded  hours
        1-300    a    -        3.00
        301-400  b    new.pt   1.00
      """
    write_file("log.csv", log)
    expect run_command("log.csv") == CommandResult {
      stdout: "{expected}\n",
      stderr: warning(
        "log.csv:8",
        "a began this save before a load, so it holds the earlier run's steps",
      ),
    }
  })
}

test "--history can begin with a checkpoint from outside that's loaded in two parts"
    with scenarios {
  with_tool(() => {
    log = """
      time,job,event,step,name,devices
      2027-01-04T00:00:00Z,a#1,start,,,2
      2027-01-04T00:30:00Z,a#1,load,1000,weights.pt,
      2027-01-04T01:00:00Z,a#1,load,1000,optimizer.pt,
      2027-01-04T05:00:00Z,a#1,step,1400,,
      2027-01-04T05:00:00Z,a#1,saved,1300,last.pt,
      2027-01-04T06:00:00Z,a#1,kill,,,
      2027-01-04T07:00:00Z,a#1,start,,,
      2027-01-04T07:30:00Z,a#1,load,,last.pt,
      2027-01-04T08:00:00Z,a#1,step,1300,,
      2027-01-04T09:00:00Z,a#1,step,1400,,
      2027-01-04T10:00:00Z,a#1,result,1500,model,
      2027-01-04T10:00:00Z,a#1,end,,,
      """
    expected = """
      step,job,time,kept_seconds
      1000,a#1#1,2027-01-04T01:00:00.000Z,0
      1300,a#1#1,2027-01-04T04:00:00.000Z,21600
      1400,a#1#2,2027-01-04T09:00:00.000Z,25200
      1500,a#1#2,2027-01-04T10:00:00.000Z,28800
      """
    write_file("log.csv", log)
    expect run_command("--history model log.csv") == CommandResult {
      stdout: "{expected}\n",
      stderr: outside_warning("log.csv:3", "weights.pt")
        + outside_warning("log.csv:4", "optimizer.pt"),
    }
  })
}

test "a requeue is placed among the rows of two other logs" with scenarios {
  with_tool(() => {
    metrics = """
      time,job,event,step,name,devices
      2027-01-04T01:00:00Z,a,step,0,,
      2027-01-04T05:00:00Z,a,result,400,model,
      """
    job = """
      time,job,event,step,name,devices
      2027-01-04T03:00:00Z,a,saved,200,last.pt,
      2027-01-04T03:00:00Z,a,load,,last.pt,
      """
    scheduler = """
      time,job,event,step,name,devices
      2027-01-04T00:00:00Z,a,start,,,2
      2027-01-04T03:00:00Z,a,kill,,,
      2027-01-04T03:00:00Z,a,start,,,2
      2027-01-04T05:00:00Z,a,end,,,
      """
    expected = """
      JOB    restarts  lost  kept  repeated  startup  abandoned  total
      a             1     -  8.00         -     2.00          -  10.00
      Total         1     -  8.00         -     2.00          -  10.00
      """
    write_file("metrics.csv", metrics)
    write_file("job.csv", job)
    write_file("scheduler.csv", scheduler)
    expect run_command("--losses metrics.csv job.csv scheduler.csv") == CommandResult {
      stdout: "{expected}\n",
      stderr: restart_warning("job.csv:2", "old") + restart_warning("job.csv:3", "new"),
    }
  })
}

test "the first of two loads decides whether a run is a restart" with scenarios {
  with_tool(() => {
    log = """
      time,job,event,step,name,devices
      2027-01-04T00:00:00Z,a,start,,,
      2027-01-04T00:00:00Z,a,step,0,,
      2027-01-04T01:00:00Z,a,saved,100,weights.pt,
      2027-01-04T01:00:00Z,a,saved,100,optimizer.pt,
      2027-01-04T04:00:00Z,a,kill,400,,
      2027-01-04T03:00:00Z,b,start,,,
      2027-01-04T03:30:00Z,b,load,,weights.pt,
      2027-01-04T04:30:00Z,b,load,,optimizer.pt,
      2027-01-04T07:30:00Z,b,result,400,branch,
      2027-01-04T07:30:00Z,b,end,,,
      2027-01-04T03:00:00Z,c,start,,,
      2027-01-04T04:00:00Z,c,load,,weights.pt,
      2027-01-04T05:00:00Z,c,load,,optimizer.pt,
      2027-01-04T06:00:00Z,c,result,200,retry,
      2027-01-04T06:00:00Z,c,end,,,
      """
    expected = """
      JOB    restarts  lost  kept  repeated  startup  abandoned  total
      c             1  2.00  1.00         -     2.00          -   3.00
      a             0  1.00  1.00      1.00        -       2.00   4.00
      b             0     -  3.00         -     1.50          -   4.50
      Total         1  3.00  5.00      1.00     3.50       2.00  11.50
      """
    write_file("log.csv", log)
    expect run_command("--losses log.csv") == CommandResult { stdout: "{expected}\n" }
  })
}

test "a load of a step that its file no longer holds is refused" with scenarios {
  with_tool(() => {
    log = """
      time,job,event,step,name,devices
      2027-01-04T00:00:00Z,a,start,,,
      2027-01-04T01:00:00Z,a,saved,100,last.pt,
      2027-01-04T02:00:00Z,a,saved,200,last.pt,
      2027-01-04T02:00:00Z,a,kill,,,
      2027-01-04T03:00:00Z,a,start,,,
      2027-01-04T03:30:00Z,a,load,100,last.pt,
      """
    write_file("log.csv", log)
    expect run_command("log.csv") == CommandResult {
      exit_code: 1,
      stderr: "hours-lost: log.csv:7: this load is of step 100, but the last completed save of last.pt is of step 200\n",
    }
  })
}
