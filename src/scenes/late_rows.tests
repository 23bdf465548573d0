// Rows that come after their job's logged stop.

import server/scenarios { CommandResult, run_command, write_file }
import ../main { restart_warning, warning, with_tool }

fn moved_kill_warning(place: Str, seconds: Int) -> Text {
  warning(
    place,
    "a has rows after this kill, so it's taken to have stopped {seconds} seconds later",
  )
}

test "a result may come a fraction of a second after the scheduler's end" with scenarios {
  with_tool(() => {
    scheduler = """
      time,job,event,step,name,devices
      2027-01-04T20:00:00Z,a,start,,,8
      2027-01-04T22:30:00Z,a,end,,,
      """
    job = """
      time,job,event,step,name,devices
      2027-01-04T20:30:00Z,a,step,0,,
      2027-01-04T22:30:00.4Z,a,result,1000,model,
      """
    expected = """
      COMPUTING TIME      hours   share
      Kept work           16.00   80.0%
      Repeated work        0.00    0.0%
      Startup              4.00   20.0%
      Abandoned branches   0.00    0.0%
      Total               20.00  100.0%

      FAMILY TREE  parent  steps     kept  repeated  startup  abandoned  outcome
      * a          -       1-1,000  16.00         -     4.00          -  ended => model

      RESULT model: step 1,000, 16.00 hours kept
        steps    job  loaded  hours
        1-1,000  a    -       16.00
      """
    write_file("scheduler.csv", scheduler)
    write_file("job.csv", job)
    expect run_command(each("scheduler.csv job.csv", "job.csv scheduler.csv"))
      == CommandResult { stdout: "{expected}\n" }
  })
}

test "a job may save as it's preempted" with scenarios {
  with_tool(() => {
    scheduler = """
      time,job,event,step,name,devices
      2027-01-04T00:00:00Z,a,start,,,60
      2027-01-04T02:00:00Z,a,kill,,,
      2027-01-04T03:00:00Z,a,start,,,60
      2027-01-04T05:00:00Z,a,end,,,
      """
    job = """
      time,job,event,step,name,devices
      2027-01-04T00:30:00Z,a,step,0,,
      2027-01-04T01:30:00Z,a,saved,600,last.pt,
      2027-01-04T02:00:20Z,a,saving,900,last.pt,
      2027-01-04T02:01:00Z,a,saved,900,last.pt,
      2027-01-04T03:30:00Z,a,load,,last.pt,
      2027-01-04T03:30:00Z,a,step,900,,
      2027-01-04T05:00:00Z,a,result,1800,model,
      """
    expected = """
      COMPUTING TIME       hours   share
      Kept work           181.00   75.1%
      Repeated work         0.00    0.0%
      Startup              60.00   24.9%
      Abandoned branches    0.00    0.0%
      Total               241.00  100.0%

      FAMILY TREE  parent  steps       kept  repeated  startup  abandoned  outcome
      * a          -       1-900      91.00         -    30.00          -  killed
      * a#2        a       901-1,800  90.00         -    30.00          -  ended => model

      RESULT model: step 1,800, 181.00 hours kept
        steps      job  loaded   hours
        1-900      a    -        91.00
        901-1,800  a#2  last.pt  90.00
      """
    write_file("scheduler.csv", scheduler)
    write_file("job.csv", job)
    expect run_command(each("scheduler.csv job.csv", "job.csv scheduler.csv"))
      == CommandResult { stdout: "{expected}\n", stderr: moved_kill_warning("scheduler.csv:3", 60) }
  })
}

test "a row that's over a minute after the logged stop is refused" with scenarios {
  with_tool(() => {
    log = """
      time,job,event,step,name,devices
      2027-01-04T00:00:00Z,a,start,,,
      2027-01-04T00:30:00Z,a,step,0,,
      2027-01-04T02:00:00Z,a,kill,,,
      2027-01-04T02:00:40Z,a,saving,900,last.pt,
      2027-01-04T02:01:01Z,a,saved,900,last.pt,
      """
    write_file("log.csv", log)
    expect run_command("log.csv") == CommandResult {
      exit_code: 1,
      stderr: "hours-lost: log.csv:6: a isn't running: it needs a start before this row\n",
    }
  })
}

test "a save is late even at the time of its job's next start" with scenarios {
  with_tool(() => {
    log = """
      time,job,event,step,name,devices
      2027-01-04T00:00:00Z,a,start,,,
      2027-01-04T10:00:00Z,a,kill,,,
      2027-01-04T10:00:30Z,a,saved,100,last.pt,
      2027-01-04T10:00:30Z,a,start,,,
      2027-01-04T10:30:00Z,a,load,,last.pt,
      2027-01-04T11:30:00Z,a,result,110,model,
      2027-01-04T11:30:00Z,a,end,,,
      """
    expected = """
      COMPUTING TIME      hours   share
      Kept work           11.01   95.7%
      Repeated work        0.00    0.0%
      Startup              0.49    4.3%
      Abandoned branches   0.00    0.0%
      Total               11.50  100.0%

      FAMILY TREE  parent  steps     kept  repeated  startup  abandoned  outcome
      * a          -       1-100    10.01         -        -          -  killed
      * a#2        a       101-110   1.00         -     0.49          -  ended => model

      RESULT model: step 110, 11.01 hours kept
        steps    job  loaded   hours
        1-100    a    -        10.01
        101-110  a#2  last.pt   1.00
      """
    write_file("log.csv", log)
    expect run_command("log.csv")
      == CommandResult { stdout: "{expected}\n", stderr: moved_kill_warning("log.csv:3", 30) }
  })
}

test "a late save at the time of a start in another log is warned of" with scenarios {
  with_tool(() => {
    scheduler = """
      time,job,event,step,name,devices
      2027-01-04T00:00:00Z,a,start,,,6
      2027-01-04T10:00:00Z,a,kill,,,
      2027-01-04T10:01:00Z,a,start,,,6
      2027-01-04T11:31:00Z,a,end,,,
      """
    job = """
      time,job,event,step,name,devices
      2027-01-04T00:00:00Z,a,step,0,,
      2027-01-04T10:01:00Z,a,saved,100,last.pt,
      2027-01-04T10:31:00Z,a,load,,last.pt,
      2027-01-04T11:31:00Z,a,result,110,model,
      """
    expected = """
      RESULT  step   kept  share
      model    110  66.10  95.7%
      Total         66.10  95.7%
      """
    write_file("scheduler.csv", scheduler)
    write_file("job.csv", job)
    expect run_command("--results model scheduler.csv job.csv") == CommandResult {
      stdout: "{expected}\n",
      stderr: moved_kill_warning("scheduler.csv:3", 60) + restart_warning("job.csv:3", "old"),
    }
  })
}
