// Rows that have the same time in different logs.

import server/scenarios { CommandResult, run_command, write_file }
import ../helpers { log_text }
import ../main { restart_warning, warning, with_tool }

test "a scheduler's log and a job's are merged, in either order" with scenarios {
  with_tool(() => {
    write_file("scheduler", log_text(["0 a start", "3 a kill", "4 a start", "6 a end"]))
    write_file("job", log_text(["0 a step 0", "3 a saved 30 f", "4 a load - f", "6 a result 50 r"]))
    merged = run_command("scheduler job")
    expect merged.exit_code == 0 and merged.stdout.contains("RESULT r: step 50, 5.00 hours kept")
    expect run_command("job scheduler") == merged
  })
}

test "a requeue within one second keeps its lineage, in either order" with scenarios {
  with_tool(() => {
    write_file("scheduler", log_text(["0 a start", "3 a kill", "3 a start", "5 a end"]))
    write_file("job", log_text(["0 a step 0", "3 a saved 30 f", "3 a load - f", "5 a result 50 r"]))
    merged = run_command("scheduler job")
    expect merged.exit_code == 0 and merged.stdout.contains("RESULT r: step 50, 5.00 hours kept")
    expect run_command("job scheduler") == merged
  })
}

test "a requeue is placed among the rows of two other logs" with scenarios {
  with_tool(() => {
    metrics = """
      time,job,event,step,name,devices
      2027-01-04T01:00:00Z,a,step,0,,
      2027-01-04T05:00:00Z,a,result,400,model,
      """
    job = """
      time,job,event,step,name,devices
      2027-01-04T03:00:00Z,a,saved,200,last.pt,
      2027-01-04T03:00:00Z,a,load,,last.pt,
      """
    scheduler = """
      time,job,event,step,name,devices
      2027-01-04T00:00:00Z,a,start,,,2
      2027-01-04T03:00:00Z,a,kill,,,
      2027-01-04T03:00:00Z,a,start,,,2
      2027-01-04T05:00:00Z,a,end,,,
      """
    expected = """
      JOB    restarts  lost  kept  repeated  startup  abandoned  total
      a             1     -  8.00         -     2.00          -  10.00
      Total         1     -  8.00         -     2.00          -  10.00
      """
    write_file("metrics.csv", metrics)
    write_file("job.csv", job)
    write_file("scheduler.csv", scheduler)
    expect run_command("--losses metrics.csv job.csv scheduler.csv") == CommandResult {
      stdout: "{expected}\n",
      stderr: restart_warning("job.csv:2", "old") + restart_warning("job.csv:3", "new"),
    }
  })
}

test "a result keeps its history if another log has its job's load at the same time"
    with scenarios {
  with_tool(() => {
    artifacts = """
      time,job,event,step,name,devices
      2027-01-04T11:01:00Z,export,result,1000,model,
      """
    jobs = """
      time,job,event,step,name,devices
      2027-01-04T00:00:00Z,train,start,,,
      2027-01-04T10:00:00Z,train,saved,1000,last.pt,
      2027-01-04T10:00:00Z,train,end,,,
      2027-01-04T11:00:00Z,export,start,,,
      2027-01-04T11:01:00Z,export,load,,last.pt,
      2027-01-04T11:02:00Z,export,end,,,
      """
    expected = """
      COMPUTING TIME      hours   share
      Kept work           10.00   99.7%
      Repeated work        0.00    0.0%
      Startup              0.03    0.3%
      Abandoned branches   0.00    0.0%
      Total               10.03  100.0%

      FAMILY TREE  parent  steps     kept  repeated  startup  abandoned  outcome
      * train      -       1-1,000  10.00         -        -          -  ended
      * export     train   none         -         -     0.03          -  ended => model

      RESULT model: step 1,000, 10.00 hours kept
        steps    job     loaded   hours
        1-1,000  train   -        10.00
        none     export  last.pt   0.00
      """
    write_file("artifacts.csv", artifacts)
    write_file("jobs.csv", jobs)
    expect run_command(each("artifacts.csv jobs.csv", "jobs.csv artifacts.csv"))
      == CommandResult { stdout: "{expected}\n" }
  })
}

test "a step that ties with its job's first load in another log makes no restart" with scenarios {
  with_tool(() => {
    metrics = """
      time,job,event,step,name,devices
      2027-01-04T04:00:00Z,tune,step,400,,
      2027-01-04T06:00:00Z,tune,result,600,model,
      """
    jobs = """
      time,job,event,step,name,devices
      2027-01-04T00:00:00Z,base,start,,,
      2027-01-04T03:30:00Z,tune,start,,,2
      2027-01-04T04:00:00Z,base,saved,400,base.pt,
      2027-01-04T04:00:00Z,base,end,,,
      2027-01-04T04:00:00Z,tune,load,,base.pt,
      2027-01-04T06:00:00Z,tune,end,,,
      """
    expected = """
      JOB    restarts  lost  kept  repeated  startup  abandoned  total
      base          0     -  4.00         -        -          -   4.00
      tune          0     -  4.00         -     1.00          -   5.00
      Total         0     -  8.00         -     1.00          -   9.00
      """
    write_file("metrics.csv", metrics)
    write_file("jobs.csv", jobs)
    expect run_command(each("--losses metrics.csv jobs.csv", "--losses jobs.csv metrics.csv"))
      == CommandResult { stdout: "{expected}\n" }
  })
}

test "a load in mid-run that ties with a step in another log is warned of" with scenarios {
  with_tool(() => {
    metrics = """
      time,job,event,step,name,devices
      2027-01-04T03:00:00Z,a,step,300,,
      2027-01-04T06:00:00Z,a,result,400,model,
      """
    jobs = """
      time,job,event,step,name,devices
      2027-01-04T00:00:00Z,a,start,,,
      2027-01-04T01:00:00Z,a,saved,100,last.pt,
      2027-01-04T03:00:00Z,a,load,,last.pt,
      2027-01-04T06:00:00Z,a,end,,,
      """
    expected = """
      JOB    restarts  lost  kept  repeated  startup  abandoned  total
      a             1  2.00  4.00      2.00        -          -   6.00
      Total         1  2.00  4.00      2.00        -          -   6.00
      """
    write_file("metrics.csv", metrics)
    write_file("jobs.csv", jobs)
    expect run_command("--losses metrics.csv jobs.csv") == CommandResult {
      stdout: "{expected}\n",
      stderr: warning(
        "jobs.csv:4",
        "another log has a step, save or result of a at the time of this load, "
          + "so the logs are read in the order that they're named",
      ),
    }
  })
}
