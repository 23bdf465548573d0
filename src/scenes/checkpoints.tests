// Which save a load reads, and when a second load begins a run.

import server/scenarios { CommandResult, run_command, write_file }
import ../main { unfinished_save_warning, warning, with_tool }

test "a load reads another job's save of its file, if its own was cut short" with scenarios {
  with_tool(() => {
    log = """
      time,job,event,step,name,devices
      2027-01-04T00:00:00Z,a,start,,,
      2027-01-04T00:00:00Z,a,step,0,,
      2027-01-04T00:00:00Z,b,start,,,
      2027-01-04T00:00:00Z,b,step,0,,
      2027-01-04T01:00:00Z,a,saved,100,last.pt,
      2027-01-04T02:00:00Z,b,saved,50,last.pt,
      2027-01-04T02:00:00Z,b,end,,,
      2027-01-04T03:00:00Z,a,saving,300,last.pt,
      2027-01-04T04:00:00Z,a,kill,,,
      2027-01-04T05:00:00Z,a,start,,,
      2027-01-04T05:30:00Z,a,load,,last.pt,
      2027-01-04T07:30:00Z,a,result,150,model,
      2027-01-04T07:30:00Z,a,end,,,
      """
    expected = """
      COMPUTING TIME      hours   share
      Kept work            4.00   47.1%
      Repeated work        0.00    0.0%
      Startup              0.50    5.9%
      Abandoned branches   4.00   47.1%
      Total                8.50  100.0%

      FAMILY TREE  parent  steps   kept  repeated  startup  abandoned  outcome
      * a          -       1-300      -         -        -       4.00  killed

      * b          -       1-50    2.00         -        -          -  ended
      * a#2        b       51-150  2.00         -     0.50          -  ended => model

      RESULT model: step 150, 4.00 hours kept
        steps   job  loaded   hours
        1-50    b    -         2.00
        51-150  a#2  last.pt   2.00
      """
    expect run_command("", input: log) == CommandResult {
      stdout: "{expected}\n",
      stderr: unfinished_save_warning("standard input:12", "a"),
    }
  })
}

test "a save that outlasts a rollback holds the steps from before it" with scenarios {
  with_tool(() => {
    log = """
      time,job,event,step,name,devices
      2027-01-04T00:00:00Z,a,start,,,
      2027-01-04T00:00:00Z,a,step,0,,
      2027-01-04T01:00:00Z,a,saved,100,old.pt,
      2027-01-04T03:00:00Z,a,saving,300,new.pt,
      2027-01-04T04:00:00Z,a,step,400,,
      2027-01-04T04:00:00Z,a,load,,old.pt,
      2027-01-04T05:00:00Z,a,saved,300,new.pt,
      2027-01-04T08:00:00Z,a,end,500,,
      2027-01-04T09:00:00Z,b,start,,,
      2027-01-04T09:00:00Z,b,load,,new.pt,
      2027-01-04T10:00:00Z,b,result,400,model,
      2027-01-04T10:00:00Z,b,end,,,
      """
    expected = """
      COMPUTING TIME      hours   share
      Kept work            4.00   44.4%
      Repeated work        1.00   11.1%
      Startup              0.00    0.0%
      Abandoned branches   4.00   44.4%
      Total                9.00  100.0%

      FAMILY TREE  parent  steps    kept  repeated  startup  abandoned  outcome
      * a          -       1-400    3.00      1.00        -          -  rolled back
      |-* a#2      a       101-500     -         -        -       4.00  ended
      * b          a       301-400  1.00         -        -          -  ended => model

      RESULT model: step 400, 4.00 hours kept
        steps    job  loaded  hours
        1-300    a    -        3.00
        301-400  b    new.pt   1.00
      """
    write_file("log.csv", log)
    expect run_command("log.csv") == CommandResult {
      stdout: "{expected}\n",
      stderr: warning(
        "log.csv:8",
        "a began this save before a load, so it holds the earlier run's steps",
      ),
    }
  })
}

test "a load of a step that its file no longer holds is refused" with scenarios {
  with_tool(() => {
    log = """
      time,job,event,step,name,devices
      2027-01-04T00:00:00Z,a,start,,,
      2027-01-04T01:00:00Z,a,saved,100,last.pt,
      2027-01-04T02:00:00Z,a,saved,200,last.pt,
      2027-01-04T02:00:00Z,a,kill,,,
      2027-01-04T03:00:00Z,a,start,,,
      2027-01-04T03:30:00Z,a,load,100,last.pt,
      """
    write_file("log.csv", log)
    expect run_command("log.csv") == CommandResult {
      exit_code: 1,
      stderr: "hours-lost: log.csv:7: this load is of step 100, but the last completed save of last.pt is of step 200\n",
    }
  })
}

test "loading the same state twice isn't a restart, but loading another is" with scenarios {
  with_tool(() => {
    log = """
      time,job,event,step,name,devices
      2027-01-04T00:00:00Z,a,start,,,
      2027-01-04T01:00:00Z,a,saved,100,weights.pt,
      2027-01-04T01:00:00Z,a,saved,100,optimizer.pt,
      2027-01-04T02:00:00Z,a,kill,200,,
      2027-01-04T03:00:00Z,a,start,,,
      2027-01-04T03:10:00Z,a,load,,weights.pt,
      2027-01-04T03:20:00Z,a,load,,optimizer.pt,
      2027-01-04T03:30:00Z,a,step,100,,
      2027-01-04T04:30:00Z,a,saved,200,best.pt,
      2027-01-04T05:30:00Z,a,saved,300,last.pt,
      2027-01-04T05:30:00Z,a,end,,,
      2027-01-04T06:00:00Z,b,start,,,
      2027-01-04T06:10:00Z,b,load,,last.pt,
      2027-01-04T06:10:00Z,b,load,,last.pt,
      2027-01-04T06:30:00Z,b,step,300,,
      2027-01-04T07:30:00Z,b,result,400,model-b,
      2027-01-04T07:30:00Z,b,end,,,
      2027-01-04T08:00:00Z,c,start,,,
      2027-01-04T08:10:00Z,c,load,,last.pt,
      2027-01-04T08:15:00Z,c,load,,best.pt,
      2027-01-04T08:30:00Z,c,step,200,,
      2027-01-04T09:30:00Z,c,result,300,model-c,
      2027-01-04T09:30:00Z,c,end,,,
      """
    expected = """
      JOB    restarts  lost  kept  repeated  startup  abandoned  total
      a             1  1.50  3.00      1.00     0.50          -   4.50
      c             1  0.25  1.00         -     0.50          -   1.50
      b             0     -  1.00         -     0.50          -   1.50
      Total         2  1.75  5.00      1.00     1.50          -   7.50
      """
    write_file("log.csv", log)
    expect run_command("--losses log.csv") == CommandResult { stdout: "{expected}\n" }
  })
}

test "the first of two loads decides whether a run is a restart" with scenarios {
  with_tool(() => {
    log = """
      time,job,event,step,name,devices
      2027-01-04T00:00:00Z,a,start,,,
      2027-01-04T00:00:00Z,a,step,0,,
      2027-01-04T01:00:00Z,a,saved,100,weights.pt,
      2027-01-04T01:00:00Z,a,saved,100,optimizer.pt,
      2027-01-04T04:00:00Z,a,kill,400,,
      2027-01-04T03:00:00Z,b,start,,,
      2027-01-04T03:30:00Z,b,load,,weights.pt,
      2027-01-04T04:30:00Z,b,load,,optimizer.pt,
      2027-01-04T07:30:00Z,b,result,400,branch,
      2027-01-04T07:30:00Z,b,end,,,
      2027-01-04T03:00:00Z,c,start,,,
      2027-01-04T04:00:00Z,c,load,,weights.pt,
      2027-01-04T05:00:00Z,c,load,,optimizer.pt,
      2027-01-04T06:00:00Z,c,result,200,retry,
      2027-01-04T06:00:00Z,c,end,,,
      """
    expected = """
      JOB    restarts  lost  kept  repeated  startup  abandoned  total
      c             1  2.00  1.00         -     2.00          -   3.00
      a             0  1.00  1.00      1.00        -       2.00   4.00
      b             0     -  3.00         -     1.50          -   4.50
      Total         1  3.00  5.00      1.00     3.50       2.00  11.50
      """
    write_file("log.csv", log)
    expect run_command("--losses log.csv") == CommandResult { stdout: "{expected}\n" }
  })
}
