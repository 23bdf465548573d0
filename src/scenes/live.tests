// The option --live.

import server/scenarios { CommandResult, run_command, write_file }
import ../main { big_job, lab_report, no_stop_warning, with_tool }

test "--live shows the work that's still going on as pending, with no warning" with scenarios {
  with_tool(() => {
    expected = """
      COMPUTING TIME       hours   share
      Kept work             0.00    0.0%
      Pending work        384.00   70.6%
      Repeated work        64.00   11.8%
      Startup              96.00   17.6%
      Abandoned branches    0.00    0.0%
      Total               544.00  100.0%

      FAMILY TREE  parent  steps    kept  pending  repeated  startup  abandoned  outcome
      * big        -       1-500       -   256.00     64.00    64.00          -  killed
      * big#2      big     401-600     -   128.00         -    32.00          -  no end

      The log has no results, so no work counts as kept.
      """
    write_file("log.csv", big_job)
    expect run_command("--live log.csv") == CommandResult { stdout: "{expected}\n" }
  })
}

test "--live shows a pending share of zero, and changes no result" with scenarios {
  with_tool(() => {
    printed = run_command("--live lab.csv").stdout
    expect printed.lines()[2] == "Pending work          0.00    0.0%"
    expect printed.cut_text("RESULT").1 == lab_report.utf8_lossy().cut_text("RESULT").1
    expect run_command("--live --history tuned-model lab.csv")
      == run_command("--history tuned-model lab.csv")
  })
}

test "a live job that's waiting has its saved work pending" with scenarios {
  with_tool(() => {
    log = """
      time,job,event,step,name,devices
      2027-01-04T00:00:00Z,stale,start,,,
      2027-01-04T00:00:00Z,stale,step,0,,
      2027-01-04T00:00:00Z,edge,start,,,
      2027-01-04T00:00:00Z,edge,step,0,,
      2027-01-04T05:45:00Z,stale,saved,10,s.pt,
      2027-01-04T05:45:00Z,stale,kill,,,
      2027-01-04T06:00:00Z,edge,saved,10,e.pt,
      2027-01-04T06:00:00Z,edge,kill,,,
      2027-01-04T10:00:00Z,queued,start,,,2
      2027-01-04T11:00:00Z,queued,step,0,,
      2027-01-04T13:00:00Z,queued,saved,200,q.pt,
      2027-01-04T14:00:00Z,queued,saving,300,q.pt,
      2027-01-04T14:30:00Z,queued,kill,,,
      2027-01-04T15:00:00Z,fresh,start,,,
      2027-01-04T15:00:00Z,fresh,step,0,,
      2027-01-04T18:00:00Z,fresh,saved,30,f.pt,
      2027-01-04T19:00:00Z,fresh,step,40,,
      2027-01-04T20:00:00Z,done,start,,,
      2027-01-04T20:00:00Z,done,step,0,,
      2027-01-04T22:00:00Z,done,saved,20,d.pt,
      2027-01-04T22:00:00Z,done,end,,,
      2027-01-05T04:00:00Z,fresh,start,,,
      2027-01-05T05:00:00Z,done,start,,,
      2027-01-05T06:00:00Z,fresh,kill,,,
      """
    expected = """
      JOB     restarts  lost  kept  pending  repeated  startup  abandoned  total
      fresh          1  2.00     -     3.00         -     2.00       1.00   6.00
      done           0     -     -        -         -        -       2.00   2.00
      edge           0     -     -     6.00         -        -          -   6.00
      queued         0     -     -     4.00         -     2.00       3.00   9.00
      stale          0     -     -        -         -        -       5.75   5.75
      Total          1  2.00     -    13.00         -     4.00      11.75  28.75
      """
    write_file("log.csv", log)
    expect run_command("--losses --live log.csv")
      == CommandResult { stdout: "{expected}\n", stderr: no_stop_warning("log.csv:18", "fresh") }
  })
}

test "live jobs' shared history is pending once, and the whole log decides that" with scenarios {
  with_tool(() => {
    log = """
      time,job,event,step,name,devices
      2027-01-04T00:00:00Z,base,start,,,
      2027-01-04T00:00:00Z,base,step,0,,
      2027-01-04T01:00:00Z,base,result,100,early,
      2027-01-04T02:00:00Z,base,saved,200,a.pt,
      2027-01-04T04:00:00Z,base,saved,400,b.pt,
      2027-01-04T05:00:00Z,base,kill,500,,
      2027-01-04T06:00:00Z,left,start,,,
      2027-01-04T06:00:00Z,right,start,,,
      2027-01-04T06:30:00Z,left,load,,b.pt,
      2027-01-04T06:30:00Z,right,load,,b.pt,
      2027-01-04T06:00:00Z,old,start,,,
      2027-01-04T07:00:00Z,old,load,,a.pt,
      2027-01-04T08:00:00Z,left,step,450,,
      2027-01-04T08:00:00Z,right,step,420,,
      2027-01-04T11:00:00Z,old,end,600,,
      """
    expected = """
      JOB    restarts  lost  kept  pending  repeated  startup  abandoned  total
      base          0  1.00  1.00     3.00      1.00        -          -   5.00
      old           1  1.00     -        -         -     1.00       0.50   1.50
      left          1  0.50     -     1.00         -     0.50          -   1.50
      right         1  0.50     -     1.00         -     0.50          -   1.50
      Total         3  3.00  1.00     5.00      1.00     2.00       0.50   9.50
      """
    write_file("log.csv", log)
    expect run_command("--losses --live --to 2027-01-04T07:30:00Z log.csv")
      == CommandResult { stdout: "{expected}\n" }
  })
}

test "with --live, loading a running job's save isn't a restart" with scenarios {
  with_tool(() => {
    log = """
      time,job,event,step,name,devices
      2027-01-04T00:00:00Z,train,start,,,8
      2027-01-04T00:30:00Z,train,step,0,,
      2027-01-04T04:30:00Z,train,saved,1000,last.pt,
      2027-01-04T04:45:00Z,eval,start,,,2
      2027-01-04T05:00:00Z,eval,load,,last.pt,
      2027-01-04T05:15:00Z,eval,step,1000,,
      2027-01-04T05:45:00Z,eval,end,1010,,
      2027-01-04T05:45:00Z,tune,start,,,
      2027-01-04T06:00:00Z,tune,load,,last.pt,
      2027-01-04T06:15:00Z,tune,step,1000,,
      2027-01-04T07:15:00Z,tune,kill,1100,,
      2027-01-04T07:30:00Z,tune,start,,,
      2027-01-04T07:45:00Z,tune,load,,last.pt,
      2027-01-04T08:00:00Z,tune,step,1000,,
      2027-01-04T10:00:00Z,tune,step,1200,,
      """
    with_live = """
      JOB    restarts  lost  kept  pending  repeated  startup  abandoned  total
      tune          1  1.50     -     2.00      1.00     1.00          -   4.00
      eval          0     -     -        -         -     1.00       1.00   2.00
      train         0     -     -    32.00         -     4.00          -  36.00
      Total         1  1.50     -    34.00      1.00     6.00       1.00  42.00
      """
    without_live = """
      JOB    restarts  lost  kept  repeated  startup  abandoned  total
      tune          2  2.00     -      1.00     1.00       2.00   4.00
      eval          1  1.00     -         -     1.00       1.00   2.00
      train         0     -     -         -     4.00      32.00  36.00
      Total         3  3.00     -      1.00     6.00      35.00  42.00
      """
    write_file("log.csv", log)
    expect run_command("--losses --live log.csv") == CommandResult { stdout: "{with_live}\n" }
    expect run_command("--losses log.csv") == CommandResult {
      stdout: "{without_live}\n",
      stderr: no_stop_warning("log.csv:4", "train") + no_stop_warning("log.csv:16", "tune"),
    }
  })
}

test "with --live, loading the save of a job that's gone is still a restart" with scenarios {
  with_tool(() => {
    log = """
      time,job,event,step,name,devices
      2027-01-04T00:00:00Z,gone,start,,,
      2027-01-04T00:30:00Z,gone,step,0,,
      2027-01-04T02:30:00Z,gone,saved,200,gone.pt,
      2027-01-04T03:00:00Z,train,start,,,
      2027-01-04T03:30:00Z,train,step,0,,
      2027-01-04T05:30:00Z,train,saved,200,train.pt,
      2027-01-05T04:00:00Z,from-gone,start,,,
      2027-01-05T04:00:00Z,from-train,start,,,
      2027-01-05T04:15:00Z,from-gone,load,,gone.pt,
      2027-01-05T04:15:00Z,from-train,load,,train.pt,
      2027-01-05T04:30:00Z,from-gone,step,200,,
      2027-01-05T04:30:00Z,from-train,step,200,,
      2027-01-05T05:30:00Z,from-gone,step,300,,
      2027-01-05T05:30:00Z,from-train,step,300,,
      """
    expected = """
      JOB         restarts  lost  kept  pending  repeated  startup  abandoned  total
      from-gone          1  0.50     -     1.00         -     0.50          -   1.50
      from-train         0     -     -     1.00         -     0.50          -   1.50
      gone               0     -     -     2.00         -     0.50          -   2.50
      train              0     -     -     2.00         -     0.50          -   2.50
      Total              1  0.50     -     6.00         -     2.00          -   8.00
      """
    write_file("log.csv", log)
    expect run_command("--losses --live log.csv")
      == CommandResult { stdout: "{expected}\n", stderr: no_stop_warning("log.csv:4", "gone") }
  })
}
