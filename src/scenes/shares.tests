// How the report divides the hours of runs that end in silence, or are done again.

import server/scenarios { CommandResult, run_command, write_file }
import ../main { warning, with_tool }

fn silent_end_warning(place: Str, job: Str) -> Text {
  warning(
    place,
    "{job} ends with no step, over 15 minutes after its last one, so the time between is abandoned",
  )
}

test "the hours between a save and an end with no step aren't kept" with scenarios {
  with_tool(() => {
    log = """
      time,job,event,step,name,devices
      2027-01-04T00:00:00Z,a,start,,,
      2027-01-04T00:00:00Z,a,step,0,,
      2027-01-04T01:00:00Z,a,saved,100,best.pt,
      2027-01-04T20:00:00Z,a,end,,,
      2027-01-04T21:00:00Z,b,start,,,
      2027-01-04T21:00:00Z,b,load,,best.pt,
      2027-01-04T21:00:00Z,b,step,100,,
      2027-01-04T22:00:00Z,b,result,200,model,
      2027-01-04T22:00:00Z,b,end,,,
      """
    expected = """
      COMPUTING TIME      hours   share
      Kept work            2.00    9.5%
      Repeated work        0.00    0.0%
      Startup              0.00    0.0%
      Abandoned branches  19.00   90.5%
      Total               21.00  100.0%

      FAMILY TREE  parent  steps    kept  repeated  startup  abandoned  outcome
      * a          -       1-100    1.00         -        -      19.00  ended
      * b          a       101-200  1.00         -        -          -  ended => model

      RESULT model: step 200, 2.00 hours kept
        steps    job  loaded   hours
        1-100    a    -         1.00
        101-200  b    best.pt   1.00
      """
    write_file("log.csv", log)
    expect run_command("log.csv")
      == CommandResult { stdout: "{expected}\n", stderr: silent_end_warning("log.csv:5", "a") }
  })
}

test "a job has 15 minutes to end with no step, and any time to end with one" with scenarios {
  with_tool(() => {
    log = """
      time,job,event,step,name,devices
      2027-01-04T00:00:00Z,a,start,,,4
      2027-01-04T00:00:00Z,b,start,,,4
      2027-01-04T00:00:00Z,c,start,,,4
      2027-01-04T00:00:00Z,d,start,,,4
      2027-01-04T00:30:00Z,a,step,0,,
      2027-01-04T00:30:00Z,b,step,0,,
      2027-01-04T00:30:00Z,c,step,0,,
      2027-01-04T00:30:00Z,d,step,0,,
      2027-01-04T01:30:00Z,a,result,100,ra,
      2027-01-04T01:30:00Z,b,result,100,rb,
      2027-01-04T01:30:00Z,c,result,100,rc,
      2027-01-04T01:45:00Z,a,end,,,
      2027-01-04T01:45:01Z,b,end,,,
      2027-01-04T03:30:00Z,c,end,100,,
      2027-01-04T03:30:00Z,d,end,,,
      """
    expected = """
      COMPUTING TIME      hours   share
      Kept work           21.00   50.0%
      Repeated work        0.00    0.0%
      Startup              8.00   19.0%
      Abandoned branches  13.00   31.0%
      Total               42.00  100.0%

      FAMILY TREE  parent  steps   kept  repeated  startup  abandoned  outcome
      * a          -       1-100   5.00         -     2.00          -  ended => ra

      * b          -       1-100   4.00         -     2.00       1.00  ended => rb

      * c          -       1-100  12.00         -     2.00          -  ended => rc

      * d          -       none       -         -     2.00      12.00  ended

      RESULT ra: step 100, 5.00 hours kept
        steps  job  loaded  hours
        1-100  a    -        5.00

      RESULT rb: step 100, 4.00 hours kept
        steps  job  loaded  hours
        1-100  b    -        4.00

      RESULT rc: step 100, 12.00 hours kept
        steps  job  loaded  hours
        1-100  c    -       12.00
      """
    write_file("log.csv", log)
    expect run_command("log.csv") == CommandResult {
      stdout: "{expected}\n",
      stderr: silent_end_warning("log.csv:14", "b") + silent_end_warning("log.csv:16", "d"),
    }
  })
}

test "a job that falls back to an older checkpoint repeats its steps since" with scenarios {
  with_tool(() => {
    log = """
      time,job,event,step,name,devices
      2027-01-04T00:00:00Z,a,start,,,
      2027-01-04T00:00:00Z,a,step,0,,
      2027-01-04T01:00:00Z,a,saved,100,100.pt,
      2027-01-04T02:00:00Z,a,saved,200,200.pt,
      2027-01-04T02:00:00Z,a,kill,,,
      2027-01-04T03:00:00Z,a,start,,,
      2027-01-04T03:00:00Z,a,load,,200.pt,
      2027-01-04T03:00:00Z,a,step,200,,
      2027-01-04T07:00:00Z,a,saved,600,600.pt,
      2027-01-04T08:00:00Z,a,kill,700,,
      2027-01-04T09:00:00Z,a,start,,,
      2027-01-04T09:30:00Z,a,kill,,,
      2027-01-04T10:00:00Z,a,start,,,
      2027-01-04T10:00:00Z,a,load,,100.pt,
      2027-01-04T10:00:00Z,a,step,100,,
      2027-01-04T17:00:00Z,a,result,800,model,
      2027-01-04T17:00:00Z,a,end,,,
      """
    expected = """
      COMPUTING TIME      hours   share
      Kept work            8.00   55.2%
      Repeated work        6.00   41.4%
      Startup              0.50    3.4%
      Abandoned branches   0.00    0.0%
      Total               14.50  100.0%

      FAMILY TREE  parent  steps    kept  repeated  startup  abandoned  outcome
      * a          -       1-200    1.00      1.00        -          -  killed
      |-* a#2      a       201-700     -      5.00        -          -  killed
      * a#4        a       101-800  7.00         -        -          -  ended => model

      * a#3        -       none        -         -     0.50          -  killed

      RESULT model: step 800, 8.00 hours kept
        steps    job  loaded  hours
        1-100    a    -        1.00
        101-800  a#4  100.pt   7.00
      """
    write_file("log.csv", log)
    expect run_command("log.csv") == CommandResult { stdout: "{expected}\n" }
  })
}

test "another job that goes on from an older checkpoint is still a branch" with scenarios {
  with_tool(() => {
    log = """
      time,job,event,step,name,devices
      2027-01-04T00:00:00Z,a,start,,,
      2027-01-04T00:00:00Z,a,step,0,,
      2027-01-04T02:00:00Z,a,saved,200,200.pt,
      2027-01-04T02:00:00Z,a,kill,,,
      2027-01-04T03:00:00Z,a,start,,,
      2027-01-04T03:00:00Z,a,load,,200.pt,
      2027-01-04T03:00:00Z,a,step,200,,
      2027-01-04T07:00:00Z,a,saved,600,600.pt,
      2027-01-04T08:00:00Z,a,kill,700,,
      2027-01-04T09:00:00Z,b,start,,,
      2027-01-04T09:00:00Z,b,load,,200.pt,
      2027-01-04T09:00:00Z,b,step,200,,
      2027-01-04T15:00:00Z,b,result,800,other,
      2027-01-04T15:00:00Z,b,end,,,
      2027-01-04T16:00:00Z,a,start,,,
      2027-01-04T16:00:00Z,a,load,,200.pt,
      2027-01-04T16:00:00Z,a,step,200,,
      2027-01-04T18:00:00Z,a,result,400,model,
      2027-01-04T18:00:00Z,a,end,,,
      """
    expected = """
      COMPUTING TIME      hours   share
      Kept work           10.00   66.7%
      Repeated work        2.00   13.3%
      Startup              0.00    0.0%
      Abandoned branches   3.00   20.0%
      Total               15.00  100.0%

      FAMILY TREE  parent  steps    kept  repeated  startup  abandoned  outcome
      * a          -       1-200    2.00         -        -          -  killed
      |-* a#2      a       201-700     -      2.00        -       3.00  killed
      |-* b        a       201-800  6.00         -        -          -  ended => other
      * a#3        a       201-400  2.00         -        -          -  ended => model

      RESULT other: step 800, 8.00 hours kept
        steps    job  loaded  hours
        1-200    a    -        2.00
        201-800  b    200.pt   6.00

      RESULT model: step 400, 4.00 hours kept
        steps    job  loaded  hours
        1-200    a    -        2.00
        201-400  a#3  200.pt   2.00

      The results add up to 12.00 hours. The work that they share counts once, which leaves 10.00.
      """
    write_file("log.csv", log)
    expect run_command("log.csv") == CommandResult { stdout: "{expected}\n" }
  })
}

test "a job that starts over from scratch repeats its whole history" with scenarios {
  with_tool(() => {
    log = """
      time,job,event,step,name,devices
      2027-01-04T00:00:00Z,a,start,,,
      2027-01-04T00:00:00Z,a,step,0,,
      2027-01-04T02:00:00Z,a,saved,200,last.pt,
      2027-01-04T02:00:00Z,a,kill,,,
      2027-01-04T03:00:00Z,a,start,,,
      2027-01-04T03:00:00Z,a,load,,last.pt,
      2027-01-04T03:00:00Z,a,step,200,,
      2027-01-04T05:00:00Z,a,saved,400,last.pt,
      2027-01-04T06:00:00Z,a,kill,500,,
      2027-01-04T07:00:00Z,a,start,,,
      2027-01-04T07:00:00Z,a,step,0,,
      2027-01-04T13:00:00Z,a,result,600,model,
      2027-01-04T13:00:00Z,a,end,,,
      """
    expected = """
      COMPUTING TIME      hours   share
      Kept work            6.00   54.5%
      Repeated work        5.00   45.5%
      Startup              0.00    0.0%
      Abandoned branches   0.00    0.0%
      Total               11.00  100.0%

      FAMILY TREE  parent  steps    kept  repeated  startup  abandoned  outcome
      * a          -       1-200       -      2.00        -          -  killed
      * a#2        a       201-500     -      3.00        -          -  killed

      * a#3        -       1-600    6.00         -        -          -  ended => model

      RESULT model: step 600, 6.00 hours kept
        steps  job  loaded  hours
        1-600  a#3  -        6.00
      """
    write_file("log.csv", log)
    expect run_command("log.csv") == CommandResult { stdout: "{expected}\n" }
  })
}
