// The option --losses, and the period that --from and --to give it.

import server/scenarios { CommandResult, run_command, write_file }
import ../main { big_job, lab_warning, no_stop_warning, with_tool }

test "--losses ranks the example's jobs" with scenarios {
  with_tool(() => {
    expected = """
      JOB         restarts   lost   kept  repeated  startup  abandoned   total
      pretrain           1  20.00  80.00     16.00     6.00          -  102.00
      tune               0   2.00   4.00      2.00     0.50          -    6.50
      tune-again         1   0.50   4.00         -     0.50          -    4.50
      high-rate          0      -      -         -     1.00      16.00   17.00
      Total              2  22.50  88.00     18.00     8.00      16.00  130.00
      """
    expect run_command("--losses lab.csv")
      == CommandResult { stdout: "{expected}\n", stderr: lab_warning("lab.csv") }
  })
}

test "--losses goes by logged names, and counts a load in mid-run as a restart" with scenarios {
  with_tool(() => {
    log = """
      time,job,event,step,name,devices
      2027-01-04T00:00:00Z,b,start,,,
      2027-01-04T00:00:00Z,a#1,start,,,
      2027-01-04T00:00:00Z,Z,start,,,
      2027-01-04T01:00:00Z,b,step,0,,
      2027-01-04T01:00:00Z,a#1,step,0,,
      2027-01-04T01:00:00Z,Z,step,0,,
      2027-01-04T02:00:00Z,b,saved,10,b.pt,
      2027-01-04T02:00:00Z,a#1,saved,10,a.pt,
      2027-01-04T02:00:00Z,Z,end,10,,
      2027-01-04T03:00:00Z,b,step,20,,
      2027-01-04T03:00:00Z,b,load,,b.pt,
      2027-01-04T03:00:00Z,a#1,kill,20,,
      2027-01-04T03:30:00Z,b,step,10,,
      2027-01-04T04:00:00Z,a#1,start,,,
      2027-01-04T04:30:00Z,a#1,load,,a.pt,
      2027-01-04T05:00:00Z,Z,start,,,
      2027-01-04T05:30:00Z,b,result,30,rb,
      2027-01-04T05:30:00Z,b,end,,,
      2027-01-04T06:00:00Z,Z,step,0,,
      2027-01-04T06:30:00Z,a#1,result,30,ra,
      2027-01-04T06:30:00Z,a#1,end,,,
      2027-01-04T07:00:00Z,Z,end,10,,
      """
    expected = """
      JOB    restarts  lost  kept  repeated  startup  abandoned  total
      a#1           1  1.50  3.00      1.00     1.50          -   5.50
      b             1  1.50  3.00      1.00     1.50          -   5.50
      Z             0     -     -         -     2.00       2.00   4.00
      Total         2  3.00  6.00      2.00     5.00       2.00  15.00
      """
    write_file("log.csv", log)
    expect run_command("--losses log.csv") == CommandResult { stdout: "{expected}\n" }
  })
}

test "--losses says if no job ran, and can't be used with --history" with scenarios {
  with_tool(() => {
    expect run_command("--losses") == CommandResult { stdout: "No job ran in this period.\n" }
    expect run_command("--losses --history base-model lab.csv") == CommandResult {
      exit_code: 2,
      stderr: "hours-lost: --losses can't be used with --history (see --help)\n",
    }
  })
}

test "--from and --to cut the runs that cross them" with scenarios {
  with_tool(() => {
    expected = """
      JOB       restarts   lost   kept  repeated  startup  abandoned  total
      pretrain         1  14.00  20.00     10.00     4.00          -  34.00
      Total            1  14.00  20.00     10.00     4.00          -  34.00
      """
    expect run_command(
      "--losses --from 2027-01-04T13:00:00Z --to 2027-01-04T20:00:00+01:00 lab.csv"
    ) == CommandResult { stdout: "{expected}\n", stderr: lab_warning("lab.csv") }
  })
}

test "a period between a kill and a restart has no jobs" with scenarios {
  with_tool(() => {
    write_file("log.csv", big_job)
    expect run_command("--losses --from 2027-01-04T06:00:00Z --to 2027-01-04T08:00:00Z log.csv")
      == CommandResult {
        stdout: "No job ran in this period.\n",
        stderr: no_stop_warning("log.csv:8", "big"),
      }
  })
}
