// The option --results.

import server/scenarios { CommandResult, run_command, write_file }
import ../helpers { log_text }
import ../main { lab_warning, no_stop_warning, outside_warning, paper_log, warning, with_tool }

test "--results lists the results that begin with the prefix" with scenarios {
  with_tool(() => {
    expected = """
      RESULT          step   kept  share
      paper-speech  12,000  40.00  51.3%
      paper-vision   3,000  24.00  30.8%
      Total                 64.00  82.1%
      """
    write_file("log.csv", paper_log)
    expect run_command("--results paper- log.csv") == CommandResult { stdout: "{expected}\n" }
  })
}

test "an empty prefix chooses every result, even one with no kept time" with scenarios {
  with_tool(() => {
    log = """
      time,job,event,step,name,devices
      2027-01-04T00:00:00Z,a,start,,,
      2027-01-04T00:00:00Z,a,step,0,,
      2027-01-04T02:00:00Z,a,result,100,small,
      2027-01-04T02:00:00Z,a,end,100,,
      2027-01-04T02:00:00Z,b,start,,,2
      2027-01-04T02:00:00Z,b,step,0,,
      2027-01-04T03:00:00Z,b,result,50,Wide,
      2027-01-04T03:00:00Z,b,end,50,,
      2027-01-04T03:00:00Z,c,start,,,
      2027-01-04T03:00:00Z,c,step,0,,
      2027-01-04T05:00:01Z,c,result,70,tall,
      2027-01-04T05:00:01Z,c,end,70,,
      2027-01-04T06:00:00Z,d,start,,,
      2027-01-04T06:30:00Z,d,load,5000,vendor.pt,
      2027-01-04T07:00:00Z,d,result,5000,baseline,
      2027-01-04T07:00:00Z,d,end,5000,,
      """
    expected = """
      RESULT     step  kept  share
      tall         70  2.00  28.6%
      Wide         50  2.00  28.6%
      small       100  2.00  28.6%
      baseline  5,000     -   0.0%
      Total            6.00  85.7%
      """
    write_file("log.csv", log)
    expect run_command("--results '' log.csv") == CommandResult {
      stdout: "{expected}\n",
      stderr: outside_warning("log.csv:15", "vendor.pt"),
    }
  })
}

test "--results counts the work that the example's results share once" with scenarios {
  with_tool(() => {
    expected = """
      RESULT        step   kept  share
      base-model   5,000  80.00  61.5%
      tuned-model  4,600  72.00  55.4%
      Total               88.00  67.7%
      """
    expect run_command("--results '' lab.csv")
      == CommandResult { stdout: "{expected}\n", stderr: lab_warning("lab.csv") }
  })
}

test "--results counts a shared run only as far as the chosen results took it" with scenarios {
  with_tool(() => {
    log = """
      time,job,event,step,name,devices
      2027-01-04T00:00:00Z,base,start,,,4
      2027-01-04T01:00:00Z,base,step,0,,
      2027-01-04T03:00:00Z,base,saved,200,early.pt,
      2027-01-04T05:00:00Z,base,saved,400,late.pt,
      2027-01-04T06:00:00Z,base,result,500,base-model,
      2027-01-04T06:00:00Z,base,end,,,
      2027-01-04T07:00:00Z,small,start,,,
      2027-01-04T07:30:00Z,small,load,,early.pt,
      2027-01-04T09:30:00Z,small,result,300,paper-small,
      2027-01-04T09:30:00Z,small,end,,,
      2027-01-04T07:00:00Z,large,start,,,2
      2027-01-04T07:30:00Z,large,load,,late.pt,
      2027-01-04T10:30:00Z,large,result,700,paper-large,
      2027-01-04T10:30:00Z,large,end,,,
      """
    expected = """
      RESULT       step   kept  share
      paper-large   700  22.00  65.7%
      paper-small   300  10.00  29.9%
      Total              24.00  71.6%
      """
    write_file("log.csv", log)
    expect run_command("--results paper- log.csv") == CommandResult { stdout: "{expected}\n" }
  })
}

test "--results has dashes only where there's no time at all" with scenarios {
  with_tool(() => {
    instant = log_text(["0 a start", "0 a result 5 r", "0 a end"])
    expect run_command("--results r", input: instant).stdout.lines()[1..]
      == ["r          5     -      -", "Total            -      -"]
    brief = log_text(["0 a start", "00:00:01 a result 5 r", "00:00:01 a end"])
    expect run_command("--results r", input: brief).stdout.lines()[1..]
      == ["r          5  0.00  100.0%", "Total         0.00  100.0%"]
  })
}

test "--results prints no table if it chooses no result" with scenarios {
  with_tool(() => {
    write_file("log.csv", paper_log)
    expect run_command("--results Paper log.csv")
      == CommandResult { exit_code: 2, stderr: "hours-lost: no result begins with Paper\n" }
    expect run_command("--results ''", input: each("", log_text(["0 a start", "1 a end"])))
      == CommandResult { exit_code: 2, stderr: "hours-lost: no result begins with \"\"\n" }
  })
}

test "with --results, --live only leaves out its warnings" with scenarios {
  with_tool(() => {
    log = """
      time,job,event,step,name,devices
      2027-01-04T00:00:00Z,first,start,,,2
      2027-01-04T00:00:00Z,first,step,0,,
      2027-01-04T04:00:00Z,first,result,400,model,
      2027-01-04T04:00:00Z,first,end,400,,
      2027-01-04T05:00:00Z,second,start,,,2
      2027-01-04T05:30:00Z,second,step,0,,
      2027-01-04T08:30:00Z,second,result,300,model,
      2027-01-04T10:30:00Z,second,step,500,,
      """
    expected = """
      RESULT  step  kept  share
      model    300  6.00  31.6%
      Total         6.00  31.6%
      """
    replaced = warning("log.csv:8", "this replaces the earlier result model")
    write_file("log.csv", log)
    expect run_command("--results model --live log.csv")
      == CommandResult { stdout: "{expected}\n", stderr: replaced }
    expect run_command("--results model log.csv") == CommandResult {
      stdout: "{expected}\n",
      stderr: replaced + no_stop_warning("log.csv:9", "second"),
    }
  })
}
