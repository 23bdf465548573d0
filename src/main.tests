// These tests run the real main on a simulated machine, and cover its input, output and exit codes.
// Those in scenes/ do the same for one subject each, with the helpers here.

import server/scenarios { CommandResult, run_command, start_command, write_file }
import ./helpers { log_text }

const lab: [u8] = embed "../examples/lab.csv"
pub const lab_report: [u8] = embed "../examples/lab.txt"

pub const big_job = """
  time,job,event,step,name,devices
  2027-01-04T00:00:00Z,big,start,,,64
  2027-01-04T01:00:00Z,big,step,0,,
  2027-01-04T05:00:00Z,big,saved,400,big.pt,
  2027-01-04T06:00:00Z,big,kill,500,,
  2027-01-04T08:00:00Z,big,start,,,64
  2027-01-04T08:30:00Z,big,load,,big.pt,
  2027-01-04T10:30:00Z,big,step,600,,
  """

pub const paper_log = """
  time,job,event,step,name,devices
  2027-01-04T00:00:00Z,vision,start,,,4
  2027-01-04T00:30:00Z,vision,step,0,,
  2027-01-04T02:30:00Z,vision,saved,1000,v.pt,
  2027-01-04T03:30:00Z,vision,kill,1500,,
  2027-01-04T04:00:00Z,vision,start,,,4
  2027-01-04T04:15:00Z,vision,load,,v.pt,
  2027-01-04T04:30:00Z,vision,step,1000,,
  2027-01-04T08:30:00Z,vision,result,3000,paper-vision,
  2027-01-04T08:30:00Z,vision,end,3000,,
  2027-01-04T09:00:00Z,speech,start,,,8
  2027-01-04T09:30:00Z,speech,step,0,,
  2027-01-04T14:30:00Z,speech,result,12000,paper-speech,
  2027-01-04T14:30:00Z,speech,end,12000,,
  2027-01-04T15:00:00Z,probe,start,,,
  2027-01-04T15:00:00Z,probe,step,0,,
  2027-01-04T17:00:00Z,probe,result,200,old-paper-probe,
  2027-01-04T17:00:00Z,probe,end,200,,
  """

pub fn with_tool(scene: fn()) {
  files: [(Str, [u8])] = [("lab.csv", lab)]
  scenarios.run(main, autostart: false, files: files, scene)
}

pub fn warning(place: Str, message: Str) -> Text { "hours-lost: warning: {place}: {message}\n" }

pub fn no_stop_warning(place: Str, job: Str) -> Text {
  warning(place, "{job} has no kill or end, so it's counted up to this row")
}

pub fn outside_warning(place: Str, file: Str) -> Text {
  warning(place, "{file} is from outside the log, so the work in it isn't counted")
}

pub fn unfinished_save_warning(place: Str, job: Str) -> Text {
  warning(place, "{job} hadn't finished saving last.pt, so this loads the last completed save")
}

pub fn lab_warning(source: Str) -> Text { unfinished_save_warning("{source}:10", "pretrain") }

pub fn restart_warning(place: Str, run: Str) -> Text {
  warning(
    place,
    "another log restarts a in this second, and this row is taken to be from the {run} run",
  )
}

test "reports on the example, from a file or from standard input" with scenarios {
  with_tool(() => {
    stdout = lab_report.utf8_lossy()
    expect run_command("lab.csv") == CommandResult { stdout, stderr: lab_warning("lab.csv") }
    expect run_command("", input: lab)
      == CommandResult { stdout, stderr: lab_warning("standard input") }
  })
}

test "a log with no jobs, no time or no results still has a report" with scenarios {
  with_tool(() => {
    expect run_command("") == CommandResult { stdout: "The log has no jobs.\n" }
    instant = run_command("", input: log_text(["0 a start", "0 a kill"]))
    expect instant.exit_code == 0 and instant.stdout.contains("The log has no results")
  })
}

test "a warning goes to standard error, and the report is still printed" with scenarios {
  with_tool(() => {
    printed = run_command("", input: log_text(["0 a start", "2 a result 5 r"]))
    expect printed.exit_code == 0 and printed.stdout.contains("no end => r")
    expect printed.stderr == no_stop_warning("standard input:3", "a")
  })
}

test "a bad log gets its file and line, and no report" with scenarios {
  with_tool(() => {
    write_file("bad", log_text(["0 a start", "1 b kill"]))
    expect run_command("lab.csv bad") == CommandResult {
      exit_code: 1,
      stderr: "hours-lost: bad:3: b isn't running: it needs a start before this row\n",
    }

    expect run_command("", input: concat(["time,job,event\n", [u8(255)]])) == CommandResult {
      exit_code: 1,
      stderr: "hours-lost: standard input:2: this line isn't UTF-8\n",
    }

    expect run_command("none")
      == CommandResult { exit_code: 2, stderr: "hours-lost: \"none\": no such file or folder\n" }
    expect run_command("--nope").exit_code == 2
  })
}

test "a report that can't be written exits with 3" with scenarios {
  with_tool(() => {
    tool = start_command("lab.csv", has_piped_output: true)
    tool.close_output()
    expect tool.wait_for_exit(1s) == 3
    expect tool.stderr().contains("hours-lost: output was lost: ")
  })
}

test "a name can't send codes to the terminal" with scenarios {
  with_tool(() => {
    rows: [Str] = ["0 \u{1b}a start", "1 \u{1b}a load 5 \u{1b}f", "2 \u{1b}a result 9 \u{1b}r"]
    printed = run_command(
      each("", "--losses", "--history \u{1b}r", "--results \u{1b}"),
      input: log_text(rows),
    )
    expect printed.exit_code == 0 and not (printed.stdout + printed.stderr).contains("\u{1b}")
  })
}
