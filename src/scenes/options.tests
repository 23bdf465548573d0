// Command lines that are refused.

import server/scenarios { CommandResult, run_command, write_file }
import ../helpers { log_text }
import ../main { big_job, paper_log, with_tool }

test "a period has to be readable, in order and with --losses" with scenarios {
  with_tool(() => {
    (early, late) = ("2027-01-04T06:00:00Z", "2027-01-04T08:00:00Z")
    no_losses = "--from and --to need --losses"
    backward = "--from has to be before --to"
    unreadable = "has to be a time, such as 2027-06-04T08:00:00Z"
    wrong: [(Text, Text)] = [
      ("--from {early}", no_losses),
      ("--to {late}", no_losses),
      ("--losses --from {late} --to {early}", backward),
      ("--losses --from {early} --to 2027-01-04T07:00:00+01:00", backward),
      ("--losses --from 2027-01-04", "--from {unreadable}"),
      ("--losses --to 2027-01-04T06:00:00", "--to {unreadable}"),
    ]
    write_file("log.csv", big_job)
    for (options, message) in wrong {
      expect run_command("{options} log.csv")
        == CommandResult { exit_code: 2, stderr: "hours-lost: {message} (see --help)\n" }
    }
  })
}

test "--results can't be used with --history, --losses or a period" with scenarios {
  with_tool(() => {
    other = each(
      "--losses",
      "--history paper-vision",
      "--from 2027-01-04T06:00:00Z",
      "--to 2027-01-04T06:00:00Z",
    )
    write_file("log.csv", paper_log)
    expect run_command("--results paper- {other} log.csv") == CommandResult {
      exit_code: 2,
      stderr: "hours-lost: --results can't be used with --history, --losses, --from or --to (see --help)\n",
    }
  })
}

test "an option that's given twice is refused, even with the same value" with scenarios {
  with_tool(() => {
    (option, arguments) = each(
      ("--results", "--results base --results tuned"),
      ("--results", "--results base --results=base"),
      ("--history", "--history base --history base"),
      ("--from", "--losses --from 1970-01-01T01:00:00Z --from 1970-01-01T02:00:00Z"),
      ("--to", "--to 1970-01-01T02:00:00Z --losses --to 1970-01-01T02:00:00Z"),
    )
    write_file("log.csv", log_text([
      "0 a start",
      "4 a result 400 base",
      "4 a end",
      "5 b start",
      "6 b result 100 tuned",
      "6 b end",
    ]))
    expect run_command("{arguments} log.csv") == CommandResult {
      exit_code: 2,
      stderr: "hours-lost: {option} was given twice (see --help)\n",
    }
  })
}
