// hours-lost [--live] [--history RESULT | --results PREFIX | --losses [--from TIME] [--to TIME]]
//            [LOG...]
//
// Exits with 1 if a log is refused, with 2 for a wrong option or a log that can't be read, and with
// 3 if output was lost.

import cli
import io
import system
import ./curve
import ./events { Event, Problem }
import ./family { Family }
import ./hours
import ./losses
import ./order
import ./period { Period }
import ./replay
import ./report
import ./results
import ./warnings

// Shows which of a cluster's computing hours survived into a result. Each LOG is a CSV file with
// the columns time, job, event, step, name and devices. With no LOG, it reads standard input.
data Options {
  logs: List<cli.File>,
  history: Text?,  // print this result's progress as CSV, in place of the report
  results: Text?,  // list the results whose names begin with this, in place of the report
  losses: Bool,    // rank the jobs by what they lost to restarts, in place of the report
  from: Moment?,   // with --losses, count only from this time on
  to: Moment?,     // with --losses, count only before this time
  live: Bool,      // the cluster is still running, so show the work that's pending
}
  where results is none or (history is none and not losses and from is none and to is none),
    "--results can't be used with --history, --losses, --from or --to",
    not losses or history is none, "--losses can't be used with --history",
    losses or (from is none and to is none), "--from and --to need --losses",
    is_before(from, to), "--from has to be before --to"

Options is cli.Cli {
  logs as "LOG",
  history as "--history RESULT",
  results as "--results PREFIX",
  from as "--from TIME",
  to as "--to TIME"
}

fn is_before(from: Moment?, to: Moment?) -> Bool {
  if from is some(start) and to is some(end) { start < end } else { true }
}

fn read_logs(logs: [cli.File]) -> List<Event> {
  if logs.is_empty() { return events.parse(io.read_stdin(), 0) }

  var logged = List<Event>()
  for position, log in logs {
    logged.append(events.parse(io.reader(log.path()).read_all(), position))
  }

  logged
}

fn read_family(logs: [cli.File], is_live: Bool) -> Family {
  ordered = order.chronological(read_logs(logs))
  tree = replay.rebuild(ordered)
  for warning in warnings.find(ordered, tree, is_live) {
    Log.line("hours-lost: warning: {describe(warning, logs)}")
  }

  tree
}

fn describe(problem: Problem, logs: [cli.File]) -> LogLine {
  source = if logs.is_empty() { "standard input" } else { logs[problem.place.log].text() }
  system.unquoted_line("{source}:{problem.place.line}: {problem.message}")
}

fn main() -> u8 {
  options = cli.read<Options>("hours-lost", reject_repeats: true) catch e { return cli.report(e) }
  tree = read_family(options.logs, options.live) catch e {
    return match e {
      Problem(problem) => io.report(1, "hours-lost: {describe(problem, options.logs)}")
      io.Error(cause) => io.report(2, "hours-lost: {cause}")
    }
  }

  output = if options.history is some(name) {
    last = tree.results.get(name) else return io.report(2, "hours-lost: no result is named {name}")
    curve.csv_text(tree, last)
  } else if options.results is some(prefix) {
    chosen = results.rank(tree, prefix)
    if chosen.is_empty() {
      return io.report(2, "hours-lost: no result begins with {prefix}")
    }

    report.chosen_text(chosen, results.total(tree, prefix), hours.sum(hours.divide(tree)))
  } else if options.losses {
    lines = losses.rank(tree, Period { from: options.from, to: options.to }, options.live)
    report.losses_text(lines, options.live)
  } else {
    report.text(tree, options.live)
  }

  io.write_stdout(output) catch e { return io.report(3, "hours-lost: output was lost: {e}") }

  0
}
