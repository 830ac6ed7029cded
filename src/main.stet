import cli
import io
import ./grouping
import ./history { History }
import ./idle
import ./log
import ./reads { Reads }
import ./report { Report }
import ./updates { find_lost_updates, find_updates }
import ./versions { Versions }

// Rebuilds transactions from statement logs, and finds lost updates.
data Options {
  logs: List<cli.FileOrDash>,  // the logs to merge, or standard input if there are none
  autocommit: Bool,            // a statement outside `begin` commits at once
  idle: Duration = 30s,        // list transactions that were open and idle for this long
  all: Bool,                   // list every transaction, and what each read saw
}

Options is cli.Cli { logs as "LOG" }

const exit_lost_updates: u8 = 1
const exit_trouble: u8 = 2

data Unreadable { message: LogLine }

fn read_log(path: Path?, name: LogLine, file: Int, edit collector: log.Collector) {
  var line_number = 0
  io.reader_or_stdin(path).each_line(line => {
    line_number += 1
    collector.add_line(line, log.Place { file, line: line_number })
  }) catch e {
    fail match e {
      log.BadLine(bad) => Unreadable { message: "{name}:{bad.place.line}: {bad.problem.message}" }
      io.Error(cause) => Unreadable { message: "{name}: {cause.reason}" }
    }
  }
}

fn read_logs(logs: [cli.FileOrDash]) -> List<log.Statement> {
  var collector = log.Collector.new()
  if logs.is_empty() { read_log(none, "-", 0, edit collector) }
  for file, operand in logs { read_log(operand.path(), "{operand}", file, edit collector) }
  collector.into_statements()
}

fn main() -> u8 {
  options = cli.read<Options>("txlog") catch e { return cli.report(e) }
  statements = read_logs(options.logs) catch e {
    return io.report(exit_trouble, "txlog: {e.message}")
  }

  mode: grouping.Mode = if options.autocommit { :autocommit } else { :implicit_begin }
  reads = Reads(Versions(History(grouping.group(statements, mode))))
  updates = find_updates(reads)
  lost_updates = find_lost_updates(reads, updates)
  long_pauses = idle.find_long_pauses(reads.versions.history.grouping, options.idle)
  log_names: List<Text> = options.logs.map(operand => operand.text())
  report = Report {
    reads,
    updates,
    lost_updates,
    long_pauses,
    idle_limit: options.idle,
    log_names,
    lists_all: options.all,
  }

  io.with_stdout(add => report.write(add)) catch e {
    return io.report(exit_trouble, "txlog: the report is incomplete: {e}")
  }

  if lost_updates.is_empty() { 0 } else { exit_lost_updates }
}
