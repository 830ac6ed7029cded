import cli
import io
import ./log

// Rebuilds transactions from statement logs.
data Options {
  logs: List<cli.FileOrDash>,  // the logs to merge, or standard input if there are none
}

Options is cli.Cli { logs as "LOG" }

const exit_trouble: u8 = 2

data Unreadable { message: LogLine }

fn read_log(path: Path?, name: LogLine, file: Int, edit collector: log.Collector) {
  var line_number = 0
  io.reader_or_stdin(path).each_line(line => {
    line_number += 1
    collector.add_line(line, log.Place { file, line: line_number })
  }) catch e {
    fail match e {
      log.BadLine(bad) => Unreadable { message: "{name}:{bad.place.line}: {bad.problem.message}" }
      io.Error(cause) => Unreadable { message: "{name}: {cause.reason}" }
    }
  }
}

fn read_logs(logs: [cli.FileOrDash]) -> List<log.Statement> {
  var collector = log.Collector.new()
  if logs.is_empty() { read_log(none, "-", 0, edit collector) }
  for file, operand in logs { read_log(operand.path(), "{operand}", file, edit collector) }
  collector.into_statements()
}

fn main() -> u8 {
  options = cli.read<Options>("txlog") catch e { return cli.report(e) }
  statements = read_logs(options.logs) catch e {
    return io.report(exit_trouble, "txlog: {e.message}")
  }

  Console.print(statements.size.with_noun("statement", "statements"))
  0
}
