import cli
import io
import system
import ./analysis { Analysis, FieldOptions }
import ./fields
import ./grouping
import ./history { History }
import ./log
import ./reads { Reads }
import ./report { Report }
import ./versions { Versions }

// Rebuilds transactions from statement logs, and finds lost updates.
data Options {
  logs: List<cli.FileOrDash>,  // the logs to merge, or standard input if there are none
  autocommit: Bool,            // a statement outside `begin` commits at once
  idle: Duration = 30s,        // list transactions that were open and idle for this long
  all: Bool,                   // list every transaction, what each read saw, and every missed write
  fields: Bool,                // compare the NAME=VALUE fields in notes, and list the lost edits
  ignore: List<cli.AnyText>,   // with --fields, don't count a change to this field as an edit
}

Options is cli.Cli { logs as "LOG", ignore as "--ignore NAME" }

const exit_lost_updates: u8 = 1
const exit_trouble: u8 = 2
const byte_order_mark = "\u{feff}"

data Unreadable { message: LogLine }

fn describe(bad: log.BadLine, log_name: LogLine) -> LogLine {
  "{log_name}:{bad.place.line}: {bad.problem.message}"
}

// Calls `handle` with each line, and whether it has a line end: LF, CRLF or a lone CR. Only the
// last line can lack one, which the Reader's own `each_line` doesn't show.
fn each_line<E>(path: Path?, handle: fn([u8], Bool) fails E) {
  var reader = io.reader_or_stdin(path), start = 0
  while reader.read_until('\n') is some(bytes) {
    has_lf = reader.position() > start + bytes.size
    var rest = if start == 0 { bytes.strip_prefix(byte_order_mark) else bytes } else { bytes[..] }
    start = reader.position()

    loop {
      (line, after_cr) = rest.cut('\r')
      handle(line, has_lf or after_cr is not none)
      rest = after_cr else break
      if rest.is_empty() { break }  // The CR was part of a CRLF, or ended the log.
    }
  }
}

fn read_log(path: Path?, name: LogLine, file: Int, edit collector: log.Collector) {
  // It succeeds only if the log was read to its end, and no line was refused.
  claim if succeeds {
    last io.Reader.read_until returned none and log.Collector.add_line never failed
  }

  var line_number = 0
  each_line(path, (line, has_line_end) => {
    line_number += 1
    collector.add_line(line, log.Place { file, line: line_number }, has_line_end)
  }) catch e {
    fail match e {
      log.BadLine(bad) => Unreadable { message: describe(bad, name) }
      io.Error(cause) => Unreadable { message: "{name}: {cause.reason}" }
    }
  }
}

fn read_logs(logs: [cli.FileOrDash]) -> List<log.Statement> {
  var collector = log.Collector.new()
  if logs.is_empty() { read_log(none, "-", 0, edit collector) }
  for file, operand in logs { read_log(operand.path(), "{operand}", file, edit collector) }
  collector.into_statements()
}

// Returns none without --fields.
fn field_options_from(options: Options) -> FieldOptions? {
  if not options.fields {
    if not options.ignore.is_empty() { fail cli.invalid("txlog", "--ignore needs --fields") }
    return none
  }

  names = options.ignore.map(name => system.raw_name_bytes(name.text()))
  if not names.all(name => fields.is_name(name)) {
    fail cli.invalid(
      "txlog",
      "--ignore needs a field's name, which can't be empty or have =, a double quote, a space or a tab",
    )
  }

  FieldOptions { ignored: Set.of(names) }
}

fn main() -> u8 {
  // There's a report only if every log was read. It's of those statements, with the options given.
  claim before Report.write(_, _) { read_log never failed and grouping.group never failed }
  claim before Report.write(report, _) {
    grouped = report.analysis.reads.versions.history.grouping
    last read_logs returned merged
      and grouped.statements == merged
      and last cli.read<Options> returned asked
      and report.analysis.idle_limit == asked.idle
      and (grouped.mode is :autocommit) == asked.autocommit
  }

  // Once the report is out, the exit code says whether it has a lost update.
  claim every Analysis.new(_, _, _) returned analysis {
    result
      == if io.with_stdout failed _ { 2 } else if analysis.lost_updates.is_empty() { 0 } else { 1 }
  }

  claim if read_logs failed _ or grouping.group failed _ { result == 2 }

  // Once the logs are read, it never gives a verdict without having written the report.
  claim if result != 2 {
    after read_logs(_) returned _ { Report.write returned _ }
  }

  options = cli.read<Options>("txlog") catch e { return cli.report(e) }
  field_options = field_options_from(options) catch e { return cli.report(e) }
  statements = read_logs(options.logs) catch e {
    return io.report(exit_trouble, "txlog: {e.message}")
  }

  mode: grouping.Mode = if options.autocommit { :autocommit } else { :implicit_begin }
  transactions = grouping.group(statements, mode) catch bad {
    name: LogLine = if options.logs.get(bad.place.file) is some(operand) {
      "{operand}"
    } else {
      "-"
    }

    return io.report(exit_trouble, "txlog: {describe(bad, name)}")
  }

  reads = Reads(Versions(History(transactions)))
  log_names: List<Text> = options.logs.map(operand => operand.text())
  analysis = Analysis(reads, options.idle, field_options)
  report = Report { analysis, log_names, lists_all: options.all }
  io.with_stdout(add => report.write(add)) catch e {
    return io.report(exit_trouble, "txlog: the report is incomplete: {e}")
  }

  if report.analysis.lost_updates.is_empty() { 0 } else { exit_lost_updates }
}
