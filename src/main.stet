import cli
import io
import system
import ./analysis { Analysis, FieldOptions }
import ./fields
import ./grouping
import ./history { History }
import ./input { inputs_named, read_logs }
import ./reads { Reads }
import ./report { Report }
import ./versions { Versions }

// Rebuilds transactions from statement logs, and finds lost updates.
data Options {
  logs: List<cli.FileOrDash>,  // the logs to merge, or standard input if there are none
  autocommit: Bool,            // a statement outside `begin` commits at once
  idle: Duration = 30s,        // list transactions that were open and idle for this long
  all: Bool,                   // list every transaction, what each read saw, and every missed write
  fields: Bool,                // compare the NAME=VALUE fields in notes, and list the lost edits
  ignore: List<cli.AnyText>,   // with --fields, don't count a change to this field as an edit
}

Options is cli.Cli { logs as "LOG", ignore as "--ignore NAME" }

const exit_lost_updates: u8 = 1
const exit_trouble: u8 = 2

// Returns none without --fields.
fn field_options_from(options: Options) -> FieldOptions? {
  if not options.fields {
    if not options.ignore.is_empty() { fail cli.invalid("txlog", "--ignore needs --fields") }
    return none
  }

  names = options.ignore.map(name => system.raw_name_bytes(name.text()))
  if not names.all(name => fields.is_name(name)) {
    fail cli.invalid(
      "txlog",
      "--ignore needs a field's name, which can't be empty or have =, a double quote, a space or a tab",
    )
  }

  FieldOptions { ignored: Set.of(names) }
}

fn main() -> u8 {
  // There's a report only if every log was read. It's of those statements, with the options given.
  claim before Report.write(_, _) { input.read_log never failed and grouping.group never failed }
  claim before Report.write(report, _) {
    grouped = report.analysis.reads.versions.history.grouping
    last read_logs returned merged
      and grouped.statements == merged
      and last cli.read<Options> returned asked
      and report.analysis.idle_limit == asked.idle
      and (grouped.mode is :autocommit) == asked.autocommit
  }

  // Once the report is out, the exit code says whether it has a lost update.
  claim every Analysis.new(_, _, _) returned analysis {
    result
      == if io.with_stdout failed _ { 2 } else if analysis.lost_updates.is_empty() { 0 } else { 1 }
  }

  claim if read_logs failed _ or grouping.group failed _ { result == 2 }

  // Once the logs are read, it never gives a verdict without having written the report.
  claim if result != 2 {
    after read_logs(_) returned _ { Report.write returned _ }
  }

  options = cli.read<Options>("txlog") catch e { return cli.report(e) }
  field_options = field_options_from(options) catch e { return cli.report(e) }
  inputs = inputs_named(options.logs)
  statements = read_logs(inputs) catch e { return io.report(exit_trouble, "txlog: {e.message}") }

  mode: grouping.Mode = if options.autocommit { :autocommit } else { :implicit_begin }
  transactions = grouping.group(statements, mode) catch bad {
    return io.report(exit_trouble, "txlog: {input.describe(bad, inputs)}")
  }

  reads = Reads(Versions(History(transactions)))
  analysis = Analysis(reads, options.idle, field_options)
  log_names: List<Text> = inputs.map(log => log.name())
  report = Report { analysis, log_names, lists_all: options.all }
  io.with_stdout(add => report.write(add)) catch e {
    return io.report(exit_trouble, "txlog: the report is incomplete: {e}")
  }

  if report.analysis.lost_updates.is_empty() { 0 } else { exit_lost_updates }
}
