// Reads the logs that the command line names, a line at a time.
import cli
import io
import system
import ./log

// A log to read. `operand` is none if the command line named no log.
pub type Input { operand: cli.FileOrDash? }

// With no operands, the only log is standard input. A `log.Place`'s file is an index into these.
pub fn inputs_named(operands: [cli.FileOrDash]) -> List<Input> {
  if operands.is_empty() { return [Input { operand: none }] }
  operands.map(operand => Input { operand })
}

// What errors and the report call it.
pub fn Input.name(self) -> Str { @operand?.text() else "-" }

pub data Unreadable { message: LogLine }

pub fn describe(bad: log.BadLine, inputs: [Input]) -> LogLine {
  "{system.unquoted_line(inputs[bad.place.file].name())}:{bad.place.line}: {bad.problem.message}"
}

const byte_order_mark = "\u{feff}"

// Returns the bytes up to the next LF or the end of the input, and whether there was an LF.
fn read_to_lf(edit reader: io.Reader) -> (List<u8>, Bool)? {
  start = reader.position()
  bytes = try reader.read_until('\n')

  // The reader consumes an LF without returning it, so it then moves further than the bytes go.
  has_lf = reader.position() - start > bytes.size
  (bytes, has_lf)
}

// Calls `handle` with each line, and whether it has a line end: LF, CRLF or a lone CR. Only the
// last line can lack one, which the Reader's own `each_line` doesn't show.
fn split_into_lines<E>(take reader: io.Reader, handle: fn([u8], Bool) fails E) {
  var is_first = true
  while read_to_lf(edit reader) is some((bytes, has_lf)) {
    var rest = if is_first { bytes.strip_prefix(byte_order_mark) else bytes } else { bytes[..] }
    is_first = false

    loop {
      (line, after_cr) = rest.cut('\r')
      handle(line, has_lf or after_cr is not none)
      rest = after_cr else break
      if rest.is_empty() { break }  // The CR was part of a CRLF, or ended the log.
    }
  }
}

fn read_log(input: Input, file: Int, edit collector: log.Collector) {
  // It succeeds only if the log was read to its end, and no line was refused.
  claim if succeeds {
    last io.Reader.read_until returned none and log.Collector.add_line never failed
  }

  var line_number = 0
  split_into_lines(io.reader_or_stdin(input.operand?.path()), (line, has_line_end) => {
    line_number += 1
    collector.add_line(line, log.Place { file, line: line_number }, has_line_end)
  })
}

// Returns the statements of all the logs, merged by time.
pub fn read_logs(inputs: [Input]) -> List<log.Statement> {
  var collector = log.Collector.new()
  for file, input in inputs {
    read_log(input, file, edit collector) catch e {
      message: LogLine = match e {
        log.BadLine(bad) => describe(bad, inputs)
        io.Error(cause) => "{system.unquoted_line(input.name())}: {cause.reason}"
      }

      fail Unreadable { message }
    }
  }

  collector.into_statements()
}
