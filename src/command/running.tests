// Helpers that run the command and pick out parts of what it printed.
import server/scenarios { CommandResult, run_command, write_file }
import ../helpers { log_text }

// Together these logs have a lost update, which neither has alone.
pub fn write_a_and_b_logs() {
  write_file("a.log", log_text("a read x; wait 2; a write x; a commit"))
  write_file("b.log", "2027-01-06T09:00:02Z b write x\r\n2027-01-06T09:00:03Z b commit")
}

pub fn reported(exit_code: u8, report: Str) -> CommandResult {
  CommandResult { exit_code, stdout: "{report}\n" }
}

// The part of the report from this heading on.
pub fn report_from(title: Str, arguments: Str, script: Str = "") -> Text {
  output = run_command(arguments, input: log_text(script)).stdout
  start = output.find_bytes("\n{title}\n") else return ""
  output[start + 1..].trim_end()
}

// Runs the tool with --fields and the options in `ignoring`, and returns its exit code and what
// they added to the report. Everything else has to be the same without them.
pub fn added_by_fields(arguments: Str, input: [u8] = "", ignoring: Str = "") -> CommandResult {
  plain = run_command(arguments, input: input)
  full = run_command("{ignoring} --fields {arguments}", input: input)
  start = plain.stdout.lines()[..2].sum(line => line.size + 1)
  end = start + full.stdout.size - plain.stdout.size
  expect CommandResult { ..full, stdout: full.stdout[..start] + full.stdout[end..] } == plain
  CommandResult { ..full, stdout: full.stdout[start..end] }
}
