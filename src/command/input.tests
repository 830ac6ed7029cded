// Reading the logs that are named, and what their bytes can be.
import server/scenarios { CommandResult, run_command, write_file }
import ../helpers { log_text }
import ../main { with_tool }
import ./running { write_a_and_b_logs }

test "reads files or standard input" with scenarios {
  with_tool(() => {
    write_a_and_b_logs()
    expect run_command("a.log b.log").stdout.starts_with("5 statements")
    expect run_command(each("", "-"), input: "2027-01-06T09:00:02Z b commit").stdout
      .starts_with("1 statement")
  })
}

test "a log that can't be read gives an error and no report" with scenarios {
  with_tool(() => {
    write_a_and_b_logs()
    write_file("bad.log", "# cut off\n2027-01-06T09:00:02Z c comm")
    expect run_command("a.log bad.log") == CommandResult {
      exit_code: 2,
      stderr: "txlog: bad.log:2: expected begin, read, write, savepoint, release, rollback, commit or disconnect\n",
    }

    expect run_command("a.log none")
      == CommandResult { exit_code: 2, stderr: "txlog: none: no such file or folder\n" }
    expect run_command("--nope").exit_code == 2
  })
}

test "rotated logs that are named newest first are refused" with scenarios {
  with_tool(() => {
    write_a_and_b_logs()
    expect run_command("- a.log", input: "2027-01-06T09:00:09Z a read x") == CommandResult {
      exit_code: 2,
      stderr: "txlog: a.log:1: this is earlier than the connection's previous statement\n",
    }
  })
}

test "a note needn't be UTF-8, but a row must be" with scenarios {
  with_tool(() => {
    outcome = run_command("--all", input: concat(["2027-01-06T09:00:00Z a read x caf", [0xe9]]))
    expect outcome.exit_code == 0 and outcome.stdout.contains("  read x caf\u{fffd}  (saw ")
    expect run_command("", input: concat(["2027-01-06T09:00:00Z a read caf", [0xe9]]))
      == CommandResult { exit_code: 2, stderr: "txlog: -:1: the line isn't UTF-8\n" }
  })
}

test "a log can't send escapes to the terminal" with scenarios {
  with_tool(() => {
    script = "a! read x! !; b! write x! !; b! commit; a! write x!; a! release s!; a! commit"
    outcome = run_command("--all", input: log_text(script.replace("!", "\u{1b}[2J")))
    expect outcome.exit_code == 1 and not outcome.stdout.contains("\u{1b}")
  })
}
