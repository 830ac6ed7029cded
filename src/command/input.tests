// Reading the logs that are named, and what their bytes can be.
import server/scenarios { CommandResult, run_command, write_file }
import ../helpers { log_text }
import ../main { with_tool }
import ./running { reported, write_a_and_b_logs }

test "reads files or standard input" with scenarios {
  with_tool(() => {
    write_a_and_b_logs()
    expect run_command("a.log b.log").stdout.starts_with("5 statements")
    expect run_command(each("", "-"), input: "2027-01-06T09:00:02Z b commit").stdout
      .starts_with("1 statement")
  })
}

test "errors and the report give a log's name as it was typed, but safe to print" with scenarios {
  (name, in_errors, in_report) =
    each(("my é.log", "my é.log", "my é.log"), ("a\u{1b}.log", `a\x1b.log`, "a\u{fffd}.log"))
  with_tool(() => {
    expect run_command("'{name}'").stderr == "txlog: {in_errors}: no such file or folder\n"

    write_file(name, "cut off")
    expect run_command("- '{name}'").stderr.starts_with("txlog: {in_errors}:1: expected ")

    write_file(name, log_text("a rollback to s"))
    expect run_command("--autocommit - '{name}'").stderr
      == "txlog: {in_errors}:1: rollback to with no transaction open\n"
    expect run_command("- '{name}'").stdout.contains("\n  {in_report}:1  T1 (a)  rollback to s: ")
  })
}

test "a log with no statements gets only the summary" with scenarios {
  with_tool(() => {
    input = "# nothing was logged today\n\n"
    expect run_command("--all --fields", input: input) == reported(0, """
      0 statements in 0 transactions.
      0 lost updates. 0 transactions left open while idle for 30s or more.
      0 lost edits, 0 unchanged since. 0 unsure.
      """)
  })
}

test "a log that can't be read gives an error and no report" with scenarios {
  with_tool(() => {
    write_a_and_b_logs()
    write_file("bad.log", "# cut off\n2027-01-06T09:00:02Z c comm")
    expect run_command("a.log bad.log") == CommandResult {
      exit_code: 2,
      stderr: "txlog: bad.log:2: expected begin, read, write, savepoint, release, rollback, commit or disconnect\n",
    }

    expect run_command("a.log none")
      == CommandResult { exit_code: 2, stderr: "txlog: none: no such file or folder\n" }
    expect run_command("--nope").exit_code == 2
  })
}

test "a bad line after a lost update still gives no report" with scenarios {
  with_tool(() => {
    race = log_text("a read x; b write x; b commit; a write x; a commit")
    write_file("app.log", race + "2027-01-06T09:00:06Z b COMMIT;\n")
    expect run_command("app.log") == CommandResult {
      exit_code: 2,
      stderr: "txlog: app.log:6: expected begin, read, write, savepoint, release, rollback, commit or disconnect\n",
    }
  })
}

test "rotated logs that are named newest first are refused" with scenarios {
  with_tool(() => {
    write_a_and_b_logs()
    expect run_command("- a.log", input: "2027-01-06T09:00:09Z a read x") == CommandResult {
      exit_code: 2,
      stderr: "txlog: a.log:1: this is earlier than the connection's previous statement\n",
    }
  })
}

test "a time that goes back is named by its own log's line" with scenarios {
  with_tool(() => {
    write_file("new.log", "2027-01-06T10:00:00Z a commit\n")
    write_file("old.log", "# rotated\n2027-01-06T09:59:59Z a write x\n")
    expect run_command("new.log old.log") == CommandResult {
      exit_code: 2,
      stderr: "txlog: old.log:2: this is earlier than the connection's previous statement\n",
    }
  })
}

test "a byte-order mark is dropped, and keywords can be in capitals" with scenarios {
  with_tool(() => {
    input = "\u{feff}2027-01-06T09:00:01Z a BEGIN\n"
      + "2027-01-06T09:00:02Z a write x n=1\n"
      + "2027-01-06T09:00:03Z a SAVEPOINT s\n"
      + "2027-01-06T09:00:04Z a write x n=2\n"
      + "\n"
      + "2027-01-06T09:00:05Z a ROLLBACK TO SAVEPOINT s\n"
      + "2027-01-06T09:00:06Z a read x\n"
      + "2027-01-06T09:00:07Z a begin\n"
      + "2027-01-06T09:00:08Z a RELEASE SAVEPOINT t\n"
      + "2027-01-06T09:00:09Z a Commit\n"
      + "2027-01-06T09:00:10Z b read x\n"
      + "2027-01-06T09:00:11Z b write x n=3\n"
    expect run_command("--all", input: input) == reported(0, """
      11 statements in 2 transactions: 1 committed, 1 still open.
      0 lost updates. 0 transactions left open while idle for 30s or more.

      Warnings
      ========
        line 8  T1 (a)  begin: a transaction was already open, and it carries on
        line 9  T1 (a)  release t: no such savepoint, so it's taken to be older than the log

      Transactions
      ============
      T1 (a), committed
        line 1   2027-01-06T09:00:01.000Z  begin
        line 2   2027-01-06T09:00:02.000Z  write x n=1  (committed at line 10)
        line 3   2027-01-06T09:00:03.000Z  savepoint s
        line 4   2027-01-06T09:00:04.000Z  write x n=2  (undone at line 6)
        line 6   2027-01-06T09:00:05.000Z  rollback to s
        line 7   2027-01-06T09:00:06.000Z  read x  (saw its own write at line 2)
        line 8   2027-01-06T09:00:07.000Z  begin
        line 9   2027-01-06T09:00:08.000Z  release t
        line 10  2027-01-06T09:00:09.000Z  commit

      T2 (b), still open
        line 11  2027-01-06T09:00:10.000Z  read x  (saw T1 (a)'s write at line 2)
        line 12  2027-01-06T09:00:11.000Z  write x n=3  (not committed)
      """)
  })
}

test "a note needn't be UTF-8, but a row must be" with scenarios {
  with_tool(() => {
    outcome = run_command("--all", input: concat(["2027-01-06T09:00:00Z a read x caf", [0xe9]]))
    expect outcome.exit_code == 0 and outcome.stdout.contains("  read x caf\u{fffd}  (saw ")
    expect run_command("", input: concat(["2027-01-06T09:00:00Z a read caf", [0xe9]]))
      == CommandResult { exit_code: 2, stderr: "txlog: -:1: the line isn't UTF-8\n" }
  })
}

test "a log can't send escapes to the terminal" with scenarios {
  with_tool(() => {
    script = "a! read x! !; b! write x! !; b! commit; a! write x!; a! release s!; a! commit"
    outcome = run_command("--all", input: log_text(script.replace("!", "\u{1b}[2J")))
    expect outcome.exit_code == 1 and not outcome.stdout.contains("\u{1b}")
  })
}
