// These tests run the real main on a simulated machine.
import server/scenarios { CommandResult, run_command }

fn with_tool(scene: fn()) {
  files: [(Str, [u8])] = [
    (
      "a.log",
      "2027-01-06T09:00:01Z a read x\n2027-01-06T09:00:04Z a write x\n2027-01-06T09:00:05Z a commit\n",
    ),
    ("b.log", "2027-01-06T09:00:02Z b write x\r\n2027-01-06T09:00:03Z b commit"),
    ("bad.log", "# cut off\n2027-01-06T09:00:02Z c comm"),
  ]
  scenarios.run(main, autostart: false, files: files, scene)
}

test "reads files or standard input" with scenarios {
  with_tool(() => {
    expect run_command("a.log b.log").stdout.starts_with("5 statements")
    expect run_command(each("", "-"), input: "2027-01-06T09:00:02Z b commit").stdout
      .starts_with("1 statement")
  })
}

test "a log that can't be read gives an error and no report" with scenarios {
  with_tool(() => {
    expect run_command("a.log bad.log") == CommandResult {
      exit_code: 2,
      stderr: "txlog: bad.log:2: expected begin, read, write, savepoint, release, rollback, commit or disconnect\n",
    }

    expect run_command("a.log none")
      == CommandResult { exit_code: 2, stderr: "txlog: none: no such file or folder\n" }
    expect run_command("--nope").exit_code == 2
  })
}
