// How lines end, and logs that are cut short.
import server/scenarios { run_command, write_file }
import ../helpers { log_text }
import ../main { with_tool }
import ./running { reported }

table Content | text: Str {
  empty       | ""
  spaces      | "  "
  comment     | "# a comment"
  bare        | "2027-01-06T09:00:00Z a begin"
  noted       | "2027-01-06T09:00:00Z a read x a note"
}

table Ending | text: Str {
  lf         | "\n"
  crlf       | "\r\n"
  cr         | "\r"
}

test "a line can end in a lone CR" with scenarios {
  with_tool(() => {
    input = "# from an old export\r"
      + "2027-01-06T09:00:02Z a read x city=Leeds\r"
      + "2027-01-06T09:00:03Z b write x city=York\r\n"
      + "2027-01-06T09:00:04Z b commit\n"
      + "2027-01-06T09:00:05Z a write x city=Hull\r"
      + "2027-01-06T09:00:06Z a commit\r"
    expect run_command("", input: input) == reported(1, """
      5 statements in 2 transactions: 2 committed.
      1 lost update. 0 transactions left open while idle for 30s or more.

      Lost updates
      ============
      x: T1 (a) overwrote T2 (b)

                2027-01-06    T1 (a)                              | T2 (b)
        ----------------------------------------------------------+------------------
        line 2  09:00:02.000  read x city=Leeds                   |
                                (saw the row from before the log) |
        line 3  09:00:03.000                                      | write x city=York
                                                                  |   (overwritten)
        line 4  09:00:04.000                                      | commit
        line 5  09:00:05.000  write x city=Hull                   |
                                (without seeing line 3)           |
        line 6  09:00:06.000  commit                              |
      """)
  })
}

test "every statement is listed at its line, however the lines end" (lines: List<(Content, Ending)>)
    with scenarios {
  var input = "", number = 0, places = List<Text>()
  for (content, ending) in lines {
    line = content.text + ending.text
    completes_crlf = input.ends_with("\r") and line == "\n"
    if not completes_crlf { number += 1 }
    if content is :bare | :noted { places.push("line {number}") }
    input += line
  }

  with_tool(() => {
    listing = run_command("--all", input: input).stdout.lines()
    expect listing
        .filter(row => row.contains("Z  "))
        .map(row => "{row.cut_text("  2027").0.trim()}")
      == places
    expect run_command("", input: input + "cut off").stderr
      == "txlog: -:{number + 1}: expected a time, a connection and a statement\n"
  })
}

test "a last line with no line end counts, and gets a warning" with scenarios {
  with_tool(() => {
    input = log_text("""
      a begin; a read x p=555-0100; b write x p=555-0199; a write x p=555-0100; a commit
      """)
      + "2027-01-06T09:00:06Z b write x p=555-01"
    outcome = run_command("--fields --autocommit", input: input)
    expect outcome.exit_code == 1 and outcome.stdout.contains("x: put back, changed at line 6\n")
    expect outcome.stdout.ends_with(
      "\nWarnings\n========\n  line 6  T3 (b)  write x p=555-01: no line end, so it may be cut short\n"
    )
  })
}

test "each log can lack its last line end, and that warning comes last" with scenarios {
  with_tool(() => {
    write_file("a.log", "2027-01-06T09:00:01Z a savepoint s1\n2027-01-06T09:00:02Z a rollback to s")
    write_file("b.log", "2027-01-06T09:00:03Z b write x\n2027-01-06T09:00:04Z b commit\n# rotated")
    write_file("c.log", "2027-01-06T09:00:05Z c write y\n2027-01-06T09:00:06Z c commit")
    expect run_command("a.log b.log c.log") == reported(0, """
      6 statements in 3 transactions: 2 committed, 1 still open.
      0 lost updates. 0 transactions left open while idle for 30s or more.

      Warnings
      ========
        a.log:2  T1 (a)  rollback to s: no such savepoint, so it's taken to be older than the log
        a.log:2  T1 (a)  rollback to s: no line end, so it may be cut short
        c.log:2  T3 (c)  commit: no line end, so it may be cut short
      """)
  })
}

test "a log that's cut anywhere is refused, warned of, or has only whole statements" (
  lines: List<(Content, Ending)>,
  has_mark: Bool,
) with scenarios {
  whole = lines.last_items(3).map(((content, ending)) => content.text + ending.text).join("")
  with_tool(() => {
    for size in 0..=whole.size {
      kept = whole[..size]
      outcome = run_command("", input: if has_mark { "\u{feff}{kept}" } else { kept })
      as_lf = kept.replace("\r\n", "\n").replace("\r", "\n")
      last = as_lf.split('\n').last() else ""
      if outcome.exit_code == 2 {
        // Only a statement that's cut before its verb or its row is complete can't be read.
        expect last.starts_with("2") and not last.contains("begin") and not last.contains("read x")
        continue
      }

      warned = outcome.stdout.lines()
        .filter(row => row.ends_with(": no line end, so it may be cut short"))
        .map(row => "{row.cut_text("  T1").0.trim()}")
      wanted: List<Text> = if last.starts_with("2") { ["line {as_lf.count("\n") + 1}"] } else { [] }
      expect outcome.exit_code == 0 and warned == wanted
    }
  })
}
