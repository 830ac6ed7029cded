// These tests run the real main on a simulated machine.
import system
import server/scenarios { CommandResult, run_command, write_file }
import ./expected { Expected, log_name }
import ./helpers { log_text }
import ./model { Client, Field, Layout, Note, Op, Run, Step, busy_steps, idle_limit, with_notes }

fn with_tool(scene: fn()) { scenarios.run(main, autostart: false, scene) }

// Together these logs have a lost update, which neither has alone.
fn write_a_and_b_logs() {
  write_file("a.log", log_text("a read x; wait 2; a write x; a commit"))
  write_file("b.log", "2027-01-06T09:00:02Z b write x\r\n2027-01-06T09:00:03Z b commit")
}

test "reads files or standard input" with scenarios {
  with_tool(() => {
    write_a_and_b_logs()
    expect run_command("a.log b.log").stdout.starts_with("5 statements")
    expect run_command(each("", "-"), input: "2027-01-06T09:00:02Z b commit").stdout
      .starts_with("1 statement")
  })
}

const shop_log: [u8] = embed "../examples/shop.log"
const readme: [u8] = embed "../README.md"

test "the README shows what the example log gives" with scenarios {
  with_tool(() => {
    write_file("shop.log", shop_log)
    outcome = run_command("shop.log")
    expect outcome.exit_code == 1 and readme.contains("examples/shop.log\n{outcome.stdout}```")
    expect readme.contains("```\n{added_by_fields("shop.log").stdout}```")
  })
}

test "a log that can't be read gives an error and no report" with scenarios {
  with_tool(() => {
    write_a_and_b_logs()
    write_file("bad.log", "# cut off\n2027-01-06T09:00:02Z c comm")
    expect run_command("a.log bad.log") == CommandResult {
      exit_code: 2,
      stderr: "txlog: bad.log:2: expected begin, read, write, savepoint, release, rollback, commit or disconnect\n",
    }

    expect run_command("a.log none")
      == CommandResult { exit_code: 2, stderr: "txlog: none: no such file or folder\n" }
    expect run_command("--nope").exit_code == 2
  })
}

test "rotated logs that are named newest first are refused" with scenarios {
  with_tool(() => {
    write_a_and_b_logs()
    expect run_command("- a.log", input: "2027-01-06T09:00:09Z a read x") == CommandResult {
      exit_code: 2,
      stderr: "txlog: a.log:1: this is earlier than the connection's previous statement\n",
    }
  })
}

test "counts the transactions by how they ended" with scenarios {
  with_tool(() => {
    input = log_text(
      "a read x; a commit; a disconnect; b read x; b rollback; c read x; c disconnect; d read x"
    )
    expect run_command("", input: input).stdout.lines()[0]
      == "8 statements in 5 transactions: 1 committed, 1 rolled back, 1 ended by a disconnect, 1 still open, 1 empty."
    expect run_command("--autocommit", input: input).stdout.lines()[0]
      == "8 statements in 6 transactions: 3 committed, 1 rolled back, 2 empty."
    expect run_command("--all").stdout.lines()[0] == "0 statements in 0 transactions."
  })
}

// The part of the report from this heading on.
fn report_from(title: Str, arguments: Str, script: Str = "") -> Text {
  output = run_command(arguments, input: log_text(script)).stdout
  start = output.find_bytes("\n{title}\n") else return ""
  output[start + 1..].trim_end()
}

test "--all lists each statement under its transaction" with scenarios {
  with_tool(() => {
    script = "a write x v=1; a savepoint s; b write z; a write y; a rollback to s; a commit"
    expect report_from("Transactions", "--all", script) == """
      Transactions
      ============
      T1 (a), committed
        line 1  2027-01-06T09:00:01.000Z  write x v=1  (committed at line 6)
        line 2  2027-01-06T09:00:02.000Z  savepoint s
        line 4  2027-01-06T09:00:04.000Z  write y  (undone at line 5)
        line 5  2027-01-06T09:00:05.000Z  rollback to s
        line 6  2027-01-06T09:00:06.000Z  commit

      T2 (b), still open
        line 3  2027-01-06T09:00:03.000Z  write z  (not committed)
      """
    expect report_from("Transactions", "", script) == ""

    write_a_and_b_logs()
    expect report_from("Transactions", "--all a.log b.log").contains("  b.log:2  ")
  })
}

test "warns of what it had to guess" with scenarios {
  with_tool(() => {
    expect report_from("Warnings", "", "a begin; a begin; a rollback to s") == """
      Warnings
      ========
        line 2  T1 (a)  begin: a transaction was already open, and it carries on
        line 3  T1 (a)  rollback to s: no such savepoint, so it's taken to be older than the log
      """
  })
}

test "--all says what each read saw" with scenarios {
  with_tool(() => {
    script = "a read x; a write x; a read x; a commit; b read x"
    listing = report_from("Transactions", "--all", script)
    expect listing.lines().filter_map(line => line.cut_text("  (saw ").1?.trim_suffix(")"))
      == ["the row from before the log", "its own write at line 2", "T1 (a)'s write at line 2"]
  })
}

test "the exit code says whether an update was lost" with scenarios {
  with_tool(() => {
    write_a_and_b_logs()
    expect run_command("a.log").exit_code == 0
    expect run_command("a.log b.log").exit_code == 1
  })
}

test "draws a lost update as two columns" with scenarios {
  with_tool(() => {
    script = "a read x v=0; c write x v=1; c commit; b read x; b write x v=2; b commit; a write x v=3; a commit"
    expect report_from("Lost updates", "", script) == """
      Lost updates
      ============
      x: T1 (a) overwrote T3 (b)

                2027-01-06    T1 (a)                              | T3 (b)
        ----------------------------------------------------------+---------------------------------
        line 1  09:00:01.000  read x v=0                          |
                                (saw the row from before the log) |
        line 4  09:00:04.000                                      | read x
                                                                  |   (saw T2 (c)'s write at line 2)
        line 5  09:00:05.000                                      | write x v=2
                                                                  |   (overwritten)
        line 6  09:00:06.000                                      | commit
        line 7  09:00:07.000  write x v=3                         |
                                (without seeing line 5)           |
        line 8  09:00:08.000  commit                              |

        These writes were also committed after the read, and never seen:
        line 2  T2 (c)  write x v=1
      """
  })
}

test "times have six decimal places if one of them needs more than three" with scenarios {
  with_tool(() => {
    input = "2027-01-06T09:00:01Z a read x\n"
      + "2027-01-06T09:00:01.0002Z b write x\n"
      + "2027-01-06T09:00:01.000350Z b commit\n"
      + "2027-01-06T09:00:01.000351Z a write x\n"
      + "2027-01-06T09:00:01.000999000Z a commit\n"
    expect run_command("--all", input: input) == reported(1, """
      5 statements in 2 transactions: 2 committed.
      1 lost update. 0 transactions left open while idle for 30s or more.

      Lost updates
      ============
      x: T1 (a) overwrote T2 (b)

                2027-01-06       T1 (a)                              | T2 (b)
        -------------------------------------------------------------+----------------
        line 1  09:00:01.000000  read x                              |
                                   (saw the row from before the log) |
        line 2  09:00:01.000200                                      | write x
                                                                     |   (overwritten)
        line 3  09:00:01.000350                                      | commit
        line 4  09:00:01.000351  write x                             |
                                   (without seeing line 2)           |
        line 5  09:00:01.000999  commit                              |

      Transactions
      ============
      T1 (a), committed
        line 1  2027-01-06T09:00:01.000000Z  read x  (saw the row from before the log)
        line 4  2027-01-06T09:00:01.000351Z  write x  (committed at line 5)
        line 5  2027-01-06T09:00:01.000999Z  commit

      T2 (b), committed
        line 2  2027-01-06T09:00:01.000200Z  write x  (committed at line 3)
        line 3  2027-01-06T09:00:01.000350Z  commit
      """)
  })
}

test "one statement's nanoseconds count, even if it isn't shown" with scenarios {
  with_tool(() => {
    input = "2027-01-06T09:00:01.1Z a read x\n"
      + "2027-01-06T09:00:01.2Z b write x\n"
      + "2027-01-06T09:00:01.3Z b commit\n"
      + "2027-01-06T09:00:01.4Z a write x\n"
      + "2027-01-06T09:00:01.5Z a commit\n"
      + "2027-01-06T09:00:01.500000001Z c read y\n"
    expect run_command("", input: input) == reported(1, """
      6 statements in 3 transactions: 2 committed, 1 still open.
      1 lost update. 0 transactions left open while idle for 30s or more.

      Lost updates
      ============
      x: T1 (a) overwrote T2 (b)

                2027-01-06          T1 (a)                              | T2 (b)
        ----------------------------------------------------------------+----------------
        line 1  09:00:01.100000000  read x                              |
                                      (saw the row from before the log) |
        line 2  09:00:01.200000000                                      | write x
                                                                        |   (overwritten)
        line 3  09:00:01.300000000                                      | commit
        line 4  09:00:01.400000000  write x                             |
                                      (without seeing line 2)           |
        line 5  09:00:01.500000000  commit                              |
      """)
  })
}

test "a leap second isn't shown as a tie with the millisecond before it" with scenarios {
  with_tool(() => {
    input = "2016-12-31T23:59:59.999Z a read x\n2016-12-31T23:59:60.5Z a commit\n"
    listing = run_command("--all", input: input).stdout
    expect listing.contains("T23:59:59.999000000Z  read x")
    expect listing.contains("T23:59:59.999999999Z  commit")
  })
}

// A time's milliseconds, microseconds or nanoseconds.
table Digits | text: Str {
  zero       | "000"
  low        | "001"
  high       | "900"
}

test "every time is shown exactly, with the fewest places that do that for all the logs" (
  drawn: [(Digits, Digits, Digits); 6],
  logged_groups: u8,
) with scenarios {
  fractions = drawn
    .map(((ms, us, ns)) => "{ms.text}{us.text}{ns.text}")
    .map(digits => digits[..3 + logged_groups % 3 * 3].pad_end(9, '0'))
  race = fractions[..5].sorted()
  statements = ["a read x", "b write x", "b commit", "a write x", "a commit"]
  with_tool(() => {
    write_file(
      "race.log",
      List.filled_by(5, at => "2027-01-06T09:00:01.{race[at]}Z {statements[at]}\n").join(""),
    )
    write_file("other.log", "1969-12-31T23:59:59.{fractions[5]}Z c commit\n")
    words = run_command("--all race.log other.log").stdout.words().map(word => "{word}")
    drawing = words.filter_map(word => word.strip_prefix("09:00:01.").map(digits => "{digits}"))
    listing = words.filter_map(word => "{try word.strip_suffix("Z")?.cut('.').1}")
    expect drawing.map(digits => digits.pad_end(9, '0')) == race
    expect listing.map(digits => digits.pad_end(9, '0')).sorted() == fractions.sorted()

    places = listing[0].size
    expect places is 3 | 6 | 9 and (drawing + listing).all(digits => digits.size == places)
    expect places == 3 or listing.any(digits => not digits.ends_with("000"))
  })
}

test "an autocommitted write is drawn once" with scenarios {
  with_tool(() => {
    script = "a begin; a read x; b write x v=1; a write x; a commit"
    drawing = report_from("Lost updates", "--autocommit", script)
    expect drawing.count("write x v=1") == 1 and drawing.contains("(overwritten)")
  })
}

test "a log can't send escapes to the terminal" with scenarios {
  with_tool(() => {
    script = "a! read x! !; b! write x! !; b! commit; a! write x!; a! release s!; a! commit"
    outcome = run_command("--all", input: log_text(script.replace("!", "\u{1b}[2J")))
    expect outcome.exit_code == 1 and not outcome.stdout.contains("\u{1b}")
  })
}

test "lists transactions left open while idle" with scenarios {
  with_tool(() => {
    script = "a write x; wait 39; a read y; b read y; wait 89; b rollback"
    expect report_from("Open while idle", "", script) == """
      Open while idle
      ===============
        Idle for  Transaction  Outcome      Until       After
        1m31s     T1 (a)       still open   end of log  line 2: read y
        1m30s     T2 (b)       rolled back  line 4      line 3: read y
        40s       T1 (a)       still open   line 2      line 1: write x
      """
    expect run_command("", input: log_text(script)).stdout.lines()[1]
      == "0 lost updates. 2 transactions left open while idle for 30s or more."
    expect report_from("Open while idle", "--idle 2m", script) == ""
    expect run_command("--idle=-1s").exit_code == 2
  })
}

test "a commit just after the write is a warning, and not a lost update" with scenarios {
  with_tool(() => {
    script = "a read x; b read x; a write x; b write x; a commit; b commit"
    expect run_command("", input: log_text(script)).exit_code == 0
    expect report_from("Warnings", "", script) == """
      Warnings
      ========
        line 4  T2 (b)  write x: overlaps T1 (a)'s write at line 3, which committed first
      """
    expect report_from("Warnings", "", script.replace("a commit", "a rollback")) == ""
  })
}

fn reported(exit_code: u8, report: Str) -> CommandResult {
  CommandResult { exit_code, stdout: "{report}\n" }
}

test "a rollback undoes a write whose begin was before the log" with scenarios {
  with_tool(() => {
    input = log_text("b begin; b read x; a write x; a rollback; b write x; b commit")
    expect run_command("--autocommit", input: input) == reported(0, """
      6 statements in 2 transactions: 1 committed, 1 rolled back.
      0 lost updates. 0 transactions left open while idle for 30s or more.

      Warnings
      ========
        line 4  T2 (a)  rollback: no begin, so its transaction is taken to be older than the log
      """)
  })
}

test "only a connection's first commit or rollback can lack its begin" with scenarios {
  with_tool(() => {
    input = log_text(
      "# rotated; a read x; b write x; a savepoint s; a write y; a rollback to s; a write x; a commit;"
        + "a write z; a rollback; b disconnect; c rollback; c write y; c rollback"
    )
    expect run_command("--autocommit --all", input: input) == reported(1, """
      13 statements in 8 transactions: 4 committed, 4 empty.
      1 lost update. 0 transactions left open while idle for 30s or more.

      Lost updates
      ============
      x: T1 (a) overwrote T2 (b)

                2027-01-06    T1 (a)                              | T2 (b)
        ----------------------------------------------------------+----------------
        line 2  09:00:02.000  read x                              |
                                (saw the row from before the log) |
        line 3  09:00:03.000                                      | write x
                                                                  |   (overwritten)
        line 7  09:00:07.000  write x                             |
                                (without seeing line 3)           |
        line 8  09:00:08.000  commit                              |

      Warnings
      ========
        line 8  T1 (a)  commit: no begin, so its transaction is taken to be older than the log

      Transactions
      ============
      T1 (a), committed
        line 2  2027-01-06T09:00:02.000Z  read x  (saw the row from before the log)
        line 4  2027-01-06T09:00:04.000Z  savepoint s
        line 5  2027-01-06T09:00:05.000Z  write y  (undone at line 6)
        line 6  2027-01-06T09:00:06.000Z  rollback to s
        line 7  2027-01-06T09:00:07.000Z  write x  (committed at line 8)
        line 8  2027-01-06T09:00:08.000Z  commit

      T2 (b), committed
        line 3  2027-01-06T09:00:03.000Z  write x  (committed at line 3)

      T3 (a), committed
        line 9  2027-01-06T09:00:09.000Z  write z  (committed at line 9)

      T4 (a), empty
        line 10  2027-01-06T09:00:10.000Z  rollback

      T5 (b), empty
        line 11  2027-01-06T09:00:11.000Z  disconnect

      T6 (c), empty
        line 12  2027-01-06T09:00:12.000Z  rollback

      T7 (c), committed
        line 13  2027-01-06T09:00:13.000Z  write y  (committed at line 13)

      T8 (c), empty
        line 14  2027-01-06T09:00:14.000Z  rollback
      """)
  })
}

test "a rollback to a savepoint outside a transaction is an error" with scenarios {
  with_tool(() => {
    script = "a begin; a commit; a savepoint s; a write x; a rollback to s; a rollback to s"
    write_file("app.log", log_text(script))
    expect run_command("--autocommit app.log") == CommandResult {
      exit_code: 2,
      stderr: "txlog: app.log:5: rollback to with no transaction open\n",
    }

    // The first in time is named, and not the first to be read.
    expect run_command("--autocommit app.log -", input: log_text("b rollback to s")).stderr
      == "txlog: -:1: rollback to with no transaction open\n"
    expect run_command("--autocommit", input: log_text("b read x; b rollback to s")).stderr
      == "txlog: -:2: rollback to with no transaction open\n"
    expect run_command("app.log").exit_code == 0
  })
}

test "a savepoint's name ignores case, and is shown as it was logged" with scenarios {
  with_tool(() => {
    input = log_text(
      "a read x; b write x; b commit; a write x; a savepoint SP; a write y;"
        + "a rollback to sp; a release Sp; a write X; a commit"
    )
    expect run_command("--all", input: input) == reported(1, """
      10 statements in 2 transactions: 2 committed.
      1 lost update. 0 transactions left open while idle for 30s or more.

      Lost updates
      ============
      x: T1 (a) overwrote T2 (b)

                 2027-01-06    T1 (a)                              | T2 (b)
        -----------------------------------------------------------+----------------
        line 1   09:00:01.000  read x                              |
                                 (saw the row from before the log) |
        line 2   09:00:02.000                                      | write x
                                                                   |   (overwritten)
        line 3   09:00:03.000                                      | commit
        line 4   09:00:04.000  write x                             |
                                 (without seeing line 2)           |
        line 10  09:00:10.000  commit                              |

      Transactions
      ============
      T1 (a), committed
        line 1   2027-01-06T09:00:01.000Z  read x  (saw the row from before the log)
        line 4   2027-01-06T09:00:04.000Z  write x  (committed at line 10)
        line 5   2027-01-06T09:00:05.000Z  savepoint SP
        line 6   2027-01-06T09:00:06.000Z  write y  (undone at line 7)
        line 7   2027-01-06T09:00:07.000Z  rollback to sp
        line 8   2027-01-06T09:00:08.000Z  release Sp
        line 9   2027-01-06T09:00:09.000Z  write X  (committed at line 10)
        line 10  2027-01-06T09:00:10.000Z  commit

      T2 (b), committed
        line 2  2027-01-06T09:00:02.000Z  write x  (committed at line 3)
        line 3  2027-01-06T09:00:03.000Z  commit
      """)
  })
}

test "a line can end in a lone CR" with scenarios {
  with_tool(() => {
    input = "# from an old export\r"
      + "2027-01-06T09:00:02Z a read x city=Leeds\r"
      + "2027-01-06T09:00:03Z b write x city=York\r\n"
      + "2027-01-06T09:00:04Z b commit\n"
      + "2027-01-06T09:00:05Z a write x city=Hull\r"
      + "2027-01-06T09:00:06Z a commit\r"
    expect run_command("", input: input) == reported(1, """
      5 statements in 2 transactions: 2 committed.
      1 lost update. 0 transactions left open while idle for 30s or more.

      Lost updates
      ============
      x: T1 (a) overwrote T2 (b)

                2027-01-06    T1 (a)                              | T2 (b)
        ----------------------------------------------------------+------------------
        line 2  09:00:02.000  read x city=Leeds                   |
                                (saw the row from before the log) |
        line 3  09:00:03.000                                      | write x city=York
                                                                  |   (overwritten)
        line 4  09:00:04.000                                      | commit
        line 5  09:00:05.000  write x city=Hull                   |
                                (without seeing line 3)           |
        line 6  09:00:06.000  commit                              |
      """)
  })
}

table Content | text: Str {
  empty       | ""
  spaces      | "  "
  comment     | "# a comment"
  bare        | "2027-01-06T09:00:00Z a begin"
  noted       | "2027-01-06T09:00:00Z a read x a note"
}

table Ending | text: Str {
  lf         | "\n"
  crlf       | "\r\n"
  cr         | "\r"
}

test "every statement is listed at its line, however the lines end" (lines: List<(Content, Ending)>)
    with scenarios {
  var input = "", number = 0, places = List<Text>()
  for (content, ending) in lines {
    line = content.text + ending.text
    completes_crlf = input.ends_with("\r") and line == "\n"
    if not completes_crlf { number += 1 }
    if content is :bare | :noted { places.push("line {number}") }
    input += line
  }

  with_tool(() => {
    listing = run_command("--all", input: input).stdout.lines()
    expect listing
        .filter(row => row.contains("Z  "))
        .map(row => "{row.cut_text("  2027").0.trim()}")
      == places
    expect run_command("", input: input + "cut off").stderr
      == "txlog: -:{number + 1}: expected a time, a connection and a statement\n"
  })
}

test "a log that's cut anywhere is refused, warned of, or has only whole statements" (
  lines: List<(Content, Ending)>,
  has_mark: Bool,
) with scenarios {
  whole = lines.last_items(3).map(((content, ending)) => content.text + ending.text).join("")
  with_tool(() => {
    for size in 0..=whole.size {
      kept = whole[..size]
      outcome = run_command("", input: if has_mark { "\u{feff}{kept}" } else { kept })
      as_lf = kept.replace("\r\n", "\n").replace("\r", "\n")
      last = as_lf.split('\n').last() else ""
      if outcome.exit_code == 2 {
        // Only a statement that's cut before its verb or its row is complete can't be read.
        expect last.starts_with("2") and not last.contains("begin") and not last.contains("read x")
        continue
      }

      warned = outcome.stdout.lines()
        .filter(row => row.ends_with(": no line end, so it may be cut short"))
        .map(row => "{row.cut_text("  T1").0.trim()}")
      wanted: List<Text> = if last.starts_with("2") { ["line {as_lf.count("\n") + 1}"] } else { [] }
      expect outcome.exit_code == 0 and warned == wanted
    }
  })
}

test "a last line with no line end counts, and gets a warning" with scenarios {
  with_tool(() => {
    input = log_text("""
      a begin; a read x p=555-0100; b write x p=555-0199; a write x p=555-0100; a commit
      """)
      + "2027-01-06T09:00:06Z b write x p=555-01"
    outcome = run_command("--fields --autocommit", input: input)
    expect outcome.exit_code == 1 and outcome.stdout.contains("x: put back, changed at line 6\n")
    expect outcome.stdout.ends_with(
      "\nWarnings\n========\n  line 6  T3 (b)  write x p=555-01: no line end, so it may be cut short\n"
    )
  })
}

test "each log can lack its last line end, and that warning comes last" with scenarios {
  with_tool(() => {
    write_file("a.log", "2027-01-06T09:00:01Z a savepoint s1\n2027-01-06T09:00:02Z a rollback to s")
    write_file("b.log", "2027-01-06T09:00:03Z b write x\n2027-01-06T09:00:04Z b commit\n# rotated")
    write_file("c.log", "2027-01-06T09:00:05Z c write y\n2027-01-06T09:00:06Z c commit")
    expect run_command("a.log b.log c.log") == reported(0, """
      6 statements in 3 transactions: 2 committed, 1 still open.
      0 lost updates. 0 transactions left open while idle for 30s or more.

      Warnings
      ========
        a.log:2  T1 (a)  rollback to s: no such savepoint, so it's taken to be older than the log
        a.log:2  T1 (a)  rollback to s: no line end, so it may be cut short
        c.log:2  T3 (c)  commit: no line end, so it may be cut short
      """)
  })
}

test "a note needn't be UTF-8, but a row must be" with scenarios {
  with_tool(() => {
    outcome = run_command("--all", input: concat(["2027-01-06T09:00:00Z a read x caf", [0xe9]]))
    expect outcome.exit_code == 0 and outcome.stdout.contains("  read x caf\u{fffd}  (saw ")
    expect run_command("", input: concat(["2027-01-06T09:00:00Z a read caf", [0xe9]]))
      == CommandResult { exit_code: 2, stderr: "txlog: -:1: the line isn't UTF-8\n" }
  })
}

// Each of these connections commits a write between a's read and a's write.
fn race_log(writers: [Str]) -> Text {
  var script = "a begin; a read x;"
  for index, writer in writers { script += "{writer} write x n={index + 1};" }
  log_text("{script} a write x n=0; a commit")
}

const eight_writers: [Str] = ["b-with-a-long-name", "c", "d", "e", "f", "g", "h", "i"]

test "a timeline lists only the latest five of the other writes" with scenarios {
  with_tool(() => {
    expect run_command("--autocommit", input: race_log(eight_writers)) == reported(1, """
      12 statements in 9 transactions: 9 committed.
      1 lost update. 0 transactions left open while idle for 30s or more.

      Lost updates
      ============
      x: T1 (a) overwrote T9 (i)

                 2027-01-06    T1 (a)                              | T9 (i)
        -----------------------------------------------------------+----------------
        line 2   09:00:02.000  read x                              |
                                 (saw the row from before the log) |
        line 10  09:00:10.000                                      | write x n=8
                                                                   |   (overwritten)
        line 11  09:00:11.000  write x n=0                         |
                                 (without seeing line 10)          |
        line 12  09:00:12.000  commit                              |

        These writes were also committed after the read, and never seen:
        line 5  T4 (d)  write x n=3
        line 6  T5 (e)  write x n=4
        line 7  T6 (f)  write x n=5
        line 8  T7 (g)  write x n=6
        line 9  T8 (h)  write x n=7
        and 2 earlier (see --all)
      """)
    expect run_command("--autocommit --idle 1h", input: race_log(List.filled(1200, "b"))).stdout
      .ends_with("write x n=1199\n  and 1,194 earlier (see --all)\n")
  })
}

test "a list of five writes is whole" with scenarios {
  with_tool(() => {
    input = race_log(["b", "c", "d", "e", "f", "g"])
    expect run_command("--autocommit", input: input) == reported(1, """
      10 statements in 7 transactions: 7 committed.
      1 lost update. 0 transactions left open while idle for 30s or more.

      Lost updates
      ============
      x: T1 (a) overwrote T7 (g)

                 2027-01-06    T1 (a)                              | T7 (g)
        -----------------------------------------------------------+----------------
        line 2   09:00:02.000  read x                              |
                                 (saw the row from before the log) |
        line 8   09:00:08.000                                      | write x n=6
                                                                   |   (overwritten)
        line 9   09:00:09.000  write x n=0                         |
                                 (without seeing line 8)           |
        line 10  09:00:10.000  commit                              |

        These writes were also committed after the read, and never seen:
        line 3  T2 (b)  write x n=1
        line 4  T3 (c)  write x n=2
        line 5  T4 (d)  write x n=3
        line 6  T5 (e)  write x n=4
        line 7  T6 (f)  write x n=5
      """)
  })
}

test "--all lists every write that was missed" with scenarios {
  with_tool(() => {
    expect run_command("--autocommit --all", input: race_log(eight_writers)) == reported(1, """
      12 statements in 9 transactions: 9 committed.
      1 lost update. 0 transactions left open while idle for 30s or more.

      Lost updates
      ============
      x: T1 (a) overwrote T9 (i)

                 2027-01-06    T1 (a)                              | T9 (i)
        -----------------------------------------------------------+----------------
        line 2   09:00:02.000  read x                              |
                                 (saw the row from before the log) |
        line 10  09:00:10.000                                      | write x n=8
                                                                   |   (overwritten)
        line 11  09:00:11.000  write x n=0                         |
                                 (without seeing line 10)          |
        line 12  09:00:12.000  commit                              |

        These writes were also committed after the read, and never seen:
        line 3  T2 (b-with-a-long-name)  write x n=1
        line 4  T3 (c)                   write x n=2
        line 5  T4 (d)                   write x n=3
        line 6  T5 (e)                   write x n=4
        line 7  T6 (f)                   write x n=5
        line 8  T7 (g)                   write x n=6
        line 9  T8 (h)                   write x n=7

      Transactions
      ============
      T1 (a), committed
        line 1   2027-01-06T09:00:01.000Z  begin
        line 2   2027-01-06T09:00:02.000Z  read x  (saw the row from before the log)
        line 11  2027-01-06T09:00:11.000Z  write x n=0  (committed at line 12)
        line 12  2027-01-06T09:00:12.000Z  commit

      T2 (b-with-a-long-name), committed
        line 3  2027-01-06T09:00:03.000Z  write x n=1  (committed at line 3)

      T3 (c), committed
        line 4  2027-01-06T09:00:04.000Z  write x n=2  (committed at line 4)

      T4 (d), committed
        line 5  2027-01-06T09:00:05.000Z  write x n=3  (committed at line 5)

      T5 (e), committed
        line 6  2027-01-06T09:00:06.000Z  write x n=4  (committed at line 6)

      T6 (f), committed
        line 7  2027-01-06T09:00:07.000Z  write x n=5  (committed at line 7)

      T7 (g), committed
        line 8  2027-01-06T09:00:08.000Z  write x n=6  (committed at line 8)

      T8 (h), committed
        line 9  2027-01-06T09:00:09.000Z  write x n=7  (committed at line 9)

      T9 (i), committed
        line 10  2027-01-06T09:00:10.000Z  write x n=8  (committed at line 10)
      """)
  })
}

// The report's lines, without padding, rules or blank lines.
fn without_layout(output: Str) -> List<Text> {
  output.lines()
    .map(line => line.words().list().join(" "))
    .filter(line => not line.bytes.all(byte => byte is '=' | '-' | '+'))
}

// Writes the toy database's logs, and returns the arguments that run the tool on them.
fn prepare(run: Run, lists_all: Bool) -> Text {
  var arguments = "--idle {idle_limit}"
  if run.autocommit { arguments += " --autocommit" }
  if lists_all { arguments += " --all" }
  for file, text in run.logs() {
    write_file(log_name(file), text)
    arguments += " {log_name(file)}"
  }

  arguments
}

// Runs the tool on the toy database's logs, checks all that it prints, and returns the report. If
// the logs are rightly refused, it mends them and runs it again.
fn checked_report(run: Run, lists_all: Bool) -> Text {
  outcome = run_command(prepare(run, lists_all))
  wanted = Expected(run)
  expect without_layout(outcome.stdout) == wanted.lines(lists_all)
  expect outcome.exit_code == wanted.exit_code() and outcome.stderr == wanted.error()
  if outcome.exit_code == 2 {
    return checked_report(run.without_stray_rollbacks(), lists_all)
  }

  outcome.stdout
}

test "prints what the toy database did, for any steps" (run: Run, lists_all: Bool) with scenarios {
  with_tool(() => { _ = checked_report(run, lists_all) })
}

test "prints what the toy database did, for busy logs" with scenarios {
  autocommit = each(false, true)
  with_tool(() => {
    var printed = ""
    for seed in 0..150 {
      layout = Layout.all[seed % 3]
      run = Run { steps: busy_steps(seed), layout, autocommit, is_cut: seed % 5 < 2 }
      printed += checked_report(run, lists_all: seed % 2 == 0)
    }

    // Otherwise the comparison would show little.
    for phrase in [
      "\n0 lost updates", "overwrote", "never seen", "overlaps", "no such savepoint",
      "already open", "end of log", "no line end",
    ] {
      expect printed.count(phrase) >= 5
    }

    expect printed.contains("\n2 lost updates")
    expect if autocommit {
      printed.count("no begin") >= 5
    } else {
      not printed.contains("no begin")
    }
  })
}

fn steps_of_a(ops: [Op]) -> List<Step> { ops.map(op => Step { client: :a, op, wait: :no_time }) }

test "prints what the toy database did, when one update misses many writes" with scenarios {
  autocommit = each(false, true)
  with_tool(() => {
    var printed = ""
    for length in 0..120 {
      others = (busy_steps(length) + busy_steps(length + 1)[..length]).filter(
        step => step.client is not :a
      )
      steps = steps_of_a([:begin, :read(:x)]) + others + steps_of_a([:write(:x), :commit])
      run = Run { steps, layout: Layout.all[length % 3], autocommit }
      short = checked_report(run, lists_all: false)
      expect short.lines()[..2] == checked_report(run, lists_all: true).lines()[..2]
      printed += short
    }

    expect printed.contains("  and 1 earlier") and printed.contains("  and 4 earlier")
  })
}

// Runs the tool with --fields and the options in `ignoring`, and returns its exit code and what
// they added to the report. Everything else has to be the same without them.
fn added_by_fields(arguments: Str, input: [u8] = "", ignoring: Str = "") -> CommandResult {
  plain = run_command(arguments, input: input)
  full = run_command("{ignoring} --fields {arguments}", input: input)
  start = plain.stdout.lines()[..2].sum(line => line.size + 1)
  end = start + full.stdout.size - plain.stdout.size
  expect CommandResult { ..full, stdout: full.stdout[..start] + full.stdout[end..] } == plain
  CommandResult { ..full, stdout: full.stdout[start..end] }
}

test "a write that didn't survive is no repair" with scenarios {
  with_tool(() => {
    input = log_text("""
      support read customers/42 phone=555-0100 city=Leeds;
      web read customers/42 phone=555-0100 city=Leeds;
      web write customers/42 phone=555-0199 city=Leeds; web commit;
      support write customers/42 phone=555-0100 city=York; support commit;
      web write customers/42 phone=555-0199; web rollback;
      job write customers/42 phone=555-0100 city=Hull; job commit;
      web write customers/42 phone=555-0199; web disconnect; fix write customers/42 phone=555-0199
      """)
    expect added_by_fields("", input) == reported(1, """
      1 lost edit, 1 unchanged since. 0 unsure.

      Lost edits
      ==========
      customers/42: put back, unchanged since
        was    phone=555-0100
        lost   phone=555-0199  (line 3)
        wrote  phone=555-0100  (line 5)
      """)
  })
}

test "lists each field that was lost, with quotes and all" with scenarios {
  with_tool(() => {
    input = log_text("""
      a read stock/1 left=10 name=\"Tea pot\" Bin=;
      b write stock/1 sold left=9 name=\"Tea \\\"pot\\\" x=1\" Bin=A=4; b commit;
      a write stock/1 name=\"Tea pot\" left=7 left=9 Bin=B x=2; a commit;
      c write stock/1 left=8 name=\"Tea \\\"pot\\\" x=1\"; c commit
      """)
    expect added_by_fields("", input) == reported(1, """
      3 lost edits, 1 unchanged since. 0 unsure.

      Lost edits
      ==========
      stock/1: clash, unchanged since
        was    Bin=
        lost   Bin=A=4  (line 2)
        wrote  Bin=B  (line 4)
      stock/1: clash, changed at line 6
        was    left=10
        lost   left=9  (line 2)
        wrote  left=9  (line 4)
      stock/1: put back, restored at line 6
        was    name="Tea pot"
        lost   name="Tea \\"pot\\" x=1"  (line 2)
        wrote  name="Tea pot"  (line 4)
      """)
  })
}

test "a value runs on to the next field, with its spacing" with scenarios {
  with_tool(() => {
    input = log_text("""
      a read x loaded city=New York name='Ann Lee' tier=1;
      b write x saved city=New Orleans name='Ann  Ray'  tier=1; b commit;
      a write x city=New York name='Ann Lee' tier=2; a commit;
      c write x city=New Orleans name='Ann Ray'; c commit
      """)
    expect added_by_fields("", input) == reported(1, """
      2 lost edits, 0 unchanged since. 0 unsure.

      Lost edits
      ==========
      x: put back, restored at line 6
        was    city=New York
        lost   city=New Orleans  (line 2)
        wrote  city=New York  (line 4)
      x: put back, changed at line 6
        was    name='Ann Lee'
        lost   name='Ann  Ray'  (line 2)
        wrote  name='Ann Lee'  (line 4)
      """)
  })
}

test "every missed commit counts, even those that a timeline leaves out" with scenarios {
  with_tool(() => {
    input = log_text("""
      a begin; a read x phone=1 city=Leeds; b write x phone=2 city=Leeds;
      b write x phone=2 city=York; b write x city=Leeds; b write x seen=1; b write x seen=2;
      b write x seen=3; b write x phone=2 seen=4; a write x phone=1 city=Hull; a commit; a begin;
      a read y n=1 m=1; b write y m=2; a write y n=3; b write y n=2; a commit
      """)
    expect added_by_fields("--autocommit", input) == reported(1, """
      1 lost edit, 1 unchanged since. 1 unsure.

      Lost edits
      ==========
      x: put back, unchanged since
        was    phone=1
        lost   phone=2  (line 3)
        wrote  phone=1  (line 10)
      y: unsure what line 15 overwrote
      """)
  })
}

test "an overlap makes an update unsure, even if it has entries" with scenarios {
  with_tool(() => {
    input = log_text("""
      a read x phone=1 city=Leeds; b write x phone=2; b commit;
      c write x phone=3 city=York; a write x phone=1 city=Leeds; c commit; a commit
      """)
    expect added_by_fields("", input) == reported(1, """
      1 lost edit, 1 unchanged since. 1 unsure.

      Lost edits
      ==========
      x: put back, unchanged since
        was    phone=1
        lost   phone=2  (line 2)
        wrote  phone=1  (line 5)
      x: unsure what line 5 overwrote
      """)
  })
}

test "only surviving writes set fields, and a commit's last mention wins" with scenarios {
  with_tool(() => {
    input = log_text("""
      a read x phone=1 city=Leeds; a read y phone=1 city=Leeds; b write x phone=2;
      b write y phone=2; b savepoint s; b write x phone=3 city=York; b write y; b rollback to s;
      b commit; a write x phone=1; a savepoint s; a write y phone=1; a rollback to s;
      a write y city=Hull; a write x city=Hull; a commit; c write x phone=2; c write x phone=1;
      c commit
      """)
    expect added_by_fields("", input) == reported(1, """
      1 lost edit, 1 unchanged since. 0 unsure.

      Lost edits
      ==========
      y: line 14 lost no edit
      x: put back, unchanged since
        was    phone=1
        lost   phone=2  (line 3)
        wrote  phone=1  (line 10)
      """)
  })
}

test "what a field was can come from an earlier commit" with scenarios {
  with_tool(() => {
    input = log_text("""
      c write x phone=1; c commit; c write x city=Leeds; c commit; a savepoint s;
      a write x phone=7 tier=7; a read x phone=7 city=Leeds tier=7; a rollback to s; a read y;
      b write x phone=2 city=Leeds tier=gold; b write y left=9; b commit;
      a write x phone=1 city=York tier=basic; a write y left=9; a commit
      """)
    expect added_by_fields("", input) == reported(1, """
      1 lost edit, 1 unchanged since. 2 unsure.

      Lost edits
      ==========
      x: put back, unchanged since
        was    phone=1
        lost   phone=2  (line 10)
        wrote  phone=1  (line 13)
      x: unsure, unchanged since
        was    unknown
        lost   tier=gold  (line 10)
        wrote  tier=basic  (line 13)
      y: unsure what line 14 overwrote
      """)
  })
}

test "a blank commit may have set anything" with scenarios {
  with_tool(() => {
    input = log_text("""
      c write y n=1; c commit; c write y by hand; c commit; a read x n=1; a read y;
      a read z n=1; b write x n=2; b write x n=2 memo=\"cut sho; b write y n=2; b write z n=2;
      b commit; a write x n=1; a write y n=1; a write z n=1; a commit; c write z n=2;
      c write z =2; c write z; c commit
      """)
    expect added_by_fields("", input) == reported(1, """
      1 lost edit, 0 unchanged since. 2 unsure.

      Lost edits
      ==========
      x: unsure what line 13 overwrote
      y: unsure, unchanged since
        was    unknown
        lost   n=2  (line 10)
        wrote  n=1  (line 14)
      z: put back, unknown from line 18
        was    n=1
        lost   n=2  (line 11)
        wrote  n=1  (line 15)
      """)
  })
}

test "a restored edit is followed to the next commit that may have changed it" with scenarios {
  with_tool(() => {
    input = log_text("""
      a begin; a read x m=1 n=1 p=1; b write x m=2 n=2 p=2; a write x m=1 n=1 p=1; a commit;
      fix write x m=2 n=2 p=2; c begin; c write x m=1 n=1 p=1; c rollback; d write x m=2 p=1;
      d write x n=3 p=2; d write x
      """)
    expect added_by_fields("--autocommit", input) == reported(1, """
      3 lost edits, 0 unchanged since. 0 unsure.

      Lost edits
      ==========
      x: put back, restored at line 6, then unknown from line 12
        was    m=1
        lost   m=2  (line 3)
        wrote  m=1  (line 4)
      x: put back, restored at line 6, then changed at line 11
        was    n=1
        lost   n=2  (line 3)
        wrote  n=1  (line 4)
      x: put back, restored at line 6, then changed at line 10
        was    p=1
        lost   p=2  (line 3)
        wrote  p=1  (line 4)
      """)
  })
}

test "repairs are taken in the order of their commits" with scenarios {
  with_tool(() => {
    write_file(
      "web.log",
      """
        2027-01-06T09:00:01Z a read x n=1
        2027-01-06T09:00:05Z a write x n=1
        2027-01-06T09:00:06Z a commit
        2027-01-06T09:00:07Z d write x n=5
        2027-01-06T09:00:09Z d commit
        """,
    )
    write_file(
      "job.log",
      """
        2027-01-06T09:00:02Z b write x n=2
        2027-01-06T09:00:03Z b commit
        2027-01-06T09:00:04Z c write x n=2
        2027-01-06T09:00:08Z c commit
        """,
    )
    expect added_by_fields("--all web.log job.log") == reported(1, """
      1 lost edit, 0 unchanged since. 0 unsure.

      Lost edits
      ==========
      x: put back, restored at job.log:3, then changed at web.log:4
        was    n=1
        lost   n=2  (job.log:1)
        wrote  n=1  (web.log:2)
      """)
  })
}

test "there's no section of lost edits if no update was lost" with scenarios {
  with_tool(() => {
    input = log_text("""
      a read x n=1; b write x n=2; a write x n=1; b commit; a commit
      """)
    expect added_by_fields("", input) == reported(0, """
      0 lost edits, 0 unchanged since. 0 unsure.
      """)
  })
}

test "fields are compared as bytes, and shown as notes are" with scenarios {
  with_tool(() => {
    script = "a read x! ?=<; b write x! ?=>\"\t!\" ; b commit; a write x! ?=>; a commit"
    input = log_text(script).bytes
      .replace("!", "\u{1b}")
      .replace("?", [0xff])
      .replace("<", [0xe8])
      .replace(">", [0xe9])
    expect added_by_fields("", input) == reported(1, """
      1 lost edit, 1 unchanged since. 0 unsure.

      Lost edits
      ==========
      x\u{fffd}: clash, unchanged since
        was    \u{fffd}=\u{fffd}
        lost   \u{fffd}=\u{fffd}" \u{fffd}"  (line 2)
        wrote  \u{fffd}=\u{fffd}  (line 4)
      """)
  })
}

test "an ignored field gets no entry, and isn't counted" with scenarios {
  with_tool(() => {
    input = log_text("""
      support read customers/42 phone=555-0100 city=Leeds last_seen=1;
      web read customers/42 phone=555-0100 city=Leeds last_seen=1;
      web write customers/42 phone=555-0199 city=Leeds last_seen=3; web commit;
      support write customers/42 phone=555-0100 city=York last_seen=5; support commit
      """)
    ignoring = "--ignore last_seen"
    expect added_by_fields("", input, ignoring) == reported(1, """
      1 lost edit, 1 unchanged since. 0 unsure. Ignoring last_seen.

      Lost edits
      ==========
      customers/42: put back, unchanged since
        was    phone=555-0100
        lost   phone=555-0199  (line 3)
        wrote  phone=555-0100  (line 5)
      """)
  })
}

test "an update whose entries were all ignored lost no edit" with scenarios {
  with_tool(() => {
    input = log_text("""
      support read customers/42 phone=555-0100 last_seen=1 updated_at=1;
      web write customers/42 phone=555-0100 last_seen=2 updated_at=2; web commit;
      support write customers/42 phone=555-0123 last_seen=1 updated_at=4; support commit
      """)
    ignoring = "--ignore updated_at --ignore last_seen --ignore updated_at"
    expect added_by_fields("", input, ignoring) == reported(1, """
      0 lost edits, 0 unchanged since. 0 unsure. Ignoring last_seen, updated_at.

      Lost edits
      ==========
      customers/42: line 4 lost no edit
      """)
  })
}

test "all the words of an ignored field's value are ignored" with scenarios {
  with_tool(() => {
    input = log_text("""
      a read x seen=6 Jan city=New York; b write x seen=7 Jan city=New York; b commit;
      a write x seen=8 Feb   city=New Delhi; a commit
      """)
    expect added_by_fields("", input, "--ignore seen") == reported(1, """
      0 lost edits, 0 unchanged since. 0 unsure. Ignoring seen.

      Lost edits
      ==========
      x: line 4 lost no edit
      """)
  })
}

test "--ignore takes one whole name, byte for byte" with scenarios {
  with_tool(() => {
    input = log_text("""
      one read r Seen=1 Zone1=x a=1 seen=1 seen_by=ann;
      two write r Seen=2 Zone1=y a=2 seen=2 seen_by=bob; two commit;
      one write r Seen=1 Zone1=z a=1 seen=4 seen_by=ann; one commit; fix write r a=2; fix commit
      """)
    ignoring = "--ignore seen --ignore a,b --ignore 'Zone*'"
    expect added_by_fields("", input, ignoring) == reported(1, """
      4 lost edits, 3 unchanged since. 0 unsure. Ignoring Zone*, a,b, seen.

      Lost edits
      ==========
      r: put back, unchanged since
        was    Seen=1
        lost   Seen=2  (line 2)
        wrote  Seen=1  (line 4)
      r: clash, unchanged since
        was    Zone1=x
        lost   Zone1=y  (line 2)
        wrote  Zone1=z  (line 4)
      r: put back, restored at line 6
        was    a=1
        lost   a=2  (line 2)
        wrote  a=1  (line 4)
      r: put back, unchanged since
        was    seen_by=ann
        lost   seen_by=bob  (line 2)
        wrote  seen_by=ann  (line 4)
      """)
  })
}

test "a write that names only ignored fields isn't blank" with scenarios {
  with_tool(() => {
    input = log_text("""
      web write customers/7 phone=555-0100; ping write customers/7 last_seen=2;
      support begin; support read customers/7; web write customers/7 phone=555-0199;
      ping write customers/7 last_seen=6; support write customers/7 phone=555-0100 last_seen=2;
      support commit; ping write customers/7 last_seen=9
      """)
    ignoring = "--ignore last_seen"
    expect added_by_fields("--autocommit", input, ignoring) == reported(1, """
      1 lost edit, 1 unchanged since. 0 unsure. Ignoring last_seen.

      Lost edits
      ==========
      customers/7: put back, unchanged since
        was    phone=555-0100
        lost   phone=555-0199  (line 5)
        wrote  phone=555-0100  (line 7)
      """)
  })
}

test "an ignored field can't make an update unsure, but a blank commit can" with scenarios {
  with_tool(() => {
    input = log_text("""
      a read x; a read y; a read z last_seen=0; b write x last_seen=4;
      b write y last_seen=5; b write z touched; b commit; a write x last_seen=8;
      a write y last_seen=5; a write z last_seen=10; a commit
      """)
    ignoring = "--ignore last_seen"
    expect added_by_fields("", input, ignoring) == reported(1, """
      0 lost edits, 0 unchanged since. 1 unsure. Ignoring last_seen.

      Lost edits
      ==========
      x: line 8 lost no edit
      y: line 9 lost no edit
      z: unsure what line 10 overwrote
      """)
  })
}

test "the summary names what's ignored even if no update was lost" with scenarios {
  with_tool(() => {
    input = log_text("""
      web read customers/42 last_seen=0; web write customers/42 last_seen=2; web commit
      """)
    ignoring = "--ignore last_seen"
    expect added_by_fields("", input, ignoring) == reported(0, """
      0 lost edits, 0 unchanged since. 0 unsure. Ignoring last_seen.
      """)
  })
}

test "an ignored name needn't be UTF-8, and is shown as notes are" with scenarios {
  with_tool(() => {
    script =
      "a read x <=1 >=1 -n=1; b write x <=2 >=2 -n=2; b commit; a write x <=1 >=3 -n=1; a commit"
    input = log_text(script).bytes.replace("<", [0xe8]).replace(">", [0xe9])
    ignoring = [
      system.decode_file_name([0xe9]),
      system.decode_file_name([0x80]),
      "é",
      "-n",
      "a\u{1b}\n",
    ]
      .map(name => "--ignore '{name}'")
      .join(" ")
    expect added_by_fields("", input, ignoring) == reported(1, """
      1 lost edit, 1 unchanged since. 0 unsure. Ignoring -n, a\u{fffd}\u{fffd}, \u{fffd}, é, \u{fffd}.

      Lost edits
      ==========
      x: put back, unchanged since
        was    \u{fffd}=1
        lost   \u{fffd}=2  (line 2)
        wrote  \u{fffd}=1  (line 4)
      """)
  })
}

test "--ignore is refused without --fields" with scenarios {
  with_tool(() => {
    input = log_text("web write customers/42 last_seen=2; web commit")
    expect run_command("--ignore last_seen", input: input)
      == CommandResult { exit_code: 2, stderr: "txlog: --ignore needs --fields (see --help)\n" }
  })
}

test "--ignore is refused with a name that no field could have" with scenarios {
  name = each("last_seen=2", "", "=", `a"b"`, "a b", " a", "a\t")
  with_tool(() => {
    input = log_text("web write customers/42 last_seen=2; web commit")
    expect run_command("--fields --ignore phone --ignore '{name}'", input: input) == CommandResult {
      exit_code: 2,
      stderr: "txlog: --ignore needs a field's name, which can't be empty or have =, a double quote, a space or a tab (see --help)\n",
    }
  })
}

// Checks what --fields adds to the report of the toy database's logs, and returns that.
fn checked_edits(drawn: Run, lists_all: Bool, ignored: [Field] = []) -> Text {
  run = drawn.without_stray_rollbacks()
  ignoring = ignored.map(field => "--ignore {field.name}").join(" ")
  added = added_by_fields(prepare(run, lists_all), ignoring: ignoring).stdout
  expect without_layout(added) == Expected(run).lost_edits(ignored)
  added
}

test "lists the toy database's lost edits, for any steps" (run: Run, lists_all: Bool)
    with scenarios {
  with_tool(() => { _ = checked_edits(run, lists_all) })
}

// Half of these have an update that misses many commits, and then more commits.
fn busy_run_with_notes(seed: Int, autocommit: Bool) -> Run {
  others = busy_steps(seed + 1).filter(step => step.client is not :a)
  start = steps_of_a([:begin, :read(:x)]) + others + steps_of_a([:write(:x), :commit])
  steps = if seed % 4 < 2 { start + busy_steps(seed) } else { busy_steps(seed) }
  Run { steps: with_notes(steps, seed), layout: Layout.all[seed % 3], autocommit }
}

test "lists the toy database's lost edits, for busy logs" with scenarios {
  autocommit = each(false, true)
  with_tool(() => {
    var printed = ""
    for seed in 0..400 {
      printed += checked_edits(busy_run_with_notes(seed, autocommit), lists_all: seed % 2 == 0)
    }

    // Otherwise the comparison would show little.
    for phrase in [
      "put back,", "clash,", "unsure,", ", unchanged since", "restored at", "changed at",
      "unknown from", "then changed at", "then unknown from", "unsure what", "lost no edit",
    ] {
      expect printed.count(phrase) >= 5
    }
  })
}

test "ignores the toy database's fields, for any steps" (
  run: Run,
  lists_all: Bool,
  ignored: List<Field>,
) with scenarios {
  with_tool(() => { _ = checked_edits(run, lists_all, ignored) })
}

// The four lines of each entry for this field.
fn entries_for(field: Field, added: Str) -> List<Text> {
  lines = added.lines()
  var entries = List<Text>()
  for at, line in lines {
    if line.starts_with("  wrote  {field.name}=") { entries.push(lines[at - 3..at + 1].join("\n")) }
  }

  entries
}

test "ignoring one field leaves the other's entries as they were, for busy logs" with scenarios {
  (ignored, other) = each((Field.m, Field.n), (Field.n, Field.m))
  autocommit = each(false, true)
  with_tool(() => {
    var kept = 0, dropped = 0
    for seed in 0..150 {
      run = busy_run_with_notes(seed, autocommit)
      before = checked_edits(run, lists_all: false)
      after = checked_edits(run, lists_all: false, ignored: [ignored])
      expect entries_for(other, after) == entries_for(other, before)
      expect entries_for(ignored, after).is_empty()
      kept += entries_for(other, before).size
      dropped += entries_for(ignored, before).size
    }

    expect kept >= 20 and dropped >= 20  // Otherwise the comparison would show little.
  })
}

// Busy logs seldom overlap a lost update, so this tries every note on two writes that do.
test "ignores the toy database's fields when writes overlap an update" with scenarios {
  ignored: List<Field> = each([], [:m], [:n], [:n, :m])
  notes = [Note {}, Note { m: :q }, Note { n: :q }, Note { m: :q, n: :q }]
  with_tool(() => {
    for number in 0..notes.size.pow(4) {
      chosen = List.filled_by(4, digit => notes[number / notes.size.pow(digit) % notes.size])
      script: List<(Client, Op, Note)> = [
        (:a, :read(:x), Note { m: :p }),
        (:b, :write(:x), chosen[0]),
        (:b, :commit, Note {}),
        (:a, :write(:x), chosen[1]),
        (:b, :write(:x), chosen[2]),
        (:b, :commit, Note {}),
        (:c, :write(:x), chosen[3]),
        (:c, :commit, Note {}),
        (:a, :commit, Note {}),
      ]
      steps = script.map(((client, op, note)) => Step { client, op, wait: :no_time, note })
      _ = checked_edits(
        Run { steps, layout: :single, autocommit: false },
        lists_all: false,
        ignored: ignored,
      )
    }
  })
}
