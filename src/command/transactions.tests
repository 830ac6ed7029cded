// How transactions are counted and listed, with their reads, savepoints and warnings.
import server/scenarios { run_command }
import ../helpers { log_text }
import ../main { with_tool }
import ./running { report_from, reported, write_a_and_b_logs }

test "counts the transactions by how they ended" with scenarios {
  with_tool(() => {
    input = log_text(
      "a read x; a commit; a disconnect; b read x; b rollback; c read x; c disconnect; d read x"
    )
    expect run_command("", input: input).stdout.lines()[0]
      == "8 statements in 5 transactions: 1 committed, 1 rolled back, 1 ended by a disconnect, 1 still open, 1 empty."
    expect run_command("--autocommit", input: input).stdout.lines()[0]
      == "8 statements in 6 transactions: 3 committed, 1 rolled back, 2 empty."
    expect run_command("--all").stdout.lines()[0] == "0 statements in 0 transactions."
  })
}

test "--all lists each statement under its transaction" with scenarios {
  with_tool(() => {
    script = "a write x v=1; a savepoint s; b write z; a write y; a rollback to s; a commit"
    expect report_from("Transactions", "--all", script) == """
      Transactions
      ============
      T1 (a), committed
        line 1  2027-01-06T09:00:01.000Z  write x v=1  (committed at line 6)
        line 2  2027-01-06T09:00:02.000Z  savepoint s
        line 4  2027-01-06T09:00:04.000Z  write y  (undone at line 5)
        line 5  2027-01-06T09:00:05.000Z  rollback to s
        line 6  2027-01-06T09:00:06.000Z  commit

      T2 (b), still open
        line 3  2027-01-06T09:00:03.000Z  write z  (not committed)
      """
    expect report_from("Transactions", "", script) == ""

    write_a_and_b_logs()
    expect report_from("Transactions", "--all a.log b.log").contains("  b.log:2  ")
  })
}

test "--all says what each read saw" with scenarios {
  with_tool(() => {
    script = "a read x; a write x; a read x; a commit; b read x"
    listing = report_from("Transactions", "--all", script)
    expect listing.lines().filter_map(line => line.cut_text("  (saw ").1?.trim_suffix(")"))
      == ["the row from before the log", "its own write at line 2", "T1 (a)'s write at line 2"]
  })
}

test "warns of what it had to guess" with scenarios {
  with_tool(() => {
    expect report_from("Warnings", "", "a begin; a begin; a rollback to s") == """
      Warnings
      ========
        line 2  T1 (a)  begin: a transaction was already open, and it carries on
        line 3  T1 (a)  rollback to s: no such savepoint, so it's taken to be older than the log
      """
  })
}

test "a savepoint's name ignores case, and is shown as it was logged" with scenarios {
  with_tool(() => {
    input = log_text(
      "a read x; b write x; b commit; a write x; a savepoint SP; a write y;"
        + "a rollback to sp; a release Sp; a write X; a commit"
    )
    expect run_command("--all", input: input) == reported(1, """
      10 statements in 2 transactions: 2 committed.
      1 lost update. 0 transactions left open while idle for 30s or more.

      Lost updates
      ============
      x: T1 (a) overwrote T2 (b)

                 2027-01-06    T1 (a)                              | T2 (b)
        -----------------------------------------------------------+----------------
        line 1   09:00:01.000  read x                              |
                                 (saw the row from before the log) |
        line 2   09:00:02.000                                      | write x
                                                                   |   (overwritten)
        line 3   09:00:03.000                                      | commit
        line 4   09:00:04.000  write x                             |
                                 (without seeing line 2)           |
        line 10  09:00:10.000  commit                              |

      Transactions
      ============
      T1 (a), committed
        line 1   2027-01-06T09:00:01.000Z  read x  (saw the row from before the log)
        line 4   2027-01-06T09:00:04.000Z  write x  (committed at line 10)
        line 5   2027-01-06T09:00:05.000Z  savepoint SP
        line 6   2027-01-06T09:00:06.000Z  write y  (undone at line 7)
        line 7   2027-01-06T09:00:07.000Z  rollback to sp
        line 8   2027-01-06T09:00:08.000Z  release Sp
        line 9   2027-01-06T09:00:09.000Z  write X  (committed at line 10)
        line 10  2027-01-06T09:00:10.000Z  commit

      T2 (b), committed
        line 2  2027-01-06T09:00:02.000Z  write x  (committed at line 3)
        line 3  2027-01-06T09:00:03.000Z  commit
      """)
  })
}
