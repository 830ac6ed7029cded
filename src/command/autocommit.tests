// What --autocommit makes of a log that starts inside a transaction.
import server/scenarios { CommandResult, run_command, write_file }
import ../helpers { log_text }
import ../main { with_tool }
import ./running { reported }

test "a rollback undoes a write whose begin was before the log" with scenarios {
  with_tool(() => {
    input = log_text("b begin; b read x; a write x; a rollback; b write x; b commit")
    expect run_command("--autocommit", input: input) == reported(0, """
      6 statements in 2 transactions: 1 committed, 1 rolled back.
      0 lost updates. 0 transactions left open while idle for 30s or more.

      Warnings
      ========
        line 4  T2 (a)  rollback: no begin, so its transaction is taken to be older than the log
      """)
  })
}

test "only a connection's first commit or rollback can lack its begin" with scenarios {
  with_tool(() => {
    input = log_text(
      "# rotated; a read x; b write x; a savepoint s; a write y; a rollback to s; a write x; a commit;"
        + "a write z; a rollback; b disconnect; c rollback; c write y; c rollback"
    )
    expect run_command("--autocommit --all", input: input) == reported(1, """
      13 statements in 8 transactions: 4 committed, 4 empty.
      1 lost update. 0 transactions left open while idle for 30s or more.

      Lost updates
      ============
      x: T1 (a) overwrote T2 (b)

                2027-01-06    T1 (a)                              | T2 (b)
        ----------------------------------------------------------+----------------
        line 2  09:00:02.000  read x                              |
                                (saw the row from before the log) |
        line 3  09:00:03.000                                      | write x
                                                                  |   (overwritten)
        line 7  09:00:07.000  write x                             |
                                (without seeing line 3)           |
        line 8  09:00:08.000  commit                              |

      Warnings
      ========
        line 8  T1 (a)  commit: no begin, so its transaction is taken to be older than the log

      Transactions
      ============
      T1 (a), committed
        line 2  2027-01-06T09:00:02.000Z  read x  (saw the row from before the log)
        line 4  2027-01-06T09:00:04.000Z  savepoint s
        line 5  2027-01-06T09:00:05.000Z  write y  (undone at line 6)
        line 6  2027-01-06T09:00:06.000Z  rollback to s
        line 7  2027-01-06T09:00:07.000Z  write x  (committed at line 8)
        line 8  2027-01-06T09:00:08.000Z  commit

      T2 (b), committed
        line 3  2027-01-06T09:00:03.000Z  write x  (committed at line 3)

      T3 (a), committed
        line 9  2027-01-06T09:00:09.000Z  write z  (committed at line 9)

      T4 (a), empty
        line 10  2027-01-06T09:00:10.000Z  rollback

      T5 (b), empty
        line 11  2027-01-06T09:00:11.000Z  disconnect

      T6 (c), empty
        line 12  2027-01-06T09:00:12.000Z  rollback

      T7 (c), committed
        line 13  2027-01-06T09:00:13.000Z  write y  (committed at line 13)

      T8 (c), empty
        line 14  2027-01-06T09:00:14.000Z  rollback
      """)
  })
}

test "a rollback to a savepoint outside a transaction is an error" with scenarios {
  with_tool(() => {
    script = "a begin; a commit; a savepoint s; a write x; a rollback to s; a rollback to s"
    write_file("app.log", log_text(script))
    expect run_command("--autocommit app.log") == CommandResult {
      exit_code: 2,
      stderr: "txlog: app.log:5: rollback to with no transaction open\n",
    }

    // The first in time is named, and not the first to be read.
    expect run_command("--autocommit app.log -", input: log_text("b rollback to s")).stderr
      == "txlog: -:1: rollback to with no transaction open\n"
    expect run_command("--autocommit", input: log_text("b read x; b rollback to s")).stderr
      == "txlog: -:2: rollback to with no transaction open\n"
    expect run_command("app.log").exit_code == 0
  })
}
