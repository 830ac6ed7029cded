// Lost updates, their timelines and the writes that are listed below those.
import server/scenarios { run_command }
import ../helpers { log_text }
import ../main { with_tool }
import ./running { report_from, reported, write_a_and_b_logs }

// Each of these connections commits a write between a's read and a's write.
fn race_log(writers: [Str]) -> Text {
  var script = "a begin; a read x;"
  for index, writer in writers { script += "{writer} write x n={index + 1};" }
  log_text("{script} a write x n=0; a commit")
}

const eight_writers: [Str] = ["b-with-a-long-name", "c", "d", "e", "f", "g", "h", "i"]

test "the exit code says whether an update was lost" with scenarios {
  with_tool(() => {
    write_a_and_b_logs()
    expect run_command("a.log").exit_code == 0
    expect run_command("a.log b.log").exit_code == 1
  })
}

test "a commit just after the write is a warning, and not a lost update" with scenarios {
  with_tool(() => {
    script = "a read x; b read x; a write x; b write x; a commit; b commit"
    expect run_command("", input: log_text(script)).exit_code == 0
    expect report_from("Warnings", "", script) == """
      Warnings
      ========
        line 4  T2 (b)  write x: overlaps T1 (a)'s write at line 3, which committed first
      """
    expect report_from("Warnings", "", script.replace("a commit", "a rollback")) == ""
  })
}

test "draws a lost update as two columns" with scenarios {
  with_tool(() => {
    script = "a read x v=0; c write x v=1; c commit; b read x; b write x v=2; b commit; a write x v=3; a commit"
    expect report_from("Lost updates", "", script) == """
      Lost updates
      ============
      x: T1 (a) overwrote T3 (b)

                2027-01-06    T1 (a)                              | T3 (b)
        ----------------------------------------------------------+---------------------------------
        line 1  09:00:01.000  read x v=0                          |
                                (saw the row from before the log) |
        line 4  09:00:04.000                                      | read x
                                                                  |   (saw T2 (c)'s write at line 2)
        line 5  09:00:05.000                                      | write x v=2
                                                                  |   (overwritten)
        line 6  09:00:06.000                                      | commit
        line 7  09:00:07.000  write x v=3                         |
                                (without seeing line 5)           |
        line 8  09:00:08.000  commit                              |

        These writes were also committed after the read, and never seen:
        line 2  T2 (c)  write x v=1
      """
  })
}

test "an autocommitted write is drawn once" with scenarios {
  with_tool(() => {
    script = "a begin; a read x; b write x v=1; a write x; a commit"
    drawing = report_from("Lost updates", "--autocommit", script)
    expect drawing.count("write x v=1") == 1 and drawing.contains("(overwritten)")
  })
}

test "a timeline lists only the latest five of the other writes" with scenarios {
  with_tool(() => {
    expect run_command("--autocommit", input: race_log(eight_writers)) == reported(1, """
      12 statements in 9 transactions: 9 committed.
      1 lost update. 0 transactions left open while idle for 30s or more.

      Lost updates
      ============
      x: T1 (a) overwrote T9 (i)

                 2027-01-06    T1 (a)                              | T9 (i)
        -----------------------------------------------------------+----------------
        line 2   09:00:02.000  read x                              |
                                 (saw the row from before the log) |
        line 10  09:00:10.000                                      | write x n=8
                                                                   |   (overwritten)
        line 11  09:00:11.000  write x n=0                         |
                                 (without seeing line 10)          |
        line 12  09:00:12.000  commit                              |

        These writes were also committed after the read, and never seen:
        line 5  T4 (d)  write x n=3
        line 6  T5 (e)  write x n=4
        line 7  T6 (f)  write x n=5
        line 8  T7 (g)  write x n=6
        line 9  T8 (h)  write x n=7
        and 2 earlier (see --all)
      """)
    expect run_command("--autocommit --idle 1h", input: race_log(List.filled(1200, "b"))).stdout
      .ends_with("write x n=1199\n  and 1,194 earlier (see --all)\n")
  })
}

test "a list of five writes is whole" with scenarios {
  with_tool(() => {
    input = race_log(["b", "c", "d", "e", "f", "g"])
    expect run_command("--autocommit", input: input) == reported(1, """
      10 statements in 7 transactions: 7 committed.
      1 lost update. 0 transactions left open while idle for 30s or more.

      Lost updates
      ============
      x: T1 (a) overwrote T7 (g)

                 2027-01-06    T1 (a)                              | T7 (g)
        -----------------------------------------------------------+----------------
        line 2   09:00:02.000  read x                              |
                                 (saw the row from before the log) |
        line 8   09:00:08.000                                      | write x n=6
                                                                   |   (overwritten)
        line 9   09:00:09.000  write x n=0                         |
                                 (without seeing line 8)           |
        line 10  09:00:10.000  commit                              |

        These writes were also committed after the read, and never seen:
        line 3  T2 (b)  write x n=1
        line 4  T3 (c)  write x n=2
        line 5  T4 (d)  write x n=3
        line 6  T5 (e)  write x n=4
        line 7  T6 (f)  write x n=5
      """)
  })
}

test "--all lists every write that was missed" with scenarios {
  with_tool(() => {
    expect run_command("--autocommit --all", input: race_log(eight_writers)) == reported(1, """
      12 statements in 9 transactions: 9 committed.
      1 lost update. 0 transactions left open while idle for 30s or more.

      Lost updates
      ============
      x: T1 (a) overwrote T9 (i)

                 2027-01-06    T1 (a)                              | T9 (i)
        -----------------------------------------------------------+----------------
        line 2   09:00:02.000  read x                              |
                                 (saw the row from before the log) |
        line 10  09:00:10.000                                      | write x n=8
                                                                   |   (overwritten)
        line 11  09:00:11.000  write x n=0                         |
                                 (without seeing line 10)          |
        line 12  09:00:12.000  commit                              |

        These writes were also committed after the read, and never seen:
        line 3  T2 (b-with-a-long-name)  write x n=1
        line 4  T3 (c)                   write x n=2
        line 5  T4 (d)                   write x n=3
        line 6  T5 (e)                   write x n=4
        line 7  T6 (f)                   write x n=5
        line 8  T7 (g)                   write x n=6
        line 9  T8 (h)                   write x n=7

      Transactions
      ============
      T1 (a), committed
        line 1   2027-01-06T09:00:01.000Z  begin
        line 2   2027-01-06T09:00:02.000Z  read x  (saw the row from before the log)
        line 11  2027-01-06T09:00:11.000Z  write x n=0  (committed at line 12)
        line 12  2027-01-06T09:00:12.000Z  commit

      T2 (b-with-a-long-name), committed
        line 3  2027-01-06T09:00:03.000Z  write x n=1  (committed at line 3)

      T3 (c), committed
        line 4  2027-01-06T09:00:04.000Z  write x n=2  (committed at line 4)

      T4 (d), committed
        line 5  2027-01-06T09:00:05.000Z  write x n=3  (committed at line 5)

      T5 (e), committed
        line 6  2027-01-06T09:00:06.000Z  write x n=4  (committed at line 6)

      T6 (f), committed
        line 7  2027-01-06T09:00:07.000Z  write x n=5  (committed at line 7)

      T7 (g), committed
        line 8  2027-01-06T09:00:08.000Z  write x n=6  (committed at line 8)

      T8 (h), committed
        line 9  2027-01-06T09:00:09.000Z  write x n=7  (committed at line 9)

      T9 (i), committed
        line 10  2027-01-06T09:00:10.000Z  write x n=8  (committed at line 10)
      """)
  })
}
