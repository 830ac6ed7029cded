// What --fields adds to the report.
import server/scenarios { run_command, write_file }
import ../helpers { log_text }
import ../main { with_tool }
import ./running { added_by_fields, reported }

test "lists each field that was lost, with quotes and all" with scenarios {
  with_tool(() => {
    input = log_text("""
      a read stock/1 left=10 name=\"Tea pot\" Bin=;
      b write stock/1 sold left=9 name=\"Tea \\\"pot\\\" x=1\" Bin=A=4; b commit;
      a write stock/1 name=\"Tea pot\" left=7 left=9 Bin=B x=2; a commit;
      c write stock/1 left=8 name=\"Tea \\\"pot\\\" x=1\"; c commit
      """)
    expect added_by_fields("", input) == reported(1, """
      3 lost edits, 1 unchanged since. 0 unsure.

      Lost edits
      ==========
      stock/1: clash, unchanged since
        was    Bin=
        lost   Bin=A=4  (line 2)
        wrote  Bin=B  (line 4)
      stock/1: clash, changed at line 6
        was    left=10
        lost   left=9  (line 2)
        wrote  left=9  (line 4)
      stock/1: put back, restored at line 6
        was    name="Tea pot"
        lost   name="Tea \\"pot\\" x=1"  (line 2)
        wrote  name="Tea pot"  (line 4)
      """)
  })
}

test "a value runs on to the next field, with its spacing" with scenarios {
  with_tool(() => {
    input = log_text("""
      a read x loaded city=New York name='Ann Lee' tier=1;
      b write x saved city=New Orleans name='Ann  Ray'  tier=1; b commit;
      a write x city=New York name='Ann Lee' tier=2; a commit;
      c write x city=New Orleans name='Ann Ray'; c commit
      """)
    expect added_by_fields("", input) == reported(1, """
      2 lost edits, 0 unchanged since. 0 unsure.

      Lost edits
      ==========
      x: put back, restored at line 6
        was    city=New York
        lost   city=New Orleans  (line 2)
        wrote  city=New York  (line 4)
      x: put back, changed at line 6
        was    name='Ann Lee'
        lost   name='Ann  Ray'  (line 2)
        wrote  name='Ann Lee'  (line 4)
      """)
  })
}

test "fields are compared as bytes, and shown as notes are" with scenarios {
  with_tool(() => {
    script = "a read x! ?=<; b write x! ?=>\"\t!\" ; b commit; a write x! ?=>; a commit"
    input = log_text(script).bytes
      .replace("!", "\u{1b}")
      .replace("?", [0xff])
      .replace("<", [0xe8])
      .replace(">", [0xe9])
    expect added_by_fields("", input) == reported(1, """
      1 lost edit, 1 unchanged since. 0 unsure.

      Lost edits
      ==========
      x\u{fffd}: clash, unchanged since
        was    \u{fffd}=\u{fffd}
        lost   \u{fffd}=\u{fffd}" \u{fffd}"  (line 2)
        wrote  \u{fffd}=\u{fffd}  (line 4)
      """)
  })
}

test "a tab is shown as a space, and only a timeline joins runs of spaces" with scenarios {
  with_tool(() => {
    input = "2027-01-06T09:00:01Z a read c/1 memo=\"call back\"\n"
      + "2027-01-06T09:00:02Z b write c/1 memo=\"moved to 東京,\tnew   address follows by post next week\"\n"
      + "2027-01-06T09:00:03Z b commit\n"
      + "2027-01-06T09:00:04Z a write c/1 memo=\"call back\"\n"
      + "2027-01-06T09:00:05Z a commit\n"
    expect run_command("--fields", input: input) == reported(1, """
      5 statements in 2 transactions: 2 committed.
      1 lost update. 0 transactions left open while idle for 30s or more.
      1 lost edit, 1 unchanged since. 0 unsure.

      Lost edits
      ==========
      c/1: put back, unchanged since
        was    memo="call back"
        lost   memo="moved to 東京, new   address follows by post next week"  (line 2)
        wrote  memo="call back"  (line 4)

      Lost updates
      ============
      c/1: T1 (a) overwrote T2 (b)

                2027-01-06    T1 (a)                              | T2 (b)
        ----------------------------------------------------------+-----------------------------------
        line 1  09:00:01.000  read c/1 memo="call back"           |
                                (saw the row from before the log) |
        line 2  09:00:02.000                                      | write c/1 memo="moved to 東京, new
                                                                  | address follows by post next week"
                                                                  |   (overwritten)
        line 3  09:00:03.000                                      | commit
        line 4  09:00:04.000  write c/1 memo="call back"          |
                                (without seeing line 2)           |
        line 5  09:00:05.000  commit                              |
      """)
  })
}

test "there's no section of lost edits if no update was lost" with scenarios {
  with_tool(() => {
    input = log_text("""
      a read x n=1; b write x n=2; a write x n=1; b commit; a commit
      """)
    expect added_by_fields("", input) == reported(0, """
      0 lost edits, 0 unchanged since. 0 unsure.
      """)
  })
}

test "only surviving writes set fields, and a commit's last mention wins" with scenarios {
  with_tool(() => {
    input = log_text("""
      a read x phone=1 city=Leeds; a read y phone=1 city=Leeds; b write x phone=2;
      b write y phone=2; b savepoint s; b write x phone=3 city=York; b write y; b rollback to s;
      b commit; a write x phone=1; a savepoint s; a write y phone=1; a rollback to s;
      a write y city=Hull; a write x city=Hull; a commit; c write x phone=2; c write x phone=1;
      c commit
      """)
    expect added_by_fields("", input) == reported(1, """
      1 lost edit, 1 unchanged since. 0 unsure.

      Lost edits
      ==========
      y: line 14 lost no edit
      x: put back, unchanged since
        was    phone=1
        lost   phone=2  (line 3)
        wrote  phone=1  (line 10)
      """)
  })
}

test "what a field was can come from an earlier commit" with scenarios {
  with_tool(() => {
    input = log_text("""
      c write x phone=1; c commit; c write x city=Leeds; c commit; a savepoint s;
      a write x phone=7 tier=7; a read x phone=7 city=Leeds tier=7; a rollback to s; a read y;
      b write x phone=2 city=Leeds tier=gold; b write y left=9; b commit;
      a write x phone=1 city=York tier=basic; a write y left=9; a commit
      """)
    expect added_by_fields("", input) == reported(1, """
      1 lost edit, 1 unchanged since. 2 unsure.

      Lost edits
      ==========
      x: put back, unchanged since
        was    phone=1
        lost   phone=2  (line 10)
        wrote  phone=1  (line 13)
      x: unsure, unchanged since
        was    unknown
        lost   tier=gold  (line 10)
        wrote  tier=basic  (line 13)
      y: unsure what line 14 overwrote
      """)
  })
}

test "every missed commit counts, even those that a timeline leaves out" with scenarios {
  with_tool(() => {
    input = log_text("""
      a begin; a read x phone=1 city=Leeds; b write x phone=2 city=Leeds;
      b write x phone=2 city=York; b write x city=Leeds; b write x seen=1; b write x seen=2;
      b write x seen=3; b write x phone=2 seen=4; a write x phone=1 city=Hull; a commit; a begin;
      a read y n=1 m=1; b write y m=2; a write y n=3; b write y n=2; a commit
      """)
    expect added_by_fields("--autocommit", input) == reported(1, """
      1 lost edit, 1 unchanged since. 1 unsure.

      Lost edits
      ==========
      x: put back, unchanged since
        was    phone=1
        lost   phone=2  (line 3)
        wrote  phone=1  (line 10)
      y: unsure what line 15 overwrote
      """)
  })
}

test "an overlap makes an update unsure, even if it has entries" with scenarios {
  with_tool(() => {
    input = log_text("""
      a read x phone=1 city=Leeds; b write x phone=2; b commit;
      c write x phone=3 city=York; a write x phone=1 city=Leeds; c commit; a commit
      """)
    expect added_by_fields("", input) == reported(1, """
      1 lost edit, 1 unchanged since. 1 unsure.

      Lost edits
      ==========
      x: put back, unchanged since
        was    phone=1
        lost   phone=2  (line 2)
        wrote  phone=1  (line 5)
      x: unsure what line 5 overwrote
      """)
  })
}

test "a blank commit may have set anything" with scenarios {
  with_tool(() => {
    input = log_text("""
      c write y n=1; c commit; c write y by hand; c commit; a read x n=1; a read y;
      a read z n=1; b write x n=2; b write x n=2 memo=\"cut sho; b write y n=2; b write z n=2;
      b commit; a write x n=1; a write y n=1; a write z n=1; a commit; c write z n=2;
      c write z =2; c write z; c commit
      """)
    expect added_by_fields("", input) == reported(1, """
      1 lost edit, 0 unchanged since. 2 unsure.

      Lost edits
      ==========
      x: unsure what line 13 overwrote
      y: unsure, unchanged since
        was    unknown
        lost   n=2  (line 10)
        wrote  n=1  (line 14)
      z: put back, unknown from line 18
        was    n=1
        lost   n=2  (line 11)
        wrote  n=1  (line 15)
      """)
  })
}

test "a write that didn't survive is no repair" with scenarios {
  with_tool(() => {
    input = log_text("""
      support read customers/42 phone=555-0100 city=Leeds;
      web read customers/42 phone=555-0100 city=Leeds;
      web write customers/42 phone=555-0199 city=Leeds; web commit;
      support write customers/42 phone=555-0100 city=York; support commit;
      web write customers/42 phone=555-0199; web rollback;
      job write customers/42 phone=555-0100 city=Hull; job commit;
      web write customers/42 phone=555-0199; web disconnect; fix write customers/42 phone=555-0199
      """)
    expect added_by_fields("", input) == reported(1, """
      1 lost edit, 1 unchanged since. 0 unsure.

      Lost edits
      ==========
      customers/42: put back, unchanged since
        was    phone=555-0100
        lost   phone=555-0199  (line 3)
        wrote  phone=555-0100  (line 5)
      """)
  })
}

test "a restored edit is followed to the next commit that may have changed it" with scenarios {
  with_tool(() => {
    input = log_text("""
      a begin; a read x m=1 n=1 p=1; b write x m=2 n=2 p=2; a write x m=1 n=1 p=1; a commit;
      fix write x m=2 n=2 p=2; c begin; c write x m=1 n=1 p=1; c rollback; d write x m=2 p=1;
      d write x n=3 p=2; d write x
      """)
    expect added_by_fields("--autocommit", input) == reported(1, """
      3 lost edits, 0 unchanged since. 0 unsure.

      Lost edits
      ==========
      x: put back, restored at line 6, then unknown from line 12
        was    m=1
        lost   m=2  (line 3)
        wrote  m=1  (line 4)
      x: put back, restored at line 6, then changed at line 11
        was    n=1
        lost   n=2  (line 3)
        wrote  n=1  (line 4)
      x: put back, restored at line 6, then changed at line 10
        was    p=1
        lost   p=2  (line 3)
        wrote  p=1  (line 4)
      """)
  })
}

test "repairs are taken in the order of their commits" with scenarios {
  with_tool(() => {
    write_file(
      "web.log",
      """
        2027-01-06T09:00:01Z a read x n=1
        2027-01-06T09:00:05Z a write x n=1
        2027-01-06T09:00:06Z a commit
        2027-01-06T09:00:07Z d write x n=5
        2027-01-06T09:00:09Z d commit
        """,
    )
    write_file(
      "job.log",
      """
        2027-01-06T09:00:02Z b write x n=2
        2027-01-06T09:00:03Z b commit
        2027-01-06T09:00:04Z c write x n=2
        2027-01-06T09:00:08Z c commit
        """,
    )
    expect added_by_fields("--all web.log job.log") == reported(1, """
      1 lost edit, 0 unchanged since. 0 unsure.

      Lost edits
      ==========
      x: put back, restored at job.log:3, then changed at web.log:4
        was    n=1
        lost   n=2  (job.log:1)
        wrote  n=1  (web.log:2)
      """)
  })
}
