// How times are shown.
import server/scenarios { run_command, write_file }
import ../main { with_tool }
import ./running { reported }

// A time's milliseconds, microseconds or nanoseconds.
table Digits | text: Str {
  zero       | "000"
  low        | "001"
  high       | "900"
}

test "times have six decimal places if one of them needs more than three" with scenarios {
  with_tool(() => {
    input = "2027-01-06T09:00:01Z a read x\n"
      + "2027-01-06T09:00:01.0002Z b write x\n"
      + "2027-01-06T09:00:01.000350Z b commit\n"
      + "2027-01-06T09:00:01.000351Z a write x\n"
      + "2027-01-06T09:00:01.000999000Z a commit\n"
    expect run_command("--all", input: input) == reported(1, """
      5 statements in 2 transactions: 2 committed.
      1 lost update. 0 transactions left open while idle for 30s or more.

      Lost updates
      ============
      x: T1 (a) overwrote T2 (b)

                2027-01-06       T1 (a)                              | T2 (b)
        -------------------------------------------------------------+----------------
        line 1  09:00:01.000000  read x                              |
                                   (saw the row from before the log) |
        line 2  09:00:01.000200                                      | write x
                                                                     |   (overwritten)
        line 3  09:00:01.000350                                      | commit
        line 4  09:00:01.000351  write x                             |
                                   (without seeing line 2)           |
        line 5  09:00:01.000999  commit                              |

      Transactions
      ============
      T1 (a), committed
        line 1  2027-01-06T09:00:01.000000Z  read x  (saw the row from before the log)
        line 4  2027-01-06T09:00:01.000351Z  write x  (committed at line 5)
        line 5  2027-01-06T09:00:01.000999Z  commit

      T2 (b), committed
        line 2  2027-01-06T09:00:01.000200Z  write x  (committed at line 3)
        line 3  2027-01-06T09:00:01.000350Z  commit
      """)
  })
}

test "one statement's nanoseconds count, even if it isn't shown" with scenarios {
  with_tool(() => {
    input = "2027-01-06T09:00:01.1Z a read x\n"
      + "2027-01-06T09:00:01.2Z b write x\n"
      + "2027-01-06T09:00:01.3Z b commit\n"
      + "2027-01-06T09:00:01.4Z a write x\n"
      + "2027-01-06T09:00:01.5Z a commit\n"
      + "2027-01-06T09:00:01.500000001Z c read y\n"
    expect run_command("", input: input) == reported(1, """
      6 statements in 3 transactions: 2 committed, 1 still open.
      1 lost update. 0 transactions left open while idle for 30s or more.

      Lost updates
      ============
      x: T1 (a) overwrote T2 (b)

                2027-01-06          T1 (a)                              | T2 (b)
        ----------------------------------------------------------------+----------------
        line 1  09:00:01.100000000  read x                              |
                                      (saw the row from before the log) |
        line 2  09:00:01.200000000                                      | write x
                                                                        |   (overwritten)
        line 3  09:00:01.300000000                                      | commit
        line 4  09:00:01.400000000  write x                             |
                                      (without seeing line 2)           |
        line 5  09:00:01.500000000  commit                              |
      """)
  })
}

test "a leap second isn't shown as a tie with the millisecond before it" with scenarios {
  with_tool(() => {
    input = "2016-12-31T23:59:59.999Z a read x\n2016-12-31T23:59:60.5Z a commit\n"
    listing = run_command("--all", input: input).stdout
    expect listing.contains("T23:59:59.999000000Z  read x")
    expect listing.contains("T23:59:59.999999999Z  commit")
  })
}

test "a leap second is its last nanosecond, and a tenth decimal place is dropped" with scenarios {
  with_tool(() => {
    input = "2016-12-31T23:59:59.5Z a write x\n"
      + "2016-12-31T23:59:60.25Z a commit\n"
      + "2017-01-01T00:00:00.0000000019Z b read x\n"
      + "2017-01-01T00:00:00.5Z b rollback\n"
    expect run_command("--all", input: input) == reported(0, """
      4 statements in 2 transactions: 1 committed, 1 rolled back.
      0 lost updates. 0 transactions left open while idle for 30s or more.

      Transactions
      ============
      T1 (a), committed
        line 1  2016-12-31T23:59:59.500000000Z  write x  (committed at line 2)
        line 2  2016-12-31T23:59:59.999999999Z  commit

      T2 (b), rolled back
        line 3  2017-01-01T00:00:00.000000001Z  read x  (saw T1 (a)'s write at line 1)
        line 4  2017-01-01T00:00:00.500000000Z  rollback
      """)
  })
}

test "every time is shown exactly, with the fewest places that do that for all the logs" (
  drawn: [(Digits, Digits, Digits); 6],
  logged_groups: u8,
) with scenarios {
  fractions = drawn
    .map(((ms, us, ns)) => "{ms.text}{us.text}{ns.text}")
    .map(digits => digits[..3 + logged_groups % 3 * 3].pad_end(9, '0'))
  race = fractions[..5].sorted()
  statements = ["a read x", "b write x", "b commit", "a write x", "a commit"]
  with_tool(() => {
    write_file(
      "race.log",
      List.filled_by(5, at => "2027-01-06T09:00:01.{race[at]}Z {statements[at]}\n").join(""),
    )
    write_file("other.log", "1969-12-31T23:59:59.{fractions[5]}Z c commit\n")
    words = run_command("--all race.log other.log").stdout.words().map(word => "{word}")
    drawing = words.filter_map(word => word.strip_prefix("09:00:01.").map(digits => "{digits}"))
    listing = words.filter_map(word => "{try word.strip_suffix("Z")?.cut('.').1}")
    expect drawing.map(digits => digits.pad_end(9, '0')) == race
    expect listing.map(digits => digits.pad_end(9, '0')).sorted() == fractions.sorted()

    places = listing[0].size
    expect places is 3 | 6 | 9 and (drawing + listing).all(digits => digits.size == places)
    expect places == 3 or listing.any(digits => not digits.ends_with("000"))
  })
}

test "times are merged and shown in UTC, and a timeline gives each new date" with scenarios {
  with_tool(() => {
    web_log = "2027-01-07T00:59:58+01:00 web read c/1 n=1\n"
      + "2027-01-07T01:00:01+01:00 web write c/1 n=3\n"
      + "2027-01-07T01:00:02+01:00 web commit\n"
    input =
      "2027-01-06T18:59:58-05:00 job write c/1 n=2\n" + "2027-01-06T18:59:58-05:00 job commit\n"
    write_file("web.log", web_log)
    expect run_command("web.log -", input: input) == reported(1, """
      5 statements in 2 transactions: 2 committed.
      1 lost update. 0 transactions left open while idle for 30s or more.

      Lost updates
      ============
      c/1: T1 (web) overwrote T2 (job)

                   2027-01-06    T1 (web)                            | T2 (job)
        -------------------------------------------------------------+----------------
        web.log:1  23:59:58.000  read c/1 n=1                        |
                                   (saw the row from before the log) |
        -:1        23:59:58.000                                      | write c/1 n=2
                                                                     |   (overwritten)
        -:2        23:59:58.000                                      | commit
                   2027-01-07                                        |
        web.log:2  00:00:01.000  write c/1 n=3                       |
                                   (without seeing -:1)              |
        web.log:3  00:00:02.000  commit                              |
      """)
  })
}
