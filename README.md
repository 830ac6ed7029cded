# txlog

Rebuilds database transactions from interleaved connection logs. It shows the updates that silently
overwrote each other, and the transactions that were left open while idle.

Build it with `stet release -o out/txlog`, and then run:

```
$ out/txlog examples/shop.log
12 statements in 4 transactions: 2 committed, 1 ended by a disconnect, 1 still open.
1 lost update. 1 transaction left open while idle for 30s or more.

Lost updates
============
customers/42: T1 (support) overwrote T3 (web)

           2027-01-06    T1 (support)                        | T3 (web)
  -----------------------------------------------------------+------------------------------------
  line 2   09:00:00.120  read customers/42 phone=555-0100    |
                         city=Leeds                          |
                           (saw the row from before the log) |
  line 4   09:00:02.050                                      | read customers/42 phone=555-0100
                                                             | city=Leeds
                                                             |   (saw the row from before the log)
  line 5   09:00:02.080                                      | write customers/42 phone=555-0199
                                                             | city=Leeds
                                                             |   (overwritten)
  line 9   09:00:02.100                                      | commit
  line 10  09:00:09.700  write customers/42 phone=555-0100   |
                         city=York                           |
                           (without seeing line 5)           |
  line 11  09:00:09.720  commit                              |

Open while idle
===============
  Idle for  Transaction   Outcome     Until       After
  4m30.01s  T2 (billing)  still open  end of log  line 3: write invoices/7 status=sending
```

`txlog [options] [LOG...]` reads standard input if no log is named, or for `-`. It exits with 0 if no
update was lost, 1 if one was, and 2 for an error.

| Option | Effect |
|-|-|
| `--all` | Also lists every transaction, with what each read saw and what became of each write, and shortens no list. |
| `--idle TIME` | Lists pauses of this long or longer in an open transaction. It's `30s` by default. |
| `--autocommit` | A statement outside `begin` commits at once. Otherwise it starts a transaction. |

## The log
Each line is `TIME CONNECTION STATEMENT`, where the time is in RFC 3339. It ends at LF, CRLF or a lone
CR, even in a note. Blank lines, and lines that start with `#`, are ignored. Any other line that can't
be understood is an error. The statements are:

    read ROW [NOTE]     savepoint NAME                  begin
    write ROW [NOTE]    rollback to [savepoint] NAME    commit
                        release [savepoint] NAME        rollback
                                                        disconnect

A connection, a row and a name are one word each. A note is any bytes, such as the value, and is only
shown, with U+FFFD in place of what isn't UTF-8. The rest of a statement has to be UTF-8.

Log each statement once it has succeeded, with the time that it finished. Statements are merged by
time, and ties keep the order of the input, so the log that's named first wins. With coarse times,
such as whole seconds, that can change the verdict, and there's no warning. One connection's times
can't go back, so name rotated logs oldest first.

Name each log, rather than joining them with `cat`. Only a line end ends a note or a comment, so
joining a log that lacks its last line end to another can hide a statement.

### A log that starts inside a transaction
With `--autocommit`, a rotated log may lack a transaction's `begin`. So take a connection's first
`begin`, `commit`, `rollback` or `disconnect` in all the logs. If it's `commit` or `rollback`, then it
and the connection's earlier statements, if there are any, are one transaction, and it gets a warning.
A `rollback to` that's still outside a transaction is an error. The first in merged order is named.

The log can't always settle this:
- A pool's first reset looks like a missing `begin`, so writes that did commit can count as undone.
- A cut transaction that disconnects or never ends goes unnoticed, and its writes count as committed.
  So does one that sends a second `begin`, for the writes before that.

## What counts as a lost update
A transaction read a row, another committed a write to it, and then the first wrote the row and
committed, without having read the new data. Both writes have to survive. Reads are taken to see the
latest commit (read committed). If the other commit comes only after the write, there's a warning of
an overlap instead. NOTES.md has the finer points.

Every lost update gets a timeline, which shows the last write that it overwrote. Any others that it
missed are listed below that: the latest five and a count of the rest, or with `--all`, every one.

## How it's checked
Proved, for any run that doesn't crash or run out of memory:
- **Reading.** Blank lines and comments are ignored. Any other line gives one statement, or else an
  error. After a bad line or a failed read there's no report, and the exit code is 2. Splitting each
  log into lines, numbering them, and what a line's time and words mean are only tested.
- **Merging.** Each statement is kept once, in time order, with ties in the order of the input. One
  connection's statements are never reordered.
- **Transactions.** Every statement is in exactly one, on its own connection. A transaction has all
  that its connection did, up to its commit, rollback or disconnect. Under `--autocommit`, a statement
  outside `begin` is a whole transaction, unless the rule above finds that its `begin` is missing.
  Nothing else commits without a `commit`. The merged log is refused, with no report and exit code 2,
  exactly when it has a `rollback to` outside a transaction, and the first is the one that's blamed.
- **Rollbacks.** A write survives exactly when its transaction committed, and no rollback to a
  savepoint undid it. Such a rollback undoes just the writes since its savepoint, by the rules in
  NOTES.md for reused, released and unknown names. If a `rollback` is a connection's first `begin`,
  `commit`, `rollback` or `disconnect`, then none of its earlier writes survives, in either mode.
- **Reads.** A read saw its transaction's latest standing write to the row, or else the latest
  committed one.
- **Lost updates.** An update is found to be lost, once, exactly when another transaction committed a
  surviving write to the row between the update's read and its last surviving write. Reading the row
  again saves it, unless that only shows the transaction its own write. All the writes that it missed
  are found, and so is the latest one that overlaps an update.
- **Idle transactions.** Each pause in an open transaction is found, once, exactly when it lasted for
  `--idle` or longer.
- **The exit code.** After a report, it's 1 if an update was lost and 0 if none was, unless the report
  couldn't be written, when it's 2.
- **Timelines.** The statements chosen for one include the stale read, both writes and both commits,
  and each is given its own transaction's column.

The proofs stop where the findings become text. That each one is printed, with the right words, counts
and warnings, is only tested. The tests run generated logs through a toy database, and compare every
line of the report and the exit code with what happened there. Those logs come in several files, and
have ties and times to the nanosecond. Padding, wrapping, escaping, dates and error messages have
smaller tests of their own.

The whole log is held in memory: 3 million lines took 2 seconds and 800 MB. If many transactions
race for one row, the report can still outgrow the log, and with `--all` it can be far larger.
