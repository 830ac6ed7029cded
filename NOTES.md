# Notes

## Open questions about the spec
None.

## Rules that must always hold
1. Every statement belongs to exactly one transaction, on its own connection, however the lines end.
2. A write that was rolled back, wholly or to a savepoint, never counts as surviving, even if its
   `begin` was before the log. Nor does one whose transaction disconnected or never ended. Under
   `--autocommit`, README.md says when a `begin` is taken to be missing, and what goes unnoticed.
3. A read saw its own transaction's latest standing write, or else the latest one committed before
   it. It never saw another transaction's uncommitted work.
4. A lost update is reported only when another commit changed the row between a transaction's read
   and its write.
5. No lost update is missed: a surviving write that rests on such a stale read is always reported.
6. A transaction that sat open and idle for the limit or longer is always listed.
7. A line that can't be understood is never skipped. There's an error that names it, and no report.
8. Shortening a list changes no count and no exit code.
9. The report never says that an update lost no edit, or that a field is unchanged since, unless the
   notes show it.
10. A write that didn't survive never supplies a field's value, or counts as a repair.
11. `--fields` only adds its summary line and its section. The rest of the report and the exit code are
    the same without it.
12. Ignoring one field never hides or alters another field's entry.
13. `--ignore` changes only the third summary line and the "Lost edits" section. Every timeline stays,
    and so does the exit code.
14. A value includes every word up to the next field.
15. An entry ends at `restored at PLACE` only if no later commit in the logs may have changed that field.
16. Two statements are shown with the same time only if they're a tie.

## Other rules
- The log's format is the one in README.md. Only a line end ends a note or a comment, even if it
  seems to hold another statement.
- A log that ends in a lone CR has its line end. A last line with none that can't be understood is
  an error, and not a warning.
- Without `--autocommit`, any statement starts a transaction on a connection that has none open.
- Isolation is taken to be read committed. Under snapshots, a repeated read sees older data than we
  say, and so can hide a lost update.
- A read and a write in different transactions aren't a lost update.
- Nor is it one if the other commit comes after the write, but before that write's own commit. If the
  writer had read the row, that gets a warning of an overlap, which doesn't change the exit code.
- A savepoint that isn't known gets a warning, and is taken to be older than everything that the log
  shows of its transaction. So a write that may have been rolled back doesn't count as surviving.
- In a tie, the log that's named first wins, with no warning.
- Any committed write counts as changing its row, even if its note is the same as before.
- A write with no earlier read of the row in its transaction is never a lost update.
- A transaction has at most one lost update for each row, at its last surviving write to it.
- It also has at most one overlap warning there, which names the last write to be committed.
- Reading one's own write counts as reading the row, but doesn't make an earlier read fresh.
- Rolling back to a savepoint doesn't cancel a read, since the application still has what it read.
- A savepoint's name means the latest one. Rolling back keeps it, releasing drops it, and both drop
  the later ones. An unknown savepoint drops them all.
- A commit, rollback or disconnect with nothing open is a transaction of its own, counted as empty.
- A `begin` inside a transaction gets a warning, and changes nothing.
- A connection's name means the same connection in every log, and can be reused after a disconnect.
- Keywords and savepoints' names ignore ASCII case, and the names are shown as they were logged.
  Connections and rows are compared exactly.
- A pause is listed even if its transaction ended later. One that never ends lasts until the last
  statement of all the logs. Pauses don't change the exit code.
- A pause is compared with the limit to the nanosecond, and shown rounded down to the microsecond.
- A leap second counts as the last nanosecond before it, so the statements in it are ties. It's shown
  as `23:59:59.999999999`, and so gives every time 9 decimal places.
- A time's digits after the ninth decimal place are dropped, so times that differ only there are ties.
- A line that can't be read is named ahead of any `rollback to` with no transaction open.
- Transactions are numbered in the order that they started, and times are shown in UTC.
- Under `--fields`, a backslash outside quotes is an ordinary character, and a value can be empty.
- In `a= b`, the value starts with its space, so it differs from `a=b`.
- White space at either end of a note, even a form feed, isn't part of it, and so isn't in a field.
- A blank commit is blank for every field, even one that another of its writes names.
- The first missed commit to set a field counts as changing it, whatever an earlier commit had set.
- Commits are taken in the order that they were committed, so a repair's write can be logged before the
  lost update's own.
- The argument after `--ignore` is its name, even if it starts with a dash. It needn't be UTF-8.
- A wrong use of `--ignore` is refused before any log is read.
