# Notes

## Rules that must always hold
1. Every statement belongs to exactly one transaction, on its own connection, however the lines end.
2. A write that was rolled back, wholly or to a savepoint, never counts as surviving, even if its
   `begin` was before the log. Nor does one whose transaction disconnected or never ended. Such a write
   never supplies a field's value, or counts as a repair. Under `--autocommit`, README.md says when a
   `begin` is taken to be missing, and what goes unnoticed.
3. A read saw its own transaction's latest standing write, or else the latest one committed before
   it. It never saw another transaction's uncommitted work.
4. A lost update is reported only when another commit changed the row between a transaction's read
   and its write. A surviving write that rests on such a stale read is always reported.
5. A transaction that sat open and idle for the limit or longer is always listed.
6. A line that can't be understood is never skipped. There's an error that names it, and no report.
7. Shortening a list changes no count and no exit code.
8. The report never says that an update lost no edit, or that a field is unchanged since, unless the
   notes show it. An entry ends at `restored at PLACE` only if no later commit in the logs may have
   changed that field.
9. `--fields` only adds the third summary line and the "Lost edits" section, and `--ignore` changes only
   those. The rest of the report and the exit code are the same without them.
10. Ignoring one field never hides or alters another field's entry.
11. A value includes every word up to the next field.
12. Two statements are shown with the same time only if they're a tie.

## Other rules
These are the ones that neither SPEC.md nor README.md gives.

### Names and times
- A connection's name means the same connection in every log, and can be reused after a disconnect.
- Keywords and savepoints' names ignore ASCII case, and the names are shown as they were logged.
  Connections' names are compared exactly.
- Times are shown in UTC. Their digits after the ninth decimal place are dropped, so times that differ
  only there are ties.
- A leap second counts as the last nanosecond before it, so the statements in it are ties. It's shown
  as `23:59:59.999999999`, and so gives every time 9 decimal places.

### Transactions and savepoints
- Transactions are numbered in the order that they started.
- A commit, rollback or disconnect with nothing open is a transaction of its own, counted as empty.
- A `begin` inside a transaction gets a warning, and changes nothing.
- A savepoint's name means the latest one. Rolling back keeps it, releasing drops it, and both drop
  the later ones.
- A savepoint that isn't known gets a warning, and is taken to be older than everything that the log
  shows of its transaction. So naming it drops all the others, and a write that may have been rolled
  back doesn't count as surviving.

### Lost updates
- Any committed write counts as changing its row, even if its note is the same as before.
- A transaction has at most one lost update and one overlap warning for each row, both at its last
  surviving write to it. The warning names the last overlapping write to be committed.
- Reading one's own write counts as reading the row, but doesn't make an earlier read fresh.
- Rolling back to a savepoint doesn't cancel a read, since the application still has what it read.

### Pauses
- A pause is listed even if its transaction ended later. One that never ends lasts until the last
  statement of all the logs.
- A pause is compared with the limit to the nanosecond, and shown rounded down to the microsecond.

### Fields
- A backslash outside quotes is an ordinary character.
- In `a= b`, the value starts with its space, so it differs from `a=b`.
- White space at either end of a note, even a form feed, isn't part of it, and so isn't in a field.
- The first missed commit to set a field counts as changing it, whatever an earlier commit had set.
- Commits are taken in the order that they were committed, so a repair's write can be logged before the
  lost update's own.
- The argument after `--ignore` is its name, even if it starts with a dash. It needn't be UTF-8.

### Which error is given
- A wrong use of `--ignore` is refused before any log is read.
- A line that can't be read is named ahead of any `rollback to` with no transaction open.
