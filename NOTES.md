# Notes

## Open questions about the spec
- **What does a log look like?** The spec gives no format, so README.md defines one.
- **When does a transaction start?** The spec names no `begin`, so one starts with any statement on
  a connection that has none open. `--autocommit` is for drivers that work the other way.
- **Which isolation level?** We assume read committed. Under snapshots, a repeated read sees older
  data than we say, and so can hide a lost update.
- **What if the other commit comes after the write, but before that write's own commit?** An edit
  is overwritten, but the spec rules out calling it a lost update. If the writer had read the
  row, it gets a warning, which doesn't change the exit code.
- **What if the read and the write are in different transactions,** as when a form is loaded and
  saved later? The spec speaks of one transaction's read and write, so that isn't reported.
- **What if a savepoint isn't known?** We take it to be older than everything that the log shows of
  its transaction, and warn. So a write that may have been rolled back doesn't count as surviving.
- **Should a tie between two logs get a warning?** The log that's named first wins. So if times are
  in whole seconds, `a.log b.log` can show a lost update where `b.log a.log` shows none.
- **Should a note or a comment that seems to hold another line be refused?** If `cat` joins a log
  that lacks its last line end to another, a statement can vanish into a note or a comment, with no
  warning. Refusing them would refuse some real notes too.

## Rules that must always hold
1. Every statement belongs to exactly one transaction, on its own connection, however the lines end.
2. A write that was rolled back, wholly or to a savepoint, never counts as surviving, even if its
   `begin` was before the log. Nor does one whose transaction disconnected or never ended. Under
   `--autocommit`, README.md says when a `begin` is taken to be missing, and what goes unnoticed.
3. A read saw its own transaction's latest standing write, or else the latest one committed before
   it. It never saw another transaction's uncommitted work.
4. A lost update is reported only when another commit changed the row between a transaction's read
   and its write.
5. No lost update is missed: a surviving write that rests on such a stale read is always reported.
6. A transaction that sat open and idle for the limit or longer is always listed.
7. A line that can't be understood is never skipped. There's an error that names it, and no report.
8. Shortening a list changes no count and no exit code.

## Other rules
- Any committed write counts as changing its row, even if its note is the same as before.
- A write with no earlier read of the row in its transaction is never a lost update.
- A transaction has at most one lost update for each row, at its last surviving write to it.
- It also has at most one overlap warning there, which names the last write to be committed.
- Reading one's own write counts as reading the row, but doesn't make an earlier read fresh.
- Rolling back to a savepoint doesn't cancel a read, since the application still has what it read.
- A savepoint's name means the latest one. Rolling back keeps it, releasing drops it, and both drop
  the later ones. An unknown savepoint drops them all.
- A commit, rollback or disconnect with nothing open is a transaction of its own, counted as empty.
- A `begin` inside a transaction gets a warning, and changes nothing.
- A connection's name means the same connection in every log, and can be reused after a disconnect.
- Keywords and savepoints' names ignore ASCII case, and the names are shown as they were logged.
  Connections and rows are compared exactly.
- A pause is listed even if its transaction ended later. One that never ends lasts until the last
  statement of all the logs. Pauses don't change the exit code.
- A pause is compared with the limit to the nanosecond, and shown rounded down to the microsecond.
- A leap second counts as the last nanosecond before it, so the statements in it are ties.
- Transactions are numbered in the order that they started, and times are shown in UTC.
