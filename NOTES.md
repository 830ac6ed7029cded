# Notes

## Open questions about the spec
- **What does a log look like?** The spec gives no format, so README.md defines one.
- **When does a transaction start?** The spec names no `begin`, so one starts with any statement on
  a connection that has none open. `--autocommit` is for drivers that work the other way.
- **Which isolation level?** We assume read committed. Under snapshots, a repeated read sees older
  data than we say, and so can hide a lost update.
- **What if the other commit comes after the write, but before that write's own commit?** An edit
  is overwritten, but the spec rules out calling it a lost update. It's listed apart, as an
  overlapping write.
- **What if the read and the write are in different transactions,** as when a form is loaded and
  saved later? The spec speaks of one transaction's read and write, so that isn't reported.
- **What if a savepoint isn't known?** We take it to be older than everything that the log shows of
  its transaction, and warn. So a write that may have been rolled back doesn't count as surviving.

## Rules that must always hold
1. Every statement belongs to exactly one transaction, on its own connection.
2. A write that was rolled back, wholly or to a savepoint, never counts as surviving. Nor does one
   whose transaction disconnected or never ended.
3. A read saw its own transaction's latest standing write, or else the latest one committed before
   it. It never saw another transaction's uncommitted work.
4. A lost update is reported only when another commit changed the row between a transaction's read
   and its write.
5. No lost update is missed: a surviving write that rests on such a stale read is always reported.
6. A transaction that sat open and idle for the limit or longer is always listed.
7. A line that can't be understood is never skipped. There's an error that names it, and no report.
