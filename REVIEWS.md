# Reviews

## 2027-01-07, at 9697ab8
**No bug found.**

Tried, on the built program:
- The 24 given cases, and 12,000 random logs against a separate model written from README.md and
  NOTES.md. Those had savepoints, quotes, all three line ends and `--ignore`, but no `--autocommit`. The
  number of lost updates and overlaps, the whole "Lost edits" section and the exit code all agreed.
- 8,000 logs with damaged bytes, in both modes. None panicked or passed an escape to the terminal.
- The edges of times, `--idle` and `--ignore`. Links, pipes, 20,000 logs, one log named twice, and the
  report piped back in. A log that's renamed while it's read is read whole, and one that's truncated is
  an error.
- Logs of up to 3 million lines or 200 MB, with deep savepoints, huge commits and long notes. The
  slowest took 10 s. With 31 fields in each note, `--fields` added 50% and 1.2 GB on a million lines,
  which is well over what README.md measured.

### For the owner to decide
Each of these was seen, and could mislead someone who's looking for a lost edit. None breaks a written
rule, apart from the conflict in 8. Below, `;` separates lines, and times are left out. Items 1 to 5 and
8 use `--fields`.

1. **`lost no edit` can be said of an edit that was lost.** Take `a read x city=New York;
   b write x city=New Orleans; b commit; a write x city=New York; a commit`. It prints `lost no edit`
   and `0 unsure`, since a word that isn't a field is passed over. So do `name='Ann Lee'` against
   `name='Ann Ray'`, `id=7 {"p":1}` against `id=7 {"p":2}`, and `last_seen=1,phone=1` against
   `last_seen=2,phone=2` under `--ignore last_seen`. Should a stray word that differs make it unsure?
   It's also printed if the application writes whole rows and logs only changes, as README.md warns.
2. **An overlap isn't counted once the update has an entry.** `a read x phone=1 city=A;
   b write x phone=2; b commit; c write x phone=3 city=B; a write x phone=1 city=A; c commit; a commit`
   gives `lost phone=2` and `0 unsure`. But the newest phone was 3, and `city=B` is gone with no entry.
   The only sign is the overlap warning, below all the timelines.
3. **A half-written last line counts as a statement, with no warning.** With `--autocommit`, take
   `a begin; a read x p=555-0100; b write x p=555-0199; a write x p=555-0100; a commit;
   b write x p=555-0100`, and cut it after the last `555-01`, as in a log that's still being written.
   The edit is then `changed at line 6`, and drops out of the `unchanged since` count. Should a missing
   last line end get a warning?
4. **`restored at` doesn't mean that it's still restored.** If a later write with no read puts the old
   value back again, the entry still says `restored at`, and nothing else is reported.
5. **A value that's copied from the report may not be the one that was lost.** A tab is shown as a
   space, and a direction mark as U+FFFD, though README.md only says that of what isn't UTF-8. So `"a b"`
   against the same with a tab is a `clash` whose `was` and `lost` look alike. A timeline also shows a
   run of spaces as one, even between quotes.
6. **Some ways of losing an edit give `0 lost updates` and exit code 0.** README.md or NOTES.md names
   each. With no warning:
   - The read and the write are in different transactions, as when a form is loaded and later saved.
   - The row is read again, even if that read's note still shows the old value, or only another field.
   - Two logs have whole-second times, and the race falls within one second.
   - A log that lacks its last line end is joined to the next, and hides a `commit`.

   With a warning:
   - The other commit comes between the write and its commit.
   - A `rollback to` names an unknown savepoint, and so undoes the write.
   - Under `--autocommit`, a pool's first `rollback` undoes the connection's earlier writes.
7. **Some lost updates are reported that didn't happen, with no warning.** Under `--autocommit`, the
   writes of a transaction that began before the log and then disconnected count as committed. And a log
   that's named twice is accepted if all of each connection's statements have one time, so that one
   lost update counts as two.
8. **`--ignore` can raise the unsure count, where the ticket asks for `lost no edit`.** Take
   `a read x seen=1; b write x seen=2 p=1; b commit; a write x seen=3 p=1; a commit`. It has `0 unsure`,
   but with `--ignore seen` it's `unsure what line 4 overwrote`. The ticket and rule 9 conflict here, as
   the open questions in NOTES.md say.

## 2027-01-07, at 1d21aa8
**No bug found.** This review looked where the one above didn't.

Tried, on the built program:
- 60,000 random runs against a new model, comparing the whole report byte for byte, any error and the
  exit code. That takes in timelines, shortened lists, pauses, warnings and `--all`. About 42,000 used
  `--autocommit`. They had one to three logs, connections that carry on in the next log, ties, time
  zones, and dates from the first century to the 9900s. All agreed.
- All three line ends on each side of a read buffer's likely edges, and a pipe that gives one byte at a
  time, with a byte-order mark. UTF-16, a tail of NUL bytes and a folder are each refused.
- 3,000 timelines with wide, combining and invisible characters. Wrapping dropped nothing but spaces.
- A million pauses, a million warnings, 500,000 missing `begin`s, 20,000 `--ignore`s, and one very long
  note among 10,000 short rows of each table. None took 3 s. With 2,000 connections racing past one
  100 KB note, a 311 KB log gave a 532 MB report in 6 s. README.md warns that a race can outgrow the log.

### For the owner to decide
These are in addition to the eight above, and are written the same way. Each was seen, and none breaks a
written rule. Items 9 to 12 use `--fields`.

9. **An edit that nobody repaired can drop out of `unchanged since`.** Take `a read x p=1; c read x p=1;
   b write x p=2; b commit; a write x p=1; a commit; c write x p=3; c commit`. The entry for `p=2` says
   `changed at line 7`, and line 7 gets `lost no edit`. But c never saw `p=2` either, so the change was
   no repair. Should the entry say when the later write was itself a lost update? An entry also drops
   out, with `0 unsure`, if a later commit is blank (`unknown from`) or only respells `1` as `"1"`.
10. **Adding or clearing a field gets `lost no edit`, if notes leave out empty fields.** Take
    `a read x city=A; b write x city=A email=e; b commit; a write x city=B; a commit`, where each write
    is of the whole row, so the email is gone. It's the same if b clears a phone and a writes it back.
    README.md's example of this limit is an application that logs only changes, and this one logs all
    that the row holds. Should README.md say to log an empty field as `email=`?
11. **Unquoted text that looks like a field or a quote can hide another field's loss.** Take
    `a read x phone=1; b write x phone=2 memo=old phone=1 is dead; b commit; a write x phone=1; a commit`.
    The memo has the last mention, so it's `lost no edit`. And in `w=5" price=1 h=3"`, the inch marks make
    it all one field, so `--ignore w` gives `lost no edit` for a lost price.
12. **A lone CR in a customer's text starts a new statement, even between quotes.** Usually that's an
    error, so one note stops the whole report. But if the text goes on `TIME a rollback`, another CR and
    `#`, the lost update vanishes, with no warning and exit code 0. The owner asked for CR to end a line.
    Should README.md say that the logger has to escape CR and LF?
13. **More ways to get `0 lost updates` and exit code 0 for a real one.** With no warning:
    - `--autocommit` is forgotten. In `a begin; a read x; b write x; a write x; a commit`, b is just
      counted as `still open`, and is listed only if its pause reaches `--idle`.
    - Two logs' clocks differ. Moving one back by 30 ms hid a race. README.md only warns of ties.
    - One row is spelled in two ways, such as `X` and `x`.
    - `--ignore`'s name is left out, as by an empty shell variable. `--fields --ignore app.log` then
      ignores a field called `app.log`, and reads standard input. If that's empty, it's `0 statements`.

    With a warning: under `--autocommit`, a pool's first `commit` moves the connection's earlier commits
    to that line, as in `a begin; a read x; b write x; a write x; a commit; b commit`.
14. **More false findings, with no warning.**
    - Under `--autocommit`, `b begin; b read x; a write x; a begin; a rollback; b write x; b commit` is a
      lost update, even if a's write was in a cut transaction that the rollback undid. The owner has
      already settled this as a limit.
    - A row's name has a space. `customers 42` and `customers 43` are then one row, with different notes.
    - One log ends before another. A transaction that's open when its log ends at 09:00 is `idle for
      8h0m0s` if another log runs to 17:00.
