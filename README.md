# txlog

txlog helps you find out why a customer's edit vanished from your database. You give it a log of what
each connection read and wrote, and it rebuilds the transactions. It then shows each *lost update*,
where one transaction read a row, another changed it, and the first wrote over that change without
having seen it. It also lists the transactions that were left open while idle.

## Finding a lost update
A log has one statement on each line, after its time and the name of its connection. A read or a write
names a row, and can end with a note of the row's values. This line is from examples/shop.log:

```
2027-01-06T09:00:02.080Z web write customers/42 phone=555-0199 city=Leeds
```

From this folder, build the program with `stet release -o out/txlog`, and then run it on that log:

```
$ out/txlog examples/shop.log
12 statements in 4 transactions: 2 committed, 1 ended by a disconnect, 1 still open.
1 lost update. 1 transaction left open while idle for 30s or more.

Lost updates
============
customers/42: T1 (support) overwrote T3 (web)

           2027-01-06    T1 (support)                        | T3 (web)
  -----------------------------------------------------------+------------------------------------
  line 2   09:00:00.120  read customers/42 phone=555-0100    |
                         city=Leeds                          |
                           (saw the row from before the log) |
  line 4   09:00:02.050                                      | read customers/42 phone=555-0100
                                                             | city=Leeds
                                                             |   (saw the row from before the log)
  line 5   09:00:02.080                                      | write customers/42 phone=555-0199
                                                             | city=Leeds
                                                             |   (overwritten)
  line 9   09:00:02.100                                      | commit
  line 10  09:00:09.700  write customers/42 phone=555-0100   |
                         city=York                           |
                           (without seeing line 5)           |
  line 11  09:00:09.720  commit                              |

Open while idle
===============
  Idle for  Transaction   Outcome     Until       After
  4m30.01s  T2 (billing)  still open  end of log  line 3: write invoices/7 status=sending
```

The timeline has a column for each transaction, and time runs down the page. Support read the customer's
row at line 2. The web connection then saved a new phone number at line 5. Support never saw that, so
its write at line 10 put the old number back. Below the timeline, the report shows that billing left a
transaction open for four and a half minutes.

To see which values were lost, run `out/txlog --fields examples/shop.log`. The report then gains a third
line and a section, which say that the new phone number was lost, and that nobody has changed the field
since:

```
1 lost edit, 1 unchanged since. 0 unsure.

Lost edits
==========
customers/42: put back, unchanged since
  was    phone=555-0100
  lost   phone=555-0199  (line 5)
  wrote  phone=555-0100  (line 10)
```

To check your own logs, run `txlog [options] [LOG...]`. It merges the logs by time, and reads standard
input if no log is named, or for `-`. It exits with 0 if no update was lost, 1 if one was, and 2 for an
error.

| Option | Effect |
|-|-|
| `--all` | Also lists every transaction, with what each read saw and what became of each write, and shortens no list. |
| `--fields` | Also compares the fields in notes, to say which edits were lost and whether they were repaired. |
| `--ignore NAME` | With `--fields`, doesn't count a change to that field as an edit. It can be given more than once. |
| `--idle TIME` | Lists pauses of this long or longer in an open transaction. It's `30s` by default. |
| `--autocommit` | A statement outside `begin` commits at once. Otherwise it starts a transaction. |

## What is proved, and what is only tested
The reasoning about your statements is proved, so it holds for every log, in any run that doesn't crash
or run out of memory:
- Every statement belongs to exactly one transaction. A write never counts as surviving if its
  transaction rolled it back, wholly or to a savepoint.
- An update is found to be lost exactly when another transaction committed a surviving write to the row
  between the update's read and its write.
- The lost edits and the long pauses that are found are just those that the rules below give.
- After a report, the exit code says whether an update was lost. If a line is refused, there's no report.

Getting the statements in and the findings out is only tested. That covers reading the command line,
splitting a log into lines, understanding each line and its fields, deciding what gets a warning, and
printing the report. [The checks in detail](#the-checks-in-detail) says just where each proof stops.

## Limits
The program knows only what the logs tell it, so these can mislead you.

When you write the logs:
- The logger has to escape CR and LF. Either one ends a line, even between quotes, and what follows is
  read as another line.
- The logs' clocks have to agree, since statements are put in order by their times.
- A row has to be spelled one way. `x` and `X` are two rows.
- Log an empty field as `email=`. If you leave it out, adding or clearing it goes unseen.

When the report finds nothing:
- A forgotten `--autocommit` can hide lost updates, since a write with no `commit` after it then never
  counts as committed.
- A read and a write in different transactions aren't reported, as when a form is loaded and later saved.
- Reads are taken to see the latest commit. Under snapshot isolation, a repeated read sees older data
  than that, and so can hide a lost update.

When you act on the report:
- Copy a value from the log, and not from the report. A tab is shown as a space, a direction mark as
  U+FFFD, and a timeline joins runs of spaces.
- `changed at` doesn't mean repaired. It only says that a later commit set the field to another value.
- A log that ends before the others makes its open transactions look idle.

The rules below have the finer limits, such as those of coarse times, rotated logs and partial notes.

### Time and memory
The whole log is held in memory: 3 million lines took 2 seconds and 800 MB. If many transactions
race for one row, the report can still outgrow the log, and with `--all` it can be far larger.

What `--fields` costs depends on the notes. On 3 million lines with short notes, nearly all of them in
lost updates, it added 20% to 40% to the time, and up to 500 MB. On a million lines with 31 fields in
each note, it added about 60% to the time, and 1.2 GB. Another log of that size took nearly three times
as long with it.

## The rules in detail
NOTES.md has the rules that must always hold, and the finest points.

### The log
Each line is `TIME CONNECTION STATEMENT`, where the time is in RFC 3339. It ends at LF, CRLF or a lone
CR, even in a note. Blank lines, and lines that start with `#`, are ignored. Any other line that can't
be understood is an error. The statements are:

    read ROW [NOTE]     savepoint NAME                  begin
    write ROW [NOTE]    rollback to [savepoint] NAME    commit
                        release [savepoint] NAME        rollback
                                                        disconnect

A connection, a row and a name are one word each. A note is any bytes, such as the value, and is
shown with U+FFFD in place of what isn't UTF-8. The rest of a statement has to be UTF-8.

Log each statement once it has succeeded, with the time that it finished. Statements are merged by
time, and ties keep the order of the input, so the log that's named first wins. With coarse times,
such as whole seconds, that can change the verdict, and there's no warning. One connection's times
can't go back, so name rotated logs oldest first.

A log can't show whether its last line is whole, as when it was copied while it was being written. So
a statement with no line end still counts, but gets the warning `no line end, so it may be cut short`,
after the line's other warnings. If it can't be understood, it's an error like any other line. No
warning changes the exit code.

Name each log, rather than joining them with `cat`. Only a line end ends a note or a comment, so
joining a log that lacks its last line end to another can hide a statement.

#### A log that starts inside a transaction
With `--autocommit`, a rotated log may lack a transaction's `begin`. So take a connection's first
`begin`, `commit`, `rollback` or `disconnect` in all the logs. If it's `commit` or `rollback`, then it
and the connection's earlier statements, if there are any, are one transaction, and it gets a warning.
A `rollback to` that's still outside a transaction is an error. The first in merged order is named.

The log can't always settle this:
- A pool's first reset looks like a missing `begin`, so writes that did commit can count as undone.
- A cut transaction that disconnects or never ends goes unnoticed, and its writes count as committed.
  So does one that sends a second `begin`, for the writes before that.

### What counts as a lost update
A transaction read a row, another committed a write to it, and then the first wrote the row and
committed, without having read the new data. Both writes have to survive. Reads are taken to see the
latest commit (read committed). If the other commit comes only after the write, there's a warning of
an overlap instead.

Every lost update gets a timeline, which shows the last write that it overwrote. Any others that it
missed are listed below that: the latest five and a count of the rest, or with `--all`, every one.

Times in timelines and in `--all`'s list have 3, 6 or 9 decimal places: the fewest that give every
statement's time in all the logs exactly. So two statements are shown with the same time only if they're
a tie.

### Which edits were lost
These rules apply with `--fields`.

Spaces and tabs split a note into words, except between double quotes, where a backslash escapes the
next character. A field is a word `NAME=VALUE`, split at its first `=`, whose name isn't empty and has
no double quote. Its value runs on over any other words, up to the next field or the note's end, as in
`city=New York`. It keeps the spacing between those words, but not after the last. Words before the
first field are passed over, and a note with an unclosed quote has no fields. In a note or a commit, the
last mention gives the value and its place.

Each lost update is checked on every field that both its own commit and a commit that it missed set:
- `was` is from the stale read's note, unless that read saw its own write. Failing that, it's from the
  latest commit before the read that set it. It's `unknown` if there's none, or a blank one (see
  below) may have set it last.
- `lost` is what the missed commits left, placed in the last of them that changed it.
- `wrote` is what its own commit set.

| The entry | When |
|-|-|
| `put back` | `lost` differs from `was`, and `wrote` equals `was`. |
| `clash` | Both differ from `was`, even if they're equal, as when two sales each take stock from 10 to 9. |
| `unsure` | `was` is unknown, and `lost` differs from `wrote`. |

The entry then names the first later commit that's blank (`unknown from`), or sets the field to
something other than `wrote`: `restored at` if that's `lost`, and otherwise `changed at`. With no such
commit, it's `unchanged since`.

After `restored at`, it also names the next commit that's blank (`then unknown from`), or sets the
field to something other than `lost` (`then changed at`), and looks no further. So
`restored at line 6, then changed at line 8` means that line 8 replaced the repair.

A lost update gets the line `unsure what PLACE overwrote`, once, in any of these cases:
- Its own commit or a missed one is blank. Then it has no entries.
- It has an overlap warning. The line follows any entries, whose `lost` values may be outdated.
- It has no entries, but has an unknown `was`.

With no entries and no such line, it gets `PLACE lost no edit`. The summary's first two counts cover
`put back` and `clash`, and its third covers both forms of `unsure`.

It can only go by the notes:
- A commit sets only the fields that its surviving writes to the row name. If your application writes
  whole rows but logs only what it changed, an edit can be lost and the report say `lost no edit`.
- If one of those writes has no fields, the commit is *blank*: it may have set anything.
- A remark after a value becomes part of it, so `n=1 by hand` differs from `n=1`. Put remarks first.
- Free text that has `=` needs double quotes. In `memo=old phone=1 is dead`, `phone` is a field.
- Names and values are compared byte for byte, quotes included. So `1`, `1.0` and `"1"` all differ, and
  so can two values that are both shown as U+FFFD.
- `unchanged since` covers the commits in the logs, up to their end. Later reads aren't looked at.

#### Ignoring a noisy field
With `--ignore NAME`, a change to that field isn't an edit. The field gets no entry, isn't counted, and
can't make an update unsure. The third line ends by naming what's ignored, once each and in byte order:

```
193 lost edits, 17 unchanged since. 0 unsure. Ignoring last_seen, updated_at.
```

- NAME is one field's whole name, compared byte for byte, with no lists or wildcards. No note has to
  have it. It's an error if it's empty or has `=`, a double quote, a space or a tab, or if there's no
  `--fields`.
- An ignored field is still a field, so a write that names only ignored fields isn't blank.
- An overlap doesn't make an update unsure if every write that overlaps it names only ignored fields.
- An update whose entries were all for ignored fields gets `lost no edit` in their place. But if
  another field has an unknown `was`, or any other write overlaps it, the notes don't show that, and it
  gets `unsure what PLACE overwrote`.
- The other fields' entries, every timeline and warning, and the exit code stay as they are.

## The checks in detail
Proved, for any run that doesn't crash or run out of memory:
- **Reading.** Blank lines and comments are ignored. Any other line gives one statement, or else an
  error. After a bad line or a failed read there's no report, and the exit code is 2.
- **Merging.** Each statement is kept once, in time order, with ties in the order that they were read.
  One connection's statements are never reordered.
- **Transactions.** Every statement is in exactly one, on its own connection. A transaction has all
  that its connection did, up to its commit, rollback or disconnect.
- **Autocommit.** With `--autocommit`, a statement outside `begin` is a whole transaction, unless the
  log seems to start after its `begin`, as described above. Nothing else commits without a `commit`.
  A `rollback to` outside a transaction means no report and exit code 2, and the first one is blamed.
  Once the logs are merged, nothing else makes it refuse them.
- **Rollbacks.** A write survives exactly when its transaction committed, and no rollback to a
  savepoint undid it. Such a rollback undoes just the writes since its savepoint, by the rules in
  NOTES.md for reused, released and unknown names. A connection's first `rollback` undoes all its earlier
  writes if no `begin`, `commit` or `disconnect` came before it, even with `--autocommit`.
- **Reads.** A read is taken to have seen its transaction's latest write to the row that hadn't been
  undone, or else the latest committed one.
- **Lost updates.** An update is found to be lost, once, exactly when another transaction committed a
  surviving write to the row between the update's read and its last surviving write. If it read the row
  again, the later read is the one that counts, unless that only showed it its own write. All the
  writes that it missed are found, and so is the latest one that overlaps an update.
- **Lost edits.** Every lost update gets the entries that the rules above give, with the right values
  and places, and what became of each field. It's unsure just when they say so, and so whenever a write
  overlaps it, unless that names only ignored fields. A write that didn't survive never supplies a value
  or counts as a repair. `lost no edit` and `unchanged since` are said only if the notes' fields show
  it. That leaves out ignored fields, and any words before a note's first field. An entry ends at
  `restored at` only if no later commit is blank or sets the field to another value.
- **Ignored fields.** An ignored field gets no entry, and ignoring it never hides or alters another
  field's. An update isn't unsure if it, and all that was committed to its row since its read, named
  only ignored fields.
- **Idle transactions.** Each pause in an open transaction is found, once, exactly when it lasted for
  `--idle` or longer.
- **The exit code.** After a report, it's 1 if an update was lost and 0 if none was, unless the report
  couldn't be written, when it's 2.
- **Timelines.** The statements chosen for one include the stale read, both writes and both commits,
  and each is given its own transaction's column.
- **Times.** The number of decimal places that's chosen is the fewest of 3, 6 and 9 that gives every
  statement's time exactly.

What comes before and after those steps is only tested:
- **The input.** Reading every log that's named, in that order, splitting it into numbered lines, and
  noticing a missing line end. Understanding a line's time and words, and splitting a note into fields.
  Taking `--all`, `--fields` and `--ignore` from the command line, and refusing a wrong use of `--ignore`.
- **The report.** Deciding what gets a warning. Printing each finding, with the right words, times and
  counts, and giving each entry once and in order.

The tests run generated logs through a toy database, and compare every line of the report and the exit
code with what happened there. Those logs come in several files, and have ties and times to the
nanosecond. They're run with and without `--fields` and `--ignore`, to test that those only affect the
third line and the lost edits. Padding, wrapping, escaping, dates and error messages have smaller tests
of their own.

## Finding your way in the code
| To change | Look in src/ at |
|-|-|
| The command line and exit codes | main |
| How logs are read | input, log |
| Transactions, and what each read saw | grouping, savepoints, history, versions, reads |
| What's found | analysis, which gathers updates, edits, idle, warnings and precision |
| Lost edits | fields, trail, commits and edits, whose rules and proofs are in edits/ |
| What's printed | report, picks, timeline |

A module's own tests are beside it. Those that run the whole command are in src/command/, with a file
for each subject, and the scripts in test/ run the built program on pipes and large logs. To check a
change, run `stet prove --thorough` and then `stet test --thorough --scripts`.
