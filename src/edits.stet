// Compares the fields in notes, to say which edits a lost update lost and what became of them.
import ./commits { Commits, any_blank, had, is_blank, lasts, may_edit, sets, value_at }
import ./fields { Fields, Names, fields_of }
import ./grouping { Position }
import ./history { History }
import ./reads { Reads, stands_at }
import ./trail { Mention }
import ./updates { Update, is_update, overlaps }
import ./versions { Version, is_no_newer, is_version }

pub type Kind = put_back | clash | unsure

// What happened to a field after the lost update's commit. Each position is a write's.
pub type Sequel =
  | unchanged
  // `then` is what happened after that, and is never `restored`.
  | restored(Position, then: Sequel)
  | changed(Position)
  | unknown_from(Position)

pub data Entry {
  name: [u8],
  kind: Kind,
  was: [u8]?,  // It's none if it's unknown.
  lost: Mention,
  wrote: Mention,
  sequel: Sequel,
}

// An update lost no edit if it has no entries and isn't unsure.
pub data Finding {
  entries: List<Entry>,  // In the byte order of their names.
  is_unsure: Bool,       // Whether it's reported as `unsure what PLACE overwrote`.
}

spec fn is_wrote(history: History, update: Update, name: [u8], wrote: Mention) -> Bool {
  sets(history, update.row, name, wrote) and wrote.version.commit == update.version.commit
}

// Whether a commit that the update missed set the field, and the later ones left it so.
spec fn is_left(history: History, update: Update, name: [u8], left: Mention) -> Bool {
  sets(history, update.row, name, left)
    and update.reading < left.version.commit < update.version.write
    and lasts(history, update.row, name, left, update.version.write)
}

// What the stale read's note says of the field, unless that read saw its own write.
spec fn value_read(history: History, update: Update, name: [u8]) -> [u8]? {
  opaque
  saw_own = any own: Position { stands_at(history, own, update.reading) }
  if saw_own { none } else { value_at(history, update.reading, name) }
}

spec fn is_was(history: History, update: Update, name: [u8], was: [u8]) -> Bool {
  match value_read(history, update, name) {
    some(noted) => was == noted
    none => had(history, update.row, name, was, update.reading)
  }
}

// Whether `change` is the first commit after `held` to change the field, and none up to it is
// blank.
spec fn is_next_change(
  history: History,
  row: Str,
  name: [u8],
  held: Mention,
  change: Mention,
) -> Bool {
  after = held.version.commit + 1
  sets(history, row, name, change)
    and after <= change.version.commit
    and change.value != held.value
    and lasts(history, row, name, held, change.version.commit)
    and not any_blank(history, row, after, change.version.commit + 1)
}

// Whether `sequel` names the first commit after `held` that was blank or changed the field, if any
// did. If that restored it, the same goes for the commits after that.
spec fn is_sequel(
  history: History,
  row: Str,
  name: [u8],
  lost: Mention,
  held: Mention,
  sequel: Sequel,
) -> Bool {
  opaque
  after = held.version.commit + 1
  end = history.grouping.statements.size
  match sequel {
    :unchanged => lasts(history, row, name, held, end) and not any_blank(history, row, after, end)
    :restored(write, then) => any change: Mention {
      is_next_change(history, row, name, held, change)
        and change.version.write == write
        and change.value == lost.value
        and is_sequel(history, row, name, lost, change, then)
    }
    :changed(write) => any change: Mention {
      is_next_change(history, row, name, held, change)
        and change.version.write == write
        and change.value != lost.value
    }
    :unknown_from(write) => any first: Version {
      is_blank(history, row, first)
        and first.write == write
        and after <= first.commit
        and lasts(history, row, name, held, first.commit)
        and every blank: Version {
          if is_blank(history, row, blank) and after <= blank.commit { is_no_newer(first, blank) }
        }
    }
  }
}

spec fn is_entry(history: History, update: Update, entry: Entry) -> Bool {
  opaque
  Entry { name, kind, was, lost, wrote, sequel } = entry
  is_wrote(history, update, name, wrote)
    and is_left(history, update, name, lost)
    and (every other: Mention {
      if is_left(history, update, name, other) { lost.version.commit <= other.version.commit }
    })
    and (every value: [u8] { (was == value) == is_was(history, update, name, value) })
    and is_sequel(history, update.row, name, lost, wrote, sequel)
    and match kind {
      :put_back => was == wrote.value and was != lost.value
      :clash => was is some(known) and known != wrote.value and known != lost.value
      :unsure => was is none and lost.value != wrote.value
    }
}

// Whether the update's own commit, or one that it missed, is blank.
spec fn meets_a_blank(history: History, update: Update) -> Bool {
  any_blank(history, update.row, update.reading + 1, update.version.write)
    or any_blank(history, update.row, update.version.commit, update.version.commit + 1)
}

// Whether a write overlaps the update, other than one that names only ignored fields.
spec fn is_overlapped(history: History, ignored: Names, update: Update) -> Bool {
  any other: Version {
    overlaps(history, other, update) and may_edit(history, ignored, update.row, other)
  }
}

// Whether the missed commits left the field as it was, or the update didn't set it.
spec fn is_unharmed(history: History, update: Update, name: [u8]) -> Bool {
  opaque
  every lost: Mention, wrote: Mention {
    if is_left(history, update, name, lost) and is_wrote(history, update, name, wrote) {
      is_was(history, update, name, lost.value)
    }
  }
}

// Whether `lost` differs from `was`, or if that's unknown, from `wrote`.
spec fn needs_entry(history: History, update: Update, name: [u8]) -> Bool {
  opaque
  any lost: Mention, wrote: Mention {
    is_left(history, update, name, lost)
      and is_wrote(history, update, name, wrote)
      and not is_was(history, update, name, lost.value)
      and (lost.value != wrote.value or any was: [u8] { is_was(history, update, name, was) })
  }
}

// Whether this is what the notes show about the update, in the fields that aren't ignored.
pub spec fn is_finding(history: History, ignored: Names, update: Update, finding: Finding) -> Bool {
  opaque
  Finding { entries, is_unsure } = finding
  if meets_a_blank(history, update) { return entries.is_empty() and is_unsure }

  are_unharmed = every name: [u8] { ignored.has(name) or is_unharmed(history, update, name) }
  is_unsure
      == (is_overlapped(history, ignored, update) or (entries.is_empty() and not are_unharmed))
    and (every entry in entries {
      not ignored.has(entry.name) and is_entry(history, update, entry)
    })
    and every name: [u8] {
      if not ignored.has(name) and needs_entry(history, update, name) {
        any entry in entries { entry.name == name }
      }
    }
}

// Returns none if the field gets no entry.
fn kind_of(was: [u8]?, lost: [u8], wrote: [u8]) -> Kind? {
  match was {
    none => if lost == wrote { none } else { :unsure }
    some(known) if lost == known => none
    some(known) => if wrote == known { :put_back } else { :clash }
  }
}

// What became of the value that `held` set.
fn sequel_of(commits: Commits, name: [u8], lost: Mention, held: Mention) -> Sequel {
  claim every history: History, row: Text {
    if commits.are_to(history, row) and sets(history, row, name, held) {
      is_sequel(history, row, name, lost, held, result)
    }
  }

  after = held.version.commit + 1
  change = commits.trail(name).first_change_from(after)
  if commits.first_blank_from(after) is some(blank)
      and not (change is some(earlier) and earlier.version.commit < blank.commit) {
    prove every history: History, row: Text {
      if commits.are_to(history, row) and sets(history, row, name, held) {
        is_blank(history, row, blank) and lasts(history, row, name, held, blank.commit)
      }
    }

    return :unknown_from(blank.write)
  }

  prove every history: History, row: Text {
    if commits.are_to(history, row) and sets(history, row, name, held) and change is some(next) {
      is_next_change(history, row, name, held, next)
    }
  }

  match change {
    none => :unchanged
    some(next) if next.value == lost.value =>
      :restored(next.version.write, sequel_of(commits, name, lost, next))
    some(next) => :changed(next.version.write)
  }
}

// A read that saw its own write shows nothing of what had been committed.
fn fields_read(reads: Reads, update: Update) -> Fields {
  from reads
  claim every name: [u8] {
    result.get(name) == value_read(reads.versions.history, update, name)
  }

  if reads.source(update.reading, update.row) is :own(_) { return Map() }
  fields_of(reads.versions.history.statement(update.reading).note) else Map()
}

// The fields that the update's commit set, in byte order.
fn names_written(reads: Reads, update: Update) -> List<[u8]> {
  from reads
  claim every name: [u8], wrote: Mention {
    if is_wrote(reads.versions.history, update, name, wrote) { result.has(name) }
  }

  history = reads.versions.history
  commit = update.version.commit
  writes = reads.versions.committed_in(update.row, commit, commit + 1)
  var names = Set<[u8]>()
  for at, version in writes {
    invariant every name: [u8] {
      names.has(name)
        == any done in writes[..at] { value_at(history, done.write, name) is not none }
    }

    if fields_of(history.statement(version.write).note) is some(fields) {
      names.extend(fields.keys())
    }
  }

  names.keys().sorted()
}

// What a lost update did to one field.
type Verdict =
  | listed(Entry)
  | unharmed
  | in_doubt  // It gets no entry, but what it was is unknown.

// `name` is a field that the update's commit set, and `seen` is from `fields_read`.
fn judge_field(
  reads: Reads,
  commits: Commits,
  update: Update,
  seen: Fields,
  name: [u8],
) -> Verdict {
  from commits, seen, name
  spec history = reads.versions.history
  proved require commits.are_to(history, update.row)
  proved require seen.get(name) == value_read(history, update, name)
  claim (result is :unharmed) == is_unharmed(history, update, name)
  claim if result is :listed(entry) {
    entry.name == name and is_entry(history, update, entry)
  } else {
    not needs_entry(history, update, name)
  }

  trail = commits.trail(name)
  lost = trail.last_change_in(update.reading + 1, update.version.write) else return :unharmed
  commit = update.version.commit
  wrote = trail.last_change_in(commit, commit + 1) else panic("its own commit set it")
  was = seen.get(name) else commits.value_before(name, update.reading)
  prove is_left(history, update, name, lost) and is_wrote(history, update, name, wrote)
  prove every other: Mention {
    if is_left(history, update, name, other) { other.value == lost.value }
  }

  prove every other: Mention {
    if is_wrote(history, update, name, other) { other.value == wrote.value }
  }

  prove every value: [u8] { (was == value) == is_was(history, update, name, value) }

  kind = kind_of(was, lost.value, wrote.value)
    else return if was is none { :in_doubt } else { :unharmed }
  :listed(Entry { name, kind, was, lost, wrote, sequel: sequel_of(commits, name, lost, wrote) })
}

// `commits` are those to the update's row.
fn judge(reads: Reads, commits: Commits, ignored: Names, update: Update) -> Finding {
  from reads, commits
  spec history = reads.versions.history
  proved require is_update(history, update) and commits.are_to(history, update.row)
  proved require commits.ignore(history, ignored, update.row)
  claim is_finding(history, ignored, update, result)

  Version { commit, write } = update.version
  if commits.has_blank_in(update.reading + 1, write) or commits.has_blank_in(commit, commit + 1) {
    return Finding { entries: [], is_unsure: true }
  }

  seen = fields_read(reads, update)
  names = names_written(reads, update)
  prove every name: [u8] {
    if not names.has(name) {
      is_unharmed(history, update, name) and not needs_entry(history, update, name)
    }
  }

  var entries = List<Entry>(), is_in_doubt = false
  for at, name in names {
    invariant every entry in entries {
      not ignored.has(entry.name) and is_entry(history, update, entry)
    }

    invariant every done in names[..at] {
      if not ignored.has(done) and needs_entry(history, update, done) {
        any entry in entries { entry.name == done }
      }
    }

    invariant (entries.is_empty() and not is_in_doubt)
      == every done in names[..at] { ignored.has(done) or is_unharmed(history, update, done) }

    if ignored.has(name) { continue }
    match judge_field(reads, commits, update, seen, name) {
      :listed(entry) => entries.push(entry)
      :unharmed => {}
      :in_doubt => is_in_doubt = true
    }
  }

  prove commits.has_edit_in(write, commit) == is_overlapped(history, ignored, update)
  is_unsure = commits.has_edit_in(write, commit) or (entries.is_empty() and is_in_doubt)
  Finding { entries, is_unsure }
}

// Returns one finding for each lost update.
pub fn find_lost_edits(reads: Reads, ignored: Names, lost_updates: [Update]) -> List<Finding> {
  from reads
  spec history = reads.versions.history
  proved require every update in lost_updates { is_update(history, update) }
  claim result.size == lost_updates.size
  claim every at, update in lost_updates { is_finding(history, ignored, update, result[at]) }

  var findings = List<Finding>(), by_row = Map<Text, Commits>()
  for at, update in lost_updates {
    invariant every row, commits in by_row {
      commits.are_to(history, row) and commits.ignore(history, ignored, row)
    }

    invariant findings.size == at
    invariant every done in 0..at {
      is_finding(history, ignored, lost_updates[done], findings[done])
    }

    if not by_row.has(update.row) {
      by_row[update.row] = Commits(reads.versions, ignored, update.row)
    }

    findings.push(judge(reads, by_row[update.row], ignored, update))
  }

  findings
}

// The harm: a write that didn't survive supplies a value, or counts as a repair.
pub proof fn only_surviving_writes_count(
  history: History,
  ignored: Names,
  update: Update,
  finding: Finding,
  entry: Entry,
) {
  require is_update(history, update)
  require is_finding(history, ignored, update, finding) and finding.entries.has(entry)

  claim every mention in [entry.lost, entry.wrote] {
    history.survives(mention.version.write)
      and value_at(history, mention.version.write, entry.name) == mention.value
  }

  claim if entry.sequel is :restored(write, _) | :changed(write) | :unknown_from(write) {
    history.survives(write)
  }

  claim if entry.sequel is :restored(_, then)
      and then is :restored(write, _) | :changed(write) | :unknown_from(write) {
    history.survives(write)
  }

  // A read can show a write that's undone later, if the write is its own transaction's.
  claim if entry.was is some(was) {
    any source: Position {
      value_at(history, source, entry.name) == was
        and (history.survives(source)
          or (source == update.reading
            and every own: Position { not stands_at(history, own, source) }))
    }
  }
}

// The harm: a field is said to be unchanged, though a later commit changed it or may have.
pub proof fn changed_fields_are_not_called_unchanged(
  history: History,
  ignored: Names,
  update: Update,
  finding: Finding,
  entry: Entry,
  later: Version,
) {
  require is_update(history, update)
  require is_finding(history, ignored, update, finding) and finding.entries.has(entry)
  require is_version(history, update.row, later) and later.commit > update.version.commit

  claim if is_blank(history, update.row, later) { entry.sequel is not :unchanged }
  claim every value: [u8] {
    if sets(history, update.row, entry.name, Mention { version: later, value })
        and value != entry.wrote.value {
      entry.sequel is not :unchanged
    }
  }
}

// The harm: an entry ends by saying that the edit was restored, though a commit after the restoring
// one changed the field or may have.
pub proof fn edits_lost_again_are_not_called_restored(
  history: History,
  ignored: Names,
  update: Update,
  finding: Finding,
  entry: Entry,
  repair: Version,
  later: Version,
) {
  require is_update(history, update)
  require is_finding(history, ignored, update, finding) and finding.entries.has(entry)
  require is_version(history, update.row, repair)
    and entry.sequel == :restored(repair.write, :unchanged)
  require is_version(history, update.row, later) and later.commit >= repair.commit

  claim not is_blank(history, update.row, later)
  claim every value: [u8] {
    if sets(history, update.row, entry.name, Mention { version: later, value }) {
      value == entry.lost.value
    }
  }

  spec restoring = Mention { version: repair, value: entry.lost.value }
  prove is_sequel(history, update.row, entry.name, entry.lost, entry.wrote, entry.sequel)
  prove sets(history, update.row, entry.name, restoring)
    and is_sequel(history, update.row, entry.name, entry.lost, restoring, :unchanged)
}

// The harm: an update is said to have lost no edit, though its commit replaced a value that differs
// from the one it read. That value may have been committed before its write or after it.
pub proof fn overwritten_edits_are_not_cleared(
  history: History,
  ignored: Names,
  update: Update,
  finding: Finding,
  name: [u8],
  theirs: Mention,
  ours: Mention,
) {
  require is_finding(history, ignored, update, finding)
  require not ignored.has(name)
  require sets(history, update.row, name, theirs) and sets(history, update.row, name, ours)
  require ours.version.commit == update.version.commit
  require update.reading < theirs.version.commit < update.version.commit
  require is_update(history, update)
  require every other: Mention {
    if sets(history, update.row, name, other) and other.version.commit < update.version.commit {
      other.version.commit <= theirs.version.commit
    }
  }

  require every own: Position { not stands_at(history, own, update.reading) }
  require value_at(history, update.reading, name) is some(seen) and seen != theirs.value

  claim finding.is_unsure or not finding.entries.is_empty()
}

// The harm: an update's entries are taken for all that it lost, though another transaction
// committed an edit between its write and its commit.
pub proof fn overlapped_updates_are_unsure(
  history: History,
  ignored: Names,
  update: Update,
  finding: Finding,
  theirs: Version,
) {
  require is_update(history, update) and is_finding(history, ignored, update, finding)
  require may_edit(history, ignored, update.row, theirs)
  require update.version.write < theirs.commit < update.version.commit

  claim finding.is_unsure
}

proof fn one_sequel(
  history: History,
  row: Str,
  name: [u8],
  lost: Mention,
  held: Mention,
  a: Sequel,
  b: Sequel,
) {
  require is_sequel(history, row, name, lost, held, a)
    and is_sequel(history, row, name, lost, held, b)

  claim a == b
}

proof fn one_entry_for_a_field(history: History, update: Update, a: Entry, b: Entry) {
  require is_entry(history, update, a) and is_entry(history, update, b) and a.name == b.name

  claim a == b

  one_sequel(history, update.row, a.name, a.lost, a.wrote, a.sequel, b.sequel)
}

// The harm: ignoring some fields hides or alters another field's entry. The two sets can be any, so
// it doesn't add an entry either.
pub proof fn other_entries_stay(
  history: History,
  update: Update,
  ignored: Names,
  finding: Finding,
  entry: Entry,
  now_ignored: Names,
  now: Finding,
) {
  require is_update(history, update)
  require is_finding(history, ignored, update, finding) and finding.entries.has(entry)
  require is_finding(history, now_ignored, update, now) and not now_ignored.has(entry.name)

  claim now.entries.has(entry)

  prove needs_entry(history, update, entry.name)

  prove every other in now.entries {
    if other.name == entry.name { other == entry }
  } by {
    if other.name == entry.name { one_entry_for_a_field(history, update, other, entry) }
  }
}

// The harm: an update is unsure because of an ignored field. Some write to its row, between its
// read and its commit, has to be blank or to name another field.
pub proof fn ignored_fields_leave_no_doubt(
  history: History,
  ignored: Names,
  update: Update,
  finding: Finding,
) {
  require is_update(history, update)
  require is_finding(history, ignored, update, finding) and finding.is_unsure

  claim any version: Version {
    may_edit(history, ignored, update.row, version)
      and update.reading < version.commit <= update.version.commit
  }
}
