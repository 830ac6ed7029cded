// Proofs that a finding which follows the rules does none of these harms.
part of edits

// The harm: a write that didn't survive supplies a value, or counts as a repair.
pub proof fn only_surviving_writes_count(
  history: History,
  ignored: Names,
  update: Update,
  finding: Finding,
  entry: Entry,
) {
  require is_update(history, update)
  require is_finding(history, ignored, update, finding) and finding.entries.has(entry)

  claim every mention in [entry.lost, entry.wrote] {
    history.survives(mention.version.write)
      and value_at(history, mention.version.write, entry.name) == mention.value
  }

  claim if entry.sequel.restored_at is some(write) { history.survives(write) }
  claim if entry.sequel.ending is :changed(write) | :unknown_from(write) { history.survives(write) }

  // A read can show a write that's undone later, if the write is its own transaction's.
  claim if entry.was is some(was) {
    any source: Position {
      value_at(history, source, entry.name) == was
        and (history.survives(source)
          or (source == update.reading
            and every own: Position { not stands_at(history, own, source) }))
    }
  }
}

// The harm: a field is said to be unchanged, though a later commit changed it or may have.
pub proof fn changed_fields_are_not_called_unchanged(
  history: History,
  ignored: Names,
  update: Update,
  finding: Finding,
  entry: Entry,
  later: Version,
) {
  require is_update(history, update)
  require is_finding(history, ignored, update, finding) and finding.entries.has(entry)
  require is_version(history, update.row, later) and later.commit > update.version.commit

  spec unchanged = Sequel { restored_at: none, ending: :unchanged }
  claim if is_blank(history, update.row, later) { entry.sequel != unchanged }
  claim every value: [u8] {
    if sets(history, update.row, entry.name, Mention { version: later, value })
        and value != entry.wrote.value {
      entry.sequel != unchanged
    }
  }
}

// The harm: an entry ends by saying that the edit was restored, though a commit after the restoring
// one changed the field or may have.
pub proof fn edits_lost_again_are_not_called_restored(
  history: History,
  ignored: Names,
  update: Update,
  finding: Finding,
  entry: Entry,
  repair: Version,
  later: Version,
) {
  require is_update(history, update)
  require is_finding(history, ignored, update, finding) and finding.entries.has(entry)
  require is_version(history, update.row, repair)
    and entry.sequel == Sequel { restored_at: repair.write, ending: :unchanged }
  require is_version(history, update.row, later) and later.commit >= repair.commit

  claim not is_blank(history, update.row, later)
  claim every value: [u8] {
    if sets(history, update.row, entry.name, Mention { version: later, value }) {
      value == entry.lost.value
    }
  }

  spec restoring = Mention { version: repair, value: entry.lost.value }
  prove is_sequel(history, update.row, entry.name, entry.lost, entry.wrote, entry.sequel)
  prove sets(history, update.row, entry.name, restoring)
    and is_ending(history, update.row, entry.name, restoring, :unchanged)
}

// The harm: an update is said to have lost no edit, though its commit replaced a value that differs
// from the one it read. That value may have been committed before its write or after it.
pub proof fn overwritten_edits_are_not_cleared(
  history: History,
  ignored: Names,
  update: Update,
  finding: Finding,
  name: [u8],
  theirs: Mention,
  ours: Mention,
) {
  require is_finding(history, ignored, update, finding)
  require not ignored.has(name)
  require sets(history, update.row, name, theirs) and sets(history, update.row, name, ours)
  require ours.version.commit == update.version.commit
  require update.reading < theirs.version.commit < update.version.commit
  require is_update(history, update)
  require every other: Mention {
    if sets(history, update.row, name, other) and other.version.commit < update.version.commit {
      other.version.commit <= theirs.version.commit
    }
  }

  require every own: Position { not stands_at(history, own, update.reading) }
  require value_at(history, update.reading, name) is some(seen) and seen != theirs.value

  claim finding.may_have_lost_more or not finding.entries.is_empty()
}

// The harm: an update's entries are taken for all that it lost, though another transaction
// committed an edit between its write and its commit.
pub proof fn overlapped_updates_are_unsure(
  history: History,
  ignored: Names,
  update: Update,
  finding: Finding,
  theirs: Version,
) {
  require is_update(history, update) and is_finding(history, ignored, update, finding)
  require is_unignored_write(history, ignored, update.row, theirs)
  require update.version.write < theirs.commit < update.version.commit

  claim finding.may_have_lost_more
}

proof fn one_sequel(
  history: History,
  row: Str,
  name: [u8],
  lost: Mention,
  wrote: Mention,
  a: Sequel,
  b: Sequel,
) {
  require is_sequel(history, row, name, lost, wrote, a)
    and is_sequel(history, row, name, lost, wrote, b)

  claim a == b
}

proof fn one_entry_for_a_field(history: History, update: Update, a: Entry, b: Entry) {
  require is_entry(history, update, a) and is_entry(history, update, b) and a.name == b.name

  claim a == b

  one_sequel(history, update.row, a.name, a.lost, a.wrote, a.sequel, b.sequel)
}

// The harm: ignoring some fields hides or alters another field's entry. The two sets can be any, so
// it doesn't add an entry either.
pub proof fn other_entries_stay(
  history: History,
  update: Update,
  ignored: Names,
  finding: Finding,
  entry: Entry,
  now_ignored: Names,
  now: Finding,
) {
  require is_update(history, update)
  require is_finding(history, ignored, update, finding) and finding.entries.has(entry)
  require is_finding(history, now_ignored, update, now) and not now_ignored.has(entry.name)

  claim now.entries.has(entry)

  prove needs_entry(history, update, entry.name)

  prove every other in now.entries {
    if other.name == entry.name { other == entry }
  } by {
    if other.name == entry.name { one_entry_for_a_field(history, update, other, entry) }
  }
}

// The harm: an update is unsure because of an ignored field. Some write to its row, between its
// read and its commit, has to be blank or to name another field.
pub proof fn ignored_fields_leave_no_doubt(
  history: History,
  ignored: Names,
  update: Update,
  finding: Finding,
) {
  require is_update(history, update)
  require is_finding(history, ignored, update, finding) and finding.may_have_lost_more

  claim any version: Version {
    is_unignored_write(history, ignored, update.row, version)
      and update.reading < version.commit <= update.version.commit
  }
}
