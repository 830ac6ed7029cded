// Compares the fields in notes, to say which edits a lost update lost and what became of them.
part edits/rules, edits/proofs

import ./commits { Commits, any_blank, had, is_blank, is_unignored_write, lasts, sets, value_at }
import ./fields { Fields, Names, fields_of }
import ./grouping { Position }
import ./history { History }
import ./reads { Reads, stands_at }
import ./trail { Mention }
import ./updates { Update, is_update, overlaps }
import ./versions { Version, is_no_newer, is_version }

pub type Kind =
  | put_back
  | clash
  | was_unknown  // `lost` differs from `wrote`, but there's no `was` to compare them with.

// The next commit that was blank or changed a field, if any did. Each position is a write's.
pub type Ending = unchanged | changed(Position) | unknown_from(Position)

// What happened to a field after the lost update's commit.
pub data Sequel {
  restored_at: Position?,  // The write that gave it the lost value back, if that came first.
  ending: Ending,          // What came after that write, or else after the update.
}

pub fn Sequel.is_unchanged(self) -> Bool { @restored_at is none and @ending is :unchanged }

pub data Entry {
  name: [u8],
  kind: Kind,
  was: [u8]?,  // It's none if it's unknown.
  lost: Mention,
  wrote: Mention,
  sequel: Sequel,
}

// An update lost no edit if it has no entries, and can't have lost more.
pub data Finding {
  entries: List<Entry>,      // In the byte order of their names.
  may_have_lost_more: Bool,  // Whether it may have lost an edit that no entry shows.
}

// Returns none if the field gets no entry.
fn kind_of(was: [u8]?, lost: [u8], wrote: [u8]) -> Kind? {
  match was {
    none => if lost == wrote { none } else { :was_unknown }
    some(known) if lost == known => none
    some(known) => if wrote == known { :put_back } else { :clash }
  }
}

// The next change after `wrote`, if it restored `lost` and no commit up to it is blank.
fn repair_of(commits: Commits, name: [u8], lost: Mention, wrote: Mention) -> Mention? {
  from commits
  claim every history: History, ignored: Names, row: Text, change: Mention {
    if commits.are_to(history, ignored, row) and sets(history, row, name, wrote) {
      (result == change) == is_repair(history, row, name, lost, wrote, change)
    }
  }

  after = wrote.version.commit + 1
  first_change = commits.trail(name).first_change_from(after)
  prove every history: History, ignored: Names, row: Text, next: Mention {
    if commits.are_to(history, ignored, row)
        and sets(history, row, name, wrote)
        and is_next_change(history, row, name, wrote, next) {
      first_change == next
    }
  } by {
    prove not lasts(history, row, name, wrote, next.version.commit + 1)
  }

  change = try first_change
  if change.value != lost.value or commits.has_blank_in(after, change.version.commit + 1) {
    return none
  }

  change
}

// What became of the value that `held` set.
fn ending_of(commits: Commits, name: [u8], held: Mention) -> Ending {
  claim every history: History, ignored: Names, row: Text {
    if commits.are_to(history, ignored, row) and sets(history, row, name, held) {
      is_ending(history, row, name, held, result)
    }
  }

  after = held.version.commit + 1
  change = commits.trail(name).first_change_from(after)
  if commits.first_blank_from(after) is some(blank)
      and not (change is some(earlier) and earlier.version.commit < blank.commit) {
    prove every history: History, ignored: Names, row: Text {
      if commits.are_to(history, ignored, row) and sets(history, row, name, held) {
        is_blank(history, row, blank) and lasts(history, row, name, held, blank.commit)
      }
    }

    return :unknown_from(blank.write)
  }

  prove every history: History, ignored: Names, row: Text {
    if commits.are_to(history, ignored, row)
        and sets(history, row, name, held)
        and change is some(next) {
      is_next_change(history, row, name, held, next)
    }
  }

  if change is some(next) { :changed(next.version.write) } else { :unchanged }
}

fn sequel_of(commits: Commits, name: [u8], lost: Mention, wrote: Mention) -> Sequel {
  claim every history: History, ignored: Names, row: Text {
    if commits.are_to(history, ignored, row) and sets(history, row, name, wrote) {
      is_sequel(history, row, name, lost, wrote, result)
    }
  }

  repair = repair_of(commits, name, lost, wrote)
  Sequel { restored_at: repair?.version.write, ending: ending_of(commits, name, repair else wrote) }
}

// A read that saw its own write shows nothing of what had been committed.
fn fields_read(reads: Reads, update: Update) -> Fields {
  from reads
  claim every name: [u8] {
    result.get(name) == value_read(reads.versions.history, update, name)
  }

  if reads.source(update.reading, update.row) is :own(_) { return Map() }
  fields_of(reads.versions.history.statement(update.reading).note) else Map()
}

// The fields that the update's commit set, in byte order.
fn names_written(reads: Reads, update: Update) -> List<[u8]> {
  from reads
  claim every name: [u8], wrote: Mention {
    if is_wrote(reads.versions.history, update, name, wrote) { result.has(name) }
  }

  history = reads.versions.history
  commit = update.version.commit
  writes = reads.versions.committed_in(update.row, commit, commit + 1)
  var names = Set<[u8]>()
  for at, version in writes {
    invariant every name: [u8] {
      names.has(name)
        == any done in writes[..at] { value_at(history, done.write, name) is not none }
    }

    if fields_of(history.statement(version.write).note) is some(fields) {
      names.extend(fields.keys())
    }
  }

  names.keys().sorted()
}

// What a lost update did to one field.
type Verdict =
  | listed(Entry)
  | unharmed
  | possible_clash  // `lost` equals `wrote`, and `was` is unknown. That gets no entry.

// `name` is a field that the update's commit set, and `seen` is from `fields_read`.
fn judge_field(
  reads: Reads,
  commits: Commits,
  update: Update,
  seen: Fields,
  name: [u8],
) -> Verdict {
  from commits, seen, name
  spec history = reads.versions.history
  proved require any ignored: Names { commits.are_to(history, ignored, update.row) }
  proved require seen.get(name) == value_read(history, update, name)
  claim (result is :unharmed) == is_unharmed(history, update, name)
  claim if result is :listed(entry) {
    entry.name == name and is_entry(history, update, entry)
  } else {
    not needs_entry(history, update, name)
  }

  trail = commits.trail(name)
  lost = trail.last_change_in(update.reading + 1, update.version.write) else return :unharmed
  commit = update.version.commit
  wrote = trail.last_change_in(commit, commit + 1) else panic("its own commit set it")
  was = seen.get(name) else commits.value_before(name, update.reading)
  prove is_left(history, update, name, lost) and is_wrote(history, update, name, wrote)
  prove every other: Mention {
    if is_left(history, update, name, other) { other.value == lost.value }
  }

  prove every other: Mention {
    if is_wrote(history, update, name, other) { other.value == wrote.value }
  }

  prove every value: [u8] { (was == value) == is_was(history, update, name, value) }

  kind = kind_of(was, lost.value, wrote.value)
    else return if was is none { :possible_clash } else { :unharmed }
  :listed(Entry { name, kind, was, lost, wrote, sequel: sequel_of(commits, name, lost, wrote) })
}

// `commits` are those to the update's row.
fn judge(reads: Reads, commits: Commits, ignored: Names, update: Update) -> Finding {
  from reads, commits
  spec history = reads.versions.history
  proved require is_update(history, update) and commits.are_to(history, ignored, update.row)
  claim is_finding(history, ignored, update, result)

  Version { commit, write } = update.version
  if commits.has_blank_in(update.reading + 1, write) or commits.has_blank_in(commit, commit + 1) {
    return Finding { entries: [], may_have_lost_more: true }
  }

  seen = fields_read(reads, update)
  names = names_written(reads, update)
  prove every name: [u8] {
    if not names.has(name) {
      is_unharmed(history, update, name) and not needs_entry(history, update, name)
    }
  }

  var entries = List<Entry>(), has_possible_clash = false
  for at, name in names {
    invariant every entry in entries {
      not ignored.has(entry.name) and is_entry(history, update, entry)
    }

    invariant every done in names[..at] {
      if not ignored.has(done) and needs_entry(history, update, done) {
        any entry in entries { entry.name == done }
      }
    }

    invariant (entries.is_empty() and not has_possible_clash)
      == every done in names[..at] { ignored.has(done) or is_unharmed(history, update, done) }

    if ignored.has(name) { continue }
    match judge_field(reads, commits, update, seen, name) {
      :listed(entry) => entries.push(entry)
      :unharmed => {}
      :possible_clash => has_possible_clash = true
    }
  }

  prove commits.has_unignored_write_in(write, commit) == is_overlapped(history, ignored, update)
  may_have_lost_more =
    commits.has_unignored_write_in(write, commit) or (entries.is_empty() and has_possible_clash)
  Finding { entries, may_have_lost_more }
}

// Returns one finding for each lost update.
pub fn find_lost_edits(reads: Reads, ignored: Names, lost_updates: [Update]) -> List<Finding> {
  from reads
  spec history = reads.versions.history
  proved require every update in lost_updates { is_update(history, update) }
  claim result.size == lost_updates.size
  claim every at, update in lost_updates { is_finding(history, ignored, update, result[at]) }

  var findings = List<Finding>(), by_row = Map<Text, Commits>()
  for at, update in lost_updates {
    invariant every row, commits in by_row { commits.are_to(history, ignored, row) }

    invariant findings.size == at
    invariant every done in 0..at {
      is_finding(history, ignored, lost_updates[done], findings[done])
    }

    if not by_row.has(update.row) {
      by_row[update.row] = Commits(reads.versions, ignored, update.row)
    }

    findings.push(judge(reads, by_row[update.row], ignored, update))
  }

  findings
}
