// Compares the fields in notes, to say which edits a lost update lost and what became of them.
import ./commits { Commits }
import ./fields { Fields, fields_of }
import ./grouping { Position }
import ./reads { Reads }
import ./trail { Mention }
import ./updates { Update, overlapping_write }
import ./versions { Version }

pub type Kind = put_back | clash | unsure

// What happened to a field after the lost update's commit. Each position is a write's.
pub type Sequel = unchanged | restored(Position) | changed(Position) | unknown_from(Position)

pub data Entry {
  name: [u8],
  kind: Kind,
  was: [u8]?,  // It's none if it's unknown.
  lost: Mention,
  wrote: Mention,
  sequel: Sequel,
}

pub type Finding =
  | entries(List<Entry>)  // There's at least one, and they're in the byte order of their names.
  | unsure
  | no_edit

// Returns none if the field gets no entry.
fn kind_of(was: [u8]?, lost: [u8], wrote: [u8]) -> Kind? {
  match was {
    none => if lost == wrote { none } else { :unsure }
    some(known) if lost == known => none
    some(known) => if wrote == known { :put_back } else { :clash }
  }
}

fn sequel_of(commits: Commits, name: [u8], lost: Mention, wrote: Mention) -> Sequel {
  after = wrote.version.commit + 1
  change = commits.trails[name].first_change_from(after)
  if commits.first_blank_from(after) is some(blank)
      and not (change is some(earlier) and earlier.version.commit < blank.commit) {
    return :unknown_from(blank.write)
  }

  match change {
    none => :unchanged
    some(next) if next.value == lost.value => :restored(next.version.write)
    some(next) => :changed(next.version.write)
  }
}

// A read that saw its own write shows nothing of what had been committed.
fn fields_read(reads: Reads, update: Update) -> Fields {
  from reads

  if reads.source(update.reading, update.row) is :own(_) { return Map() }
  fields_of(reads.versions.history.statement(update.reading).note)
}

// The fields that the update's commit set, in byte order.
fn names_written(reads: Reads, update: Update) -> List<[u8]> {
  from reads

  commit = update.version.commit
  var names = Set<[u8]>()
  for version in reads.versions.committed_in(update.row, commit, commit + 1) {
    for name, _ in fields_of(reads.versions.history.statement(version.write).note) {
      names.add(name)
    }
  }

  names.keys().sorted()
}

// `commits` are those to the update's row.
fn judge(reads: Reads, commits: Commits, update: Update) -> Finding {
  Version { commit, write } = update.version
  if commits.has_blank_in(update.reading + 1, write) or commits.has_blank_in(commit, commit + 1) {
    return :unsure
  }

  seen = fields_read(reads, update)
  var entries = List<Entry>(), has_unknown = false
  for name in names_written(reads, update) {
    trail = commits.trails[name]
    lost = trail.last_change_in(update.reading + 1, write) else continue
    wrote = trail.latest_before(commit + 1) else panic("its own commit set it")
    was = seen.get(name) else commits.value_before(name, update.reading)
    if was is none { has_unknown = true }
    kind = kind_of(was, lost.value, wrote.value) else continue
    sequel = sequel_of(commits, name, lost, wrote)
    entries.push(Entry { name, kind, was, lost, wrote, sequel })
  }

  if not entries.is_empty() { return :entries(entries) }
  if has_unknown or overlapping_write(reads, update) is not none { :unsure } else { :no_edit }
}

// Returns one finding for each lost update.
pub fn find_lost_edits(reads: Reads, lost_updates: [Update]) -> List<Finding> {
  var findings = List<Finding>(), by_row = Map<Text, Commits>()
  for update in lost_updates {
    if not by_row.has(update.row) { by_row[update.row] = Commits(reads.versions, update.row) }
    findings.push(judge(reads, by_row[update.row], update))
  }

  findings
}
