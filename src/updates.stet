// Finds the updates that overwrote another transaction's commit without having read it.
import ./grouping { Position }
import ./history { History }
import ./reads { Reads, is_read_and_write, stands_at }
import ./versions { Version, is_no_newer, is_oldest_first, is_version }

// A transaction read a row, and then committed a write to it. `version` is its last such write.
pub data Update { row: Text, reading: Position, version: Version }

// Whether a read brings what its transaction knows of the row up to date. One that saw the
// transaction's own write shows nothing of what others have committed, so it only counts if it's
// the transaction's first read of the row.
spec fn is_fresh_look(history: History, reading: Position) -> Bool {
  (every own: Position { not stands_at(history, own, reading) }) or every earlier in 0..reading {
    history.grouping.owners[earlier] != history.grouping.owners[reading]
      or history.statement(earlier).action != history.statement(reading).action
  }
}

// A fresh look at a write's row, earlier in its transaction.
spec fn informs(history: History, reading: Position, write: Position) -> Bool {
  reading < write and is_read_and_write(history, reading, write) and is_fresh_look(history, reading)
}

// The write rests on the latest read that informs it.
pub spec fn rests_on(history: History, write: Position, reading: Position) -> Bool {
  informs(history, reading, write) and every other: Position {
    if informs(history, other, write) { other <= reading }
  }
}

pub spec fn is_update(history: History, update: Update) -> Bool {
  is_version(history, update.row, update.version)
    and rests_on(history, update.version.write, update.reading)
    and every other: Version {
      if is_version(history, update.row, other) and other.commit == update.version.commit {
        other.write <= update.version.write
      }
    }
}

// No write is there twice, and the report can look one up by a binary search.
pub spec fn is_in_write_order(updates: [Update]) -> Bool {
  every i in 0..updates.size {
    every j in 0..i { updates[j].version.write < updates[i].version.write }
  }
}

// Takes each write to the read that it rests on, if it has one.
fn find_bases(reads: Reads) -> Map<Position, Position> {
  claim every write: Position, reading: Position {
    (result.get(write) == reading) == rests_on(reads.versions.history, write, reading)
  }

  claim every write: Position, reading: Position {
    if reading < write and is_read_and_write(reads.versions.history, reading, write) {
      result.has(write)
    }
  }

  history = reads.versions.history
  var bases = Map<Position, Position>(), latest_reads = Map<(Size, Text), Position>()
  for position, statement in history.grouping.statements {
    invariant every write: Position, reading: Position {
      (bases.get(write) == reading) == (write < position and rests_on(history, write, reading))
    }

    invariant every write: Position, reading: Position {
      if reading < write < position and is_read_and_write(history, reading, write) {
        bases.has(write)
      }
    }

    invariant every key, reading in latest_reads {
      reading < position
        and history.grouping.owners[reading] == key.0
        and history.statement(reading).action == :read(key.1)
        and is_fresh_look(history, reading)
    }

    invariant every reading in 0..position {
      if history.statement(reading).action is :read(row) {
        latest_reads.get((history.grouping.owners[reading], row)) is some(latest)
          and if is_fresh_look(history, reading) { reading <= latest }
      }
    }

    owner = history.grouping.owners[position]
    if statement.action is :read(row) {
      is_first = not latest_reads.has((owner, row))
      if is_first or reads.source(position, row) is not :own(_) {
        latest_reads[(owner, row)] = position
      }
    } else if statement.action is :write(row) and latest_reads.get((owner, row)) is some(reading) {
      bases[position] = reading
    }
  }

  bases
}

pub fn find_updates(reads: Reads) -> List<Update> {
  claim is_in_write_order(result)
  claim every update: Update {
    result.has(update) == is_update(reads.versions.history, update)
  }

  history = reads.versions.history
  bases = find_bases(reads)
  var updates = List<Update>()
  for write, statement in history.grouping.statements {
    invariant is_in_write_order(updates)
    invariant every update: Update {
      updates.has(update) == (update.version.write < write and is_update(history, update))
    }

    :write(row) = statement.action else continue
    :committed(commit) = history.fate(write) else continue
    reading = bases.get(write) else continue
    version = Version { commit, write }
    if reads.versions.latest_before(row, commit + 1) == version {
      updates.push(Update { row, reading, version })
    }
  }

  updates
}

// The writes that were committed between the update's read and its write, oldest first.
pub fn overwritten_by(reads: Reads, update: Update) -> [Version] {
  require update.reading < update.version.write
  claim is_oldest_first(result)
  claim every other: Version {
    result.has(other)
      == (is_version(reads.versions.history, update.row, other)
        and update.reading < other.commit < update.version.write)
  }

  reads.versions.committed_in(update.row, update.reading + 1, update.version.write)
}

// Whether `other` is another transaction's surviving write to the row, and was committed between
// the update's read and its write.
pub spec fn is_lost_to(history: History, other: Version, update: Update) -> Bool {
  is_version(history, update.row, other)
    and history.grouping.owners[other.write] != history.grouping.owners[update.version.write]
    and update.reading < other.commit < update.version.write
}

fn loses_a_commit(reads: Reads, update: Update) -> Bool {
  spec history = reads.versions.history
  claim if is_update(history, update) {
    result == any other: Version { is_lost_to(history, other, update) }
  }

  overwritten = overwritten_by(reads, update)
  prove if is_update(history, update) and overwritten.size > 0 {
    is_lost_to(history, overwritten[0], update)
  }

  not overwritten.is_empty()
}

// `updates` is all of them, from `find_updates`.
pub fn find_lost_updates(reads: Reads, updates: [Update]) -> List<Update> {
  spec history = reads.versions.history
  proved require every update: Update { updates.has(update) == is_update(history, update) }
  claim every update in result {
    is_update(history, update) and any other: Version { is_lost_to(history, other, update) }
  }

  claim every update: Update, other: Version {
    if is_update(history, update) and is_lost_to(history, other, update) { result.has(update) }
  }

  claim if is_in_write_order(updates) { is_in_write_order(result) }

  updates.filter(update => loses_a_commit(reads, update))
}

// The harm: a surviving write rests on a stale read, and nobody is told. It needn't be its
// transaction's last write to the row, though that's the one that's reported.
pub proof fn stale_writes_are_reported(reads: Reads, stale: Update, other: Version) {
  spec history = reads.versions.history

  require is_version(history, stale.row, stale.version)
  require rests_on(history, stale.version.write, stale.reading)
  require is_lost_to(history, other, stale)

  claim if find_updates(reads) returns updates {
    any lost in find_lost_updates(reads, updates) {
      lost.row == stale.row
        and lost.reading == stale.reading
        and lost.version.commit == stale.version.commit
        and is_lost_to(history, other, lost)
    }
  }

  if reads.versions.latest_before(stale.row, stale.version.commit + 1) is some(version) {
    last = Update { ..stale, version }

    // The stale write is never undone, so every later read sees the transaction's own data.
    prove every later: Position {
      if stale.version.write < later and is_read_and_write(history, later, version.write) {
        stands_at(history, stale.version.write, later)
      }
    }

    prove is_update(history, last)
  }
}

// The same harm in the log's own terms, whichever read the write is taken to rest on. A transaction
// read a row, another committed to it, and the first then wrote it without having seen that commit.
pub proof fn unseen_commits_are_reported(
  reads: Reads,
  row: Text,
  reading: Position,
  theirs: Version,
  ours: Version,
) {
  spec history = reads.versions.history

  require is_version(history, row, theirs) and is_version(history, row, ours)
  require is_read_and_write(history, reading, ours.write)
  require reading < theirs.commit < ours.write
  require every later: Position {
    if theirs.commit < later < ours.write and is_read_and_write(history, later, ours.write) {
      any own: Position { stands_at(history, own, later) }
    }
  }

  claim if find_bases(reads) returns _ and find_updates(reads) returns updates {
    any lost in find_lost_updates(reads, updates) {
      lost.row == row and lost.version.commit == ours.commit and is_lost_to(history, theirs, lost)
    }
  }

  if find_bases(reads) returns bases {
    prove bases.has(ours.write)
    stale = Update { row, reading: bases[ours.write], version: ours }
    prove rests_on(history, ours.write, stale.reading)
    prove stale.reading < theirs.commit
    prove is_lost_to(history, theirs, stale)
    stale_writes_are_reported(reads, stale, theirs)
  }
}

// Whether `other` is another transaction's surviving write to the row, and was committed between
// the update's write and its commit.
pub spec fn overlaps(history: History, other: Version, update: Update) -> Bool {
  is_version(history, update.row, other)
    and history.grouping.owners[other.write] != history.grouping.owners[update.version.write]
    and update.version.write < other.commit < update.version.commit
}

// The latest write that another transaction committed after the update's write, but before its
// commit. That isn't a lost update. But a log that has statements as they were sent, and not as
// they finished, shows one this way whenever the write had to wait for a lock.
pub fn overlapping_write(reads: Reads, update: Update) -> Version? {
  spec history = reads.versions.history
  claim if is_update(history, update) and result is some(latest) {
    overlaps(history, latest, update)
  }

  claim every other: Version {
    if is_update(history, update) and overlaps(history, other, update) {
      result is some(latest) and is_no_newer(other, latest)
    }
  }

  reads.versions.committed_in(update.row, update.version.write, update.version.commit).last()
}
