// Works out which write each read saw, under read committed isolation.
import ./grouping { Position }
import ./history { History }
import ./versions { Version, Versions, is_no_newer, is_version }

pub type Source =
  | own(Position)  // A write of the reader's own transaction.
  | committed(Version)
  | before_log  // Nothing that the log shows had been committed to the row.

pub type Reads { pub readonly versions: Versions, own_write_seen: Map<Position, Position> }
  claim has_latest_own_writes(
    @versions.history, @own_write_seen, @versions.history.grouping.statements.size,
  )

// Whether these are a read and a write of one row, by one transaction, in either order.
pub spec fn is_read_and_write(history: History, reading: Position, write: Position) -> Bool {
  reading < history.grouping.statements.size
    and write < history.grouping.statements.size
    and history.grouping.owners[reading] == history.grouping.owners[write]
    and history.statement(reading).action is :read(row)
    and history.statement(write).action == :write(row)
}

// Whether the reader had made this write to the row, and hadn't yet undone it.
pub spec fn stands_at(history: History, write: Position, reading: Position) -> Bool {
  write < reading
    and is_read_and_write(history, reading, write)
    and not (history.undone_by.get(write) is some(rollback) and rollback < reading)
}

// Whether `seen` takes each read before `end` to the latest write that stands at it, if any does.
spec fn has_latest_own_writes(history: History, seen: Map<Position, Position>, end: Int) -> Bool {
  (every reading, write in seen { reading < end and stands_at(history, write, reading) })
    and every reading: Position, write: Position {
      if reading < end and stands_at(history, write, reading) {
        seen.get(reading) is some(latest) and write <= latest
      }
    }
}

pub fn Reads.new(take versions: Versions) -> Reads {
  claim identical(result.versions, old versions)

  own_write_seen = find_own_writes_seen(versions.history)
  Reads { versions, own_write_seen }
}

fn find_own_writes_seen(history: History) -> Map<Position, Position> {
  claim has_latest_own_writes(history, result, history.grouping.statements.size)

  var seen = Map<Position, Position>()

  // Each transaction's writes to each row. The undone ones are dropped when a read meets them.
  var stacks = Map<(Size, Text), List<Position>>()
  for position, statement in history.grouping.statements {
    invariant has_latest_own_writes(history, seen, position)
    invariant every key, writes in stacks {
      every i, write in writes {
        write < position
          and history.grouping.owners[write] == key.0
          and history.statement(write).action == :write(key.1)
          and every j in 0..i { writes[j] < write }
      }
    }

    invariant every write in 0..position {
      if history.statement(write).action is :write(row) {
        is_undone_before(history, write, position)
          or (stacks.get((history.grouping.owners[write], row)) is some(writes)
            and writes.has(write))
      }
    }

    owner = history.grouping.owners[position]
    if statement.action is :write(row) {
      stacks.get_or_insert((owner, row), []).push(position)
    } else if statement.action is :read(row) and edit stacks.get((owner, row)) is some(writes) {
      standing = writes.find_last_where(write => not is_undone_before(history, write, position))
      writes.truncate(if standing is some(at) { at + 1 } else { 0 })
      if writes.last() is some(write) { seen[position] = write }
    }
  }

  seen
}

fn is_undone_before(history: History, write: Position, position: Int) -> Bool {
  history.undone_by.get(write) is some(rollback) and rollback < position
}

// What the read of `row` at this position saw.
pub fn Reads.source(self, reading: Position, row: Str) -> Source {
  spec history = @versions.history

  // It saw its own latest standing write, if there was one.
  claim if result is :own(write) { stands_at(history, write, reading) }
  claim every write: Position {
    if stands_at(history, write, reading) { result is :own(latest) and write <= latest }
  }

  // Otherwise it saw the latest committed one.
  claim if result is :committed(seen) { is_version(history, row, seen) and seen.commit < reading }
  claim every version: Version {
    if result is not :own(_) and is_version(history, row, version) and version.commit < reading {
      result is :committed(seen) and is_no_newer(version, seen)
    }
  }

  if @own_write_seen.get(reading) is some(write) { return :own(write) }
  if @versions.latest_before(row, reading) is some(seen) { :committed(seen) } else { :before_log }
}
