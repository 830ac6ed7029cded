// Works out which of a transaction's writes were undone by rolling back to a savepoint.
import ./grouping { Position }
import ./log { Statement }

pub data Replay {
  undone_by: Map<Position, Position> = Map(),  // From a write to the rollback that undid it.
  unknown_savepoints: List<Position> = [],     // Statements that name a savepoint that isn't set.
}

data Savepoint { name: Text, position: Position }

// Whether `rollback` goes back to a savepoint whose name wasn't set between `write` and itself.
// `positions` are their transaction's statements.
pub spec fn reaches_past(
  statements: [Statement],
  positions: [Position],
  rollback: Position,
  write: Position,
) -> Bool {
  write < rollback < statements.size
    and statements[write].action is :write(_)
    and statements[rollback].action is :rollback_to(name)
    and every between in positions {
      if write < between < rollback { statements[between].action != :savepoint(name) }
    }
}

// Follows SQL's rules. A name means its latest savepoint. Rolling back keeps that savepoint and
// drops the later ones, while releasing drops it too, and undoes nothing. A savepoint that isn't
// set is taken to be older than the log.
pub fn replay(statements: [Statement], positions: [Position]) -> Replay {
  proved require every position in positions { position < statements.size }
  proved require every i in 0..positions.size {
    every j in 0..i { positions[j] < positions[i] }
  }

  claim every write in positions {
    every rollback in positions {
      if reaches_past(statements, positions, rollback, write) { result.undone_by.has(write) }
    }
  }

  claim every write, rollback in result.undone_by {
    positions.has(write)
      and positions.has(rollback)
      and write < rollback
      and statements[rollback].action is :rollback_to(_)
  }

  var undone_by = Map<Position, Position>(), unknown_savepoints = List<Position>()
  var savepoints = List<Savepoint>(), standing = List<Position>()
  for at, position in positions {
    invariant every savepoint in savepoints {
      positions[..at].has(savepoint.position)
        and statements[savepoint.position].action == :savepoint(savepoint.name)
    }

    invariant every write in standing { positions[..at].has(write) }
    invariant every i in 0..standing.size {
      every j in 0..i { standing[j] < standing[i] }
    }

    invariant every write in positions[..at] {
      if statements[write].action is :write(_) { standing.has(write) or undone_by.has(write) }
    }

    invariant every write in positions {
      every rollback in positions[..at] {
        if reaches_past(statements, positions, rollback, write) { undone_by.has(write) }
      }
    }

    invariant every write, rollback in undone_by {
      positions.has(write)
        and positions.has(rollback)
        and write < rollback
        and statements[rollback].action is :rollback_to(_)
    }

    match statements[position].action {
      :write(_) => standing.push(position)
      :savepoint(name) => savepoints.push(Savepoint { name, position })
      :release(name) => {
        found = savepoints.find_last_where(savepoint => savepoint.name == name)
        if found is none { unknown_savepoints.push(position) }
        savepoints.truncate(found else 0)
      }
      :rollback_to(name) => {
        found = savepoints.find_last_where(savepoint => savepoint.name == name)
        if found is none { unknown_savepoints.push(position) }
        savepoints.truncate(if found is some(depth) { depth + 1 } else { 0 })
        since = savepoints.last()?.position else 0
        undo_since(since, position, edit standing, edit undone_by)
      }
      :begin | :read(_) | :commit | :rollback | :disconnect => {}
    }
  }

  Replay { undone_by, unknown_savepoints }
}

// Moves the writes from `since` on out of `standing`, which is in order.
fn undo_since(
  since: Position,
  rollback: Position,
  edit standing: List<Position>,
  edit undone_by: Map<Position, Position>,
) {
  proved require every i in 0..standing.size {
    every j in 0..i { standing[j] < standing[i] }
  }

  claim standing.size <= (old standing).size and standing == (old standing)[..standing.size]
  claim every write in standing { write < since }
  claim every write: Position {
    is_undone = write >= since and (old standing).has(write)
    undone_by.get(write) == if is_undone { some(rollback) } else { (old undone_by).get(write) }
  }

  while standing.last() is some(write) and write >= since {
    undone_by[write] = rollback
    _ = standing.pop()
  }
}
