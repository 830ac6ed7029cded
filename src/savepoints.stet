// Works out which of a transaction's writes were undone by rolling back to a savepoint.
import ./grouping { Position }
import ./log { Statement }

pub data Replay {
  undone_by: Map<Position, Position> = Map(),  // From a write to the rollback that undid it.
  unknown_savepoints: List<Position> = [],     // Statements that name a savepoint that isn't set.
}

data Savepoint { name: Text, position: Position }

// Names ignore ASCII case, as in SQL.
pub spec fn is_same_name(a: Str, b: Str) -> Bool { a.equals_no_case_ascii(b) }

pub spec fn sets_savepoint(statement: Statement, name: Str) -> Bool {
  statement.action is :savepoint(set) and is_same_name(set, name)
}

// Whether `rollback` goes back to a savepoint whose name wasn't set between `write` and itself.
// `positions` are their transaction's statements.
pub spec fn reaches_past(
  statements: [Statement],
  positions: [Position],
  rollback: Position,
  write: Position,
) -> Bool {
  write < rollback < statements.size
    and statements[write].action is :write(_)
    and statements[rollback].action is :rollback_to(name)
    and every between in positions {
      if write < between < rollback { not sets_savepoint(statements[between], name) }
    }
}

// The savepoints that are set after a transaction's first `count` statements, oldest first.
// These are SQL's rules. A name means its latest savepoint. Rolling back keeps that savepoint and
// drops the later ones, while releasing drops it too. A savepoint that isn't set is taken to be
// older than the log, so naming it drops them all.
spec fn set_after(statements: [Statement], positions: [Position], count: Int) -> [Savepoint] {
  decreases count
  claim every savepoint in result {
    statements.get(savepoint.position) is some(setter)
      and setter.action == :savepoint(savepoint.name)
      and any at in 0..count { positions.get(at) == savepoint.position }
  }

  position = positions.get(count - 1) else return []
  statement = statements.get(position) else return []
  set = set_after(statements, positions, count - 1)
  match statement.action {
    :savepoint(name) => set + [Savepoint { name, position }]
    :release(name) => set[..latest_named(set, name) else 0]
    :rollback_to(name) => if latest_named(set, name) is some(at) { set[..at + 1] } else { [] }
    else => set
  }
}

spec fn latest_named(set: [Savepoint], name: Str) -> Int? {
  set.find_last_where(savepoint => is_same_name(savepoint.name, name))
}

// Whether the transaction's statement at index `at` rolls back to before `write`. It does unless a
// savepoint of that name was set since the write, and is still set.
pub spec fn undoes(
  statements: [Statement],
  positions: [Position],
  at: Int,
  write: Position,
) -> Bool {
  rollback = positions.get(at) else return false
  write < rollback < statements.size
    and positions.has(write)
    and statements[write].action is :write(_)
    and statements[rollback].action is :rollback_to(name)
    and every savepoint in set_after(statements, positions, at) {
      if is_same_name(savepoint.name, name) { savepoint.position < write }
    }
}

// Whether the transaction's statement at index `at` names a savepoint that isn't set.
pub spec fn names_unknown(statements: [Statement], positions: [Position], at: Int) -> Bool {
  position = positions.get(at) else return false
  position < statements.size
    and statements[position].action is :rollback_to(name) | :release(name)
    and every savepoint in set_after(statements, positions, at) {
      not is_same_name(savepoint.name, name)
    }
}

// Whether `undone_by` is right about the transaction's first `count` statements: it takes each
// write that they undo to the first one that does, and blames them for nothing else.
pub spec fn has_undone_writes(
  statements: [Statement],
  positions: [Position],
  undone_by: Map<Position, Position>,
  count: Int,
) -> Bool {
  every at, rollback in positions {
    every write in positions {
      if at < count {
        if undoes(statements, positions, at, write) {
          undone_by.get(write) is some(first) and first <= rollback
        } else {
          undone_by.get(write) != rollback
        }
      }
    }
  }
}

// `positions` are one transaction's statements.
pub fn replay(statements: [Statement], positions: [Position]) -> Replay {
  proved require every position in positions { position < statements.size }
  proved require every i in 0..positions.size {
    every j in 0..i { positions[j] < positions[i] }
  }

  claim has_undone_writes(statements, positions, result.undone_by, positions.size)
  claim every position in result.unknown_savepoints { positions.has(position) }
  claim every at, position in positions {
    result.unknown_savepoints.has(position) == names_unknown(statements, positions, at)
  }

  claim every write, rollback in result.undone_by {
    positions.has(write)
      and positions.has(rollback)
      and write < rollback
      and statements[rollback].action is :rollback_to(_)
  }

  var undone_by = Map<Position, Position>(), unknown_savepoints = List<Position>()
  var savepoints = List<Savepoint>(), standing = List<Position>()
  for at, position in positions {
    invariant savepoints == set_after(statements, positions, at)
    invariant every i in 0..savepoints.size {
      every j in 0..i { savepoints[j].position < savepoints[i].position }
    }

    invariant every savepoint in savepoints { positions[..at].has(savepoint.position) }

    // `standing` is the writes so far that haven't been undone, in order.
    invariant every write in standing {
      positions[..at].has(write)
        and statements[write].action is :write(_)
        and not undone_by.has(write)
    }

    invariant every write in positions[..at] {
      if statements[write].action is :write(_) { standing.has(write) or undone_by.has(write) }
    }

    invariant every i in 0..standing.size {
      every j in 0..i { standing[j] < standing[i] }
    }

    invariant has_undone_writes(statements, positions, undone_by, at)
    invariant every write, rollback in undone_by {
      positions.has(write)
        and positions[..at].has(rollback)
        and write < rollback
        and statements[rollback].action is :rollback_to(_)
    }

    invariant every unknown in unknown_savepoints { positions[..at].has(unknown) }
    invariant every i in 0..at {
      unknown_savepoints.has(positions[i]) == names_unknown(statements, positions, i)
    }

    match statements[position].action {
      :write(_) => standing.push(position)
      :savepoint(name) => savepoints.push(Savepoint { name, position })
      :release(name) => {
        found = savepoints.find_last_where(savepoint => savepoint.name.equals_no_case_ascii(name))
        if found is none { unknown_savepoints.push(position) }
        savepoints.truncate(found else 0)
      }
      :rollback_to(name) => {
        found = savepoints.find_last_where(savepoint => savepoint.name.equals_no_case_ascii(name))
        if found is none { unknown_savepoints.push(position) }
        savepoints.truncate(if found is some(depth) { depth + 1 } else { 0 })
        since = savepoints.last()?.position else 0
        undo_since(since, position, edit standing, edit undone_by)
      }
      :begin | :read(_) | :commit | :rollback | :disconnect => {}
    }
  }

  Replay { undone_by, unknown_savepoints }
}

// Moves the writes from `since` on out of `standing`, which is in order.
fn undo_since(
  since: Position,
  rollback: Position,
  edit standing: List<Position>,
  edit undone_by: Map<Position, Position>,
) {
  proved require every i in 0..standing.size {
    every j in 0..i { standing[j] < standing[i] }
  }

  claim standing.size <= (old standing).size and standing == (old standing)[..standing.size]
  claim every write in standing { write < since }
  claim every write in old standing { write >= since or standing.has(write) }
  claim every write: Position {
    is_undone = write >= since and (old standing).has(write)
    undone_by.get(write) == if is_undone { some(rollback) } else { (old undone_by).get(write) }
  }

  while standing.last() is some(write) and write >= since {
    undone_by[write] = rollback
    _ = standing.pop()
  }
}
