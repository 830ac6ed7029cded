// A log's transactions, and what became of each write.
import ./grouping { Grouping, Position, Transaction }
import ./log { Statement }
import ./savepoints

pub type History {
  pub readonly grouping: Grouping,
  pub readonly undone_by: Map<Position, Position>,  // From a write to the rollback to a savepoint.
  pub readonly unknown_savepoints: List<Position>,
}
  claim every transaction in @grouping.transactions {
    is_replayed(@grouping.statements, transaction.positions, @undone_by, @unknown_savepoints)
  }
  claim every write, rollback in @undone_by { could_undo(@grouping, rollback, write) }

// The transaction's undone writes and unknown savepoints are exactly those that the rules give.
spec fn is_replayed(
  statements: [Statement],
  positions: [Position],
  undone_by: Map<Position, Position>,
  unknown_savepoints: [Position],
) -> Bool {
  savepoints.has_undone_writes(statements, positions, undone_by, positions.size)
    and every at, position in positions {
      unknown_savepoints.has(position) == savepoints.names_unknown(statements, positions, at)
    }
}

// Only a later rollback to a savepoint, in the same transaction, can undo a write.
spec fn could_undo(grouping: Grouping, rollback: Position, write: Position) -> Bool {
  write < rollback < grouping.statements.size
    and grouping.owners[write] == grouping.owners[rollback]
    and grouping.statements[rollback].action is :rollback_to(_)
}

pub fn History.new(take grouping: Grouping) -> History {
  claim identical(result.grouping, old grouping)

  var undone_by = Map<Position, Position>(), unknown_savepoints = List<Position>()
  for id, transaction in grouping.transactions {
    invariant every done in grouping.transactions[..id] {
      is_replayed(grouping.statements, done.positions, undone_by, unknown_savepoints)
    }

    invariant every write, rollback in undone_by {
      could_undo(grouping, rollback, write) and grouping.owners[write] < id
    }

    invariant every unknown in unknown_savepoints {
      unknown < grouping.owners.size and grouping.owners[unknown] < id
    }

    replay = savepoints.replay(grouping.statements, transaction.positions)
    put_all(replay.undone_by, edit undone_by)
    unknown_savepoints.extend(replay.unknown_savepoints)
  }

  History { grouping, undone_by, unknown_savepoints }
}

fn put_all(from: Map<Position, Position>, edit into: Map<Position, Position>) {
  claim every key: Position { into.get(key) == (from.get(key) else (old into).get(key)) }

  for key, value in from { into[key] = value }
}

pub fn History.statement(self, position: Position) -> read Statement {
  @grouping.statements[position]
}

pub fn History.transaction_of(self, position: Position) -> read Transaction {
  @grouping.transactions[@grouping.owners[position]]
}

pub type Fate =
  | committed(Position)  // It survived, and others could see it from this statement on.
  | undone(Position)     // By this rollback or disconnect.
  | pending              // Its transaction is still open.

// Whether the write at this position became part of the database.
pub spec fn History.survives(self, write: Position) -> Bool {
  write < @grouping.statements.size
    and @transaction_of(write).outcome is :committed
    and not @undone_by.has(write)
}

pub fn History.fate(self, write: Position) -> Fate {
  require write < @grouping.statements.size
  claim (result is :committed(_)) == @survives(write)
  claim if result is :committed(commit) { commit == @transaction_of(write).last_position() }
  claim (result is :pending)
    == (@transaction_of(write).outcome is :open and not @undone_by.has(write))
  claim if result is :undone(by) {
    by == (@undone_by.get(write) else @transaction_of(write).last_position())
  }

  if @undone_by.get(write) is some(rollback) { return :undone(rollback) }
  transaction = @transaction_of(write)
  match transaction.outcome {
    :committed => :committed(transaction.last_position())
    :rolled_back | :disconnected => :undone(transaction.last_position())
    :open => :pending
  }
}

// The harm, in the log's own terms: a write doesn't survive a later statement of its transaction
// that throws it away.
pub proof fn rolled_back_writes_never_survive(history: History, write: Position, later: Position) {
  require write < later < history.grouping.statements.size
  require history.grouping.owners[write] == history.grouping.owners[later]

  claim if history.statement(later).action is :rollback | :disconnect {
    not history.survives(write)
  }

  claim if savepoints.reaches_past(
    history.grouping.statements,
    history.transaction_of(write).positions,
    later,
    write,
  ) {
    not history.survives(write)
  }
}

// The same harm, whatever the mode and however the statements were grouped. The log may start after
// a transaction's `begin`, and then a rollback is the first sign that one was open.
pub proof fn a_first_rollback_undoes_earlier_writes(
  history: History,
  write: Position,
  rollback: Position,
) {
  require write < rollback < history.grouping.statements.size
  require history.statement(write).connection == history.statement(rollback).connection
  require history.statement(rollback).action is :rollback
  require every earlier in 0..rollback {
    if history.statement(earlier).connection == history.statement(rollback).connection {
      history.statement(earlier).action is not :begin | :commit | :rollback | :disconnect
    }
  }

  claim not history.survives(write)
}

// Likewise, a write doesn't survive its connection's rollback to an earlier savepoint, so long as
// nothing that starts or ends a transaction comes between them.
pub proof fn a_rollback_to_undoes_earlier_writes(
  history: History,
  write: Position,
  rollback: Position,
) {
  require write < rollback < history.grouping.statements.size
  require history.statement(write).connection == history.statement(rollback).connection
  require history.statement(write).action is :write(_)
  require history.statement(rollback).action is :rollback_to(name)
    and every between in write..rollback {
      if history.statement(between).connection == history.statement(rollback).connection {
        history.statement(between).action is not :begin | :commit | :rollback | :disconnect
          and not savepoints.sets_savepoint(history.statement(between), name)
      }
    }

  claim not history.survives(write)
}

// Nor does a savepoint protect a write once it's released, as in
// `savepoint s; write x; savepoint s; release s; rollback to s`. The write is at index `at`.
pub proof fn released_savepoints_protect_nothing(
  history: History,
  write: Position,
  at: Size,
  name: Text,
) {
  require write < history.grouping.statements.size

  spec positions = history.transaction_of(write).positions

  require at + 3 < positions.size and positions[at] == write
  require history.statement(write).action is :write(_)
  require history.statement(positions[at + 1]).action == :savepoint(name)
  require history.statement(positions[at + 2]).action == :release(name)
  require history.statement(positions[at + 3]).action == :rollback_to(name)

  claim not history.survives(write)

  prove savepoints.undoes(history.grouping.statements, positions, at + 3, write)
}

// The opposite harm, which would hide a lost update: a committed write is thrown away by a rollback
// to a savepoint that was set after it, in whatever case its name is spelled.
pub proof fn writes_before_a_savepoint_are_kept(
  history: History,
  write: Position,
  set: Position,
  rollback: Position,
  name: Text,
) {
  require write < set < rollback < history.grouping.statements.size
  require history.grouping.owners[set] == history.grouping.owners[write]
  require savepoints.sets_savepoint(history.statement(set), name)
  require history.statement(rollback).action == :rollback_to(name)

  // Nothing in between could have dropped the savepoint.
  require every between in history.transaction_of(write).positions {
    if set < between < rollback {
      history.statement(between).action is not :release(_) | :rollback_to(_)
    }
  }

  claim history.undone_by.get(write) != rollback
}
