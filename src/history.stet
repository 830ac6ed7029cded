// A log's transactions, and what became of each write.
import ./grouping { Grouping, Position, Transaction }
import ./log { Statement }
import ./savepoints

pub type History {
  pub readonly grouping: Grouping,
  pub readonly undone_by: Map<Position, Position>,  // From a write to the rollback to a savepoint.
  pub readonly unknown_savepoints: List<Position>,
}
  claim every transaction in @grouping.transactions {
    honors_rollbacks(@grouping.statements, transaction.positions, @undone_by)
  }
  claim every write, rollback in @undone_by { could_undo(@grouping, rollback, write) }

// Every write that a rollback reaches past is undone.
spec fn honors_rollbacks(
  statements: [Statement],
  positions: [Position],
  undone_by: Map<Position, Position>,
) -> Bool {
  every write in positions {
    every rollback in positions {
      if savepoints.reaches_past(statements, positions, rollback, write) { undone_by.has(write) }
    }
  }
}

// Only a later rollback to a savepoint, in the same transaction, can undo a write.
spec fn could_undo(grouping: Grouping, rollback: Position, write: Position) -> Bool {
  write < rollback < grouping.statements.size
    and grouping.owners[write] == grouping.owners[rollback]
    and grouping.statements[rollback].action is :rollback_to(_)
}

pub fn History.new(take grouping: Grouping) -> History {
  var undone_by = Map<Position, Position>(), unknown_savepoints = List<Position>()
  for id, transaction in grouping.transactions {
    invariant every done in grouping.transactions[..id] {
      honors_rollbacks(grouping.statements, done.positions, undone_by)
    }

    invariant every write, rollback in undone_by { could_undo(grouping, rollback, write) }

    replay = savepoints.replay(grouping.statements, transaction.positions)
    for write, rollback in replay.undone_by { undone_by[write] = rollback }
    unknown_savepoints.extend(replay.unknown_savepoints)
  }

  History { grouping, undone_by, unknown_savepoints }
}

pub fn History.statement(self, position: Position) -> read Statement {
  @grouping.statements[position]
}

pub fn History.transaction_of(self, position: Position) -> read Transaction {
  @grouping.transactions[@grouping.owners[position]]
}

pub type Fate =
  | committed(Position)  // It survived, and others could see it from this statement on.
  | undone(Position)     // By this rollback or disconnect.
  | pending              // Its transaction is still open.

// Whether the write at this position became part of the database.
pub spec fn History.survives(self, write: Position) -> Bool {
  write < @grouping.statements.size
    and @transaction_of(write).outcome is :committed
    and not @undone_by.has(write)
}

pub fn History.fate(self, write: Position) -> Fate {
  require write < @grouping.statements.size
  claim (result is :committed(_)) == @survives(write)
  claim if result is :committed(commit) { commit == @transaction_of(write).last_position() }

  if @undone_by.get(write) is some(rollback) { return :undone(rollback) }
  transaction = @transaction_of(write)
  match transaction.outcome {
    :committed => :committed(transaction.last_position())
    :rolled_back | :disconnected => :undone(transaction.last_position())
    :open => :pending
  }
}

// The harm, in the log's own terms: a write doesn't survive a later statement of its transaction
// that throws it away.
pub proof fn rolled_back_writes_never_survive(history: History, write: Position, later: Position) {
  require write < later < history.grouping.statements.size
  require history.grouping.owners[write] == history.grouping.owners[later]

  claim if history.statement(later).action is :rollback | :disconnect {
    not history.survives(write)
  }

  claim if savepoints.reaches_past(
    history.grouping.statements,
    history.transaction_of(write).positions,
    later,
    write,
  ) {
    not history.survives(write)
  }
}
