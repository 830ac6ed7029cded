// Groups statements into transactions.
import ./log { Action, BadLine, Statement }

// A statement's index in the merged log. Comparing two says which statement came first.
pub type Position = Size

// What a statement does on a connection that has no open transaction, unless it's `begin`.
pub type Mode =
  | implicit_begin  // It starts a transaction, as in standard SQL.
  | autocommit      // It commits at once, unless its `begin` seems to be older than the log.

pub type Outcome = committed | rolled_back | disconnected | open

pub data Transaction { connection: Text, positions: List<Position>, outcome: Outcome }

pub fn Transaction.last_position(self) -> Position {
  claim @positions.last() == result

  @positions[@positions.size - 1]
}

// `owners` gives each statement's transaction, as an index into `transactions`.
pub type Grouping {
  pub readonly statements: List<Statement>,
  pub readonly transactions: List<Transaction>,
  pub readonly owners: List<Size>,
  pub readonly mode: Mode,
}
  claim @owners.size == @statements.size
  claim is_partition(@transactions, @owners)
  claim every transaction in @transactions { is_well_formed(transaction, @statements) }
  claim every transaction in @transactions { skips_nothing(transaction, @statements) }
  claim every transaction in @transactions { follows_mode(transaction, @statements, @mode) }
  claim every position in 0..@statements.size {
    not is_stray_rollback(@statements, position, @mode)
  }

// Whether the transaction needed a `begin` to hold it open, and the log doesn't have that.
pub fn Grouping.lacks_begin(self, transaction: Transaction) -> Bool {
  @mode is :autocommit
    and transaction.positions.size > 1
    and @statements[transaction.positions[0]].action is not :begin
}

// Every statement is in its owner, and in no other transaction.
spec fn is_partition(transactions: [Transaction], owners: [Size]) -> Bool {
  (every position, owner in owners {
    owner < transactions.size and transactions[owner].positions.has(position)
  })
    and every id, transaction in transactions {
      every position in transaction.positions { position < owners.size and owners[position] == id }
    }
}

// A transaction is one connection's statements, each once and in order. It doesn't go on past a
// commit, a rollback or a disconnect, and that statement decides its outcome.
spec fn is_well_formed(transaction: Transaction, statements: [Statement]) -> Bool {
  positions = transaction.positions
  positions.size > 0
    and (every i in 0..positions.size {
      every j in 0..i { positions[j] < positions[i] }
    })
    and every i, position in positions {
      position < statements.size
        and statements[position].connection == transaction.connection
        and if i < positions.size - 1 {
          statements[position].action is not :commit | :rollback | :disconnect
        } else {
          match statements[position].action {
            :commit => transaction.outcome is :committed
            :rollback => transaction.outcome is :rolled_back
            :disconnect => transaction.outcome is :disconnected
            else => transaction.outcome is :open or (transaction.outcome is :committed and i == 0)
          }
        }
    }
}

// A connection has one transaction at a time, which takes all that it does until that one ends. So
// a transaction is left open only if its connection did nothing more.
spec fn skips_nothing(transaction: Transaction, statements: [Statement]) -> Bool {
  first = transaction.positions.first() else return false
  last = transaction.positions.last() else return false
  every later in first..statements.size {
    is_open = later < last or transaction.outcome is :open
    if is_open and statements[later].connection == transaction.connection {
      transaction.positions.has(later)
    }
  }
}

// Whether this is its connection's first begin, commit, rollback or disconnect.
spec fn is_first_boundary(statements: [Statement], position: Position) -> Bool {
  position < statements.size
    and statements[position].action is :begin | :commit | :rollback | :disconnect
    and every earlier in 0..position {
      if statements[earlier].connection == statements[position].connection {
        statements[earlier].action is not :begin | :commit | :rollback | :disconnect
      }
    }
}

// Whether the statement comes before a commit or a rollback that's its connection's first boundary.
spec fn began_before_log(statements: [Statement], position: Position) -> Bool {
  any end in position + 1..statements.size {
    is_first_boundary(statements, end)
      and statements[end].connection == statements[position].connection
      and statements[end].action is :commit | :rollback
  }
}

// Under autocommit, a statement outside `begin` is a whole transaction, unless that `begin` is
// taken to be older than the log. Nothing else commits without a `commit`.
spec fn follows_mode(transaction: Transaction, statements: [Statement], mode: Mode) -> Bool {
  first = transaction.positions.first() else return false
  last = transaction.positions.last() else return false
  if max(first, last) >= statements.size { return false }

  if mode is :autocommit
      and statements[first].action is not :begin
      and not began_before_log(statements, first) {
    transaction.positions.size == 1 and transaction.outcome is not :open
  } else {
    (transaction.outcome is :committed) == (statements[last].action is :commit)
  }
}

// Whether the connection sent a `begin` before `position`, and has ended no transaction since.
spec fn has_open_begin(statements: [Statement], connection: Text, position: Position) -> Bool {
  position <= statements.size and any start in 0..position {
    statements[start].action is :begin
      and statements[start].connection == connection
      and every between in start..position {
        if statements[between].connection == connection {
          statements[between].action is not :commit | :rollback | :disconnect
        }
      }
  }
}

// A rollback to a savepoint that's outside any transaction. The writes that it would undo have
// been taken to commit at once, so the log can't be understood.
spec fn is_stray_rollback(statements: [Statement], position: Position, mode: Mode) -> Bool {
  mode is :autocommit
    and position < statements.size
    and statements[position].action is :rollback_to(_)
    and not has_open_begin(statements, statements[position].connection, position)
    and not began_before_log(statements, position)
}

fn find_first_boundaries(statements: [Statement]) -> Map<Text, Position> {
  claim every connection, position in result {
    is_first_boundary(statements, position) and statements[position].connection == connection
  }

  claim every position, statement in statements {
    if is_first_boundary(statements, position) { result.get(statement.connection) == position }
  }

  var boundaries = Map<Text, Position>()
  for position, statement in statements {
    invariant every earlier in 0..position {
      if statements[earlier].action is :begin | :commit | :rollback | :disconnect {
        boundaries.has(statements[earlier].connection)
      }
    }

    if statement.action is :begin | :commit | :rollback | :disconnect {
      _ = boundaries.get_or_insert(statement.connection, position)
    }
  }

  boundaries
}

table outcome_after(action: Action, commits_at_once: Bool) -> Outcome {
  :commit     | _     => :committed
  :rollback   | _     => :rolled_back
  :disconnect | _     => :disconnected
  :begin      | _     => :open
  _           | true  => :committed
  _           | false => :open
}

// Transactions are numbered in the order that they started.
pub fn group(take statements: List<Statement>, mode: Mode) -> Grouping {
  claim if succeeds { result.statements == old statements and result.mode == mode }

  // It refuses nothing but a stray rollback, and names the first.
  claim if fails bad {
    bad.problem is :no_transaction and any position, statement in old statements {
      statement.place == bad.place
        and is_stray_rollback(old statements, position, mode)
        and every earlier in 0..position { not is_stray_rollback(old statements, earlier, mode) }
    }
  }

  first_boundaries = if mode is :autocommit {
    find_first_boundaries(statements)
  } else {
    Map<Text, Position>()
  }

  var transactions = List<Transaction>(), owners = List<Size>()
  var open_by_connection = Map<Text, Size>()
  for position, statement in statements {
    invariant owners.size == position
    invariant is_partition(transactions, owners)
    invariant every transaction in transactions { is_well_formed(transaction, statements) }
    invariant every transaction in transactions {
      skips_nothing(transaction, statements[..position])
    }

    invariant every transaction in transactions { follows_mode(transaction, statements, mode) }
    invariant every earlier in 0..position { not is_stray_rollback(statements, earlier, mode) }
    invariant every id, transaction in transactions {
      if transaction.outcome is :open { open_by_connection.get(transaction.connection) == id }
    }

    invariant every connection, id in open_by_connection {
      id < transactions.size
        and transactions[id].connection == connection
        and transactions[id].outcome is :open
    }

    id = open_by_connection.get(statement.connection) else transactions.size
    is_first = id == transactions.size

    // A log can start partway through a transaction, which shows when it ends without a `begin`.
    is_older_than_log = first_boundaries.get(statement.connection) is some(end)
      and position < end
      and statements[end].action is :commit | :rollback
    commits_at_once = mode is :autocommit and is_first and not is_older_than_log
    if commits_at_once and statement.action is :rollback_to(_) {
      fail BadLine { place: statement.place, problem: :no_transaction }
    }

    outcome = outcome_after(statement.action, commits_at_once)
    if is_first {
      transactions.push(Transaction {
        connection: statement.connection,
        positions: [position],
        outcome,
      })
    } else {
      transactions[id].positions.push(position)
      transactions[id].outcome = outcome
    }

    owners.push(id)
    if outcome is :open {
      open_by_connection[statement.connection] = id
    } else {
      _ = open_by_connection.swap_remove(statement.connection)
    }
  }

  Grouping { statements, transactions, owners, mode }
}
