// Finds the statements that the log leaves in doubt.
import ./grouping { Position }
import ./reads { Reads }
import ./updates { Update, overlapping_write }

pub type Cause =
  | unknown_savepoint
  | missing_begin       // It ends a transaction whose `begin` isn't in the log.
  | second_begin        // It's a `begin` inside a transaction.
  | overlaps(Position)  // The write there was committed between this one and its commit.
  | missing_line_end

pub data Warning { position: Position, cause: Cause }

// Returns them in the order of their statements. `updates` is all of them, from `find_updates`.
pub fn find_warnings(reads: Reads, updates: [Update]) -> List<Warning> {
  history = reads.versions.history
  var warnings = List<Warning>()
  for position in history.unknown_savepoints {
    warnings.push(Warning { position, cause: :unknown_savepoint })
  }

  for transaction in history.grouping.transactions {
    if history.grouping.lacks_begin(transaction) {
      warnings.push(Warning { position: transaction.last_position(), cause: :missing_begin })
    }

    for position in transaction.positions[1..] {
      if history.statement(position).action is :begin {
        warnings.push(Warning { position, cause: :second_begin })
      }
    }
  }

  for update in updates {
    other = overlapping_write(reads, update) else continue
    warnings.push(Warning { position: update.version.write, cause: :overlaps(other.write) })
  }

  // The sort is stable, so these follow their lines' other warnings.
  for position, statement in history.grouping.statements {
    if not statement.has_line_end {
      warnings.push(Warning { position, cause: :missing_line_end })
    }
  }

  warnings.sort_by(warning => warning.position)
  warnings
}
