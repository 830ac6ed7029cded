// Finds the transactions that sat open while their connection did nothing.
import ./grouping { Grouping, Position }
import ./log { Statement }

// A pause in an open transaction, from one statement to its next. `until` is none if the log ends
// first.
pub data Pause { after: Position, until: Position?, length: Duration }

// The pause after a transaction's statement, given as an index into its positions. There's none
// after the statement that ended it.
fn pause_after(grouping: Grouping, id: Size, index: Size) -> Pause? {
  transaction = grouping.transactions[id]
  after = transaction.positions[index]
  until = transaction.positions.get(index + 1)
  if until is none and transaction.outcome is not :open { return none }

  end = grouping.statements[until else grouping.statements.size - 1]
  Pause { after, until, length: time_between(grouping.statements[after], end) }
}

// A Duration counts microseconds. Rounding each time to those first could push a pause over the
// limit, so only the difference is rounded.
fn time_between(start: Statement, end: Statement) -> Duration {
  (start_seconds, start_nanos) = start.time.to_parts()
  (end_seconds, end_nanos) = end.time.to_parts()
  (end_seconds - start_seconds) * 1s + (end_nanos - start_nanos).floor_div(1000) * 1us
}

// Returns the pauses that lasted `limit` or longer, longest first.
pub fn find_long_pauses(grouping: Grouping, limit: Duration) -> List<Pause> {
  var pauses = List<Pause>()
  for id, transaction in grouping.transactions {
    for index in 0..transaction.positions.size {
      if pause_after(grouping, id, index) is some(pause) and pause.length >= limit {
        pauses.push(pause)
      }
    }
  }

  pauses.sort_by(pause => (-pause.length, pause.after))
  pauses
}
