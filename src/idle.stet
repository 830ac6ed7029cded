// Finds the transactions that sat open while their connection did nothing.
import ./grouping { Grouping, Position }
import ./log { Statement }

// A pause in an open transaction, from one statement to its next. `until` is none if the log ends
// first.
pub data Pause { after: Position, until: Position?, length: Duration }

// Whether a transaction was open after the statement at `after`, and its connection then did
// nothing before `until`, or for the rest of the log.
spec fn is_pause(grouping: Grouping, after: Position, until: Position?) -> Bool {
  statements = grouping.statements
  end = until else statements.size
  after < end <= statements.size
    and (every between in after + 1..end {
      statements[between].connection != statements[after].connection
    })
    and if until is some(next) {
      grouping.owners.get(next) == grouping.owners[after]
    } else {
      grouping.transactions[grouping.owners[after]].outcome is :open
    }
}

spec fn nanos_idle(statements: [Statement], after: Position, until: Position?) -> Int {
  start = statements.get(after) else return 0
  end = statements.get(until else statements.size - 1) else return 0
  end.nanos() - start.nanos()
}

// Whether `pause` lasted `limit` or longer, and has its length rounded down to the microsecond.
pub spec fn is_long_pause(grouping: Grouping, limit: Duration, pause: Pause) -> Bool {
  nanos = nanos_idle(grouping.statements, pause.after, pause.until)
  is_pause(grouping, pause.after, pause.until)
    and nanos >= limit.micros() * 1000
    and 0 <= nanos - pause.length.micros() * 1000 < 1000
}

// The pause after a transaction's statement, given as an index into its positions. There's none
// after the statement that ended it.
fn pause_after(grouping: Grouping, id: Size, index: Size) -> Pause? {
  require id < grouping.transactions.size and index < grouping.transactions[id].positions.size
  spec start = grouping.transactions[id].positions[index]
  claim every next: Position? {
    is_pause(grouping, start, next) == (result is some(pause) and pause.until == next)
  }

  transaction = grouping.transactions[id]
  after = transaction.positions[index]
  until = transaction.positions.get(index + 1)
  if until is none and transaction.outcome is not :open { return none }

  end = grouping.statements[until else grouping.statements.size - 1]
  Pause { after, until, length: time_between(grouping.statements[after], end) }
}

// A Duration counts microseconds. Rounding each time to those first could push a pause over the
// limit, so only the difference is rounded.
fn time_between(start: Statement, end: Statement) -> Duration {
  claim 0 <= end.nanos() - start.nanos() - result.micros() * 1000 < 1000

  (start_seconds, start_nanos) = start.time.to_parts()
  (end_seconds, end_nanos) = end.time.to_parts()
  (end_seconds - start_seconds) * 1s + (end_nanos - start_nanos).floor_div(1000) * 1us
}

// Returns the pauses that lasted `limit` or longer, longest first.
pub fn find_long_pauses(grouping: Grouping, limit: Duration) -> List<Pause> {
  claim every pause: Pause { result.has(pause) == is_long_pause(grouping, limit, pause) }
  claim every i in 0..result.size {
    every j in 0..i {
      result[j].length >= result[i].length and result[j].after != result[i].after
    }
  }

  var pauses = List<Pause>()
  for id, transaction in grouping.transactions {
    for index in 0..transaction.positions.size {
      invariant every pause: Pause {
        pauses.has(pause)
          == (is_long_pause(grouping, limit, pause)
            and (grouping.owners[pause.after] < id
              or transaction.positions[..index].has(pause.after)))
      }

      invariant every i in 0..pauses.size {
        every j in 0..i { pauses[j].after != pauses[i].after }
      }

      if pause_after(grouping, id, index) is some(pause) and pause.length >= limit {
        pauses.push(pause)
      }
    }
  }

  pauses.sort_by(pause => (-pause.length, pause.after))
  pauses
}

// The harm: a transaction that was abandoned, and may still hold its locks, isn't listed.
pub proof fn abandoned_transactions_are_listed(grouping: Grouping, limit: Duration, id: Size) {
  require id < grouping.transactions.size and grouping.transactions[id].outcome is :open

  spec positions = grouping.transactions[id].positions
  spec last = positions[positions.size - 1]

  require grouping.statements[grouping.statements.size - 1].nanos()
      - grouping.statements[last].nanos()
    >= limit.micros() * 1000

  claim any pause in find_long_pauses(grouping, limit) { pause.after == last }

  prove pause_after(grouping, id, positions.size - 1) is some(pause)
    and is_long_pause(grouping, limit, pause)
}
