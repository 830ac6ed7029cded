// Chooses how many decimal places every time in the report is shown with.
import ./log { Statement }

// Whether this many decimal places leave out nothing of the statement's time.
spec fn is_exact_with(statement: Statement, decimals: Int) -> Bool {
  match decimals {
    3 => statement.nanos() % 1_000_000 == 0
    6 => statement.nanos() % 1_000 == 0
    else => decimals == 9
  }
}

// Whether this is the fewest of 3, 6 and 9 decimal places that give every time exactly.
pub spec fn is_fewest_exact(statements: [Statement], decimals: Int) -> Bool {
  decimals is 3 | 6 | 9
    and (every statement in statements { is_exact_with(statement, decimals) })
    and (decimals == 3
      or any statement in statements { not is_exact_with(statement, decimals - 3) })
}

pub fn decimals_for(statements: [Statement]) -> Int {
  claim is_fewest_exact(statements, result)

  if statements.all(statement => statement.time.to_parts().1 % 1_000_000 == 0) { return 3 }
  if statements.all(statement => statement.time.to_parts().1 % 1_000 == 0) { 6 } else { 9 }
}
