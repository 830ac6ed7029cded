// Words the findings for a person to read.
import io
import printf
import unicode
import ./grouping { Outcome, Position, Transaction }
import ./history { History }
import ./reads { Reads }

pub data Report {
  reads: read Reads,
  log_names: [Text],
  lists_all: Bool,  // Whether to list every transaction.
}

pub fn Report.write(self, add: fn([u8]) fails io.Error) {
  add(@summary())

  warnings = @warnings()
  if not warnings.is_empty() { add(heading("Warnings") + indented_table(warnings)) }

  if @lists_all and not @history().grouping.transactions.is_empty() {
    add(heading("Transactions"))
    for id, transaction in @history().grouping.transactions {
      if id > 0 { add("\n") }
      add(@listing(transaction))
    }
  }
}

fn Report.history(self) -> read History { @reads.versions.history }

fn heading(title: Str) -> Text { "\n{title}\n{"=".repeat(title.size)}\n" }

fn indented_table(rows: [List<Text>]) -> Text {
  unicode.format_table(rows, []).lines().map(line => "  {line.trim_end()}\n").join("")
}

// A log can hold anything, so its text goes through this on its way to a terminal.
fn printable(text: Str) -> Text { printf.replace_control_chars(text.replace("\t", " ")) }

table describe_outcome(outcome: Outcome) -> Str {
  :committed    => "committed"
  :rolled_back  => "rolled back"
  :disconnected => "ended by a disconnect"
  :open         => "still open"
}

// Such as "line 7", or "web.log:7" if there are several logs.
fn Report.place(self, position: Position) -> Text {
  place = @history().statement(position).place
  if @log_names.size <= 1 { return "line {place.line}" }
  "{printable(@log_names[place.file])}:{place.line}"
}

fn Report.time(self, position: Position) -> Text {
  @history().statement(position).time.format_fixed(3)
}

// Names the transaction that this statement is in, such as "T2 (web-1)".
fn Report.owner(self, position: Position) -> Text {
  "T{@history().grouping.owners[position] + 1} ({printable(@history().statement(position).connection)})"
}

fn Report.statement_text(self, position: Position) -> Text {
  statement = @history().statement(position)
  printable("{statement.action.text()} {statement.note}".trim_end())
}

// A commit, rollback or disconnect with nothing to end isn't counted with the real ones.
fn Report.is_empty(self, transaction: Transaction) -> Bool {
  @history().statement(transaction.positions[0]).action is :commit | :rollback | :disconnect
}

fn Report.summary(self) -> Text {
  transactions = @history().grouping.transactions
  var counts = Outcome.all.map(outcome => {
    count = transactions.count(one => one.outcome == outcome and not @is_empty(one))
    (count, describe_outcome(outcome))
  })

  counts.push((transactions.count(one => @is_empty(one)), "empty"))

  parts = counts.filter(((count, _)) => count > 0).map(((count, label)) => "{count} {label}")
  details = if parts.is_empty() { "" } else { ": " + parts.join(", ") }
  statements = @history().grouping.statements.size.with_noun("statement", "statements")
  "{statements} in {transactions.size.with_noun("transaction", "transactions")}{details}.\n"
}

// Lists the statements that we had to guess about, and what we guessed.
fn Report.warnings(self) -> List<List<Text>> {
  var warnings = List<(Position, Text)>()
  for position in @history().unknown_savepoints {
    warnings.push((position, "no such savepoint, so it's taken to be older than the log"))
  }

  for transaction in @history().grouping.transactions {
    for position in transaction.positions[1..] {
      if @history().statement(position).action is :begin {
        warnings.push((position, "a transaction was already open, and it carries on"))
      }
    }
  }

  warnings.sorted().map(((position, guess)) => {
    [@place(position), @owner(position), "{@statement_text(position)}: {guess}"]
  })
}

// What we worked out about a statement, if anything.
fn Report.remark(self, position: Position) -> Text {
  match @history().statement(position).action {
    :read(row) => match @reads.source(position, row) {
      :own(write) => "saw its own write at {@place(write)}"
      :committed(seen) => "saw {@owner(seen.write)}'s write at {@place(seen.write)}"
      :before_log => "saw the row from before the log"
    }
    :write(_) => match @history().fate(position) {
      :committed(_) => "survived"
      :undone(by) => "undone at {@place(by)}"
      :pending => "not committed"
    }
    else => ""
  }
}

fn Report.listing(self, transaction: Transaction) -> Text {
  rows: List<List<Text>> = transaction.positions.map(position => {
    [@place(position), @time(position), @statement_text(position), @remark(position)]
  })

  outcome = if @is_empty(transaction) { "empty" } else { describe_outcome(transaction.outcome) }
  "{@owner(transaction.positions[0])}, {outcome}\n{indented_table(rows)}"
}
