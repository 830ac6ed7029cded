// Words the findings for a person to read.
import io
import printf
import time
import unicode
import ./analysis { Analysis }
import ./edits { Ending, Entry, Finding, Kind, Sequel }
import ./fields { Names }
import ./grouping { Outcome, Position, Transaction }
import ./history { History }
import ./picks { Pick, pick_statements }
import ./timeline
import ./updates { Update, overwritten_by }
import ./versions { Version }
import ./warnings { Cause, Warning }

// How many writes are listed under a timeline, unless all are asked for.
const max_listed_writes = 5

pub data Report {
  analysis: Analysis,
  log_names: List<Text>,
  lists_all: Bool,  // Whether to list every transaction, and every write that an update missed.
}

pub fn Report.write(self, add: fn([u8]) fails io.Error) {
  add(@summary())
  add(@verdict())

  if @analysis.field_options is some(options) {
    findings = @analysis.lost_edits
    add("{count_edits(findings)}{describe_ignored(options.ignored)}\n")
    if not findings.is_empty() { add(heading("Lost edits")) }
    for index, finding in findings { @write_finding(@analysis.lost_updates[index], finding, add) }
  }

  for index, update in @analysis.lost_updates {
    add(if index == 0 { heading("Lost updates") } else { "\n" })
    add(@lost_update(update))
  }

  if not @analysis.long_pauses.is_empty() { add(heading("Open while idle") + @idle_table()) }
  if not @analysis.warnings.is_empty() { add(heading("Warnings") + @warning_table()) }

  if @lists_all and not @history().grouping.transactions.is_empty() {
    add(heading("Transactions"))
    for id, transaction in @history().grouping.transactions {
      if id > 0 { add("\n") }
      add(@listing(transaction))
    }
  }
}

fn Report.history(self) -> read History { @analysis.reads.versions.history }

fn heading(title: Str) -> Text { "\n{title}\n{"=".repeat(title.size)}\n" }

fn indented_table(rows: [List<Text>]) -> Text {
  unicode.format_table(rows, []).lines().map(line => "  {line.trim_end()}\n").join("")
}

// A log can hold anything, so its text goes through this on its way to a terminal.
fn printable(text: Str) -> Text { printf.replace_control_chars(text.replace("\t", " ")) }

table describe_outcome(outcome: Outcome) -> Str {
  :committed    => "committed"
  :rolled_back  => "rolled back"
  :disconnected => "ended by a disconnect"
  :open         => "still open"
}

// Such as "line 7", or "web.log:7" if there are several logs.
fn Report.place(self, position: Position) -> Text {
  place = @history().statement(position).place
  if @log_names.size <= 1 { return "line {place.line}" }
  "{printable(@log_names[place.file])}:{place.line}"
}

fn Report.time(self, position: Position) -> Text {
  @history().statement(position).time.format_fixed(@analysis.time_decimals)
}

// Names the transaction that this statement is in, such as "T2 (web-1)".
fn Report.owner(self, position: Position) -> Text {
  "T{@history().grouping.owners[position] + 1} ({printable(@history().statement(position).connection)})"
}

fn Report.statement_text(self, position: Position) -> Text {
  statement = @history().statement(position)
  printable("{statement.action.text()} {statement.note.utf8_lossy()}".trim_end())
}

// A commit, rollback or disconnect with nothing to end isn't counted with the real ones.
fn Report.is_empty(self, transaction: Transaction) -> Bool {
  @history().statement(transaction.positions[0]).action is :commit | :rollback | :disconnect
}

fn Report.summary(self) -> Text {
  transactions = @history().grouping.transactions
  var counts = Outcome.all.map(outcome => {
    count = transactions.count(one => one.outcome == outcome and not @is_empty(one))
    (count, describe_outcome(outcome))
  })

  counts.push((transactions.count(one => @is_empty(one)), "empty"))

  parts = counts
    .filter(((count, _)) => count > 0)
    .map(((count, label)) => "{count.with_commas()} {label}")
  details = if parts.is_empty() { "" } else { ": " + parts.join(", ") }
  statements = @history().grouping.statements.size.with_noun("statement", "statements")
  "{statements} in {transactions.size.with_noun("transaction", "transactions")}{details}.\n"
}

fn Report.verdict(self) -> Text {
  idle_owners = Set.of(@analysis.long_pauses.map(pause => @history().grouping.owners[pause.after]))
  lost = @analysis.lost_updates.size.with_noun("lost update", "lost updates")
  idlers = idle_owners.size.with_noun("transaction", "transactions")
  "{lost}. {idlers} left open while idle for {time.format_duration(@analysis.idle_limit)} or more.\n"
}

// Both an unknown `was` and an update that may have lost more are called unsure.
fn count_edits(findings: [Finding]) -> Text {
  var lost = 0, unchanged = 0, unsure = 0
  for finding in findings {
    Finding { entries, may_have_lost_more } = finding
    lost += entries.count(entry => entry.kind is not :was_unknown)
    unchanged += entries.count(
      entry => entry.kind is not :was_unknown and entry.sequel.is_unchanged()
    )
    unsure += entries.count(entry => entry.kind is :was_unknown)
    if may_have_lost_more { unsure += 1 }
  }

  edits = lost.with_noun("lost edit", "lost edits")
  "{edits}, {unchanged.with_commas()} unchanged since. {unsure.with_commas()} unsure."
}

fn describe_ignored(ignored: Names) -> Text {
  if ignored.is_empty() { return "" }
  names = ignored.keys().sorted().map(name => printable(name.utf8_lossy()))
  " Ignoring {names.join(", ")}."
}

fn Report.write_finding(self, update: Update, finding: Finding, add: fn([u8]) fails io.Error) {
  row = printable(update.row)
  for entry in finding.entries { add("{row}: {@entry_text(entry)}") }
  if finding.may_have_lost_more {
    add("{row}: unsure what {@place(update.version.write)} overwrote\n")
  } else if finding.entries.is_empty() {
    add("{row}: {@place(update.version.write)} lost no edit\n")
  }
}

table describe_kind(kind: Kind) -> Str {
  :put_back    => "put back"
  :clash       => "clash"
  :was_unknown => "unsure"
}

fn Report.ending_text(self, ending: Ending) -> Text {
  match ending {
    :unchanged => "unchanged since"
    :changed(write) => "changed at {@place(write)}"
    :unknown_from(write) => "unknown from {@place(write)}"
  }
}

fn Report.sequel_text(self, sequel: Sequel) -> Text {
  repair = sequel.restored_at else return @ending_text(sequel.ending)
  if sequel.ending is :unchanged { return "restored at {@place(repair)}" }
  "restored at {@place(repair)}, then {@ending_text(sequel.ending)}"
}

fn field_text(name: [u8], value: [u8]) -> Text {
  printable("{name.utf8_lossy()}={value.utf8_lossy()}")
}

fn Report.entry_text(self, entry: Entry) -> Text {
  Entry { name, kind, was, lost, wrote, sequel } = entry
  "{describe_kind(kind)}, {@sequel_text(sequel)}\n"
    + "  was    {was.map(value => field_text(name, value)) else "unknown"}\n"
    + "  lost   {field_text(name, lost.value)}  ({@place(lost.version.write)})\n"
    + "  wrote  {field_text(name, wrote.value)}  ({@place(wrote.version.write)})\n"
}

fn Report.idle_table(self) -> Text {
  titles: List<Text> = ["Idle for", "Transaction", "Outcome", "Until", "After"]
  rows: List<List<Text>> = @analysis.long_pauses.map(pause => {
    [
      time.format_duration(pause.length),
      @owner(pause.after),
      describe_outcome(@history().transaction_of(pause.after).outcome),
      if pause.until is some(next) { @place(next) } else { "end of log" },
      "{@place(pause.after)}: {@statement_text(pause.after)}",
    ]
  })

  indented_table([titles] + rows)
}

fn Report.cause_text(self, cause: Cause) -> Text {
  match cause {
    :unknown_savepoint => "no such savepoint, so it's taken to be older than the log"
    :missing_begin => "no begin, so its transaction is taken to be older than the log"
    :second_begin => "a transaction was already open, and it carries on"
    :overlaps(write) => "overlaps {@owner(write)}'s write at {@place(write)}, which committed first"
    :missing_line_end => "no line end, so it may be cut short"
  }
}

fn Report.warning_table(self) -> Text {
  rows: List<List<Text>> = @analysis.warnings.map(warning => {
    Warning { position, cause } = warning
    [@place(position), @owner(position), "{@statement_text(position)}: {@cause_text(cause)}"]
  })

  indented_table(rows)
}

// What we worked out about a statement, if anything.
fn Report.remark(self, position: Position) -> Text {
  match @history().statement(position).action {
    :read(row) => match @analysis.reads.source(position, row) {
      :own(write) => "saw its own write at {@place(write)}"
      :committed(seen) => "saw {@owner(seen.write)}'s write at {@place(seen.write)}"
      :before_log => "saw the row from before the log"
    }
    :write(_) => match @history().fate(position) {
      :committed(at) => "committed at {@place(at)}"
      :undone(by) => "undone at {@place(by)}"
      :pending => "not committed"
    }
    else => ""
  }
}

// `theirs` is the overwritten write that the timeline shows.
fn Report.event(self, position: Position, pick: Pick, theirs: Version) -> timeline.Event {
  claim result.side == pick.side

  remark: Text = match pick.role {
    :reading => @remark(position)
    :stale_write => "without seeing {@place(theirs.write)}"
    :overwritten_write => "overwritten"
    :commit => ""
  }

  timeline.Event {
    place: @place(position),
    time: @history().statement(position).time,
    side: pick.side,
    text: @statement_text(position),
    remark,
  }
}

// Draws the update on the left, and the last write that it overwrote on the right. Any earlier
// ones are listed below.
fn Report.lost_update(self, update: Update) -> Text {
  proved require @analysis.lost_updates.has(update)

  overwritten = overwritten_by(@analysis.reads, update)
  ours = update.version
  theirs = overwritten.last() else panic("a lost update overwrote something")
  picks = pick_statements(@analysis, update, theirs)
  events = picks.keys().sorted().map(position => @event(position, picks[position], theirs))

  var text = "{printable(update.row)}: {@owner(ours.write)} overwrote {@owner(theirs.write)}\n\n"
  text += timeline.draw(@owner(ours.write), @owner(theirs.write), events, @analysis.time_decimals)
  earlier = overwritten[..overwritten.size - 1]
  if not earlier.is_empty() {
    text += "\n  These writes were also committed after the read, and never seen:\n"
    listed = if @lists_all { earlier } else { earlier.last_items(max_listed_writes) }
    text += indented_table(listed.map(version => {
      [@place(version.write), @owner(version.write), @statement_text(version.write)]
    }))

    left_out = earlier.size - listed.size
    if left_out > 0 {
      text += "  and {left_out.with_commas()} earlier (see --all)\n"
    }
  }

  text
}

fn Report.listing(self, transaction: Transaction) -> Text {
  rows: List<List<Text>> = transaction.positions.map(position => {
    // The remark has no column of its own, or one long note would widen every row.
    remark = @remark(position)
    aside = if remark.is_empty() { "" } else { "  ({remark})" }
    [@place(position), @time(position), @statement_text(position) + aside]
  })

  outcome = if @is_empty(transaction) { "empty" } else { describe_outcome(transaction.outcome) }
  "{@owner(transaction.positions[0])}, {outcome}\n{indented_table(rows)}"
}
