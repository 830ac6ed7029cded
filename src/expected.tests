// Words what happened in the toy database as the report should, without using the real code. It
// leaves out padding, rules and blank lines. A timeline's columns are still either side of a bar.
import time
import ./model { Database, Field, Note, Run, Value, Write, idle_limit, play }

pub type Expected { run: Run, database: Database, decimals: Int }

pub fn Expected.new(run: Run) -> Expected {
  database = play(run)
  fractions = database.logged_at.map(logged => (logged.nanos % 1_000_000_000).zero_pad(9))
  var decimals = 9
  while decimals > 3 and fractions.all(digits => digits[decimals - 3..decimals] == "000") {
    decimals -= 3
  }

  Expected { run, database, decimals }
}

pub fn log_name(file: Int) -> Text { "{file}.log" }

pub fn Expected.exit_code(self) -> Int {
  if not @database.stray_rollbacks.is_empty() { return 2 }
  if @database.observed.lost.is_empty() { 0 } else { 1 }
}

pub fn Expected.error(self) -> Text {
  logged = @database.logged_at[@database.stray_rollbacks.first() else return ""]
  "txlog: {log_name(logged.file)}:{logged.line}: rollback to with no transaction open\n"
}

pub fn Expected.lines(self, lists_all: Bool) -> List<Text> {
  if not @database.stray_rollbacks.is_empty() { return [] }
  lost = @database.observed.lost.keys().sorted()
  @summary()
    + section("Lost updates", lost.flat_map(at => @lost_update(at, lists_all)))
    + section("Open while idle", @pauses())
    + section("Warnings", @warnings())
    + section(
      "Transactions",
      if lists_all { @transactions().flat_map(steps => @listing(steps)) } else { [] },
    )
}

fn section(title: Text, lines: List<Text>) -> List<Text> {
  if lines.is_empty() { [] } else { [title] + lines }
}

// Each transaction's steps.
fn Expected.transactions(self) -> List<List<Int>> {
  var transactions = List.filled(@database.started, List<Int>())
  for at, owner in @database.observed.owners { transactions[owner].push(at) }
  transactions
}

fn Expected.outcome(self, steps: [Int]) -> Str {
  last = @run.steps[steps[steps.size - 1]]
  if @database.sessions.get(last.client)?.id == @database.observed.owners[steps[0]] {
    return "still open"
  }

  match last.op {
    :commit | :rollback | :disconnect if steps.size == 1 => "empty"
    :rollback => "rolled back"
    :disconnect => "ended by a disconnect"
    else => "committed"
  }
}

fn Expected.place(self, at: Int) -> Text {
  logged = @database.logged_at[at]
  if @run.layout is :single {
    "line {logged.line}"
  } else {
    "{log_name(logged.file)}:{logged.line}"
  }
}

fn Expected.time(self, at: Int) -> Text {
  @database.logged_at[at].timestamp().format_fixed(@decimals)
}

fn Expected.owner(self, at: Int) -> Text {
  "T{@database.observed.owners[at] + 1} ({@run.steps[at].client.name})"
}

fn Expected.statement(self, at: Int) -> Text { @run.steps[at].statement() }

fn Expected.remark(self, at: Int) -> Text {
  observed = @database.observed
  if observed.committed_at.get(at) is some(commit) { return "(committed at {@place(commit)})" }
  if observed.undone_at.get(at) is some(by) { return "(undone at {@place(by)})" }
  if @run.steps[at].op is :write(_) { return "(not committed)" }
  if @run.steps[at].op is not :read(_) { return "" }

  write = observed.seen[at] else return "(saw the row from before the log)"
  whose: Text = if observed.owners[write] == observed.owners[at] {
    "its own"
  } else {
    "{@owner(write)}'s"
  }

  "(saw {whose} write at {@place(write)})"
}

fn Expected.summary(self) -> List<Text> {
  observed = @database.observed
  outcomes = @transactions().map(steps => "{@outcome(steps)}")
  counts = ["committed", "rolled back", "ended by a disconnect", "still open", "empty"]
    .filter(label => outcomes.has(label))
    .map(label => "{outcomes.count(outcome => outcome == label).with_commas()} {label}")
  details = if counts.is_empty() { "" } else { ": " + counts.join(", ") }
  statements = @run.steps.size.with_noun("statement", "statements")
  lost = observed.lost.size.with_noun("lost update", "lost updates")
  idlers = @transactions().count(steps => steps.any(at => observed.long_pauses.has(at)))
  idle = idlers.with_noun("transaction", "transactions")
  [
    "{statements} in {outcomes.size.with_noun("transaction", "transactions")}{details}.",
    "{lost}. {idle} left open while idle for {idle_limit} or more.",
  ]
}

fn Expected.committed_write(self, at: Int) -> read Write {
  @database.committed.first_where(write => write.at == at) else panic("it was committed")
}

// What a write's column shows of this step: nothing, or its statement and any remark.
fn Expected.cells(self, write: Write, remark: Text, at: Int) -> List<Text> {
  if write.basis == at { return [@statement(at), @remark(at)] }
  if write.at == at { return [@statement(at), remark] }
  if @database.observed.committed_at[write.at] == at { [@statement(at)] } else { [] }
}

fn Expected.lost_update(self, write: Int, lists_all: Bool) -> List<Text> {
  ours = @committed_write(write)
  earlier = ours.unseen[..ours.unseen.size - 1]
  theirs = @committed_write(ours.unseen[earlier.size])
  var lines: List<Text> = [
    "{ours.row.name}: {@owner(ours.at)} overwrote {@owner(theirs.at)}",
    "2027-01-06 {@owner(ours.at)} | {@owner(theirs.at)}",
  ]
  for at in 0..@run.steps.size {
    margins = ["{@place(at)} {@time(at)[11..20 + @decimals]} ", ""]
    left = @cells(ours, "(without seeing {@place(theirs.at)})", at)
    for index, cell in left { lines.push("{margins[index]}{cell} |") }
    for index, cell in @cells(theirs, "(overwritten)", at) {
      lines.push("{margins[index]}| {cell}")
    }
  }

  var list: List<Text> = earlier.map(at => "{@place(at)} {@owner(at)} {@statement(at)}")
  if not lists_all and list.size > 5 {
    list = list.split_off(list.size - 5)
    list.push("and {(earlier.size - 5).with_commas()} earlier (see --all)")
  }

  lines + section("These writes were also committed after the read, and never seen:", list)
}

fn Expected.pauses(self) -> List<Text> {
  pauses = @database.observed.long_pauses
  transactions = @transactions()
  rows = pauses.keys().sorted_by(at => (-pauses[at], at)).map(at => {
    steps = transactions[@database.observed.owners[at]]
    until = steps.first_where(next => next > at).map(next => @place(next)) else "end of log"
    length = time.format_duration(pauses[at])
    "{length} {@owner(at)} {@outcome(steps)} {until} {@place(at)}: {@statement(at)}"
  })

  section("Idle for Transaction Outcome Until After", rows)
}

fn Expected.warnings(self) -> List<Text> {
  observed = @database.observed
  var lines = List<Text>()
  for at, step in @run.steps {
    start = "{@place(at)} {@owner(at)} {@statement(at)}:"
    if step.op is :begin and observed.owners[..at].has(observed.owners[at]) {
      lines.push("{start} a transaction was already open, and it carries on")
    }

    if @database.endings_without_begin.has(at) {
      lines.push("{start} no begin, so its transaction is taken to be older than the log")
    }

    if observed.unknown_savepoints.has(at) {
      lines.push("{start} no such savepoint, so it's taken to be older than the log")
    }

    if observed.overlaps.get(at) is some(other) {
      lines.push(
        "{start} overlaps {@owner(other)}'s write at {@place(other)}, which committed first"
      )
    }

    file = @database.logged_at[at].file
    if @run.is_cut and @database.logged_at[at + 1..].all(later => later.file != file) {
      lines.push("{start} no line end, so it may be cut short")
    }
  }

  lines
}

fn Expected.listing(self, steps: [Int]) -> List<Text> {
  rows: List<Text> = steps.map(at => {
    copy "{@place(at)} {@time(at)} {@statement(at)} {@remark(at)}".trim_end()
  })

  section("{@owner(steps[0])}, {@outcome(steps)}", rows)
}

// The lines that --fields adds, with an --ignore for each of `ignored`.
pub fn Expected.lost_edits(self, ignored: [Field]) -> List<Text> {
  lines =
    @database.observed.lost.keys().sorted().flat_map(at => @edits(@committed_write(at), ignored))
  lost = lines.filter(line => line.contains(": put back,") or line.contains(": clash,"))
  unchanged = lost.count(line => line.ends_with("unchanged since"))
  unsure = lines.count(line => line.contains(": unsure"))
  edits = lost.size.with_noun("lost edit", "lost edits")
  names = Field.all.filter(field => ignored.has(field)).map(field => field.name)
  ending = if names.is_empty() { "" } else { " Ignoring {names.join(", ")}." }
  ["{edits}, {unchanged} unchanged since. {unsure} unsure.{ending}"] + section("Lost edits", lines)
}

// What a commit did to one row. `sets` has each field's value and the write that gave it.
data Commit { at: Int, sets: Map<Field, (Value, Int)> = Map(), first_blank: Int? = none }

fn Expected.commits_to_row_of(self, ours: Write) -> List<Commit> {
  var commits = Map<Int, Commit>()
  for write in @database.committed.filter(write => write.row == ours.row) {
    at = @database.observed.committed_at[write.at]
    edit commit = commits.get_or_insert(at, Commit { at })
    note = @run.steps[write.at].note
    if note == Note {} and commit.first_blank is none { commit.first_blank = write.at }
    for field in Field.all {
      if note.get(field) is some(value) { commit.sets[field] = (value, write.at) }
    }
  }

  commits.values()
}

// Replays the commits up to the read, and then lets its note have the last word.
fn Expected.was(self, reading: Int, commits: [Commit], field: Field) -> Value? {
  var was: Value? = none
  for commit in commits.filter(commit => commit.at < reading) {
    was = if commit.first_blank is none { commit.sets.get(field)?.0 else was } else { none }
  }

  owners = @database.observed.owners
  saw_own = @database.observed.seen[reading] is some(write) and owners[write] == owners[reading]
  if saw_own { was } else { @run.steps[reading].note.get(field) else was }
}

fn Expected.sequel(self, later: [Commit], field: Field, lost: Value, wrote: Value) -> Text {
  var current = wrote, steps = List<Text>()
  for commit in later {
    if commit.first_blank is some(at) {
      steps.push("unknown from {@place(at)}")
      break
    }

    (value, at) = commit.sets.get(field) else continue
    if value == current { continue }
    steps.push("{if value == lost { "restored" } else { "changed" }} at {@place(at)}")
    if value != lost { break }
    current = lost
  }

  if steps.is_empty() { "unchanged since" } else { steps.join(", then ") }
}

fn Expected.edits(self, ours: Write, ignored: [Field]) -> List<Text> {
  observed = @database.observed
  reading = ours.basis else panic("a lost update rests on a read")
  commits = @commits_to_row_of(ours)
  own = commits.first_where(commit => commit.at == observed.committed_at[ours.at])
    else panic("it was committed")
  missed = commits.filter(commit => ours.unseen.any(at => observed.committed_at[at] == commit.at))
  later = commits.filter(commit => commit.at > own.at)
  unsure: List<Text> = ["{ours.row.name}: unsure what {@place(ours.at)} overwrote"]
  if (missed + [own]).any(commit => commit.first_blank is not none) { return unsure }

  counted = Field.all.filter(field => not ignored.has(field))
  overlapping = commits.filter(commit => ours.at < commit.at < own.at)
  is_overlapped = overlapping.any(commit => {
    commit.first_blank is not none or counted.any(field => commit.sets.has(field))
  })

  var lines = List<Text>(), is_in_doubt = false
  for field in counted {
    (wrote, wrote_at) = own.sets.get(field) else continue
    var left: (Value, Int)? = none
    for set in missed.filter_map(commit => commit.sets.get(field)) {
      if left?.0 != set.0 { left = set }
    }

    (lost, lost_at) = left else continue
    was = @was(reading, commits, field)
    if was is none { is_in_doubt = true }
    if lost == (was else wrote) { continue }

    kind = if was is none { "unsure" } else if was == wrote { "put back" } else { "clash" }
    lines += [
      "{ours.row.name}: {kind}, {@sequel(later, field, lost, wrote)}",
      if was is some(value) { "was {field.name}={value.text}" } else { "was unknown" },
      "lost {field.name}={lost.text} ({@place(lost_at)})",
      "wrote {field.name}={wrote.text} ({@place(wrote_at)})",
    ]
  }

  if is_overlapped { return lines + unsure }
  if not lines.is_empty() { return lines }
  if is_in_doubt { unsure } else { ["{ours.row.name}: {@place(ours.at)} lost no edit"] }
}
