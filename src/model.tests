// Runs a log through a toy database, and compares what happened there with what we work out from
// the log. The toy copies its state at each savepoint, and shares nothing with the real analysis.
import random
import time
import ./grouping { group }
import ./helpers { merge }
import ./history { History }
import ./idle { find_long_pauses }
import ./reads { Reads }
import ./updates { find_lost_updates, find_updates, overlapping_write, overwritten_by }
import ./versions { Versions }

// There are few of each, so that steps often meet.
pub type Client = a | b | c
pub type Row = x | y
pub type Name = s | t
pub type Field = m | n

// These differ only after their first word.
pub table Value | text: Str {
  p             | "v"
  q             | "v q"
  r             | "v r"
}

pub type Op =
  | begin
  | read(Row)
  | write(Row)
  | savepoint(Name)
  | rollback_to(Name)
  | release(Name)
  | commit
  | rollback
  | disconnect

// How long after the step before. These add up to pauses on both sides of the idle limit.
pub table Wait    | nanos: Int {
  no_time         | 0
  nanosecond      | 1
  half_second     | 500_000_000
  nearly_a_second | 999_999_999
  second          | 1_000_000_000
}

// `is_capital` is how a savepoint's name is spelled, which the database never looks at.
pub data Step { client: Client, op: Op, wait: Wait, is_capital: Bool = false, note: Note = Note {} }

// The fields that are logged with a read or a write.
pub data Note { m: Value? = none, n: Value? = none }

pub fn Note.get(self, field: Field) -> Value? {
  if field is :m { @m } else { @n }
}

fn Note.text(self) -> Text {
  Field.all.reversed().filter_map(field => " {field.name}={(try @get(field)).text}").join("")
}

fn Step.spell(self, name: Name) -> Text {
  if @is_capital { name.name.upper_ascii() } else { name.name }
}

pub fn Step.statement(self) -> Text {
  match @op {
    :begin => "begin"
    :read(row) => "read {row.name}{@note.text()}"
    :write(row) => "write {row.name}{@note.text()}"
    :savepoint(name) => "savepoint {@spell(name)}"
    :rollback_to(name) => "rollback to {@spell(name)}"
    :release(name) => "release {@spell(name)}"
    :commit => "commit"
    :rollback => "rollback"
    :disconnect => "disconnect"
  }
}

// Which logs the steps go to. A client's rotated logs each have half of the run.
pub table Layout | log_count: Size {
  single         | 1
  by_client      | 3
  rotated        | 6
}

pub data Run {
  steps: List<Step>,
  layout: Layout,
  autocommit: Bool,
  is_cut: Bool = false,  // Whether each log lacks its last line end.
}

// Where a step was logged, and how long after the run began.
pub data LoggedAt { file: Int, line: Int, nanos: Int }

pub fn LoggedAt.timestamp(self) -> time.Timestamp {
  time.Timestamp.from_nanos(1_799_226_000_000_000_000 + @nanos)  // From 2027-01-06T09:00:00Z.
}

// The steps are already in their true order, so nothing here sorts.
fn Run.logged_at(self) -> List<LoggedAt> {
  var logged_at = List<LoggedAt>()
  for at, step in @steps {
    file = match @layout {
      :single => 0
      :by_client => Int(step.client)
      :rotated => 2 * Int(step.client) + 2 * at / @steps.size
    }

    // A tie means that the earlier log was first, so a step that goes back to one can't tie.
    previous = logged_at.last() else LoggedAt { file: 0, line: 0, nanos: 0 }
    wait = max(step.wait.nanos, if file < previous.file { 1 } else { 0 })
    line = logged_at.count(logged => logged.file == file) + 1
    logged_at.push(LoggedAt { file, line, nanos: previous.nanos + wait })
  }

  logged_at
}

pub fn Run.logs(self) -> List<Text> {
  var logs: List<Text> = List.filled(@layout.log_count, "")
  for at, logged in @logged_at() {
    step = @steps[at]
    logs[logged.file].add("{logged.timestamp()} {step.client.name} {step.statement()}\n")
  }

  if @is_cut { logs.map(text => copy text.trim_suffix("\n")) } else { logs }
}

// `unseen` is the committed writes to the row that the writer's last look at it didn't include.
// `basis` is that look, and `replaces` is the row's latest committed write when this one was made.
pub data Write { at: Int, row: Row, unseen: List<Int>, basis: Int?, replaces: Int? }

pub data Session {
  id: Int,
  last_active: Int,
  writes: List<Write> = [],
  savepoints: List<(Name, List<Write>)> = [],
  known: Map<Row, List<Int>> = Map(),  // Each row's committed writes, when it was last read.
  last_looks: Map<Row, Int> = Map(),
}

// Writes and reads are known by their step's index.
pub data Observations {
  places: List<(Int, Int)> = [],  // Each step's log and line.
  owners: List<Int> = [],
  committed_at: Map<Int, Int> = Map(),
  undone_at: Map<Int, Int> = Map(),
  unknown_savepoints: Set<Int> = Set(),
  seen: Map<Int, Int?> = Map(),
  lost: Map<Int, List<Int>> = Map(),
  overlaps: Map<Int, Int> = Map(),
  long_pauses: Map<Int, Duration> = Map(),
}

pub const idle_limit = 1.5s

pub data Database {
  autocommit: Bool,
  logged_at: List<LoggedAt>,
  already_begun: Set<Client>,  // The clients that are still in a transaction from before the log.
  endings_without_begin: Set<Int> = Set(),
  stray_rollbacks: List<Int> = [],  // The rollbacks to a savepoint that were outside a transaction.
  started: Int = 0,
  sessions: Map<Client, Session> = Map(),
  committed: List<Write> = [],
  observed: Observations = Observations {},
}

fn Database.writes_to(self, row: Row) -> List<Int> {
  @committed.filter(write => write.row == row).map(write => write.at)
}

fn Database.commit(edit self, session: Session) {
  for row in Row.all {
    last = session.writes.last_where(write => write.row == row) else continue
    if not last.unseen.is_empty() { @observed.lost[last.at] = last.unseen }
    if last.basis is not none
        and @writes_to(row).last() is some(latest)
        and last.replaces != latest {
      @observed.overlaps[last.at] = latest
    }
  }

  @committed.extend(session.writes)
  for write in session.writes { @observed.committed_at[write.at] = session.last_active }
}

fn Database.restore(edit self, edit session: Session, take kept: List<Write>) {
  for write in session.writes {
    if not kept.has(write) { @observed.undone_at[write.at] = session.last_active }
  }

  session.writes = kept
}

fn Database.note_pause(edit self, from: Int, to: Int) {
  nanos = @logged_at[to].nanos - @logged_at[from].nanos
  if nanos >= idle_limit.micros() * 1000 { @observed.long_pauses[from] = nanos / 1000 * 1us }
}

fn Database.run(edit self, at: Int, step: Step) {
  is_new = not @sessions.has(step.client)
  var session = @sessions.swap_remove(step.client) else Session { id: @started, last_active: at }
  if is_new { @started += 1 }
  @observed.places.push((@logged_at[at].file, @logged_at[at].line))
  @observed.owners.push(session.id)
  @note_pause(session.last_active, at)
  session.last_active = at

  if step.op is :rollback_to(name) | :release(name)
      and session.savepoints.all(set => set.0 != name) {
    @observed.unknown_savepoints.add(at)
  }

  if step.op is :commit | :rollback and @already_begun.swap_remove(step.client) {
    @endings_without_begin.add(at)
  }

  match step.op {
    :begin => {}
    :read(row) => {
      own = session.writes.last_where(write => write.row == row)?.at
      @observed.seen[at] = own else @writes_to(row).last()

      // The session's own write hides whatever has been committed since it last looked.
      if own is none or not session.known.has(row) {
        session.known[row] = @writes_to(row)
        session.last_looks[row] = at
      }
    }
    :write(row) => {
      unseen = @writes_to(row)
        .filter(other => session.known.get(row) is some(known) and not known.has(other))
      basis = session.last_looks.get(row)
      session.writes.push(Write { at, row, unseen, basis, replaces: @writes_to(row).last() })
    }
    :savepoint(name) => session.savepoints.push((name, session.writes))
    :rollback_to(name) => {
      while session.savepoints.last() is some(top) and top.0 != name {
        _ = session.savepoints.pop()
      }

      kept: List<Write> = if session.savepoints.last() is some(top) { top.1 } else { [] }
      @restore(edit session, kept)
    }
    :release(name) => while session.savepoints.pop() is some(top) {
      if top.0 == name { break }
    }
    :commit => return @commit(session)
    :rollback | :disconnect => return @restore(edit session, [])
  }

  is_outside = @autocommit and is_new and not @already_begun.has(step.client)
  if is_outside and step.op is :rollback_to(_) { @stray_rollbacks.push(at) }
  if is_outside and step.op is not :begin { return @commit(session) }
  @sessions[step.client] = session
}

// Whether the client had sent a `begin` before the log started.
fn Run.starts_in_transaction(self, client: Client) -> Bool {
  ops = @steps.filter(step => step.client == client).map(step => step.op)
  at = ops.find_where(op => op is :begin | :commit | :rollback | :disconnect) else return false
  @autocommit and at > 0 and ops[at] is :commit | :rollback
}

pub fn play(run: Run) -> Database {
  already_begun = Set.of(Client.all.filter(client => run.starts_in_transaction(client)))
  var database = Database { autocommit: run.autocommit, logged_at: run.logged_at(), already_begun }
  for at, step in run.steps { database.run(at, step) }
  for session in database.sessions.values() {
    database.note_pause(session.last_active, run.steps.size - 1)
  }

  database
}

// Most long runs under autocommit are refused, so this mends one, to test the rest of it too.
pub fn Run.without_stray_rollbacks(self) -> Run {
  var steps = copy @steps
  for at in reverse play(self).stray_rollbacks { _ = steps.remove(at) }
  Run { ..self, steps }
}

fn deduce(run: Run) -> Observations {
  logs = run.logs()
  statements = merge(logs.map(text => text.lines()))
  history = History(group(statements, if run.autocommit { :autocommit } else { :implicit_begin }))
  reads = Reads(Versions(history))
  var deduced = Observations {
    places: history.grouping.statements.map(logged => (logged.place.file, logged.place.line)),
    owners: history.grouping.owners.map(owner => Int(owner)),
    unknown_savepoints: Set.of(history.unknown_savepoints.map(position => Int(position))),
  }

  for at, step in run.steps {
    if step.op is :write(_) {
      match history.fate(at) {
        :committed(commit) => deduced.committed_at[at] = commit
        :undone(by) => deduced.undone_at[at] = by
        :pending => {}
      }
    }

    if step.op is :read(row) {
      deduced.seen[at] = match reads.source(at, row.name) {
        :own(write) => some(Int(write))
        :committed(version) => some(Int(version.write))
        :before_log => none
      }
    }
  }

  updates = find_updates(reads)
  for update in updates {
    other = overlapping_write(reads, update) else continue
    deduced.overlaps[update.version.write] = other.write
  }

  for update in find_lost_updates(reads, updates) {
    deduced.lost[update.version.write] =
      overwritten_by(reads, update).map(other => Int(other.write))
  }

  for pause in find_long_pauses(history.grouping, idle_limit) {
    deduced.long_pauses[pause.after] = pause.length
  }

  deduced
}

test "agrees with the toy database on any steps" (drawn: Run) {
  run = drawn.without_stray_rollbacks()
  expect deduce(run) == play(run).observed
}

// Short, even mixes seldom lose an update, so these logs are longer and mostly reads and writes.
pub fn busy_steps(seed: Int) -> List<Step> {
  var rng = random.new(seed), steps = List<Step>()
  for _ in 0..120 {
    client = Client.all[rng.below(3)]
    row = Row.all[rng.below(2)]
    name = Name.all[rng.below(2)]
    op: Op = match rng.below(26) {
      0..=5 => :read(row)
      6..=11 => :write(row)
      12..=15 => :savepoint(name)
      16..=17 => :rollback_to(name)
      18 => :release(name)
      19..=22 => :commit
      23 => :begin
      24 => :rollback
      else => :disconnect
    }

    wait = Wait.all[rng.below(Wait.all.size)]
    steps.push(Step { client, op, wait, is_capital: steps.size % 2 == 0 })
  }

  steps
}

// Gives the steps notes. Few writes are left without fields, since one hides all that it touches.
pub fn with_notes(take steps: List<Step>, seed: Int) -> List<Step> {
  var rng = random.new(seed)
  for edit step in steps {
    loop {
      step.note = Note { m: Value.all.get(rng.below(5)), n: Value.all.get(rng.below(5)) }
      if step.note != Note {} or step.op is :read(_) or rng.below(3) == 0 { break }
    }
  }

  steps
}

test "agrees with the toy database on busy logs" {
  autocommit = each(false, true)
  layout = each(Layout.all)
  var lost_updates = 0
  for seed in 0..300 {
    run = Run { steps: busy_steps(seed), layout, autocommit }.without_stray_rollbacks()
    observed = play(run).observed
    expect deduce(run) == observed
    lost_updates += observed.lost.size
  }

  expect lost_updates >= 30  // Otherwise the comparison would show little.
}

// Random logs seldom nest savepoints deeply, so this tries every order of a few statements.
test "agrees with the toy database on every short use of savepoints" {
  ops: List<Op> = [
    :write(:x),
    :savepoint(:s),
    :savepoint(:t),
    :release(:s),
    :release(:t),
    :rollback_to(:s),
    :rollback_to(:t),
  ]
  for number in 0..ops.size.pow(5) {
    chosen = List.filled_by(5, digit => ops[number / ops.size.pow(digit) % ops.size])
    steps =
      (chosen + [:rollback_to(:s), :commit]).map(op => Step { client: :a, op, wait: :no_time })
    run = Run { steps, layout: :single, autocommit: false }
    expect deduce(run) == play(run).observed
  }
}
