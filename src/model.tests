// Runs a log through a toy database, and compares what happened there with what we work out from
// the log. The toy copies its state at each savepoint, and shares nothing with the real analysis.
import random
import ./helpers { history_of }
import ./idle { find_long_pauses }
import ./reads { Reads }
import ./updates { find_lost_updates, find_updates, overwritten_by }
import ./versions { Versions }

// There are few of each, so that steps often meet.
type Client = a | b | c
type Row = x | y
type Name = s | t

type Op =
  | begin
  | read(Row)
  | write(Row)
  | savepoint(Name)
  | rollback_to(Name)
  | release(Name)
  | commit
  | rollback
  | disconnect

data Step { client: Client, op: Op }

fn Step.line(self) -> Text {
  statement = match @op {
    :begin => "begin"
    :read(row) => "read {row.name}"
    :write(row) => "write {row.name}"
    :savepoint(name) => "savepoint {name.name}"
    :rollback_to(name) => "rollback to {name.name}"
    :release(name) => "release {name.name}"
    :commit => "commit"
    :rollback => "rollback"
    :disconnect => "disconnect"
  }

  "{@client.name} {statement}"
}

// `unseen` is the committed writes to the row that the writer's last look at it didn't include.
data Write { at: Int, row: Row, unseen: List<Int> }

data Session {
  id: Int,
  last_active: Int,
  writes: List<Write> = [],
  savepoints: List<(Name, List<Write>)> = [],
  known: Map<Row, List<Int>> = Map(),  // Each row's committed writes, when it was last read.
}

// Writes and reads are known by their step's index, and steps are a second apart.
data Observations {
  owners: List<Int> = [],
  survivors: Set<Int> = Set(),
  seen: Map<Int, Int?> = Map(),
  lost: Map<Int, List<Int>> = Map(),
  long_pauses: Map<Int, Int> = Map(),
}

const idle_seconds = 3

data Database {
  autocommit: Bool,
  started: Int = 0,
  sessions: Map<Client, Session> = Map(),
  committed: List<Write> = [],
  observed: Observations = Observations {},
}

fn Database.writes_to(self, row: Row) -> List<Int> {
  @committed.filter(write => write.row == row).map(write => write.at)
}

fn Database.commit(edit self, session: Session) {
  @committed.extend(session.writes)
  @observed.survivors.extend(session.writes.map(write => write.at))
  for row in Row.all {
    last = session.writes.last_where(write => write.row == row) else continue
    if not last.unseen.is_empty() { @observed.lost[last.at] = last.unseen }
  }
}

fn Database.note_pause(edit self, from: Int, to: Int) {
  if to - from >= idle_seconds { @observed.long_pauses[from] = to - from }
}

fn Database.run(edit self, at: Int, step: Step) {
  is_new = not @sessions.has(step.client)
  var session = @sessions.swap_remove(step.client) else Session { id: @started, last_active: at }
  if is_new { @started += 1 }
  @observed.owners.push(session.id)
  @note_pause(session.last_active, at)
  session.last_active = at

  match step.op {
    :begin => {}
    :read(row) => if session.writes.last_where(write => write.row == row) is some(own) {
      @observed.seen[at] = own.at
    } else {
      @observed.seen[at] = @writes_to(row).last()
      session.known[row] = @writes_to(row)
    }
    :write(row) => {
      unseen = @writes_to(row)
        .filter(other => session.known.get(row) is some(known) and not known.has(other))
      session.writes.push(Write { at, row, unseen })
    }
    :savepoint(name) => session.savepoints.push((name, session.writes))
    :rollback_to(name) => {
      while session.savepoints.last() is some(top) and top.0 != name {
        _ = session.savepoints.pop()
      }

      session.writes = if session.savepoints.last() is some(top) { top.1 } else { [] }
    }
    :release(name) => while session.savepoints.pop() is some(top) {
      if top.0 == name { break }
    }
    :commit => return @commit(session)
    :rollback | :disconnect => return
  }

  if @autocommit and is_new and step.op is not :begin { return @commit(session) }
  @sessions[step.client] = session
}

fn observe(steps: [Step], autocommit: Bool) -> Observations {
  var database = Database { autocommit }
  for at, step in steps { database.run(at, step) }
  for session in database.sessions.values() {
    database.note_pause(session.last_active, steps.size - 1)
  }

  database.observed
}

fn deduce(steps: [Step], autocommit: Bool) -> Observations {
  script = steps.map(step => step.line()).join(";")
  history = history_of(script, if autocommit { :autocommit } else { :implicit_begin })
  reads = Reads(Versions(history))
  var deduced = Observations { owners: history.grouping.owners.map(owner => Int(owner)) }
  for at, step in steps {
    if step.op is :write(_) and history.fate(at) is :committed(_) { deduced.survivors.add(at) }
    if step.op is :read(row) {
      deduced.seen[at] = match reads.source(at, row.name) {
        :own(write) => some(Int(write))
        :committed(version) => some(Int(version.write))
        :before_log => none
      }
    }
  }

  for update in find_lost_updates(reads, find_updates(reads)) {
    deduced.lost[update.version.write] =
      overwritten_by(reads, update).map(other => Int(other.write))
  }

  for pause in find_long_pauses(history.grouping, idle_seconds * 1s) {
    deduced.long_pauses[pause.after] = pause.length / 1s
  }

  deduced
}

test "agrees with the toy database on any steps" (steps: List<Step>, autocommit: Bool) {
  expect deduce(steps, autocommit) == observe(steps, autocommit)
}

// Short, even mixes seldom lose an update, so these logs are longer and mostly reads and writes.
fn busy_steps(seed: Int) -> List<Step> {
  var rng = random.new(seed), steps = List<Step>()
  for _ in 0..120 {
    client = Client.all[rng.below(3)]
    row = Row.all[rng.below(2)]
    name = Name.all[rng.below(2)]
    op: Op = match rng.below(26) {
      0..=5 => :read(row)
      6..=11 => :write(row)
      12..=15 => :savepoint(name)
      16..=17 => :rollback_to(name)
      18 => :release(name)
      19..=22 => :commit
      23 => :begin
      24 => :rollback
      else => :disconnect
    }

    steps.push(Step { client, op })
  }

  steps
}

test "agrees with the toy database on busy logs" {
  autocommit = each(false, true)
  var lost_updates = 0
  for seed in 0..300 {
    steps = busy_steps(seed)
    observed = observe(steps, autocommit)
    expect deduce(steps, autocommit) == observed
    lost_updates += observed.lost.size
  }

  expect lost_updates >= 30  // Otherwise the comparison would show little.
}
