// Compares all that the command prints with what happened in the toy database of model.tests.
import server/scenarios { run_command, write_file }
import ../expected { Expected, log_name }
import ../main { with_tool }
import ../model { Client, Field, Layout, Note, Op, Run, Step, busy_steps, idle_limit, with_notes }
import ./running { added_by_fields }

// The report's lines, without padding, rules or blank lines.
fn without_layout(output: Str) -> List<Text> {
  output.lines()
    .map(line => line.words().list().join(" "))
    .filter(line => not line.bytes.all(byte => byte is '=' | '-' | '+'))
}

// Writes the toy database's logs, and returns the arguments that run the tool on them.
fn prepare(run: Run, lists_all: Bool) -> Text {
  var arguments = "--idle {idle_limit}"
  if run.autocommit { arguments += " --autocommit" }
  if lists_all { arguments += " --all" }
  for file, text in run.logs() {
    write_file(log_name(file), text)
    arguments += " {log_name(file)}"
  }

  arguments
}

// Runs the tool on the toy database's logs, checks all that it prints, and returns the report. If
// the logs are rightly refused, it mends them and runs it again.
fn checked_report(run: Run, lists_all: Bool) -> Text {
  outcome = run_command(prepare(run, lists_all))
  wanted = Expected(run)
  expect without_layout(outcome.stdout) == wanted.lines(lists_all)
  expect outcome.exit_code == wanted.exit_code() and outcome.stderr == wanted.error()
  if outcome.exit_code == 2 {
    return checked_report(run.without_stray_rollbacks(), lists_all)
  }

  outcome.stdout
}

// Checks what --fields adds to the report of the toy database's logs, and returns that.
fn checked_edits(drawn: Run, lists_all: Bool, ignored: [Field] = []) -> Text {
  run = drawn.without_stray_rollbacks()
  ignoring = ignored.map(field => "--ignore {field.name}").join(" ")
  added = added_by_fields(prepare(run, lists_all), ignoring: ignoring).stdout
  expect without_layout(added) == Expected(run).lost_edits(ignored)
  added
}

// The four lines of each entry for this field.
fn entries_for(field: Field, added: Str) -> List<Text> {
  lines = added.lines()
  var entries = List<Text>()
  for at, line in lines {
    if line.starts_with("  wrote  {field.name}=") { entries.push(lines[at - 3..at + 1].join("\n")) }
  }

  entries
}

// Client a reads x, and only writes it once the other clients have taken their steps from `busy`.
fn update_that_misses_commits(busy: [Step]) -> List<Step> {
  ops: List<Op> = [:begin, :read(:x), :write(:x), :commit]
  ours = ops.map(op => Step { client: :a, op, wait: :no_time })
  ours[..2] + busy.filter(step => step.client is not :a) + ours[2..]
}

// Half of these have an update that misses many commits, and then more commits.
fn busy_run_with_notes(seed: Int, autocommit: Bool) -> Run {
  start = update_that_misses_commits(busy_steps(seed + 1))
  steps = if seed % 4 < 2 { start + busy_steps(seed) } else { busy_steps(seed) }
  Run { steps: with_notes(steps, seed), layout: Layout.all[seed % 3], autocommit }
}

test "prints what the toy database did, for any steps" (run: Run, lists_all: Bool) with scenarios {
  with_tool(() => { _ = checked_report(run, lists_all) })
}

test "prints what the toy database did, for busy logs" with scenarios {
  autocommit = each(false, true)
  with_tool(() => {
    var printed = ""
    for seed in 0..150 {
      layout = Layout.all[seed % 3]
      run = Run { steps: busy_steps(seed), layout, autocommit, is_cut: seed % 5 < 2 }
      printed += checked_report(run, lists_all: seed % 2 == 0)
    }

    // Otherwise the comparison would show little.
    for phrase in [
      "\n0 lost updates", "overwrote", "never seen", "overlaps", "no such savepoint",
      "already open", "end of log", "no line end",
    ] {
      expect printed.count(phrase) >= 5
    }

    expect printed.contains("\n2 lost updates")
    expect if autocommit {
      printed.count("no begin") >= 5
    } else {
      not printed.contains("no begin")
    }
  })
}

test "prints what the toy database did, when one update misses many writes" with scenarios {
  autocommit = each(false, true)
  with_tool(() => {
    var printed = ""
    for length in 0..120 {
      steps = update_that_misses_commits(busy_steps(length) + busy_steps(length + 1)[..length])
      run = Run { steps, layout: Layout.all[length % 3], autocommit }
      short = checked_report(run, lists_all: false)
      expect short.lines()[..2] == checked_report(run, lists_all: true).lines()[..2]
      printed += short
    }

    expect printed.contains("  and 1 earlier") and printed.contains("  and 4 earlier")
  })
}

test "lists the toy database's lost edits, for any steps" (run: Run, lists_all: Bool)
    with scenarios {
  with_tool(() => { _ = checked_edits(run, lists_all) })
}

test "lists the toy database's lost edits, for busy logs" with scenarios {
  autocommit = each(false, true)
  with_tool(() => {
    var printed = ""
    for seed in 0..400 {
      printed += checked_edits(busy_run_with_notes(seed, autocommit), lists_all: seed % 2 == 0)
    }

    // Otherwise the comparison would show little.
    for phrase in [
      "put back,", "clash,", "unsure,", ", unchanged since", "restored at", "changed at",
      "unknown from", "then changed at", "then unknown from", "unsure what", "lost no edit",
    ] {
      expect printed.count(phrase) >= 5
    }
  })
}

test "ignores the toy database's fields, for any steps" (
  run: Run,
  lists_all: Bool,
  ignored: List<Field>,
) with scenarios {
  with_tool(() => { _ = checked_edits(run, lists_all, ignored) })
}

test "ignoring one field leaves the other's entries as they were, for busy logs" with scenarios {
  (ignored, other) = each((Field.m, Field.n), (Field.n, Field.m))
  autocommit = each(false, true)
  with_tool(() => {
    var kept = 0, dropped = 0
    for seed in 0..150 {
      run = busy_run_with_notes(seed, autocommit)
      before = checked_edits(run, lists_all: false)
      after = checked_edits(run, lists_all: false, ignored: [ignored])
      expect entries_for(other, after) == entries_for(other, before)
      expect entries_for(ignored, after).is_empty()
      kept += entries_for(other, before).size
      dropped += entries_for(ignored, before).size
    }

    expect kept >= 20 and dropped >= 20  // Otherwise the comparison would show little.
  })
}

// Busy logs seldom overlap a lost update, so this tries every note on two writes that do.
test "ignores the toy database's fields when writes overlap an update" with scenarios {
  ignored: List<Field> = each([], [:m], [:n], [:n, :m])
  notes = [Note {}, Note { m: :q }, Note { n: :q }, Note { m: :q, n: :q }]
  with_tool(() => {
    for number in 0..notes.size.pow(4) {
      chosen = List.filled_by(4, digit => notes[number / notes.size.pow(digit) % notes.size])
      script: List<(Client, Op, Note)> = [
        (:a, :read(:x), Note { m: :p }),
        (:b, :write(:x), chosen[0]),
        (:b, :commit, Note {}),
        (:a, :write(:x), chosen[1]),
        (:b, :write(:x), chosen[2]),
        (:b, :commit, Note {}),
        (:c, :write(:x), chosen[3]),
        (:c, :commit, Note {}),
        (:a, :commit, Note {}),
      ]
      steps = script.map(((client, op, note)) => Step { client, op, wait: :no_time, note })
      _ = checked_edits(
        Run { steps, layout: :single, autocommit: false },
        lists_all: false,
        ignored: ignored,
      )
    }
  })
}
