// What --ignore changes, and when it's refused.
import system
import server/scenarios { CommandResult, run_command }
import ../helpers { log_text }
import ../main { with_tool }
import ./running { added_by_fields, reported }

test "an ignored field gets no entry, and isn't counted" with scenarios {
  with_tool(() => {
    input = log_text("""
      support read customers/42 phone=555-0100 city=Leeds last_seen=1;
      web read customers/42 phone=555-0100 city=Leeds last_seen=1;
      web write customers/42 phone=555-0199 city=Leeds last_seen=3; web commit;
      support write customers/42 phone=555-0100 city=York last_seen=5; support commit
      """)
    ignoring = "--ignore last_seen"
    expect added_by_fields("", input, ignoring) == reported(1, """
      1 lost edit, 1 unchanged since. 0 unsure. Ignoring last_seen.

      Lost edits
      ==========
      customers/42: put back, unchanged since
        was    phone=555-0100
        lost   phone=555-0199  (line 3)
        wrote  phone=555-0100  (line 5)
      """)
  })
}

test "an update whose entries were all ignored lost no edit" with scenarios {
  with_tool(() => {
    input = log_text("""
      support read customers/42 phone=555-0100 last_seen=1 updated_at=1;
      web write customers/42 phone=555-0100 last_seen=2 updated_at=2; web commit;
      support write customers/42 phone=555-0123 last_seen=1 updated_at=4; support commit
      """)
    ignoring = "--ignore updated_at --ignore last_seen --ignore updated_at"
    expect added_by_fields("", input, ignoring) == reported(1, """
      0 lost edits, 0 unchanged since. 0 unsure. Ignoring last_seen, updated_at.

      Lost edits
      ==========
      customers/42: line 4 lost no edit
      """)
  })
}

test "all the words of an ignored field's value are ignored" with scenarios {
  with_tool(() => {
    input = log_text("""
      a read x seen=6 Jan city=New York; b write x seen=7 Jan city=New York; b commit;
      a write x seen=8 Feb   city=New Delhi; a commit
      """)
    expect added_by_fields("", input, "--ignore seen") == reported(1, """
      0 lost edits, 0 unchanged since. 0 unsure. Ignoring seen.

      Lost edits
      ==========
      x: line 4 lost no edit
      """)
  })
}

test "--ignore takes one whole name, byte for byte" with scenarios {
  with_tool(() => {
    input = log_text("""
      one read r Seen=1 Zone1=x a=1 seen=1 seen_by=ann;
      two write r Seen=2 Zone1=y a=2 seen=2 seen_by=bob; two commit;
      one write r Seen=1 Zone1=z a=1 seen=4 seen_by=ann; one commit; fix write r a=2; fix commit
      """)
    ignoring = "--ignore seen --ignore a,b --ignore 'Zone*'"
    expect added_by_fields("", input, ignoring) == reported(1, """
      4 lost edits, 3 unchanged since. 0 unsure. Ignoring Zone*, a,b, seen.

      Lost edits
      ==========
      r: put back, unchanged since
        was    Seen=1
        lost   Seen=2  (line 2)
        wrote  Seen=1  (line 4)
      r: clash, unchanged since
        was    Zone1=x
        lost   Zone1=y  (line 2)
        wrote  Zone1=z  (line 4)
      r: put back, restored at line 6
        was    a=1
        lost   a=2  (line 2)
        wrote  a=1  (line 4)
      r: put back, unchanged since
        was    seen_by=ann
        lost   seen_by=bob  (line 2)
        wrote  seen_by=ann  (line 4)
      """)
  })
}

test "a write that names only ignored fields isn't blank" with scenarios {
  with_tool(() => {
    input = log_text("""
      web write customers/7 phone=555-0100; ping write customers/7 last_seen=2;
      support begin; support read customers/7; web write customers/7 phone=555-0199;
      ping write customers/7 last_seen=6; support write customers/7 phone=555-0100 last_seen=2;
      support commit; ping write customers/7 last_seen=9
      """)
    ignoring = "--ignore last_seen"
    expect added_by_fields("--autocommit", input, ignoring) == reported(1, """
      1 lost edit, 1 unchanged since. 0 unsure. Ignoring last_seen.

      Lost edits
      ==========
      customers/7: put back, unchanged since
        was    phone=555-0100
        lost   phone=555-0199  (line 5)
        wrote  phone=555-0100  (line 7)
      """)
  })
}

test "an ignored field can't make an update unsure, but a blank commit can" with scenarios {
  with_tool(() => {
    input = log_text("""
      a read x; a read y; a read z last_seen=0; b write x last_seen=4;
      b write y last_seen=5; b write z touched; b commit; a write x last_seen=8;
      a write y last_seen=5; a write z last_seen=10; a commit
      """)
    ignoring = "--ignore last_seen"
    expect added_by_fields("", input, ignoring) == reported(1, """
      0 lost edits, 0 unchanged since. 1 unsure. Ignoring last_seen.

      Lost edits
      ==========
      x: line 8 lost no edit
      y: line 9 lost no edit
      z: unsure what line 10 overwrote
      """)
  })
}

test "the summary names what's ignored even if no update was lost" with scenarios {
  with_tool(() => {
    input = log_text("""
      web read customers/42 last_seen=0; web write customers/42 last_seen=2; web commit
      """)
    ignoring = "--ignore last_seen"
    expect added_by_fields("", input, ignoring) == reported(0, """
      0 lost edits, 0 unchanged since. 0 unsure. Ignoring last_seen.
      """)
  })
}

test "an ignored name needn't be UTF-8, and is shown as notes are" with scenarios {
  with_tool(() => {
    script =
      "a read x <=1 >=1 -n=1; b write x <=2 >=2 -n=2; b commit; a write x <=1 >=3 -n=1; a commit"
    input = log_text(script).bytes.replace("<", [0xe8]).replace(">", [0xe9])
    ignoring = [
      system.decode_file_name([0xe9]),
      system.decode_file_name([0x80]),
      "é",
      "-n",
      "a\u{1b}\n",
    ]
      .map(name => "--ignore '{name}'")
      .join(" ")
    expect added_by_fields("", input, ignoring) == reported(1, """
      1 lost edit, 1 unchanged since. 0 unsure. Ignoring -n, a\u{fffd}\u{fffd}, \u{fffd}, é, \u{fffd}.

      Lost edits
      ==========
      x: put back, unchanged since
        was    \u{fffd}=1
        lost   \u{fffd}=2  (line 2)
        wrote  \u{fffd}=1  (line 4)
      """)
  })
}

test "--ignore is refused without --fields" with scenarios {
  with_tool(() => {
    input = log_text("web write customers/42 last_seen=2; web commit")
    expect run_command("--ignore last_seen", input: input)
      == CommandResult { exit_code: 2, stderr: "txlog: --ignore needs --fields (see --help)\n" }
  })
}

test "--ignore is refused with a name that no field could have" with scenarios {
  name = each("last_seen=2", "", "=", `a"b"`, "a b", " a", "a\t")
  with_tool(() => {
    input = log_text("web write customers/42 last_seen=2; web commit")
    expect run_command("--fields --ignore phone --ignore '{name}'", input: input) == CommandResult {
      exit_code: 2,
      stderr: "txlog: --ignore needs a field's name, which can't be empty or have =, a double quote, a space or a tab (see --help)\n",
    }
  })
}
