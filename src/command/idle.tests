// Transactions that were left open while idle.
import server/scenarios { run_command }
import ../helpers { log_text }
import ../main { with_tool }
import ./running { report_from }

test "lists transactions left open while idle" with scenarios {
  with_tool(() => {
    script = "a write x; wait 39; a read y; b read y; wait 89; b rollback"
    expect report_from("Open while idle", "", script) == """
      Open while idle
      ===============
        Idle for  Transaction  Outcome      Until       After
        1m31s     T1 (a)       still open   end of log  line 2: read y
        1m30s     T2 (b)       rolled back  line 4      line 3: read y
        40s       T1 (a)       still open   line 2      line 1: write x
      """
    expect run_command("", input: log_text(script)).stdout.lines()[1]
      == "0 lost updates. 2 transactions left open while idle for 30s or more."
    expect report_from("Open while idle", "--idle 2m", script) == ""
    expect run_command("--idle=-1s").exit_code == 2
  })
}
