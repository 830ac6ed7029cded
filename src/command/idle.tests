// Transactions that were left open while idle.
import server/scenarios { run_command }
import ../helpers { log_text }
import ../main { with_tool }
import ./running { report_from, reported }

test "lists transactions left open while idle" with scenarios {
  with_tool(() => {
    script = "a write x; wait 39; a read y; b read y; wait 89; b rollback"
    expect report_from("Open while idle", "", script) == """
      Open while idle
      ===============
        Idle for  Transaction  Outcome      Until       After
        1m31s     T1 (a)       still open   end of log  line 2: read y
        1m30s     T2 (b)       rolled back  line 4      line 3: read y
        40s       T1 (a)       still open   line 2      line 1: write x
      """
    expect run_command("", input: log_text(script)).stdout.lines()[1]
      == "0 lost updates. 2 transactions left open while idle for 30s or more."
    expect report_from("Open while idle", "--idle 2m", script) == ""
    expect run_command("--idle=-1s").exit_code == 2
  })
}

test "a pause is listed from exactly the limit, and a transaction is counted once" with scenarios {
  with_tool(() => {
    input = "2027-01-06T09:00:00Z billing write invoices/7 status=sending\n"
      + "2027-01-06T09:00:01Z web read carts/3\n"
      + "2027-01-06T09:00:02Z job write stock/1 left=4\n"
      + "2027-01-06T09:01:00.999Z web commit\n"
      + "2027-01-06T09:01:02Z job read stock/2\n"
      + "2027-01-06T09:02:32.5Z job disconnect\n"
      + "2027-01-06T09:05:00Z web read carts/3\n"
    expect run_command("--idle 1m", input: input) == reported(0, """
      7 statements in 4 transactions: 1 committed, 1 ended by a disconnect, 2 still open.
      0 lost updates. 2 transactions left open while idle for 1m0s or more.

      Open while idle
      ===============
        Idle for  Transaction   Outcome                Until       After
        5m0s      T1 (billing)  still open             end of log  line 1: write invoices/7 status=sending
        1m30.5s   T3 (job)      ended by a disconnect  line 6      line 5: read stock/2
        1m0s      T3 (job)      ended by a disconnect  line 5      line 3: write stock/1 left=4
      """)
  })
}
