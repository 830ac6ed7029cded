#!/bin/sh
# Runs --fields on the logs that would be slowest if it walked the commits for each lost update.
set -eu
. "$(dirname "$0")/helpers.sh"

run_log "a race with new values" --fields '
  for (n = 1; n <= 50000; n++) { say("c" n " read hot n=0") }
  for (n = 1; n <= 50000; n++) { say("c" n " write hot n=" n); say("c" n " commit") }'
expect_line 3 "49,999 lost edits, 1 unchanged since. 0 unsure."

run_log "a race with one value" --fields '
  for (n = 1; n <= 50000; n++) { say("c" n " read hot left=10") }
  for (n = 1; n <= 50000; n++) { say("c" n " write hot left=9"); say("c" n " commit") }'
expect_line 3 "49,999 lost edits, 49,999 unchanged since. 0 unsure."

run_log "a race with a field each" --fields '
  for (n = 1; n <= 50000; n++) { say("c" n " read hot") }
  for (n = 1; n <= 50000; n++) { say("c" n " write hot f" n "=1"); say("c" n " commit") }'
expect_line 3 "0 lost edits, 0 unchanged since. 0 unsure."

run_log "a race long after a field was set" --fields '
  say("web write hot n=0"); say("web commit")
  for (n = 1; n <= 50000; n++) { say("web write hot m=" n); say("web commit") }
  for (n = 1; n <= 50000; n++) { say("c" n " read hot") }
  for (n = 1; n <= 50000; n++) { say("c" n " write hot n=1"); say("c" n " commit") }
  for (n = 1; n <= 50000; n++) { say("web write hot m=" n); say("web commit") }
  say("web write hot"); say("web commit")'
expect_line 3 "49,999 lost edits, 0 unchanged since. 0 unsure."

run_log "commits of many fields" --fields '
  printf "2027-01-06T09:00:00Z a read x"
  for (n = 1; n <= 100000; n++) { printf " f%d=1", n }
  print ""
  for (n = 1; n <= 100000; n++) { say("b write x f" n "=2") }
  say("b commit")
  for (n = 1; n <= 100000; n++) { say("a write x f" n "=1") }
  say("a commit")'
expect_line 3 "100,000 lost edits, 100,000 unchanged since. 0 unsure."

run_log "a race that only ignored writes overlap" "--fields --ignore seen" '
  for (n = 1; n <= 50000; n++) { say("c" n " read hot seen=0") }
  say("web write hot seen=web"); say("web commit")
  for (n = 1; n <= 50000; n++) { say("c" n " write hot seen=" n) }
  for (n = 1; n <= 50000; n++) { say("c" n " commit") }'
expect_line 3 "0 lost edits, 0 unchanged since. 0 unsure. Ignoring seen."

run_log "values of many words" --fields '
  long = "word \t "
  for (n = 0; n < 18; n++) { long = long long }
  say("a read x n=" long "1"); say("b write x n=" long "2"); say("b commit")
  say("a write x n=" long "1"); say("a commit")'
expect_line 3 "1 lost edit, 1 unchanged since. 0 unsure."
