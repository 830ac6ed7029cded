#!/bin/sh
# Runs large logs of the shapes that would be slowest if the analysis were quadratic.
set -eu
. "$(dirname "$0")/helpers.sh"

run_log "a hot row" --all '
  for (n = 0; n < 333333; n++) {
    if (n % 33 == 0 && n < 330000) { say("slow read hot") }
    client = "c" n % 100
    say(client " read hot"); say(client " write hot n=" n); say(client " commit")
    if (n % 33 == 0 && n < 330000) { say("slow write hot"); say("slow commit") }
  }'
expect_line 2 "10,000 lost updates. *"

run_log "one huge transaction" --all '
  for (n = 0; n < 100000; n++) {
    say("batch read r" n)
    if (n % 10 == 0) { say("web write r" n); say("web commit") }
    say("batch savepoint s" n); say("batch write log"); say("batch rollback to s" n)
    say("batch read log"); say("batch write r" n)
  }
  say("batch commit")'
expect_line 2 "10,000 lost updates. *"

run_log "many open connections" --all '
  for (n = 0; n < 200000; n++) { say("c" n " read hot") }
  say("c0 write hot"); say("c0 commit"); say("c1 write hot"); say("c1 commit")'
expect_line 2 "1 lost update. *"

run_log "lines that end in CR" --all '
  ORS = "\r"
  say("slow read hot")
  for (n = 0; n < 300000; n++) { say("web write hot n=" n); say("web commit") }
  say("slow write hot"); say("slow commit")'
expect_line 2 "1 lost update. *"

# However many connections race for a row, each lost update takes a few lines of the report.
run_log "a race" "" '
  for (round = 0; round < 200; round++) {
    for (n = 0; n < 200; n++) { say("c" n " read hot") }
    for (n = 0; n < 200; n++) { say("c" n " write hot"); say("c" n " commit") }
  }'
expect_line 2 "39,800 lost updates. *"
echo "a race: $(wc -l < out) lines of report"
[ "$(grep -c ' overwrote ' out)" = 39800 ]
[ "$(wc -l < out)" -le $((39800 * 25)) ]
