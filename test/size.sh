#!/bin/sh
# Runs large logs of the shapes that would be slowest if the analysis were quadratic.
set -eu

# Runs the program on the statements that an awk program logs, and checks the report's verdict.
check() {
  awk "function say(text) { print \"2027-01-06T09:00:00Z\", text } BEGIN { $3 }" > in.log
  start=$(date +%s)
  code=0
  "$PROGRAM" --all in.log > out || code=$?
  echo "$1: $(wc -c < in.log) bytes took $(( $(date +%s) - start )) s"
  [ "$code" = 1 ]
  sed -n 2p out | grep -q "^$2 lost update"
}

check "a hot row" 10,000 '
  for (n = 0; n < 333333; n++) {
    if (n % 33 == 0 && n < 330000) { say("slow read hot") }
    client = "c" n % 100
    say(client " read hot"); say(client " write hot n=" n); say(client " commit")
    if (n % 33 == 0 && n < 330000) { say("slow write hot"); say("slow commit") }
  }'

check "one huge transaction" 10,000 '
  for (n = 0; n < 100000; n++) {
    say("batch read r" n)
    if (n % 10 == 0) { say("web write r" n); say("web commit") }
    say("batch savepoint s" n); say("batch write log"); say("batch rollback to s" n)
    say("batch read log"); say("batch write r" n)
  }
  say("batch commit")'

check "many open connections" 1 '
  for (n = 0; n < 200000; n++) { say("c" n " read hot") }
  say("c0 write hot"); say("c0 commit"); say("c1 write hot"); say("c1 commit")'

check "lines that end in CR" 1 '
  ORS = "\r"
  say("slow read hot")
  for (n = 0; n < 300000; n++) { say("web write hot n=" n); say("web commit") }
  say("slow write hot"); say("slow commit")'

# However many connections race for a row, each lost update takes a few lines of the report.
awk 'function say(text) { print "2027-01-06T09:00:00Z", text } BEGIN {
  for (round = 0; round < 200; round++) {
    for (n = 0; n < 200; n++) { say("c" n " read hot") }
    for (n = 0; n < 200; n++) { say("c" n " write hot"); say("c" n " commit") }
  }
}' > in.log
code=0
"$PROGRAM" in.log > out || code=$?
echo "a race: $(wc -l < out) lines of report"
[ "$code" = 1 ]
sed -n 2p out | grep -q '^39,800 lost updates'
[ "$(grep -c ' overwrote ' out)" = 39800 ]
[ "$(wc -l < out)" -le $((39800 * 25)) ]
