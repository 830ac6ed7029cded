#!/bin/sh
# Runs --fields on the logs that would be slowest if it walked the commits for each lost update.
set -eu

# Runs the program on the statements that an awk program logs, and checks its counts of edits.
# A fourth argument has more options.
check() {
  awk "function say(text) { print \"2027-01-06T09:00:00Z\", text } BEGIN { $3 }" > in.log
  code=0
  timeout 30 "$PROGRAM" --fields ${4-} in.log > out || code=$?
  [ "$code" = 1 ] || { echo "$1: exit code $code, where 124 means too slow"; exit 1; }
  [ "$(sed -n 3p out)" = "$2" ] || { echo "$1: $(sed -n 3p out)"; exit 1; }
}

check "a race with new values" "49,999 lost edits, 1 unchanged since. 0 unsure." '
  for (n = 1; n <= 50000; n++) { say("c" n " read hot n=0") }
  for (n = 1; n <= 50000; n++) { say("c" n " write hot n=" n); say("c" n " commit") }'

check "a race with one value" "49,999 lost edits, 49,999 unchanged since. 0 unsure." '
  for (n = 1; n <= 50000; n++) { say("c" n " read hot left=10") }
  for (n = 1; n <= 50000; n++) { say("c" n " write hot left=9"); say("c" n " commit") }'

check "a race with a field each" "0 lost edits, 0 unchanged since. 0 unsure." '
  for (n = 1; n <= 50000; n++) { say("c" n " read hot") }
  for (n = 1; n <= 50000; n++) { say("c" n " write hot f" n "=1"); say("c" n " commit") }'

check "a race long after a field was set" "49,999 lost edits, 0 unchanged since. 0 unsure." '
  say("web write hot n=0"); say("web commit")
  for (n = 1; n <= 50000; n++) { say("web write hot m=" n); say("web commit") }
  for (n = 1; n <= 50000; n++) { say("c" n " read hot") }
  for (n = 1; n <= 50000; n++) { say("c" n " write hot n=1"); say("c" n " commit") }
  for (n = 1; n <= 50000; n++) { say("web write hot m=" n); say("web commit") }
  say("web write hot"); say("web commit")'

check "commits of many fields" "100,000 lost edits, 100,000 unchanged since. 0 unsure." '
  printf "2027-01-06T09:00:00Z a read x"
  for (n = 1; n <= 100000; n++) { printf " f%d=1", n }
  print ""
  for (n = 1; n <= 100000; n++) { say("b write x f" n "=2") }
  say("b commit")
  for (n = 1; n <= 100000; n++) { say("a write x f" n "=1") }
  say("a commit")'

check "a race that only ignored writes overlap" "0 lost edits, 0 unchanged since. 0 unsure. Ignoring seen." '
  for (n = 1; n <= 50000; n++) { say("c" n " read hot seen=0") }
  say("web write hot seen=web"); say("web commit")
  for (n = 1; n <= 50000; n++) { say("c" n " write hot seen=" n) }
  for (n = 1; n <= 50000; n++) { say("c" n " commit") }' "--ignore seen"

check "values of many words" "1 lost edit, 1 unchanged since. 0 unsure." '
  long = "word \t "
  for (n = 0; n < 18; n++) { long = long long }
  say("a read x n=" long "1"); say("b write x n=" long "2"); say("b commit")
  say("a write x n=" long "1"); say("a commit")'
