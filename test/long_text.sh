#!/bin/sh
# Draws lost updates that hold very long text, which a customer may have typed.
set -eu

# Checks a log whose row and notes are made mostly of many copies of these bytes.
check() {
  unit=$(printf "$2") awk 'function say(text) { print "2027-01-06T09:00:00Z", text } BEGIN {
    long = ENVIRON["unit"]
    for (n = 0; n < 18; n++) { long = long long }
    long = sprintf("%050d", 0) long "end"
    row = long
    gsub(/ /, "", row)
    say("a read " row " " long); say("b write " row " " long); say("b commit")
    say("a write " row " " long); say("a commit")
  }' > in.log
  code=0
  timeout 30 "$PROGRAM" --all in.log > out || code=$?
  [ "$code" = 1 ] || { echo "$1: exit code $code, where 124 means too slow"; exit 1; }
  grep -q '^1 lost update' out
}

check "letters" 'x'
check "wide letters" '\351\241\247'
check "short words" 'x '
check "control characters" '\033'
check "accents" '\314\201'
check "flags" '\360\237\207\254'
check "joined emoji" '\360\237\221\251\342\200\215'
check "words of no width" '\342\200\213 '
check "accents on nothing" '\342\200\213\314\201'
check "zero-width spaces" '\342\200\213'
