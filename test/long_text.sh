#!/bin/sh
# Draws lost updates that hold very long text, which a customer may have typed.
set -eu

# Checks a log whose note is one word, made mostly of many copies of these bytes.
check() {
  unit=$(printf "$2") awk 'function say(text) { print "2027-01-06T09:00:00Z", text } BEGIN {
    long = ENVIRON["unit"]
    for (n = 0; n < 18; n++) { long = long long }
    long = sprintf("%050d", 0) long "end"
    say("a read x"); say("b write x " long); say("b commit"); say("a write x"); say("a commit")
  }' > in.log
  code=0
  timeout 30 "$PROGRAM" --all in.log > out || code=$?
  [ "$code" = 1 ] || { echo "$1: exit code $code, where 124 means too slow"; exit 1; }
  grep -q '^1 lost update' out
}

check "zero-width spaces" '\342\200\213'
