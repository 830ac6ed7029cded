#!/bin/sh
# Draws lost updates that hold very long text, which a customer may have typed.
set -eu
. "$(dirname "$0")/helpers.sh"

# Checks a log whose row and notes are made mostly of many copies of these bytes.
try_text() {
  unit=$(printf "$2")
  export unit
  run_log "$1" --all '
    long = ENVIRON["unit"]
    for (n = 0; n < 18; n++) { long = long long }
    long = sprintf("%050d", 0) long "end"
    row = long
    gsub(/ /, "", row)
    say("a read " row " " long); say("b write " row " " long); say("b commit")
    say("a write " row " " long); say("a commit")'
  expect_line 2 "1 lost update. *"
}

try_text "letters" 'x'
try_text "wide letters" '\351\241\247'
try_text "short words" 'x '
try_text "control characters" '\033'
try_text "accents" '\314\201'
try_text "flags" '\360\237\207\254'
try_text "joined emoji" '\360\237\221\251\342\200\215'
try_text "words of no width" '\342\200\213 '
try_text "accents on nothing" '\342\200\213\314\201'
try_text "zero-width spaces" '\342\200\213'
