#!/bin/sh
# Checks what the built program, $PROGRAM, does with real pipes and devices.
set -eu

expect_exit() {
  expected=$1
  shift
  code=0
  "$@" > out 2> err || code=$?
  [ "$code" = "$expected" ] || { echo "$*: exit code $code, not $expected: $(cat err)"; exit 1; }
}

cat > a.log <<LOG
2027-01-06T09:00:01Z a read x
2027-01-06T09:00:04Z a write x
2027-01-06T09:00:05Z a commit
LOG
cat > b.log <<LOG
2027-01-06T09:00:02Z b write x
2027-01-06T09:00:03Z b commit
LOG

expect_exit 0 "$PROGRAM" a.log
expect_exit 1 sh -c 'cat b.log | "$PROGRAM" a.log -'
grep -qxF 'x: T1 (a) overwrote T2 (b)' out

# A damaged line gives no report.
printf '2027-01-06T09:00:06Z b wri' > cut.log
expect_exit 2 "$PROGRAM" a.log b.log cut.log
grep -qF 'cut.log:1: ' err
[ ! -s out ]

# One that can still be understood gets a warning.
expect_exit 1 sh -c 'printf "2027-01-06T09:00:06Z b write x p=555-01" | "$PROGRAM" a.log b.log -'
[ "$(grep -c 'no line end' out)" = 1 ]
grep -qxF '  -:1  T3 (b)  write x p=555-01: no line end, so it may be cut short' out

# A report that couldn't be written isn't mistaken for a finding.
[ ! -c /dev/full ] || expect_exit 2 sh -c '"$PROGRAM" a.log b.log > /dev/full'
