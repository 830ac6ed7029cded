# Helpers for the scripts that run large logs. This has no #! line, so it isn't run as a test.

# Usage: run_log TITLE OPTIONS AWK
# Runs the program on the statements that the awk code says, and leaves the report in `out`. It has
# to find a lost update, within the time limit.
run_log() {
  title=$1
  awk "function say(text) { print \"2027-01-06T09:00:00Z\", text } BEGIN { $3 }" > in.log
  start=$(date +%s)
  code=0
  timeout 30 "$PROGRAM" $2 in.log > out || code=$?
  echo "$title: $(wc -c < in.log) bytes took $(( $(date +%s) - start )) s"
  [ "$code" = 1 ] || { echo "$title: exit code $code, where 124 means too slow"; exit 1; }
}

# Usage: expect_line NUMBER PATTERN
# Checks a whole line of the last report. A * in the pattern stands for any text.
expect_line() {
  line=$(sed -n "$1p" out)
  case $line in
    $2) ;;
    *) echo "$title: line $1 is \"$line\", not \"$2\""; exit 1 ;;
  esac
}
