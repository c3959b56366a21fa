#!/bin/sh
# Runs the built program, $PROGRAM, against the example instrument, with real sockets and signals.
set -e

example=$(dirname "$0")/../example
batch=$example/batch.csv
output=summary
options=

expect_equal() {
  [ "$1" = "$2" ] || { echo "expected '$2', but got '$1'"; cat log; exit 1; }
}

wait_for_text() {
  for _ in $(seq 300); do
    if grep -qs "$2" "$1"; then return; fi
    sleep 0.1
  done
  echo "'$2' never appeared in $1"
  exit 1
}

# Starts the instrument with these outcomes, and then the supervisor.
start() {
  rm -f report.csv injected
  python3 "$example/instrument.py" "$PORT" "$batch" "$@" > injected &
  instrument=$!
  wait_for_text injected listening
  "$PROGRAM" "$batch" --instrument "127.0.0.1:$PORT" --report report.csv --retry-delay 100ms \
    $options > "$output" 2> log &
  supervisor=$!
}

expect_exit() {
  code=0
  wait "$supervisor" || code=$?
  wait "$instrument"
  expect_equal "$code" "$1"
}

statuses() { tail -n +2 report.csv | cut -d, -f4 | tr -d '"' | paste -sd' ' -; }
injected() { tail -n +2 injected | paste -sd' ' -; }

# A fault is retried, and a failed standard isn't.
start 3=fault 8=11.2
expect_exit 1
expect_equal "$(injected)" "1 2 3 3 4 5 6 7 8"
expect_equal "$(statuses)" "passed passed valid valid passed invalid invalid failed not_run not_run"

# A good run exits with 0 even if its summary can't be printed.
output=/dev/full
start
expect_exit 0
output=summary

# Sends this signal while vial 6's reading is awaited.
stop_with() {
  start 6=lost
  wait_for_text report.csv "Creek outlet.*read 2.5"
  kill "-$1" "$supervisor"
}

stop_with TERM
expect_exit 143
expect_equal "$(statuses)" \
  "passed passed valid valid passed no_reading unverified not_run not_run not_run"

stop_with KILL
expect_exit 137
expect_equal "$(statuses)" "passed passed valid valid passed pending pending pending pending pending"

# Ten trays of 96 samples, which is more than a night's work.
batch=large.csv
{
  echo "vial,kind,name,expected,tolerance"
  for tray in $(seq 10); do
    echo "S$tray,standard,,10,5%"
    for well in $(seq 96); do echo "$tray:$well,sample,,,"; done
  done
  echo "S11,standard,,10,5%"
} > "$batch"
start
expect_exit 0
expect_equal "$(cat summary)" "the run is complete: 960 valid, 11 passed"

# It's resumed as if its last standard had failed. A dry run doesn't need the report's folder.
sed -e '/^10:/s/,valid,/,invalid,/' -e '/^S11,/s/passed,10/failed,12/' report.csv > old.csv
options="--resume old.csv --reason lamp"
"$PROGRAM" "$batch" --instrument "127.0.0.1:$PORT" --report nowhere/report.csv $options --dry-run \
  > preview
[ ! -e nowhere ]
start
expect_exit 0
expect_equal "$(injected)" "$(cut -d' ' -f2 preview | paste -sd' ' -)"
expect_equal "$(cat summary)" \
  "the run is complete: 96 valid, 3 passed; 960 of 960 samples valid in all"
head -n 972 report.csv | cut -d, -f1-8 | cmp - old.csv
options=

# Readings that fill a line of 4,096 bytes with its LF. The very last digit fails standard 10.
batch=$example/batch.csv
zeros=$(printf '%04068d' 0)
start "3=0.${zeros}01" "5=10.4$(echo "$zeros" | tr 0 9)" "8=10.${zeros}0" "10=10.5${zeros%0}1"
expect_exit 1
expect_equal "$(tail -n 1 report.csv | cut -d, -f4,5 | tr -d '"')" "failed,10.5${zeros%0}1"
expect_equal "$(statuses)" "passed passed valid valid passed valid valid passed invalid failed"
grep -q "read 0.${zeros}01\$" log

# Detection limits that fill a line too. The blank's is just under its tolerance.
start "1=<0.04$(echo "${zeros%0}" | tr 0 9)" "3=< 1.0e-2" "4=<0.${zeros}1"
expect_exit 0
expect_equal "$(injected)" "1 2 3 4 5 6 7 8 9 10"
expect_equal "$(grep North report.csv | cut -d, -f4- | tr -d '"')" "valid,<0.01,,1,read <0.01"
grep -q "read <0.${zeros}1\$" log

# A good reading in a line of 4,097 bytes isn't a number.
start "8=10.${zeros}000"
expect_exit 1
expect_equal "$(statuses)" "passed passed valid valid passed invalid invalid failed not_run not_run"
grep -q "not a number (its line is too long)" report.csv

# The instrument has gone, so connections are refused.
code=0
"$PROGRAM" "$batch" --instrument "127.0.0.1:$PORT" --report outage.csv --outage-timeout 1s \
  > summary 2> log || code=$?
expect_equal "$code $(cat summary)" "4 the instrument couldn't be reached: 10 not_run"
