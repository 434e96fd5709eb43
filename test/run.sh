#!/bin/sh
# Tests the output and exit codes of the built program, $PROGRAM. It runs in an empty folder.
set -eu

# Runs a command, saves what it prints in the files out and err, and checks its exit code.
expect_exit() {
  expected_code=$1
  shift
  code=0
  "$@" > out 2> err || code=$?
  if [ "$code" != "$expected_code" ]; then
    echo "$*: expected exit code $expected_code, but got $code: $(cat err)"
    exit 1
  fi
}

expect_text() {
  grep -qF -- "$2" "$1" || { echo "expected '$2' in $1, but got: $(cat "$1")"; exit 1; }
}

cat > site.json <<'END'
{"name": "Corner shop", "start": "2027-03-01", "poles": 40, "bays_per_day": 4,
 "front": ["^^^", "W#W", "SSD"],
 "jobs": [{"name": "Paint", "days": 3, "floors": [1, 2], "paint": "wheat"}]}
END
expect_exit 0 "$PROGRAM" site.json
expect_text out 'Scaffolding stands for 9 days: Mon 1 Mar 2027 to Tue 9 Mar 2027.'

expect_exit 0 "$PROGRAM" -o film.svg site.json
cmp film.svg time-lapse.svg

expect_exit 2 "$PROGRAM" missing
expect_text err 'no such file or folder'

expect_exit 0 "$PROGRAM" --help
expect_text out usage
