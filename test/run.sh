#!/bin/sh
# Tests the output and exit codes of the built program, $PROGRAM. It runs in an empty folder.
set -eu
example=$(dirname "$0")/../example

# Runs a command, saves what it prints in the files out and err, and checks its exit code.
expect_exit() {
  expected_code=$1
  shift
  code=0
  "$@" > out 2> err || code=$?
  if [ "$code" != "$expected_code" ]; then
    echo "$*: expected exit code $expected_code, but got $code: $(cat err)"
    exit 1
  fi
}

expect_no_password() {
  if grep hunter out err; then
    echo "a password was printed"
    exit 1
  fi
}

expect_exit 1 "$PROGRAM" "$example/inventory.json"
diff "$example/report.txt" out
test ! -s err

expect_exit 1 "$PROGRAM" --prepare "$example/inventory.json"
diff "$example/prepared.txt" out
test ! -s err

# Python refuses this password with an error that quotes it.
sed 's/hunter#2/hunter℀2/' "$example/inventory.json" > odd.json
expect_exit 1 "$PROGRAM" odd.json
grep -q 'exports/crontab:7: unknown' out
expect_no_password

expect_exit 2 "$PROGRAM" 'host=db password=hunter2'
expect_no_password

expect_exit 3 sh -c '"$PROGRAM" odd.json > /dev/full'
