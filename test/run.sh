#!/bin/sh
# Tests the output and exit codes of the built program, $PROGRAM. It runs in an empty folder.
set -eu

# Runs a command, saves what it prints in the files out and err, and checks its exit code.
expect_exit() {
  expected_code=$1
  shift
  code=0
  "$@" > out 2> err || code=$?
  if [ "$code" != "$expected_code" ]; then
    echo "$*: expected exit code $expected_code, but got $code: $(cat err)"
    exit 1
  fi
}

expect_text() {
  grep -qF -- "$2" "$1" || { echo "expected '$2' in $1, but got: $(cat "$1")"; exit 1; }
}

umask 022
expect_exit 0 "$PROGRAM" --help
expect_text out usage

expect_exit 0 "$PROGRAM" init --vault vault
[ "$(stat -c %a vault)" = 700 ]
[ "$(stat -c %a vault/table)" = 600 ]

mkdir export delivery
printf 'file,column,treatment,group\n*.csv,name,name,person\n' > plan.csv
printf 'name\nMargaret\n' > export/people.csv
set -- "$PROGRAM" convert export --plan plan.csv --vault vault --delivery delivery --set one

expect_exit 1 flock vault "$@"
expect_text err 'another run is using vault'

mkfifo export/pipe.csv
expect_exit 1 "$@"
expect_text err "pipe.csv isn't a regular file"
rm export/pipe.csv

# The table stays private under any umask, and the delivered files follow it.
umask 002
expect_exit 0 "$@"
[ "$(stat -c %a vault/table vault/sets vault/staging | tr '\n' ' ')" = '600 600 700 ' ]
[ "$(stat -c %a delivery/one delivery/one/people.csv | tr '\n' ' ')" = '775 664 ' ]
grep -qxE '[A-Z][a-z]{7}' delivery/one/people.csv
expect_exit 1 grep Margaret delivery/one/people.csv
