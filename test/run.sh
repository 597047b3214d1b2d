#!/bin/sh
# Tests the output and exit codes of the built program, $PROGRAM. It runs in an empty folder.
set -eu

# Runs a command, saves what it prints in the files out and err, and checks its exit code.
expect_exit() {
  expected_code=$1
  shift
  code=0
  "$@" > out 2> err || code=$?
  if [ "$code" != "$expected_code" ]; then
    echo "$*: expected exit code $expected_code, but got $code: $(cat err)"
    exit 1
  fi
}

expect_text() {
  grep -qF -- "$2" "$1" || { echo "expected '$2' in $1, but got: $(cat "$1")"; exit 1; }
}

cat > league.txt <<END
dates: 2027-09-04, 2027-09-11
spare: 2027-09-18
division: One
team: Ash at Mill Lane
team: Birch at The Rec
derby: Birch v Ash on 2027-09-04
END

expect_exit 0 "$PROGRAM" make league.txt --save season.csv
expect_text out '2 of 2 matches have a date.'

expect_exit 0 "$PROGRAM" postpone league.txt season.csv Ash Birch --today 2027-09-11
expect_text out 'Sat 2027-09-18'
expect_exit 1 "$PROGRAM" show league.txt season.csv
expect_exit 0 "$PROGRAM" --today 2027-09-11 rebook league.txt season.csv Ash Birch 2027-09-18
expect_exit 0 "$PROGRAM" show league.txt season.csv
expect_text season.csv '2,2027-09-18,Ash,Birch,'

expect_exit 2 "$PROGRAM" make missing
expect_text err 'no such file or folder'

expect_exit 0 "$PROGRAM" --help
expect_text out usage
