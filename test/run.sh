#!/bin/sh
# Tests the output and exit codes of the built program, $PROGRAM. It runs in an empty folder.
set -e

# Runs a command, saves what it prints in the files out and err, and checks its exit code.
expect_exit() {
  expected_code=$1
  shift
  code=0
  "$@" > out 2> err || code=$?
  if [ "$code" != "$expected_code" ]; then
    echo "$*: expected exit code $expected_code, but got $code: $(cat err)"
    exit 1
  fi
}

expect_text() {
  grep -qF -- "$2" "$1" || { echo "expected '$2' in $1, but got: $(cat "$1")"; exit 1; }
}

# The example in README.md.
expect_exit 0 "$PROGRAM" "$(dirname "$0")/../example" --hub DEL
sed -n '/^    Revised schedule$/,/^    Connecting passengers/p' "$(dirname "$0")/../README.md" |
  sed 's/^    //' | diff - out
expect_text out 'HT101   BOM   DEL  05:50    08:00      -10'
expect_text out 'HT102   DEL   SXR  09:00    10:30      +10'
expect_text out 'BOM   SXR       0 -> 1     0 -> 35      35'
expect_text out 'AMD   GAU       1 -> 0      8 -> 0       8'
expect_text out 'Flights moved: 12 of 18'
expect_text out 'Connecting passengers a day: 63 -> 250 (+187)'

expect_exit 0 "$PROGRAM" "$(dirname "$0")/../example" --hub DEL --stages
expect_text out 'Stage 1: passengers 63 -> 123 (+60), flights moved 0 -> 1'
expect_text out '  Gain a connection: BOM to SXR, BOM to IXL'

# The rounds in README.md.
cp -R "$(dirname "$0")/../example" plan
chmod -R u+w plan
expect_exit 0 "$PROGRAM" plan --hub DEL --max-moved 1 --save plan/flights.csv
expect_text out 'Connecting passengers a day: 63 -> 123 (+60)'
expect_text plan/flights.csv 'HT101,BOM,DEL,05:50,08:00,70,T1,5,25'
expect_exit 0 "$PROGRAM" plan --hub DEL --max-moved 3 --save plan/flights.csv
expect_text out 'Connecting passengers a day: 123 -> 193 (+70)'

# A folder or a pipe isn't replaced, and a missing folder isn't made.
mkfifo pipe
for file in plan pipe nowhere/flights.csv; do
  expect_exit 3 "$PROGRAM" plan --hub DEL --save "$file"
  expect_text out 'Flights moved'
  expect_text err "wasn't saved: \"$file\""
done
test ! -e nowhere

expect_exit 2 "$PROGRAM" missing --hub DEL
expect_text err 'no such file or folder'

if [ -c /dev/full ]; then
  expect_exit 3 sh -c '"$PROGRAM" "$1" --hub DEL > /dev/full' sh "$(dirname "$0")/../example"
  expect_text err 'the output is incomplete'
  expect_exit 3 sh -c '"$PROGRAM" plan --hub DEL --save unprinted.csv > /dev/full'
  test ! -e unprinted.csv
fi

expect_exit 0 "$PROGRAM" --help
expect_text out usage
