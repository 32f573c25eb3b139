#!/bin/sh
# Tests the output and exit codes of the built program, $PROGRAM. It runs in an empty folder.
set -e

# Runs a command, saves what it prints in the files out and err, and checks its exit code.
expect_exit() {
  expected_code=$1
  shift
  code=0
  "$@" > out 2> err || code=$?
  if [ "$code" != "$expected_code" ]; then
    echo "$*: expected exit code $expected_code, but got $code: $(cat err)"
    exit 1
  fi
}

expect_text() {
  grep -qF -- "$2" "$1" || { echo "expected '$2' in $1, but got: $(cat "$1")"; exit 1; }
}

mkdir in
cat > in/flights.csv <<END
flight,from,to,departs,arrives,seats,terminal,earlier,later
F1,BOM,DEL,6:00,8:00,90,T1,15,15
END
printf 'aircraft,turnaround,flights\nA,30,F1\n' > in/aircraft.csv
echo airport,movements,from,until,minutes,limit > in/runways.csv
printf 'city,latitude,longitude\nDEL,28.57,77.10\n' > in/cities.csv
echo from,to,passengers > in/demand.csv
echo from,to,minutes > in/terminals.csv
expect_exit 0 "$PROGRAM" in --hub DEL
expect_text out 'F1      BOM   DEL  06:00    08:00'

expect_exit 2 "$PROGRAM" missing --hub DEL
expect_text err 'no such file or folder'

expect_exit 0 "$PROGRAM" --help
expect_text out usage
