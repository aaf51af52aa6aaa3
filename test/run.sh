#!/bin/sh
# Tests the output and exit codes of the built program, $PROGRAM. It runs in an empty folder.
set -eu

# Runs a command, saves what it prints in the files out and err, and checks its exit code.
expect_exit() {
  expected_code=$1
  shift
  code=0
  "$@" > out 2> err || code=$?
  if [ "$code" != "$expected_code" ]; then
    echo "$*: expected exit code $expected_code, but got $code: $(cat err)"
    exit 1
  fi
}

expect_text() {
  grep -qF -- "$2" "$1" || { echo "expected '$2' in $1, but got: $(cat "$1")"; exit 1; }
}

cp "$(dirname "$0")"/../example/* .
expect_exit 0 "$PROGRAM" check table.csv accounts.csv
expect_text out 'All 17 accounts balance'

expect_exit 0 "$PROGRAM" run table.csv accounts.csv tourism.txt
diff tourism.out out

expect_exit 0 "$PROGRAM" run table.csv accounts.csv tourism-sticky-wages.txt
expect_text out 'jobs(Unskilled), freed'

expect_exit 0 "$PROGRAM" run taxed-table.csv taxed-accounts.csv end-duty.txt
diff end-duty.out out

echo 'free jobs(*)' > too-few.txt
expect_exit 1 "$PROGRAM" run table.csv accounts.csv too-few.txt
expect_text err 'fixes 53 quantities, but the model needs 55'

awk -F, -v OFS=, 'NR > 1 { $5 = 0; $6 = 0.5 } 1' accounts.csv > short-run.csv
expect_exit 0 "$PROGRAM" run table.csv short-run.csv tourism.txt
expect_text out 'this economy is unstable'
expect_exit 0 "$PROGRAM" run table.csv short-run.csv tourism.txt --show csv
expect_text err 'this economy is unstable'

expect_exit 2 "$PROGRAM" check missing accounts.csv
expect_text err 'no such file or folder'

if [ -w /dev/full ]; then
  expect_exit 3 sh -c '"$PROGRAM" run table.csv accounts.csv tourism.txt > /dev/full'
  expect_text err 'the output is incomplete'
fi

expect_exit 0 "$PROGRAM" --help
expect_text out usage
