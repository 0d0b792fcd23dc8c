#!/bin/sh
# Tests the output and exit codes of the built program, $PROGRAM. It runs in an empty folder.
set -eu

# Runs a command, saves what it prints in the files out and err, and checks its exit code.
expect_exit() {
  expected_code=$1
  shift
  code=0
  "$@" > out 2> err || code=$?
  if [ "$code" != "$expected_code" ]; then
    echo "$*: expected exit code $expected_code, but got $code: $(cat err)"
    exit 1
  fi
}

expect_text() {
  grep -qF -- "$2" "$1" || { echo "expected '$2' in $1, but got: $(cat "$1")"; exit 1; }
}

expect_exit 2 "$PROGRAM" missing
expect_text err 'no such file or folder'

expect_exit 0 "$PROGRAM" --help
expect_text out usage

# A file can't be a link to one outside its folder.
mkdir site
echo 'work,visits,after,covers' > outside.csv
ln -s ../outside.csv site/plan.csv
expect_exit 2 "$PROGRAM" site
expect_text err 'access is denied'

# A report that can't be written, as on a full disk, mustn't pass for a whole one.
if [ -w /dev/full ]; then
  echo 'work,visits,after,covers' > plan.csv
  echo 'lot,work,crew,arrived,left,workers,worked' > checkins.csv
  echo 'lot,work,finished' > completions.csv
  echo 'lot,work,inspected,result' > inspections.csv
  echo 'lot,work,found,caused_by' > damage.csv
  expect_exit 3 sh -c '"$PROGRAM" . > /dev/full'
  expect_text err 'the output is incomplete'
fi
