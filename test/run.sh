#!/bin/sh
# Tests the output and exit codes of the built program, $PROGRAM. It runs in an empty folder.
set -eu

# Runs a command, saves what it prints in the files out and err, and checks its exit code.
expect_exit() {
  expected_code=$1
  shift
  code=0
  "$@" > out 2> err || code=$?
  if [ "$code" != "$expected_code" ]; then
    echo "$*: expected exit code $expected_code, but got $code: $(cat err)"
    exit 1
  fi
}

expect_text() {
  grep -qF -- "$2" "$1" || { echo "expected '$2' in $1, but got: $(cat "$1")"; exit 1; }
}

mkdir -p card/DCIM archive/2027
head -c 100000 /dev/urandom > card/DCIM/a.raw
expect_exit 1 "$PROGRAM" card archive
expect_text out 'absent       "card/DCIM/a.raw"'

ln -s card alias
ln -s "$PWD/alias/DCIM" archive/2027/import
ln -s /proc/self/mem archive/2027/stray
expect_exit 1 "$PROGRAM" card archive
expect_text out 'link only    "card/DCIM/a.raw" at "archive/2027/import/a.raw"'
test ! -s err

cp card/DCIM/a.raw archive/2027/renamed
expect_exit 0 "$PROGRAM" card archive
expect_text out 'held         "card/DCIM/a.raw" at "archive/2027/renamed"'

# The shell holds each file open for writing.
expect_exit 1 "$PROGRAM" card archive 3>> card/DCIM/a.raw
expect_text out 'in use       "card/DCIM/a.raw"'
expect_exit 1 "$PROGRAM" card archive 3>> archive/2027/renamed
expect_text out 'not searched "archive/2027/renamed": a program has it open for writing'

expect_exit 2 "$PROGRAM" missing archive
expect_text err 'no such file or folder'

expect_exit 0 "$PROGRAM" --help
expect_text out usage
expect_text out 'let the files that PATTERN covers go without a copy'
expect_text out '--save FILE'
