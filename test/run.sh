#!/bin/sh
# Tests the output and exit codes of the built program, $PROGRAM. It runs in an empty folder.
set -eu

# Runs a command, saves what it prints in the files out and err, and checks its exit code.
expect_exit() {
  expected_code=$1
  shift
  code=0
  "$@" > out 2> err || code=$?
  if [ "$code" != "$expected_code" ]; then
    echo "$*: expected exit code $expected_code, but got $code: $(cat err)"
    exit 1
  fi
}

expect_text() {
  grep -qF -- "$2" "$1" || { echo "expected '$2' in $1, but got: $(cat "$1")"; exit 1; }
}

printf '@character Ann\n@fact will\n@scene 1931-10-03 21:00\n@present Ann\n' > book.md
expect_exit 0 "$PROGRAM" check book.md
expect_text out 'No problems in 1 scene.'

echo '@acts Ann: will' >> book.md
expect_exit 1 "$PROGRAM" check book.md
expect_text out 'book.md:5: premature knowledge'

if [ -w /dev/full ]; then
  expect_exit 3 sh -c '"$PROGRAM" check book.md > /dev/full'
  expect_text err 'whoknew: the output is incomplete'
fi

expect_exit 2 "$PROGRAM" check missing
expect_text err 'no such file or folder'

expect_exit 0 "$PROGRAM" --help
expect_text out usage
