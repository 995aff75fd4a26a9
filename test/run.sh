#!/bin/sh
# Tests the output and exit codes of the built program, $PROGRAM. It runs in an empty folder.
set -eu

# Runs a command, saves what it prints in the files out and err, and checks its exit code.
expect_exit() {
  expected_code=$1
  shift
  code=0
  "$@" > out 2> err || code=$?
  if [ "$code" != "$expected_code" ]; then
    echo "$*: expected exit code $expected_code, but got $code: $(cat err)"
    exit 1
  fi
}

expect_text() {
  grep -qF -- "$2" "$1" || { echo "expected '$2' in $1, but got: $(cat "$1")"; exit 1; }
}

expect_exit 3 "$PROGRAM" yard check 0042
expect_text err 'no such file or folder'

expect_exit 0 "$PROGRAM" yard init
expect_exit 0 "$PROGRAM" yard grant 0042 'Süd 12'
expect_exit 0 "$PROGRAM" yard check 0042
expect_text out 'admitted Süd 12'

expect_exit 0 "$PROGRAM" yard lockout 0042
expect_exit 1 "$PROGRAM" yard check 0042
expect_text out 'denied: locked out'

expect_exit 3 "$PROGRAM" yard batch < yard
expect_text err 'standard input'

expect_exit 2 "$PROGRAM" yard grant '' A1
expect_exit 0 "$PROGRAM" --help
expect_text out usage

# The runtime passes the byte 0xfe in an argument as U+10FEFE, but those are different codes.
private_use=$(printf '\364\217\273\276')
echo "grant $private_use B2" | "$PROGRAM" yard batch > /dev/null
expect_exit 2 "$PROGRAM" yard check "$(printf '\376')"
expect_exit 0 "$PROGRAM" yard check "$private_use"
expect_exit 2 "$PROGRAM" yard grant 7 "$(printf 'S\374d')"

# 5 MB is more than a pipe holds, so the reader has gone before the list ends.
seq 20000 | sed "s/.*/grant & $(printf '%0250d' 7)/" | "$PROGRAM" yard batch > /dev/null
{ "$PROGRAM" yard list 2> err || echo $? > code; } | head -1 > /dev/null
expect_text code 3
