#!/bin/sh
# Tests the output and exit codes of the built program, $PROGRAM. It runs in an empty folder.
set -eu

# Runs a command, saves what it prints in the files out and err, and checks its exit code.
expect_exit() {
  expected_code=$1
  shift
  code=0
  "$@" > out 2> err || code=$?
  if [ "$code" != "$expected_code" ]; then
    echo "$*: expected exit code $expected_code, but got $code: $(cat err)"
    exit 1
  fi
}

expect_text() {
  grep -qF -- "$2" "$1" || { echo "expected '$2' in $1, but got: $(cat "$1")"; exit 1; }
}

cat > records <<'END'
{"type":"charity","name":"pantry"}
{"type":"volunteer","name":"ann"}
{"type":"check","id":"P1","volunteer":"ann","issuer":"pantry","kind":"background","source":"agency","outcome":"passed","on":"2020-01-05"}
END

expect_exit 0 "$PROGRAM" trace records P1
expect_text out 'issued by pantry on 2020-01-05'

# With no --today, the day is the local one. It's asked for twice, in case midnight passes.
export TZ=EAST-14
before=$(date +%F)
expect_exit 0 "$PROGRAM" status records ann
grep -qF "ann on $before" out || expect_text out "ann on $(date +%F)"

expect_exit 1 "$PROGRAM" trace records P2
expect_text err "there's no check 'P2'"

expect_exit 2 "$PROGRAM" trace missing P1
expect_text err 'no such file or folder'

expect_exit 0 "$PROGRAM" --help
expect_text out usage
