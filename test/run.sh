#!/bin/sh
# Tests the output and exit codes of the built program, $PROGRAM.
set -eu

scratch=$(mktemp -d)
trap 'rm -rf "$scratch"' EXIT
cd "$scratch"

# Runs a command, saves what it prints in the files out and err, and checks its exit code.
expect_exit() {
  expected_code=$1
  shift
  code=0
  "$@" > out 2> err || code=$?
  if [ "$code" != "$expected_code" ]; then
    echo "$*: expected exit code $expected_code, but got $code: $(cat err)"
    exit 1
  fi
}

expect_text() {
  grep -qF -- "$2" "$1" || { echo "expected '$2' in $1, but got: $(cat "$1")"; exit 1; }
}

cat > events <<END
deliver 100 from Ana into hopper ticket D1
press 90 from hopper into T1 oil 18 pulp 72
END
expect_exit 0 "$PROGRAM" check events
expect_text out 'in vessels   28.000 kg'

# A trace that couldn't be saved mustn't pass for an empty one.
if [ -c /dev/full ]; then
  expect_exit 3 sh -c '"$PROGRAM" trace events D1 > /dev/full'
  expect_text err 'output was lost'
fi

echo 'bottle 19 from T1 into L1 oil 19' >> events
expect_exit 1 "$PROGRAM" check events
expect_text err "line 3: can't draw 19.000 kg from T1"

expect_exit 2 "$PROGRAM" check missing
expect_text err 'no such file or folder'

expect_exit 0 "$PROGRAM" --help
expect_text out usage
