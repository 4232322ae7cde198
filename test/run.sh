#!/bin/sh
# Runs the built program, $PROGRAM, on the examples, and checks its output and exit codes.
set -eu
examples=$(dirname "$0")/../examples

# Runs a command, saves what it prints in the files out and err, and checks its exit code.
expect_exit() {
  expected_code=$1
  shift
  code=0
  "$@" > out 2> err || code=$?
  if [ "$code" != "$expected_code" ]; then
    echo "$*: expected exit code $expected_code, but got $code: $(cat err)"
    exit 1
  fi
}

# Prints README.md's block in the given language, so that its example can't go stale.
readme_block() {
  sed -n '/^```'"$1"'$/,/^```$/p' "$examples/../README.md" | grep -v '^```'
}

expect_exit 0 "$PROGRAM" "$examples/small.json"
readme_block json | diff - "$examples/small.json"
readme_block text | diff - out

expect_exit 1 "$PROGRAM" "$examples/town.json"
diff "$examples/town.txt" out

expect_exit 1 "$PROGRAM" < "$examples/town.json"
diff "$examples/town.txt" out

expect_exit 0 "$PROGRAM" "$examples/profiles.json"
diff "$examples/profiles.txt" out

expect_exit 2 "$PROGRAM" missing
grep -q 'no such file or folder' err

if [ -w /dev/full ]; then
  expect_exit 3 sh -c '"$0" "$1" > /dev/full' "$PROGRAM" "$examples/town.json"
fi

expect_exit 0 "$PROGRAM" --help
grep -q usage out
