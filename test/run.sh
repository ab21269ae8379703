#!/bin/sh
# Tests the output and exit codes of the built program, $PROGRAM. It runs in an empty folder.
set -e
example=$(dirname "$0")/../examples/editor.tmx

# Runs a command, saves what it prints in the files out and err, and checks its exit code.
expect_exit() {
  expected_code=$1
  shift
  code=0
  "$@" > out 2> err || code=$?
  if [ "$code" != "$expected_code" ]; then
    echo "$*: expected exit code $expected_code, but got $code: $(cat err)"
    exit 1
  fi
}

expect_text() {
  grep -qF -- "$2" "$1" || { echo "expected '$2' in $1, but got: $(cat "$1")"; exit 1; }
}

expect_exit 0 "$PROGRAM" check "$example"
expect_text out '4 units in all, 0 errors'

sed 's/<ept i="8">/<ept i="9">/' "$example" > broken.tmx
expect_exit 1 "$PROGRAM" check broken.tmx
expect_text err 'broken.tmx:17:63: error: unit 3: <bpt i="8"> has no <ept>'

expect_exit 2 "$PROGRAM" check missing
expect_text err 'no such file or folder'

expect_exit 0 "$PROGRAM" --help
expect_text out usage
