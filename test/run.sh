#!/bin/sh
# Tests the output and exit codes of the built program, $PROGRAM. It runs in an empty folder.
set -eu

# Runs a command, saves what it prints in the files out and err, and checks its exit code.
expect_exit() {
  expected_code=$1
  shift
  code=0
  "$@" > out 2> err || code=$?
  if [ "$code" != "$expected_code" ]; then
    echo "$*: expected exit code $expected_code, but got $code: $(cat err)"
    exit 1
  fi
}

expect_text() {
  grep -qF -- "$2" "$1" || { echo "expected '$2' in $1, but got: $(cat "$1")"; exit 1; }
}

printf '1 50\n2 53\n' > in
printf 'page-0001.png: depth 1 to 2, 1 mark, 0 hidden\n' > expected
expect_exit 0 "$PROGRAM" ./in --normal 50 --warn 2 --out plots
diff expected out

cat in | expect_exit 0 "$PROGRAM" --normal 50 --warn 2 --title in -o well/piped -
cmp plots/page-0001.png well/piped/page-0001.png

expect_exit 2 "$PROGRAM" in --normal 50 --warn 2 --out plots
expect_text err 'already has page-0001.png'

expect_exit 2 "$PROGRAM" missing --normal 50 --warn 2 --out other
expect_text err 'no such file or folder'

# Standard input is only open for writing, so reading it fails.
expect_exit 2 "$PROGRAM" - --normal 50 --warn 2 --out unread 0> /dev/null
expect_text err 'standard input'

if [ -c /dev/full ]; then
  expect_exit 2 sh -c '"$PROGRAM" in --normal 50 --warn 2 --out unlisted > /dev/full'
  expect_text err 'standard output'
fi

expect_exit 0 "$PROGRAM" --help
expect_text out usage
