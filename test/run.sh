#!/bin/sh
# Tests the output and exit codes of the built program, $PROGRAM. It runs in an empty folder.
set -eu

# Runs a command, saves what it prints in the files out and err, and checks its exit code.
expect_exit() {
  expected_code=$1
  shift
  code=0
  "$@" > out 2> err || code=$?
  if [ "$code" != "$expected_code" ]; then
    echo "$*: expected exit code $expected_code, but got $code: $(cat err)"
    exit 1
  fi
}

expect_text() {
  grep -qF -- "$2" "$1" || { echo "expected '$2' in $1, but got: $(cat "$1")"; exit 1; }
}

printf 'web(cart(db!) db)\ncart(db)\n' > trees
expect_exit 0 "$PROGRAM" build trees -o index
expect_exit 0 "$PROGRAM" count index cart db
expect_text out 'cart db: 2 found, 1 failed (50.00%)'

cat trees | expect_exit 0 "$PROGRAM" build - -o piped
cmp index piped
cat trees | expect_exit 0 "$PROGRAM" build /dev/stdin -o piped
cmp index piped

# A build that has saved its index has succeeded, even if it can't say so.
echo 'cron(db)' | expect_exit 0 sh -c '"$PROGRAM" build - -o piped > /dev/full'
expect_text err 'the index was saved'
expect_exit 0 "$PROGRAM" trees piped
expect_text out 'cron(db)'

expect_exit 1 "$PROGRAM" count missing db
expect_text err 'no such file or folder'

expect_exit 0 "$PROGRAM" --help
expect_text out usage
expect_text out "--under 'ads-*'"
for command in count blame examples upstream; do
  expect_exit 0 "$PROGRAM" $command --help
  expect_text out "'ads-*'"
done
