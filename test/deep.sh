#!/bin/sh
# Has the built program, $PROGRAM, look upstream in a tree that's a million different services deep.
# It runs in an empty folder.
set -eu

# Each of a million nested services has a db, and nearly all would be leads if they had more trees.
awk 'BEGIN {
  for (i = 0; i < 1000000; i++) printf "s%d(db%s ", i, i < 500000 ? "" : "!"
  for (i = 0; i < 1000000; i++) printf ")"
  for (i = 0; i < 40; i++) printf "\nweb(db)"
}' > trees

"$PROGRAM" build trees -o index > out
timeout 60 "$PROGRAM" upstream index db > out
sed -n 4p out | grep -q '^s500000  *500000  *500000 .* too few samples (1 tree)$'
grep -qx '(999991 more)' out
grep -qx 'best lead: none' out
timeout 60 "$PROGRAM" count index db --under s10 --not-under s500001 | grep -q ': 499991 found, 1 f'

# A db is counted once, though it's under as many as a million of a pattern's services.
timeout 60 "$PROGRAM" count index db --under 's*' | grep -q ': 1000000 found, 500000 f'
timeout 60 "$PROGRAM" count index db --under '*' --not-under 's9999*' | grep -q ': 10039 found, 0 f'
