#!/bin/sh
# Has the built program, $PROGRAM, print most of two million trees as examples. It runs in an empty
# folder.
set -eu
export LC_ALL=C

# Writes 20,000 trees of about 70 calls each. The index has a hundred copies of them.
awk '
  function call(name, depth,    count, i) {
    printf "%s%s", name, rand() < 0.01 ? "!" : ""
    count = depth < 6 ? int(rand() * 4.5) : 0
    for (i = 0; i < count; i++) {
      printf i ? " " : "("
      call(substr("abcdefgh", 1 + int(rand() * 8), 1), depth + 1)
    }

    if (count) printf ")"
  }

  BEGIN {
    srand(1)
    for (tree = 0; tree < 20000; tree++) { call("w", 0); print "" }
  }' > trees

for _ in $(seq 100); do cat trees; done | "$PROGRAM" build - -o index > out
[ "$(timeout 30 "$PROGRAM" examples index a -n 2000000 | wc -l)" = "$(grep -c a trees)00" ]
