#!/bin/sh
# Has the built program, $PROGRAM, count every service of a fleet whose calls go through a proxy.
# It runs in an empty folder.
set -eu

# Writes trees of 3,000 services in six tiers.
awk -v trees=400000 '
  function name(n) { return (n % 5 ? "svc-" : "ads-") n }

  function call(n,    count, i) {
    printf "%s%s", name(n), rand() < 0.01 ? "!" : ""
    count = n < 2500 ? 1 + int(rand() * 2) : 0
    for (i = 0; i < count; i++) {
      printf "%sproxy(", i ? " " : "("
      call(n - n % 500 + 500 + (7 * n + 31 * int(rand() * 8)) % 500)
      printf ")"
    }

    if (count) printf ")"
  }

  BEGIN {
    srand(1)
    for (tree = 0; tree < trees; tree++) { call(int(rand() * 500)); print "" }
    for (n = 0; n < 3000; n++) print name(n) > "chains"
  }' > trees

"$PROGRAM" build trees -o index > out
timeout 5 "$PROGRAM" count index --under 'ads-*' < chains > out
