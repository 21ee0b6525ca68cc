#!/bin/sh
# Has the built program, $PROGRAM, count thousands of chains that end on the same millions of paths,
# as they do where calls go through a proxy. It runs in an empty folder.
set -eu

# Writes trees of 3,000 services in six tiers, and as it walks them, tallies each service's calls by
# what they're under: 2 for ads-5, 1 for any other ads-*, and 0 for neither.
write_fleet() {
  awk -v trees="$1" -v callees="$2" -v proxies="$3" '
    function name(n) { return (n % 5 ? "svc-" : "ads-") n }

    function call(n, under,    failed, count, i) {
      failed = rand() < 0.01
      found[3 * n + under]++
      failures[3 * n + under] += failed
      printf "%s%s", name(n), failed ? "!" : ""

      under = n == 5 ? 2 : under ? under : n % 5 == 0
      count = n < 2500 ? 1 + int(rand() * 2) : 0
      for (i = 0; i < count; i++) {
        printf "%s%s", i ? " " : "(", opening
        call(n - n % 500 + 500 + (7 * n + 31 * int(rand() * callees)) % 500, under)
        printf "%s", closing
      }

      if (count) printf ")"
    }

    function expect(option, n, least, most,    count, failed) {
      for (; least <= most; least++) {
        count += found[3 * n + least]
        failed += failures[3 * n + least]
      }

      print count " found" (count ? ", " failed " failed" : "") > ("expected" option)
    }

    function ask(chain, n) {
      print chain > "chains"
      expect("--under=ads-*", n, 1, 2)
      expect("--not-under=ads-*", n, 0, 0)
      expect("--under=ads-5", n, 2, 2)
      expect("--not-under=ads-5", n, 0, 1)
    }

    BEGIN {
      srand(1)
      for (hop = split(proxies, hops); hop > 0; hop--) {
        opening = hops[hop] "(" opening
        closing = closing ")"
      }

      for (tree = 0; tree < trees; tree++) { call(int(rand() * 500), 0); print "" }
      for (n = 0; n < 3000; n++) {
        ask(name(n), n)
        if (n >= 500) ask(proxies " " name(n), n)
      }
    }' > trees
}

# Takes the number of trees, how many services each can call, and the proxies in between.
check() {
  echo "checking $*"
  write_fleet "$@"
  "$PROGRAM" build trees -o index > out
  for option in '--under=ads-*' '--not-under=ads-*' --under=ads-5 --not-under=ads-5; do
    timeout 5 "$PROGRAM" count index "$option" < chains > out
    sed 's/.*: //; s/ (.*//' out | cmp - "expected$option"
  done
}

check 400000 8 proxy
check 100000 500 'egress ingress'
