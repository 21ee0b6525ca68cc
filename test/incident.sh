#!/bin/sh
# Has the built program, $PROGRAM, print most of two million trees as examples, and compares them
# with a walk. It runs in an empty folder.
set -eu
export LC_ALL=C

# Writes 20,000 trees of about 70 calls each. For each question, it notes the occurrence in each
# tree that the index has first: 0 if it failed or else 1, and then its callers, nearest first.
awk '
  function note(question, key) {
    if (!(question in first) || key < first[question]) first[question] = key
  }

  function call(name, above,    failed, key, count, i) {
    failed = rand() < 0.01
    printf "%s%s", name, failed ? "!" : ""
    key = !failed " " above
    if (name == "a") note("plain", key)
    if (name == "a" && above ~ /^bc/) note("longer", key)
    if (name == "a" && above ~ /d/ && above !~ /e/) note("sifted", key)

    count = length(above) < 6 ? int(rand() * 4.5) : 0
    for (i = 0; i < count; i++) {
      printf i ? " " : "("
      call(substr("abcdefgh", 1 + int(rand() * 8), 1), name above)
    }

    if (count) printf ")"
  }

  BEGIN {
    srand(1)
    for (tree = 1; tree <= 20000; tree++) {
      split("", first)
      call("w", "")
      print ""
      for (question in first) print first[question], tree > question
    }
  }' > trees

# The index has a hundred copies of them.
for _ in $(seq 100); do cat trees; done | "$PROGRAM" build - -o index > out

# Takes a question's name, how many trees to ask for, and the question.
check() {
  echo "checking $*"
  sort -k 1,2 -k 3n "$1" | awk -v left="$2" '
    # Trees that tie are taken in order, so each has its first copy before any has its second.
    function take_tied(    copy, i) {
      for (copy = 0; copy < 100; copy++) for (i = 0; i < ties; i++) copies[tied[i]] += left-- > 0
      ties = 0
    }

    NR == FNR { line[NR] = $0; next }
    $1 $2 != key { take_tied(); key = $1 $2 }
    { tied[ties++] = +$3; kinds[+$3] = +$1 }

    END {
      take_tied()
      for (kind = 0; kind <= 1; kind++) for (copy = 0; copy < 100; copy++) {
        for (tree = 1; tree <= 20000; tree++) {
          if (copy < copies[tree] && kinds[tree] == kind) print 20000 * copy + tree ": " line[tree]
        }
      }
    }' trees - | cksum > expected
  shift
  { timeout 30 "$PROGRAM" examples index -n "$@" || echo "exit $?"; } | cksum | cmp - expected
}

check plain 2000000 a
check plain 700001 a
check longer 2000000 c b a
check sifted 2000000 a --under d --not-under 'e*'
