#!/bin/sh
# Runs each command of the built program, $PROGRAM, on two million trees, and then on one that's a
# million calls deep and one that's 300,000 services wide. It runs in an empty folder.
set -eu

# Writes the trees, and as it walks them, tallies every chain of up to three services. The db fails
# far more often under cron than under the others, and always under rare, which has too few samples.
awk -v trees=2000000 '
  function note(chain, failed) { found[chain]++; failures[chain] += failed }

  function call(name, caller, above, depth,    failed, text, count, i) {
    failed = rand() < (name != "db" ? 0.01 : caller == "rare" ? 1 : caller == "cron" ? 0.3 : 0.02)
    note(name, failed)
    if (caller != "") note(caller " " name, failed)
    if (above != "") note(above " " caller " " name, failed)

    text = name (failed ? "!" : "")
    if (name == "rare") return text "(" call("db", name, caller, depth + 1) ")"
    count = name == "db" || depth == 5 ? 0 : int(rand() * 3) + (depth == 0)
    for (i = 0; i < count; i++) {
      text = text (i ? " " : "(") call(services[1 + int(rand() * 9)], name, caller, depth + 1)
    }

    return text (count ? ")" : "")
  }

  BEGIN {
    srand(1)
    split("auth cart pay stock search mail db db db", services)
    for (tree = 1; tree <= trees; tree++) {
      print call(tree % 100000 == 0 ? "rare" : tree % 500 == 0 ? "cron" : "web", "", "", 0) > "trees"
    }

    for (chain in found) {
      print chain > "chains"
      printf "%s: %d found, %d failed\n", chain, found[chain], failures[chain] > "expected"
    }
  }'

"$PROGRAM" build trees -o index | grep -q '^2,000,000 trees'
cat trees | "$PROGRAM" build - -o piped > out
cmp index piped
"$PROGRAM" count index < chains | sed 's/ (.*//' | cmp - expected
"$PROGRAM" trees index | cmp - trees

"$PROGRAM" blame index db > out
grep -qF "most failures: web, with $(sed -n 's/^web db: //p' expected) " out
grep -qF "likeliest trouble: cron, with $(sed -n 's/^cron db: //p' expected) " out
grep -q '^rare  *20  *20  *100.00%  too few samples (20 trees)$' out

"$PROGRAM" blame index db --min-samples 100000 > out
grep -q '^cron .* too few samples' out
grep -qE '^likeliest trouble: (web|auth|cart|pay|stock|search|mail),' out

"$PROGRAM" upstream index db > out
grep -q '^rare  *20  *20  *100.00% .* too few samples (20 trees)$' out
grep -qxF "best lead: cron, with$("$PROGRAM" count index db --under cron | cut -d : -f 2)" out
"$PROGRAM" upstream index db --not-under cron | grep -qx 'best lead: none'

"$PROGRAM" examples index db --under rare -n 100 > out
awk '/^rare/ { print NR ": " $0 }' trees | cmp - out
"$PROGRAM" examples index rare db -n 100 > out
awk '/^rare/ { print NR ": " $0 }' trees | cmp - out

awk 'BEGIN {
  for (i = 0; i < 1000000; i++) printf "a("
  printf "a!"
  for (i = 0; i < 1000000; i++) printf ")"
  printf "\nweb(db"
  for (i = 0; i < 300000; i++) printf " s%d(db!)", i
  print ")"
}' > trees

"$PROGRAM" build trees -o index | grep -q '^2 trees'
"$PROGRAM" trees index | cmp - trees
"$PROGRAM" count index a a a | grep -q '^a a a: 999999 found, 1 failed'
"$PROGRAM" blame index db | grep -q '^(299991 more)  *299991  *299990 '
timeout 60 "$PROGRAM" blame index a | grep -q '^a  *1000000  *1 .* too few samples (1 tree)$'
"$PROGRAM" examples index a a > out
sed -n '1s/^/1: /p' trees | cmp - out

# Climbing this far from each call in turn would take minutes.
timeout 60 "$PROGRAM" blame index a --back 999990 > out
grep -q '^a  *11  *1 ' out
timeout 60 "$PROGRAM" upstream index $(yes a | head -n 20000) --under a > out
grep -q '^a  *980001  *1 .* too few samples (1 tree)$' out
