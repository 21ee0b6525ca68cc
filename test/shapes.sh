#!/bin/sh
# Compares every command of the built program, $PROGRAM, with a walk over fleets whose shapes reach
# the code that only runs at scale. It runs in an empty folder.
set -eu
export LC_ALL=C

# Writes random trees, and as it walks them, tallies some chains of up to five services. Of "s0 s1",
# it also notes the service two calls above, every service above, and which trees have it.
write_fleet() {
  awk -v trees="$1" -v services="$2" -v depths="$3" -v widest="$4" '
    function write_tree(deepest,    depth, count) {
      for (depth = 0; ; left[depth]--) {
        write_call(depth)
        count = depth == deepest ? 0 : widest == 1 ? 1 : int(rand() * (widest + 1))
        if (count) left[++depth] = count
        for (; depth && !left[depth]; depth--) printf ")"
        printf count ? "(" : depth ? " " : "\n"
        if (!depth) return
      }
    }

    function write_call(depth,    failed, chain, up) {
      chain = path[depth] = "s" int(rand() * (rand() < 0.5 ? 3 : services))
      failed = rand() < 0.1
      printf "%s%s", chain, failed ? "!" : ""
      calls++
      for (up = 1; calls <= 2000 || chain in found; chain = path[depth - up++] " " chain) {
        found[chain]++
        failures[chain] += failed
        if (chain == "s0 s1") note(depth >= 3 ? path[depth - 3] : "(no caller)", failed)
        if (chain == "s0 s1") note_above(depth - 2, failed)
        if (up == 5 || up > depth) break
      }
    }

    function note(caller, failed) {
      under[caller]++
      samples[caller] += latest[caller] != tree
      latest[caller] = tree
      failed_under[caller] += failed
      if (failed || kind == "") kind = failed ? "failing" : "others"
    }

    function note_above(depth, failed,    above, name, is_in_family) {
      for (; depth >= 0; depth--) above[path[depth]] = 1
      for (name in above) if (name ~ /^s1/) is_in_family = 1
      for (name in above) {
        add("all " name, failed)
        add(("s2" in above ? "--under=s2 " : "--not-under=s2 ") name, failed)
        add((is_in_family ? "--under=s1* " : "--not-under=s1* ") name, failed)
      }
    }

    function add(row, failed) {
      row_found[row]++
      row_failed[row] += failed
      row_trees[row] += row_latest[row] != tree
      row_latest[row] = tree
    }

    BEGIN {
      srand(1)
      for (tree = 1; tree <= trees; tree++) {
        kind = ""
        write_tree(int(rand() * depths))
        print kind " " tree ":" > "kinds"
      }

      for (chain in found) {
        print chain > "chains"
        printf "%s: %d found, %d failed\n", chain, found[chain], failures[chain] > "counts"
      }

      printf "" > "above"
      for (row in row_found) print row, row_found[row], row_failed[row], row_trees[row] > "above"

      printf "" > "samples"
      for (caller in under) {
        print caller, under[caller], failed_under[caller] > "callers"
        if (caller != "(no caller)") print caller, samples[caller] > "samples"
      }
    }' > trees
}

# Takes the number of trees, of services and of depths, and the most calls that one call makes.
check() {
  echo "checking $*"
  write_fleet "$@"
  "$PROGRAM" build trees -o index > out
  cat trees | "$PROGRAM" build - -o piped > out
  cmp index piped

  "$PROGRAM" count index < chains > out
  sed 's/ (.*//' out | cmp - counts
  head -n 40 chains | while read -r chain; do "$PROGRAM" count index "$chain"; done > singly
  head -n 40 out | cmp - singly

  for floor in 30 100000; do
    "$PROGRAM" blame index s0 s1 --back 2 -n 1000000 --min-samples $floor > out
    sed -n 's/  */ /g; s/ [0-9.]*%\( too few samples (.*)\)\{0,1\}$//p' out | sort > rows
    sort callers | cmp - rows
    sed -n 's/ .* too few samples (\([0-9]*\) trees*)$/ \1/p' out | sort > marks
    awk -v floor=$floor '$2 < floor' samples | sort | cmp - marks
  done

  for filter in '' --under=s2 --not-under=s2 '--under=s1*' '--not-under=s1*'; do
    "$PROGRAM" upstream index s0 s1 -n 1000000 --min-samples 100000 ${filter:+"$filter"} > out
    sed -n 's/  */ /g; s/ [0-9.]*% .* too few samples (\([0-9]*\) trees*)$/ \1/p' out | sort > rows
    awk -v filter="${filter:-all}" '$1 == filter' above | cut -d ' ' -f 2- | sort | cmp - rows
  done

  "$PROGRAM" examples index s0 s1 -n 1000000 > out
  for kind in failing others; do paste -d ' ' kinds trees | sed -n "s/^$kind //p"; done | cmp - out

  "$PROGRAM" trees index > out
  cmp out trees
  "$PROGRAM" trees index $(awk 'NR % 97 == 1 { print NR }' trees) > out
  awk 'NR % 97 == 1' trees | cmp - out
}

check 3000 3 16 3        # few services, on so many paths that `blame` needs several jobs
check 10000 30 8 4       # narrow rows whose places take two bytes of a tape
check 10000 500 8 4      # rows of two bytes
check 12000 100000 8 4   # rows of three, and more names and tokens than the scanner keeps
check 1000 3 270 1       # trees on both sides of the scanner's greatest depth
check 60 40 3 300        # lines that are longer than a block
