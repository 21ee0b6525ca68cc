#!/bin/sh
# Times a build of callpath on a day's requests and an incident's questions.
#
#   stet build bench/fleet.stet -o tmp/fleet
#   bench/load.sh PROGRAM FOLDER [SKIPS]
#
# The first run writes 3 GB of input to FOLDER. SKIPS is fleet's --skips. Answers are left in FOLDER
# under the program's name, so that two builds can be compared.
set -eu

export program="$1" data="$2" out="$2/$(basename "$1")"
mkdir -p "$out"
for input in trees:3000000 chains:1000000 questions:30; do
  name=${input%:*}
  [ -f "$data/$name" ] || tmp/fleet --print "$name" --count "${input#*:}" --skips "${3:-20}" > "$data/$name"
done

timed() { env time -f "$1: %e s, %U s user, %S s system, %M KB" sh -ec "{ $2; } 2> \"\$out/warnings\""; }

each_question() {
  timed "30 x $1" "n=0; while read -r chain; do
    n=\$((n + 1)); \"\$program\" $1 \"\$out/index\" \$chain ${2:-}
  done < \"\$data/questions\" > \"\$out/$1\""
}

timed build '"$program" build "$data/trees" -o "$out/index" > "$out/build"'
each_question count
each_question blame '--back $((n % 5 + 1))'
each_question examples
each_question upstream
timed "a million chains" '"$program" count "$out/index" < "$data/chains" > "$out/counts"'
timed trees '"$program" trees "$out/index" > /dev/null'
timed "a busy chain's trees" '"$program" examples "$out/index" billing-api440 -n 3000000 > /dev/null'
