#!/bin/sh
# Has the built program, $PROGRAM, index a log that a real writer keeps leaving in the middle of a
# line. It runs in an empty folder.
set -eu

writes=0
printf 'checkout(db)\nchecko' > log
while [ ! -e stop ] && [ $((writes += 1)) -le 3000 ]; do
  printf 'ut(d'
  sleep 0.01
  printf 'b)\nchecko'
  sleep 0.01
done >> log &
trap 'touch stop; wait' EXIT

for _ in $(seq 30); do
  had=$(wc -l < log)
  "$PROGRAM" build log -o index > out 2> err
  [ ! -s err ]
  "$PROGRAM" trees index > out
  [ "$(sort -u out)" = 'checkout(db)' ]
  [ "$(wc -l < out)" -ge "$had" ]
done

# Standard input is taken as it stands, even if it's a file that's growing.
printf 'web(db)\nc' > name
while [ ! -e stop ] && [ $((writes += 1)) -le 3000 ]; do printf c; sleep 0.01; done >> name &
"$PROGRAM" build - -o index < name | grep -q '^2 trees'
"$PROGRAM" build name -o index | grep -q '^1 tree,'
