#!/bin/sh
# Runs the built program, $PROGRAM, on the demo. It starts in an empty folder.
set -eu
demo=$(dirname "$0")/../demo

"$PROGRAM" --features "$demo/features.csv" --pronunciations "$demo/pronunciations.csv" \
  --frequencies "$demo/frequencies.csv" --trials "$demo/trials.csv" --out results
grep -qx '1,sabel,rhyme,yes' results/competitors.csv

# An input that's named by a link into the results' folder isn't overwritten.
cp "$demo/trials.csv" results/looks.csv
ln -s results/looks.csv linked.csv
status=0
"$PROGRAM" --features "$demo/features.csv" --pronunciations "$demo/pronunciations.csv" \
  --frequencies "$demo/frequencies.csv" --trials linked.csv --out results 2> refusal || status=$?
test "$status" = 2
grep -q 'looks.csv would overwrite an input' refusal
cmp "$demo/trials.csv" linked.csv
