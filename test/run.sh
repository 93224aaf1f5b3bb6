#!/bin/sh
# Runs the built program, $PROGRAM, on the demo. It starts in an empty folder.
set -eu
demo=$(dirname "$0")/../demo

"$PROGRAM" --features "$demo/features.csv" --pronunciations "$demo/pronunciations.csv" \
  --frequencies "$demo/frequencies.csv" --trials "$demo/trials.csv" --out results
grep -qx '1,sabel,rhyme,yes' results/competitors.csv
