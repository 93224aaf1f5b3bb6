#!/bin/sh
# Runs the built program, $PROGRAM, on 40,000 words, 200 spoiled trials and 2,000 spares.
set -eu
. "$(dirname "$0")/helpers.sh"

make_words 40000 > words.csv

# All three pictures of each trial are planned in the wrong role.
awk 'BEGIN {
  print "trial,target,picture2,role2,picture3,role3,picture4,role4"
  for (t = 1; t <= 200; t++) {
    n = 26000 + t * 61
    print t ",w" n ",w" (n + 160) ",unrelated,w" (n + 320) ",unrelated,w" (n + 777) ",onset"
  }
}' > trials.csv

awk 'BEGIN { print "word"; for (n = 1; n <= 2000; n++) print "w" n * 19 }' > spares.csv

# The lead is lowered, or these crowded words would leave every trial undecided and beyond mending.
# Each run adds the processor time so far to the file clock. Other jobs hardly affect that time.
run() {
  "$PROGRAM" --features "$demo/features.csv" --pronunciations words.csv --frequencies words.csv \
    --lead 0.1 "$@"
  times >> clock
}

run --trials trials.csv --out planned > /dev/null
run --trials trials.csv --out results --spares spares.csv > summary
awk -F '[ms ]+' 'NR % 2 == 0 { total[NR / 2] = 60 * ($1 + $3) + $2 + $4 }
  END { exit !(total[2] - total[1] < 2 * total[1]) }' clock

for table in activations competitors looks recognition spoilers; do
  cmp "planned/$table.csv" "results/$table.csv"
done

test "$(tail -n 1 summary)" = 'Mended 200 of 200 spoiled trials'
test "$(awk '$1 == "replace" { print $4 }' summary | sort -u | wc -l)" = 600

run --trials results/mended.csv --out results > summary
test "$(grep -c '^Trial' summary)" = 200
test "$(grep -c 'spoiled' summary)" = 0
