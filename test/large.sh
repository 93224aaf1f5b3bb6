#!/bin/sh
# Runs the built program, $PROGRAM, on a dictionary's worth of made-up words.
set -eu
. "$(dirname "$0")/helpers.sh"

make_words 100000 > words.csv

awk 'BEGIN {
  print "trial,target,picture2,role2,picture3,role3,picture4,role4"
  for (t = 1; t <= 40; t++) {
    n = t * 2003
    print t ",w" n ",w" (n + 160) ",onset,w" (n + 1) ",rhyme,w" (n + 7777) ",unrelated"
  }
}' > trials.csv

"$PROGRAM" --features "$demo/features.csv" --pronunciations words.csv --frequencies words.csv \
  --trials trials.csv --out results --window 200-1400 > summary

test "$(grep -c '^Trial' summary)" = 40
test "$(grep -c 'mistaken' summary)" = 0

# At every moment of every trial, the shares add up to exactly 1.
awk -F, 'NR > 1 { sub(/\./, "", $5); total[$1 " " $4] += $5 }
  END { for (moment in total) if (total[moment] != 10000) exit 1; exit NR < 20000 }' results/looks.csv

# Every trial's figures add up to 100%, and each is less than 1% from its mean in looks.csv.
awk -F '[ ,%]+' 'NR == FNR {
    if ($4 >= 200 && $4 <= 1400) { sub(/\./, "", $5); total[$1 " " $2] += $5 }
    next
  }
  $1 == "Trial" { trial = $2 }
  $2 == "looks" {
    lines++
    if ($6 + $8 + $10 + $12 != 100) wrong = 1
    for (at = 5; at <= 11; at += 2) if ((total[trial " " $at] / 12100 - $(at + 1)) ^ 2 >= 1) wrong = 1
  }
  END { exit wrong || lines != 40 }' results/looks.csv summary
