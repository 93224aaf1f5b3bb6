#!/bin/sh
# Runs the built program, $PROGRAM, on the demo. It starts in an empty folder.
set -eu
. "$(dirname "$0")/helpers.sh"

# Runs the demo into the folder $1, and writes the exit code to the file status. $2 may name other
# trials.
run_demo() {
  status=0
  "$PROGRAM" --features "$demo/features.csv" --pronunciations "$demo/pronunciations.csv" \
    --frequencies "$demo/frequencies.csv" --trials "${2:-$demo/trials.csv}" --out "$1" || status=$?
  echo "$status" > status
}

run_demo results
test "$(cat status)" = 0
grep -qx '1,sabel,rhyme,yes' results/competitors.csv

# An input that's named by a link into the results' folder isn't overwritten.
cp "$demo/trials.csv" results/looks.csv
ln -s results/looks.csv linked.csv
run_demo results linked.csv 2> refusal
test "$(cat status)" = 2
grep -q 'looks.csv would overwrite an input' refusal
cmp "$demo/trials.csv" linked.csv

# A summary that can't be written is a failure to write, and the message says what was kept.
run_demo full > /dev/full 2> refusal
test "$(cat status)" = 3
grep -q 'the results were saved, but the summary was lost' refusal
test -s full/report.html

# A reader that has stopped, as head does, is no failure.
mkfifo has_stopped
{ read -r _ < has_stopped; run_demo piped 2> refusal; } | { exec <&-; echo > has_stopped; }
test "$(cat status)" = 0
test ! -s refusal

# A result that's a link out of the folder is found before anything is saved.
mkdir linking
ln -s ../elsewhere.csv linking/looks.csv
run_demo linking 2> refusal
test "$(cat status)" = 3
grep -q 'no results were written: linking/looks.csv' refusal
test "$(ls linking)" = looks.csv
test ! -e elsewhere.csv

# The researcher's own file is kept, and nothing is added beside it.
mkdir own
printf 'subject,time,x,y\n' > own/report.html
run_demo own 2> refusal
test "$(cat status)" = 2
grep -q "own/report.html isn't an earlier result" refusal
test "$(ls -A own)" = report.html
test "$(cat own/report.html)" = subject,time,x,y

# A pipe with a result's name isn't waited for, or replaced.
mkdir pipe
mkfifo pipe/looks.csv
run_demo pipe 2> refusal
test "$(cat status)" = 3
test -p pipe/looks.csv
