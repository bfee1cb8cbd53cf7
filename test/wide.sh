#!/bin/sh
# Runs a table with 10,000 fields through the built program, $PROGRAM. A command needs a second or
# two, but minutes if its work on a row grows as the square of the number of fields.
set -eu

lab() { (ulimit -t 30; "$PROGRAM" lab "$@") || { echo "$1 failed, or took too long" >&2; exit 1; }; }

awk 'BEGIN {
  printf "participant"
  for (q = 1; q <= 10000; q++) printf ",q%d", q
  for (p = 1; p <= 40; p++) {
    printf "\nP%d", p
    for (q = 1; q <= 10000; q++) printf ",%d", (p + q) % 7
  }
  print ""
}' > answers.csv

lab init --key participant --fields "$(head -n 1 answers.csv | cut -d , -f 2-)"
lab commit answers.csv

# One score is worked out again after each paper, so each holds its own version of every row.
for paper in $(seq 10); do
  lab cite "paper$paper" > out
  (echo participant,q1; seq -f "P%g,rescored $paper" 40) | lab commit -
done

lab add-column excluded --default no
lab rename-column q1 score
lab drop-column q2

# Every command that reads or writes rows has the same limit.
lab merge
lab rerun paper1 > out
cmp out answers.csv
lab compare paper1 > out
test "$(grep -c '^now,' out)" = 40

lab space > out
alone=$(awk '$1 == "paper5" { gsub(",", ""); print $NF }' out)
size_before=$(cat lab/*.segment | wc -c)
lab retract paper5
lab merge
test "$alone" -gt 0
test "$(cat lab/*.segment | wc -c)" = $((size_before - alone))

lab query --where 'q10000<3' > some.csv
lab delete some.csv
lab withdraw P7 > out
test "$(grep -c ': 1 row removed, 39 left' out)" = 9
lab verify
