#!/bin/sh
# Gives the built program, $PROGRAM, a list that nearly fills an argument. A command needs about a
# second, but minutes if it searches or copies the list for each row.
set -eu

lab() { (ulimit -t 20; "$PROGRAM" lab "$@") || { echo "$1 failed, or took too long" >&2; exit 1; }; }

awk 'BEGIN {
  print "participant,trial,rt_ms"
  for (p = 1; p <= 36000; p++) for (t = 1; t <= 8; t++) printf "P%d,%d,%d\n", p, t, 200 + p * t % 800
}' > first.csv
awk -F , -v OFS=, 'NR > 1 { $3 += 1 } { print }' first.csv > second.csv
odd=$(seq -s '|' -f 'P%g' 35999 -2 1)

lab init --key participant,trial --fields rt_ms
lab commit first.csv
lab cite parity1 --where "participant=$odd" > out
lab cite parity0 --where "participant!=$odd" > out
lab commit second.csv

alone=$(lab space | awk '$1 == "parity0" { gsub(",", ""); print $NF }')
lab merge
for parity in 0 1; do
  lab rerun "parity$parity" > out
  awk -F , -v parity=$parity 'NR == 1 || substr($1, 2) % 2 == parity' first.csv | cmp - out
done

size_before=$(cat lab/*.segment | wc -c)
lab retract parity0
lab merge
test "$(cat lab/*.segment | wc -c)" = $((size_before - alone))
