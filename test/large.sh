#!/bin/sh
# Runs a million rows through the built program, $PROGRAM, and checks its answers against awk's.
set -eu

lab() { "$PROGRAM" lab "$@"; }
segment_bytes() { cat lab/*.segment | wc -c; }

awk 'BEGIN {
  print "participant,trial,rt_ms,note"
  for (p = 1; p <= 2000; p++) for (t = 1; t <= 500; t++)
    printf "P%d,%d,%d,note %d-%d\n", p, t, 200 + (p * 31 + t * 17) % 800, p, t
}' > first.csv
awk -F , -v OFS=, 'NR > 1 && $2 % 3 == 0 { $3 = 1199 - $3 } { print }' first.csv > second.csv
awk -F , 'NR == 1 || $2 % 10 == 0' first.csv > deleted.csv
awk -F , 'NR == 1 || $2 % 10 != 0' second.csv > today.csv
fast_rows() { awk -F , -v OFS=, 'NR == 1 || $3 < 500 { print $1, $3 }' "$1"; }

lab init --key participant,trial --fields rt_ms,note
lab commit first.csv
lab cite first --where 'rt_ms<500' --columns participant,rt_ms
lab cite notes --where 'trial<=100' --columns note
lab commit second.csv
lab cite second --where 'rt_ms<500' --columns participant,rt_ms
lab delete deleted.csv
lab merge

lab query > out
cmp out today.csv
for name in first second; do
  lab rerun $name > out
  fast_rows $name.csv | cmp - out
done

lab compare second > out
test "$(grep -c '^deleted,' out)" = "$(awk -F , 'NR > 1 && $2 % 10 == 0 && $3 < 500' second.csv | wc -l)"

alone=$(lab space | awk '$1 == "notes" { gsub(",", ""); print $NF }')
size_before=$(segment_bytes)
lab retract notes
lab merge
test "$alone" -gt 0
test "$(segment_bytes)" = $((size_before - alone))

lab withdraw p1234 --even-if-absent > out
stored=$(sed -n 's/^P1234 differs only in case, and still has //p' out)
lab withdraw P1234 > out
grep -qx "P1234 has withdrawn: $stored erased" out
grep -q "^first: $(fast_rows first.csv | grep -c '^P1234,') rows removed" out
test "$(cat lab/* | grep -ac 'note 1234-')" = 0
lab rerun first > out
fast_rows first.csv | grep -v '^P1234,' | cmp - out
lab verify

# Every row gains a column and loses one, and only the notes that are cited stay on the disk.
lab cite last --where trial=1
lab add-column excluded --default no
lab rename-column rt_ms latency
lab drop-column note
lab merge
test "$(cat lab/* | grep -ao 'note [0-9]*-' | wc -l)" = 1999
lab query > out
awk -F , -v OFS=, 'NR == 1 { print $1, $2, "latency", "excluded" }
  NR > 1 && $1 != "P1234" { print $1, $2, $3, "no" }' today.csv | cmp - out
