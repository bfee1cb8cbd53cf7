#!/bin/sh
# Takes the built program, $PROGRAM, through a study's life. It runs in an empty folder.
set -eu

# Runs a command on the store, saves what it prints in out and err, and checks its exit code.
expect_exit() {
  expected_code=$1
  shift
  code=0
  "$PROGRAM" lab "$@" > out 2> err || code=$?
  if [ "$code" != "$expected_code" ]; then
    echo "$*: expected exit code $expected_code, but got $code: $(cat err)"
    exit 1
  fi
}

expect_text() {
  grep -qF -- "$2" "$1" || { echo "expected '$2' in $1, but got: $(cat "$1")"; exit 1; }
}

expect_exit 1 status
expect_exit 2 init
expect_exit 0 init --key participant,trial --fields condition,rt_ms,note
expect_exit 0 status
expect_text out 'latest commit: 0'

cat > trials.csv <<'END'
participant,trial,condition,rt_ms,note
P1,1,drug,412,hummed
P1,2,drug,655,sneezed
P2,1,placebo,480,"late, sorry"
END
expect_exit 0 commit trials.csv
expect_exit 0 cite paper --where 'rt_ms<500' --columns participant,rt_ms
mv out citation

printf 'participant,trial,rt_ms\nP1,1,512\n' | expect_exit 0 commit -
expect_exit 0 query --where trial=2
mv out second_trials.csv
expect_exit 0 delete second_trials.csv
expect_exit 0 merge

# Anyone can check a rerun against the published checksum.
expect_exit 0 rerun paper
printf 'participant,rt_ms\nP1,412\nP2,480\n' | diff - out
expect_text citation "sha256: $(sha256sum < out | cut -d ' ' -f 1)"
expect_exit 0 compare paper
expect_text out 'excluded,P1,1,412'

expect_exit 0 withdraw P1
expect_text out 'paper: 1 row removed, 1 left'
if cat lab/* | grep -qE 'hummed|sneezed|drug'; then
  echo "P1's rows are still in the store"
  exit 1
fi

# An argument reaches the program with U+10FE80 escaped, but a default has to be as it was given.
rare=$(printf '\364\217\272\200')
expect_exit 0 add-column site --default "$rare"
expect_exit 0 query --columns site
printf 'site\n%s\n' "$rare" | diff - out

# So does a condition, or the one that's printed would change each time that it's given back.
expect_exit 0 cite rare --where "site=north|$rare"
expect_text out "where: site = north | $rare"
expect_exit 0 query --where "site = north | $rare" --columns site
printf 'site\n%s\n' "$rare" | diff - out

# A name that isn't UTF-8 is stored and printed with such characters.
latin=$(printf 'caf\351')
expect_exit 0 rename-column site "$latin"
expect_exit 0 cite latin --where "$latin!=north|south"
expect_exit 0 query --where "$(sed -n 's/^  where: //p' out)" --columns participant
printf 'participant\nP2\n' | diff - out

# Writers that start together all get their commits in, and a scan needs few open files.
for trial in $(seq 2 101); do
  printf 'participant,trial,condition,rt_ms,note\nP2,%s,placebo,300,\n' "$trial" |
    "$PROGRAM" lab commit - > /dev/null &
done
wait
(ulimit -n 32; expect_exit 0 query --columns trial)
(echo trial; seq 1 101) | diff - out

for segment in lab/*.segment; do printf X | dd of="$segment" conv=notrunc 2> /dev/null; done
expect_exit 3 rerun paper
expect_text err 'is damaged'
test ! -s out
