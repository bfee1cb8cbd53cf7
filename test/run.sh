#!/bin/sh
# Takes the built program, $PROGRAM, through a study's life. It runs in an empty folder.
set -eu

# Runs a command on the store, saves what it prints in out and err, and checks its exit code.
expect_exit() {
  expected_code=$1
  shift
  code=0
  "$PROGRAM" lab "$@" > out 2> err || code=$?
  if [ "$code" != "$expected_code" ]; then
    echo "$*: expected exit code $expected_code, but got $code: $(cat err)"
    exit 1
  fi
}

expect_text() {
  grep -qF -- "$2" "$1" || { echo "expected '$2' in $1, but got: $(cat "$1")"; exit 1; }
}

expect_exit 1 status
expect_exit 2 init
expect_exit 0 init --key participant,trial --fields condition,rt_ms,note
expect_exit 0 status
expect_text out 'latest commit: 0'
