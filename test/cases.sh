#!/bin/sh
# Runs the built program, $PROGRAM, on the parts in cases/, which an inspector sent in.
set -eu

cases=$(dirname "$0")/cases

fail() { echo "$1"; cat report; exit 1; }

# Takes the names of a drawing and a scan, and the exit code.
inspect() {
  code=0
  "$PROGRAM" "$cases/$1.csv" "$cases/$2.csv" --mount base > report || code=$?
  [ "$code" = "$3" ] || fail "$2: expected exit code $3, but got $code"
}

# A perfect bracket, whose reference points are scattered.
inspect scattered_drawing scattered_scan 0
