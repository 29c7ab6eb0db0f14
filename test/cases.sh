#!/bin/sh
# Runs the built program, $PROGRAM, on the parts in cases/, which an inspector sent in.
set -eu

cases=$(dirname "$0")/cases

fail() { echo "$1"; cat report; exit 1; }

# Takes the names of a drawing and a scan, and the exit code.
inspect() {
  code=0
  "$PROGRAM" "$cases/$1.csv" "$cases/$2.csv" --mount base > report || code=$?
  [ "$code" = "$3" ] || fail "$2: expected exit code $3, but got $code"
}

# A perfect bracket, whose reference points are scattered.
inspect scattered_drawing scattered_scan 0

# Good plates with a hole. The last point of each scan is a stray, 3000 above the plate's plane.
for scan in plate_scan_1 plate_scan_2; do
  inspect plate_drawing "$scan" 1
  grep -q '^Part: FAIL' report || fail "$scan: expected FAIL"
  awk 'is_area { count++; is_stray = $3 == 1 && ($8 - 3000) ^ 2 <= 20 ^ 2 }
    $2 == "Area" { is_area = 1 }
    END { exit !(count == 1 && is_stray) }' report || fail "$scan: expected only the stray"
done
