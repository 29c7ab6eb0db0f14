#!/bin/sh
# Runs the built program, $PROGRAM, on two saved scans of a good plate with a hole. The last point
# of each is a stray, 3000 above the plate's plane, and must be its only flaw.
set -eu

here=$(dirname "$0")
. "$here/helpers/common.sh"

drawing=$here/saved_parts/plate_drawing.csv
for number in 1 2; do
  scan=$here/saved_parts/plate_scan_$number.csv
  inspect 1
  grep -q '^Part: FAIL' report || fail "scan $number: expected FAIL"
  areas | is_one_area '$3 == 1 && ($8 - 3000) ^ 2 <= 20 ^ 2' ||
    fail "scan $number: expected only the stray"
done
