#!/bin/sh
# Runs the built program, $PROGRAM, on generated L brackets with a shallow bend or a sprung flange,
# and checks their readings. Each scan already lies where it belongs.
set -eu

here=$(dirname "$0")
. "$here/helpers/bent_bracket.sh"

# Takes a region, and what its lowest and highest readings should be, to within 30.
reads() {
  sed 's/([^)]*)//g' report | awk -v region="$1" -v low="$2" -v high="$3" '
    $1 == region && !seen++ { is_near = ($5 - low) ^ 2 <= 30 ^ 2 && ($6 - high) ^ 2 <= 30 ^ 2 }
    END { exit !is_near }'
}

passes_at() { inspect 0 && reads base "-$1" "$1" && reads flange "-$1" "$1"; }

expect "base = 10000; flange = 80000; width = 8000; bend = 5; sides = 1
  step = 500; scan_step = 400" passes_at 0
expect "base = 10000; flange = 60000; width = 16000; bend = 45; tolerance = 500; bow = 150" \
  passes_at 150

shows_bump() { inspect 1 && grep -q '^base (mount) *FAIL' report && reads base 0 700; }

expect "base = 40000; flange = 20000; sheet = 800; bend = 20; bump = 700" shows_bump

flange_fails_at() {
  inspect 1 && is_in_place && grep -q '^base (mount) *pass' report && reads base 0 0 &&
    grep -q '^flange *FAIL' report && reads flange "$1" "$2"
}

# Beyond half the sheet, this flange is measured against its other side.
expect "sheet = 800; sprung = -3; clamp_from = 5000; clamp_to = 14000" flange_fails_at -400 1300
expect "base = 10000; flange = 60000; bend = 20; sides = 1; sprung = -3" flange_fails_at -3120 -40
expect "base = 30000; sides = 1; sprung = -3" flange_fails_at -2070 -20

finish
