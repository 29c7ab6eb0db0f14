#!/bin/sh
# Runs the built program, $PROGRAM, on generated L and Z brackets of any size and bend. One side of
# the sheet or both may be drawn, and the scan may be noisy, clamped or turned.
#
#   sh any_bend.sh [SEEDS]
set -eu

here=$(dirname "$0")
. "$here/helpers/bent_bracket.sh"

any_bracket='
  warm_up()
  base = one_of("12000 16000 20000 35000"); flange = one_of("24000 30000 40000 60000 80000")
  lip = one_of("0 0 0 7000"); width = one_of("8000 16000 20000")
  sheet = one_of("600 800 1200 2000 3200"); tolerance = one_of("100 200 300")
  sides = one_of("1 2 2"); scanned_side = sides == 1 ? 1 : one_of("1 -1")
  noise = one_of("0 0 10"); turn = one_of("0 0 25 140"); lift = turn ? 2500 : 0
  if (uniform() < 0.3) { clamp_from = base / 4; clamp_to = base * 0.7 }'

# A good part passes, however shallow its bends. The perfect ones are large, so there are fewer.
perfect='bend = 1 + 7 * uniform(); flange = 60000 + 60000 * uniform(); width = 8000; noise = 0
  step = 500; scan_step = 400'

bowed='bend = one_of("3 5 10 20 30 30 45 45"); sides = 2; tolerance = 500
  bow = sheet > 1200 ? 200 : sheet / 6'

# A bump or a dent is read from the side that was scanned. That may be known only by where it lay.
flawed='bend = one_of("5 8 10 15 20 30 45"); sides = 2; turn = lift = clamp_to = 0
  base = 35000; tolerance = 200; bump = uniform() < 0.3 ? -250 : sheet - 100'

lists_flaw() {
  inspect 1 && areas | grep -E '^base +(high|low) ' | is_one_area "(\$5 - ($bump)) ^ 2 < 30 ^ 2"
}

# A sprung flange fails, and leaves the base as it is.
sprung='bend = one_of("5 10 15 20 30 45 60 90 90 120"); sprung = one_of("-4 -3 3 4")
  is_back_named = uniform() < 0.3'

fails_on_flange() {
  inspect 1 && is_in_place && grep -q '^base (mount) *pass' report &&
    grep -q '^flange[_a-z]* *FAIL' report
}

# A flange that's within its tolerance doesn't spoil a base that has a tighter one.
leaning='bend = one_of("2 3 5 10 20"); tolerance = 500; base_tolerance = 50
  sprung = one_of("-280 450") / (flange + lip) / degree'

for seed in $(seq "${1:-24}"); do
  [ $((seed % 4)) != 0 ] || expect "seed = $seed; $any_bracket; $perfect" inspect 0
  expect "seed = $seed; $any_bracket; $bowed" inspect 0
  expect "seed = $seed; $any_bracket; $flawed" lists_flaw
  expect "seed = $seed; $any_bracket; $sprung" fails_on_flange
  expect "seed = $seed; $any_bracket; $leaning" inspect 0
done

finish
