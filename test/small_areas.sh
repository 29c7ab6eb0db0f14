#!/bin/sh
# Runs the built program, $PROGRAM, on generated brackets with specks.
# Each report must be the one in reports/, to the last digit.
set -eu

here=$(dirname "$0")
reports=$here/reports/small_areas
. "$here/helpers/tabbed_bracket.sh"

# Takes the x and y of a flaw's peak, its height and its number of points. Prints a statement for
# make_part. The flaw runs along y, and each point is 1 nearer the drawing than the one before.
flaw() {
  echo "k = (y - $2) / 1000"
  echo "if (x == $1 && 0 <= k && k < $4) height = $3 + ($3 > 0 ? -k : k)"
}

five_flaws=$(
  flaw 28000 1000 -300 4; flaw 35000 1000 260 3; flaw 42000 1000 215 2
  flaw 49000 9000 -208 1; flaw 28000 11000 204 1
)

make_part long "$five_flaws"
expect_report three_small 1 "--min-area-points 3"
expect_refusal --min-area-points "--min-area-points 0"

make_part long "$five_flaws" half
expect_report none_small 1 "--min-area-points 1"
expect_report none_small 1 ""

make_part long "$(
  flaw 27000 0 400 2; flaw 27000 8000 350 2; flaw 27000 3000 -300 2
  flaw 33000 0 390 1; flaw 33000 8000 340 2; flaw 33000 3000 -290 2
  flaw 39000 0 380 2; flaw 39000 8000 330 2; flaw 39000 3000 -280 2
  flaw 45000 0 370 2; flaw 45000 8000 320 2; flaw 45000 3000 -270 2
  flaw 51000 0 360 1; flaw 51000 8000 310 2; flaw 51000 3000 -260 1
)"
expect_report more_and_small 1 "--min-area-points 2"

make_part long "$five_flaws; $(flaw 19236 5000 310 1; flaw 19236 12000 -305 1)" half
expect_report two_regions 1 "--min-area-points 4"

make_part long "$five_flaws; gone = x == 40000 && y == 8000"
expect_report only_small 1 "--max-gap flange=500 --min-area-points 5"

make_part long "$(flaw 30000 5000 200 1)"
expect_report good 0 "--min-area-points 3"

# Twelve strays above the flange are all further off than its dent.
make_part long "$(flaw 33000 7000 -600 4)"
for k in $(seq 0 11); do
  echo "$((20000 - k % 3 * 6000)),$((40000 + k / 3 * 6000)),$((25000 + k * 500))"
done >> scan.csv
expect_report twelve_strays 1 ""

# Eleven clumps, each too large to be strays, rank between two strays.
make_part long "$(flaw 42000 5000 215 2)" half
for n in $(seq 0 10); do
  for k in $(seq 0 5); do
    x=$((-22000 - n % 3 * 8000 - k / 2 * 1000)) y=$((-3000 - n / 3 % 2 * 9000 - k % 2 * 1000))
    echo "$x,$y,$((29000 + n / 6 * 7000 + n * 10 + k))"
  done
done >> scan.csv
printf '%s\n' -46000,-9000,22000 -46000,-9000,46000 >> scan.csv
expect_report mild_stray 1 "--min-area-points 3"
