#!/bin/sh
# Runs the built program, $PROGRAM, on the three large samples. Each report must be the one in
# reports/, to the last digit. With --max-gap it must start the same way and have no bare area, but
# that of half the scan must have some.
set -eu

here=$(dirname "$0")

# Takes the sample's name, its generator's arguments, the options and a limit for its gaps.
expect_report() {
  sh "$here/../samples/$1.sh" $2
  "$PROGRAM" drawing.csv scan.csv $3 > report || [ $? = 1 ]
  diff "$here/reports/$1.txt" report

  "$PROGRAM" drawing.csv scan.csv $3 --max-gap "$4" > checked || [ $? = 1 ]
  sed '/^Gaps in the scan:/,$d' checked | sed '$d' | diff report -
  if grep -q bare checked; then cat checked; exit 1; fi

  awk -F, 'NR == 1 || int($1 / 10000 + 100) % 2 == int($2 / 10000 + 100) % 2' scan.csv > half.csv
  "$PROGRAM" drawing.csv half.csv $3 --max-gap "$4" > checked || [ $? = 1 ]
  grep -q bare checked
}

expect_report bracket "117 40 bad solid" "--mount base --mount tab" 300

# The flange's three specks are counted, and the rest of the report stays.
"$PROGRAM" drawing.csv scan.csv --mount base --mount tab --min-area-points 5 > counted || [ $? = 1 ]
{ sed 16q report; echo "flange 3 small 4"; } | diff -b - counted

expect_report plate "210 66" "--mount face" 500
expect_report hat "1500 500" "--mount flat1" 3500
