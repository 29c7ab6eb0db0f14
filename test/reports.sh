#!/bin/sh
# Runs the built program, $PROGRAM, on the three large samples. Each report must be the one in
# reports/, to the last digit.
set -eu

here=$(dirname "$0")

# Takes the sample's name, its generator's arguments and the options.
expect_report() {
  sh "$here/../samples/$1.sh" $2
  "$PROGRAM" drawing.csv scan.csv $3 > report || [ $? = 1 ]
  diff "$here/reports/$1.txt" report
}

expect_report bracket "117 40 bad solid" "--mount base --mount tab"
expect_report plate "210 66" "--mount face"
expect_report hat "1500 500" "--mount flat1"
