#!/bin/sh
# Runs the built program, $PROGRAM, on generated brackets with metal missing.
# Each report must be the one in reports/, to the last digit.
set -eu

here=$(dirname "$0")
reports=$here/reports/gaps
. "$here/helpers/tabbed_bracket.sh"

make_part z 'if (region == "flange") { x += 300; y += 400; z += 150 }'
expect_report shifted_flange 0 "--max-gap 500"
expect_refusal lip "--max-gap 500 --max-gap lip=500"

make_part z 'gone = x > 30000 || (x - 10000) ^ 2 + (y - 6000) ^ 2 + z ^ 2 < 4500 ^ 2' half
expect_report short_flange_and_wide_hole 1 "--max-gap 1200"

make_part z 'gone = x <= 3000 && y >= 9000'
expect_report clamped 0 "--max-gap base=4000 --max-gap 1200"

make_part z 'gone = (x <= 3000 && y >= 9000) || region == "flange"'
expect_report no_flange 1 "--max-gap flange=1200"

make_part z '
  gone = (x - 31000) ^ 2 + (y - 9000) ^ 2 < 1500 ^ 2
  if (region == "wall") gone = (z == 7000 && (y == 10000 || y == 11000)) || (z == 9000 && y == 1000)
  if (x == 31000 && y == 9000) { gone = 0; height = 6000 }
  if (x == 30000 && y == 2000) height = -1200'
expect_report dent_and_stray 1 "--max-gap 500"

make_part solid '
  gone = x >= 35000 || (y == 10000 && (x == 3000 || x == 19236 || z == 7000))
  if (region == "tab") gone = x == 6000 && z == 6000'
expect_report thick_sheet 1 "--max-gap 1000"

make_part channel 'gone = region == "flange" && (x - 16000) ^ 2 + (y - 9000) ^ 2 < 1500 ^ 2'
expect_report channel 1 "--max-gap 1200"
