#!/bin/sh
# Runs the built program, $PROGRAM, on one generated bracket, with everyday flaws, options and
# mistakes. Each report must be the one in reports/, to the last digit.
set -eu

here=$(dirname "$0")
reports=$here/reports/everyday
. "$here/helpers/tabbed_bracket.sh"

dent='if (x == 33000 && (y == 7000 || y == 8000)) height = y == 7000 ? -350 : -340'

# One point is 2500 beyond the end of the flange.
make_part long ""
echo 14000,64500,17000 >> scan.csv
expect_report beyond_outline 1 ""
expect_report within_spacing 0 "--spacing 1500"

make_part long "$dent"
expect_report unmeasured_mount 1 "--min-points 16"

# The file gets a byte-order mark, CR LF, its columns in another order, and one that's quoted.
save_from_spreadsheet() {
  sed 's/flange/上面板/' "$1" | awk -F, '
    NR == 1 { printf "\357\273\277" }
    { for (k = NF; k > 0; k--) printf "%s,", $k }
    { printf "%s\r\n", NR == 1 ? "note" : "\"lot 7, no. " (NR - 1) "\"" }' > saved.csv
  mv saved.csv "$1"
}

save_from_spreadsheet drawing.csv
save_from_spreadsheet scan.csv
expect_report spreadsheet 1 "--min-points 15"

make_part long ""
echo 53000,0,14000,0,0,1,flange,250 >> drawing.csv
expect_refusal flange ""

make_part long ""
echo 0,25000001,0 >> scan.csv
expect_refusal y_um ""

# Without the tab, the part is free to slide along its bends.
mounts="--mount base --mount wall"

make_part long "$dent"
expect_report unmeasured_region 1 "--min-points 16"

spring='if (x > 26000) height = 45 * (x - 26000) / 1000 + 5 * (x == 52000 && y == 4000)'
make_part long "$spring" half
expect_report sprung_flange 1 ""
