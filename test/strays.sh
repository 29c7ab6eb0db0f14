#!/bin/sh
# Runs the built program, $PROGRAM, on plates and brackets with a hole, first as they were scanned
# and then with up to five strays. The strays must be listed, and must change nothing else. They
# must still be listed when --min-area-points makes every other area small.
#
# A part may have a dent or an unpunched hole, a hidden end, or a mounting surface with only a
# few points. Its scan may be much sparser than its drawing. A stray may be just five steps clear or
# meters away, in the base's plane, or in a clump.
#
#   sh strays.sh [PARTS]
set -eu

here=$(dirname "$0")
. "$here/helpers/common.sh"

# Takes a seed, and prints how many strays there are, the exit code without them, and the options.
make_part() { generate dusty_part "" -v seed="$1"; }

# Prints how many points are out of tolerance, how many of them are the dent, and the turn.
summary() {
  areas "$1" | awk '{ points += $3; if ($1 == "base" && ($5 + 150) ^ 2 < 20 ^ 2) dents += $3 }
    END { print points + 0, dents + 0 }'
  awk '/^The scan was turned/ { turn = $6 + 0 } END { print int(turn) }' "$1"
}

has_only_strays_added() {
  set -- "$1" $(summary clean) $(summary dusty)
  grep -q '^Part: FAIL' dusty && [ $(($2 + $1)) = "$5" ] && [ "$3" = "$6" ] &&
    [ $((($4 - $7) * ($4 - $7))) -le 25 ]
}

# Prints a report down to its table of areas, and then each region's totals of areas and of points.
totals() {
  sed '/^Areas out/q' "$1"
  areas "$1" | awk '
    { is_count = $2 ~ /^[0-9]/; areas[$1] += is_count ? $2 : 1; points[$1] += $(3 + is_count) }
    END { for (region in areas) print region, areas[region], points[region] }' | sort
}

lists_only_strays() {
  [ "$(totals counted)" = "$(totals dusty)" ] &&
    [ "$(areas counted | awk '$2 ~ /^(high|low)$/ { points += $3 } END { print points }')" = "$1" ]
}

# Takes the scan, a name for the report, the exit code and the options.
save_report() { scan=$1; inspect "$3" "$4" && cp report "$2"; }

for seed in $(seq "${1:-24}"); do
  set -- $(make_part "$seed")
  count=$1 clean_code=$2
  shift 2
  save_report clean.csv clean "$clean_code" "$*" &&
    save_report dusty.csv dusty 1 "$*" && has_only_strays_added "$count" &&
    save_report dusty.csv counted 1 "$* --min-area-points 1000000" && lists_only_strays "$count" ||
    note_wrong "seed $seed"
done

finish
