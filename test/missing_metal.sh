#!/bin/sh
# Runs the built program, $PROGRAM, with --max-gap on U and Z brackets that lie any way around. Each
# drawing has one side, both, or the cut edges too, and the scan has either side or both. A good
# part must pass. One with metal missing must be INCOMPLETE, and have one bare area in that region.
#
#   sh missing_metal.sh [PARTS]
set -eu

here=$(dirname "$0")
. "$here/helpers/common.sh"

# Takes a seed and the flaw. Prints the options, with the limit that README.md says to choose.
make_part() { generate incomplete_part "" -v seed="$1" -v flaw="$2"; }

# Takes the region that must have just one bare area.
is_incomplete() {
  inspect 1 "$options" && grep -q '^Part: INCOMPLETE' report &&
    [ "$(grep -Ec "^$1 +bare" report)" = 1 ]
}

mounts="--mount base --mount wall"
for seed in $(seq "${1:-16}"); do
  case $((seed % 8)) in
    1) flaw=short_flange region=flange ;;
    3) flaw=wide_hole region=base ;;
    5) flaw=extra_hole region=wall ;;
    7) flaw=torn_bend region=bend1 ;;
    *) flaw=none ;;
  esac

  options=$(make_part "$seed" "$flaw")
  if [ "$flaw" = none ]; then inspect 0 "$options"; else is_incomplete "$region"; fi ||
    note_wrong "seed $seed"
done

finish
