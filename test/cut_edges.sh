#!/bin/sh
# Runs the built program, $PROGRAM, on plates and L, U and Z brackets whose drawings have both sides
# and the cut edges. The scan has the top and the cut edges, less what a clamp hides at one end.
# A good part must pass, and one with a dent must have that dent as its only flaw.
#
#   sh cut_edges.sh [PARTS]
set -eu

here=$(dirname "$0")
. "$here/helpers/common.sh"

# Takes a seed and the dent's depth.
make_part() { generate edged_part "" -v seed="$1" -v dent="$2"; }

passes() { inspect 0 && grep -q '^Part: pass' report; }

has_only_the_dent() {
  inspect 1 && areas | is_one_area '$1 == "base" && ($5 + 120) ^ 2 <= 20 ^ 2'
}

for seed in $(seq "${1:-12}"); do
  dent=$((seed % 2 * 120))
  make_part "$seed" "$dent"
  if [ "$dent" = 0 ]; then passes; else has_only_the_dent; fi || note_wrong "seed $seed"
done

finish
