# Helpers for the scripts that check a generated bracket with a tab against saved reports. Set
# $reports to the folder of those.
. "$here/helpers/common.sh"

mounts="--mount base --mount wall --mount tab"

# Takes the shape, which is "z", "long", "solid" or "channel", and an awk statement that's run for
# each scanned point. That can change x, y, z or height, or set `gone`, and has k to work with. A
# third argument turns the scan around.
make_part() {
  generate tabbed_bracket "function change_point(region,  k) { $2 }" \
    -v shape="$1" -v half_turn="${3:-}"
}

# Takes the report's name, the exit code and the options.
expect_report() {
  inspect "$2" "$3"
  diff "$reports/$1.txt" report
}

# Takes a word that the message must have, and the options.
expect_refusal() {
  inspect 2 "$2"
  [ ! -s report ]
  grep -q -e "$1" error
}
