# Helpers for the scripts that inspect brackets with any bend, which are mounted on their base.
. "$here/helpers/common.sh"

# Takes awk statements that change the settings in bent_bracket.awk. Lengths are in µm, and angles
# in degrees. Writes drawing.csv and scan.csv, and sets $turn and $bump to what should be reported.
make_bracket() {
  set -- $(generate bent_bracket "function change_settings() { $1 }")
  turn=$1 bump=$2
}

is_in_place() {
  awk -v turn="$turn" '/^The scan was turned/ { is_near = ($6 - turn) ^ 2 < 1 }
    END { exit !is_near }' report
}

# Takes settings for make_bracket, and a command that checks the bracket.
expect() {
  settings=$1
  shift
  make_bracket "$settings"
  "$@" || note_wrong "$settings, where $* is false"
}
