# What every script uses to run the built program, $PROGRAM, and to read its report. Set $here to
# the test folder first.

# A script may change these.
drawing=drawing.csv scan=scan.csv mounts="--mount base"

# Takes the name of a generator in this folder, any more awk that it needs, and options for awk.
generate() {
  generator="$(cat "$here/helpers/random.awk" "$here/helpers/strip.awk" "$here/helpers/$1.awk")
$2"
  shift 2
  awk "$@" "$generator"
}

fail() { echo "$1"; cat report; exit 1; }

# Takes the exit code to expect, and any more options. Writes the files report and error.
inspect() {
  code=0
  "$PROGRAM" "$drawing" "$scan" $mounts ${2:-} > report 2> error || code=$?
  [ "$code" = "$1" ] || { echo "expected exit code $1, but got $code"; cat report error; return 1; }
}

# Prints the rows of a report's table of areas out of tolerance. The fields of a listed area are its
# region, high or low, its points, its width, its peak, and the peak's x, y and z.
areas() { awk 'is_area; $2 == "Area" { is_area = 1 }' "${1:-report}"; }

# Takes an awk condition on those fields, and tells whether the only row on its input meets it.
is_one_area() { awk "{ is_met = $1 } END { exit !(NR == 1 && is_met) }"; }

# A script that tries many parts notes each wrong one, and goes on.
wrong_count=0
note_wrong() { echo "wrong report for $1"; cat report; wrong_count=$((wrong_count + 1)); }
finish() { [ "$wrong_count" = 0 ] || { echo "$wrong_count wrong reports"; exit 1; }; }
