#!/bin/sh
# Runs the built program, $PROGRAM, on the sample bracket, whose flaws are known.
set -eu

here=$(dirname "$0")
. "$here/helpers/common.sh"

mounts="--mount base --mount tab"

make_bracket() { sh "$here/../samples/bracket.sh" "$@"; }

expect_line() { grep -Eq -- "$1" report || fail "no line matches $1"; }

# Checks that the worst high or low area of a region peaks within the scan's noise of its flaw.
expect_peak() {
  areas | awk -v region="$1" -v kind="$2" -v flaw="$3" '
    $1 == region && $2 == kind { found = ($5 - flaw) ^ 2 <= 20 ^ 2; exit }
    END { exit !found }' || fail "$1 has no $2 area of about $3"
}

expect_flaws() {
  inspect 1
  for line in '^Part: FAIL' '^base \(mount\) +pass' '^tab \(mount\) +pass' '^bends +pass' \
    '^wall +FAIL' '^flange +FAIL'; do
    expect_line "$line"
  done
  expect_peak wall low -180
  expect_peak flange high 320
}

make_bracket 1000 700 good
inspect 0
expect_line '^Part: pass'

# A part doesn't pass without its report.
if [ -w /dev/full ]; then
  code=0
  "$PROGRAM" drawing.csv scan.csv $mounts > /dev/full 2> report || code=$?
  [ "$code" = 3 ] || fail "expected exit code 3 on a full disk, but got $code"
fi

make_bracket
expect_flaws

# That's the example in README.md, whose report is its first fenced block.
awk '/^```/ { fences++; next } fences == 1' "$here/../README.md" | diff - report

# A pipe, which only the plain reader takes.
cat scan.csv | "$PROGRAM" drawing.csv /dev/stdin $mounts | cmp report -

# A scan of one side, against a drawing of both that's coarse or has a million points.
for step in 1000 117; do
  make_bracket "$step" 300 bad solid
  expect_flaws
done

# A million points against a million.
make_bracket 83 81
expect_flaws
[ "$(awk '$2 ~ /^(pass|FAIL)$/ && NR > 1 { n += $3 } $2 == "(mount)" { n += $4 } END { print n + 1 }' report)" \
  -eq "$(wc -l < scan.csv)" ] || fail "some points weren't counted"

mv report on_all_cores
export STET_CORES=1
inspect 1
cmp report on_all_cores
