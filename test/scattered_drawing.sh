#!/bin/sh
# Runs the built program, $PROGRAM, on a saved scan of a perfect bracket, whose reference points are
# scattered. It must pass.
set -eu

here=$(dirname "$0")
. "$here/helpers/common.sh"

drawing=$here/saved_parts/scattered_drawing.csv scan=$here/saved_parts/scattered_scan.csv
inspect 0
