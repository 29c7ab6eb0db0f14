#!/bin/sh
# Runs test/missing_metal.sh on more parts than the gate has time for.
# $PROGRAM is the built program.
exec sh "$(dirname "$0")/../test/missing_metal.sh" 240
