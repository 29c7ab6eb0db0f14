#!/bin/sh
# Runs test/strays.sh on more parts than the gate has time for. $PROGRAM is the built program.
exec sh "$(dirname "$0")/../test/strays.sh" 400
