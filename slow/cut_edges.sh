#!/bin/sh
# Runs test/cut_edges.sh on more parts than the gate has time for. $PROGRAM is the built program.
exec sh "$(dirname "$0")/../test/cut_edges.sh" 200
