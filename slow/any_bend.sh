#!/bin/sh
# Runs test/any_bend.sh on more parts than the gate has time for. $PROGRAM is the built program.
exec sh "$(dirname "$0")/../test/any_bend.sh" 96
