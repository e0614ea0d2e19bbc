#!/bin/sh
# Runs the built program, $PROGRAM, in an empty folder.
set -e

"$PROGRAM" < /dev/null | grep -q 'LULLABY WITH FLOORBOARDS'
