#!/bin/sh
# Tests the commands of the built program, $PROGRAM. It runs in an empty folder.
set -eu

test "$(echo '0 0 0 0 0' | "$PROGRAM" motors)" = '0 x=0.00 y=0.00 heading=0'
