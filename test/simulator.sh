#!/bin/sh
# Tests that the built program, $PROGRAM, answers a frame as the built-in motor helper.
set -eu

test "$(echo '0 0 0 0 0' | "$PROGRAM" motors)" = '0 x=0.00 y=0.00 heading=0'
