#!/bin/sh
# Runs the built program, $PROGRAM, on the examples. It starts in an empty folder.
set -eu

examples=$(dirname "$0")/../examples

"$PROGRAM" "$examples/purchase.route" "$examples/laptops.history" > out
diff "$examples/laptops.out" out

"$PROGRAM" "$examples/purchase.route" - < "$examples/laptops.history" > out
diff "$examples/laptops.out" out

"$PROGRAM" --help | grep -q usage
