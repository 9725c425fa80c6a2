#!/bin/sh
# Runs the built program, $PROGRAM, on the examples. It starts in an empty folder.
set -eu

examples=$(dirname "$0")/../examples

"$PROGRAM" "$examples/purchase.route" "$examples/laptops.history" > out
diff "$examples/laptops.out" out

"$PROGRAM" "$examples/purchase.route" - < "$examples/laptops.history" > out
diff "$examples/laptops.out" out

# This history has a refused stamp in it.
code=0
"$PROGRAM" "$examples/ringisho.route" "$examples/ringisho.history" > out || code=$?
test "$code" = 1
diff "$examples/ringisho.out" out

"$PROGRAM" --help | grep -q usage
