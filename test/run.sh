#!/bin/sh
# Runs the built program, $PROGRAM, on the examples. It starts in an empty folder.
set -eu

examples=$(dirname "$0")/../examples

"$PROGRAM" "$examples/purchase.route" "$examples/laptops.history" > out
diff "$examples/laptops.out" out

"$PROGRAM" "$examples/purchase.route" - < "$examples/laptops.history" > out
diff "$examples/laptops.out" out

# This history has a refused stamp in it.
code=0
"$PROGRAM" "$examples/ringisho.route" "$examples/ringisho.history" > out || code=$?
test "$code" = 1
diff "$examples/ringisho.out" out

# Output that can't be written mustn't pass for a finished report.
if test -c /dev/full; then
  code=0
  "$PROGRAM" "$examples/purchase.route" "$examples/laptops.history" > /dev/full 2> err || code=$?
  test "$code" = 3
  grep -q 'the output is incomplete' err
fi

"$PROGRAM" --help | grep -q usage
