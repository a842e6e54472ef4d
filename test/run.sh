#!/bin/sh
# Plays the built program, $PROGRAM, through a pipe.
set -eu

printf 'AC\nnext\nBE\nquit\n' | "$PROGRAM" > out
grep -qF 'up it goes!' out
grep -qF 'BE would cross the painted star.' out
grep -qF 'You raised 1 of the 12 kites.' out

code=0
"$PROGRAM" --wrong 2> err || code=$?
test "$code" = 2
