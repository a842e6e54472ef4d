#!/bin/sh
# Plays the built program, $PROGRAM, through a pipe.
set -eu

printf 'AC\nnext\nBE\nquit\n' | "$PROGRAM" > out
grep -qF 'up it goes!' out
grep -qF 'BE would cross the painted star.' out
grep -qF 'You raised 1 of the 12 kites.' out

# The largest kite, with a hint from an empty frame and from a dead end.
printf 'kite 12\nhint\nAD CE IK DF GI AK\nhint\nremove AK\nHJ\n' | "$PROGRAM" > out
grep -qF 'You can finish from here.' out
grep -qF 'Try remove AK.' out
grep -qF 'up it goes!' out

# A line of three million bytes is refused, and the game goes on.
{ awk 'BEGIN { for (i = 0; i < 1000000; i++) printf "AC " }'; printf '\nAC\n'; } | "$PROGRAM" > out
grep -qF 'Nothing was changed.' out
grep -qF 'up it goes!' out

code=0
"$PROGRAM" --wrong 2> err || code=$?
test "$code" = 2
