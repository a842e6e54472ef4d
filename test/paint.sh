#!/bin/sh
# Paints the largest kites all over with the built program, $PROGRAM, which must still find an answer.
set -eu

for kite in 'kite 7' 'kite 12' 'new calm 12 999999' 'new storm 12 999999'; do
  {
    echo "$kite"
    awk 'BEGIN { for (x = -65; x <= 65; x++) for (y = -65; y <= 65; y++) print "paint butterfly", x, y, 9 }'
    echo hint
  } | timeout 30 "$PROGRAM" > out

  grep -qF 'it would touch the painted butterfly.' out
  grep -qF 'the kite could no longer be braced from its bundle.' out
  grep -qF 'You can finish from here.' out
done

# A name of three million letters is refused, and the game goes on.
awk 'BEGIN { printf "paint "; for (i = 0; i < 1000000; i++) printf "bee"; print " 20 0 12\nBD" }' | "$PROGRAM" > out
grep -qF 'Type paint, a name of 1 to 9 letters' out
grep -qF 'up it goes!' out
