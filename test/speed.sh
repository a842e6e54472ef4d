#!/bin/sh
# Times the making of kites by the built program, $PROGRAM.
set -eu

# Plays the file `moves` within this many seconds. The other scripts run beside this one, so the
# best of three runs counts.
play_within() {
  for _ in 1 2 3; do
    code=0
    timeout "$1" "$PROGRAM" < moves > out || code=$?
    test "$code" = 124 || return "$code"
  done

  echo "$(head -n 1 moves): took over $1 seconds" >&2
  echo 'These times are for an optimized build, so run stet test with --thorough.' >&2
  return 1
}

# This pattern takes 3,477 drafts, where most of its kind take a few hundred.
printf 'new storm 12 545\nplan\n' > moves
play_within 2
cat > plan <<'END'
Storm 12 545, for a storm.
Places are in hands, right and up from the middle.
  A at (0, 65)
  B at (39, 52)
  C at (60, 25)
  D at (65, 0)
  E at (60, -25)
  F at (39, -52)
  G at (16, -63)
  H at (-16, -63)
  I at (-39, -52)
  J at (-63, -16)
  K at (-63, 16)
  L at (-39, 52)
Fixed poles: AB AL BC CD CE DF EF EG EH FG FI GH IJ IK JK KL
Paint: owl at (-35, 28), radius 13
Bundle: 30 30 60 70 75 80

END
tail -n 18 out | diff plan -

# Not every pattern can be timed. But a kite's time goes by its drafts, each of which has the same
# chance, so the unluckiest of a million patterns takes about 14 times the average. This allows for
# 35 times. With 12 points in a storm, that's over 10,000 drafts, which is where a pattern gives up.
for weather in storm calm; do
  for points in 12 11 10 9 8 7 6; do
    { echo "new $weather $points 1"; seq 34 | sed 's/.*/new/'; } > moves
    play_within 5
    grep -q "^Kite 47 of 47: .* $points 35$" out
  done
done
