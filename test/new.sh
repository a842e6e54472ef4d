#!/bin/sh
# Makes kites with the built program, $PROGRAM, and raises each by its hints.
set -eu

for weather in calm storm; do
  for points in 6 7 8 9 10 11 12; do
    # Each run starts afresh, so this also needs the same kite every time.
    echo "new $weather $points 999999" > moves
    for _ in $(seq $((points / 2))); do
      { cat moves; echo hint; } | timeout 5 "$PROGRAM" > out
      sed -n 's/^You can finish from here. Try \(..\)\.$/\1/p' out >> moves
    done

    { cat moves; echo quit; } | timeout 5 "$PROGRAM" > out
    grep -qF 'You raised 1 of the 13 kites.' out
  done
done
