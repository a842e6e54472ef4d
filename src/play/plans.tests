// Printing a kite as it was handed out.
import ./player { reply_to }

test "plan gives the kite as it was handed out" {
  expect reply_to("plan") == """
    The Diamond, for calm weather.
    Places are in hands, right and up from the middle.
      A at (0, 65)
      B at (65, 0)
      C at (0, -65)
      D at (-65, 0)
    Fixed poles: AB AD BC CD
    Paint: none
    Bundle: 130
    """

  expect reply_to("kite 5;BG;flex;exact;plan") == """
    The Tree Frog, for calm weather.
    Places are in hands, right and up from the middle.
      A at (25, 60)
      B at (60, 25)
      C at (60, -25)
      D at (25, -60)
      E at (-25, -60)
      F at (-60, -25)
      G at (-60, 25)
      H at (-25, 60)
    Fixed poles: AB AH BC CD CE CF DE EF GH
    Paint: eye at (-24, 39), radius 11
    Paint: eye at (24, 39), radius 11
    Bundle: 95 100 105 130
    """

  expect reply_to("kite 12;PLAN") == """
    The Jaguar, for a storm.
    Places are in hands, right and up from the middle.
      A at (0, 65)
      B at (33, 56)
      C at (56, 33)
      D at (65, 0)
      E at (56, -33)
      F at (33, -56)
      G at (0, -65)
      H at (-33, -56)
      I at (-56, -33)
      J at (-65, 0)
      K at (-56, 33)
      L at (-33, 56)
    Fixed poles: AB AL BC BD BJ BL CJ DE EF EI FG GH HI JK JL KL
    Paint: paw at (-37, -17), radius 11
    Paint: jaguar at (0, -6), radius 19
    Paint: paw at (37, -17), radius 11
    Bundle: 65 65 65 105 115 125
    """
}

test "plan changes nothing, not even the flex that's shown" {
  (before, after) = (each("kite 5;BG;flex", "AC;snap AC"), each("exact", "flex", "undo"))
  expect reply_to("{before};plan;{after}") == reply_to("{before};{after}")
}
