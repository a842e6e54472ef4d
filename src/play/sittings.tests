// Whole sittings, with every word that the player gets back. To keep them short, the pictures are
// left out of the text, and checked by a fingerprint of all that the program would print.
import codec
import sha256
import ../session { Session }

fn is_picture(paragraph: Str) -> Bool { paragraph.char_list().any(mark => mark is '⠁'..='⣿') }

// In a transcript, the lines that the player types begin with $.
fn check_sitting(fingerprint: Str, transcript: Str) {
  var game = Session.new(false), rows = List<Text>()
  var printed = "{game.welcome()}\n\n"
  for row in transcript.lines() {
    line = row.strip_prefix("$") else continue
    reply = game.respond(line.trim())
    printed.add("{reply}\n\n")
    rows.push(row)
    for paragraph in reply.split_text("\n\n") {
      if not is_picture(paragraph) { rows.push(paragraph) }
    }
  }

  expect rows.join("\n") == transcript
  expect codec.hex(sha256.sha256(printed))[..16] == fingerprint
}

test "a hint leads out of a dead end" {
  transcript = """
    $ kite 3
    Kite 3 of 12: The Cartwheel
    A third spoke would look just right. Poles aren't tied where they cross,
    though.
    Make it stiff.
    Spares: 130
    The frame flexes.
    It can shift in one way: C← D← E↖ F↖
    $ CF
    Spares: [130 on CF]
    The frame flexes.
    It can shift in one way: C← D← E↖ F↖
    The bundle is empty. Type remove and a brace's letters to try it elsewhere.
    $ exact
    Places are in hands, right and up from the middle. Speeds are relative.
      A at (0, 65)    stays still
      B at (56, 33)   stays still
      C at (56, -33)  moves (-65, 0)
      D at (0, -65)   moves (-65, 0)
      E at (-56, -33) moves (-33, 56)
      F at (-56, 33)  moves (-32, 56)
    $ hint
    These braces can't all stay. Try remove CF.
    $ remove CF
    Spares: 130
    The frame flexes.
    It can shift in one way: C← D← E↖ F↖
    $ brace C, A
    Spares: [130 on AC]
    The frame holds. The ropes tighten, the crowd roars, and up it goes!
    Type next for the next kite.
    $ hint
    This kite needs nothing more.
    $ exit
    You raised 1 of the 12 kites.
    """

  check_sitting("1d4282d0b6f31388", transcript)
}

test "refused lines leave nothing to undo" {
  transcript = """
    $ kite 2
    Kite 2 of 12: The Morning Star
    No pole may cross the paint, and a spare only reaches so far.
    Make it stiff.
    Spares: 125 125
    The frame flexes.
    It can shift in 2 ways. This is way 1: A↙ E←
    $ AC CA
    AC is named twice. Nothing was changed.
    $ AC BE
    BE would cross the painted star. Nothing was changed.
    $ BD
    BD needs 126 hands, and the longest spare left is 125.
    $ AZ
    This kite's lashing points are A to E.
    $ AB
    AB already has a pole.
    $ add a d
    Spares: [125 on AD] 125
    The frame flexes.
    It can shift in one way: B↙ C↓
    $ hint
    You can finish from here. Try AC.
    $ remove AB
    AB is a fixed pole.
    $ remove AD AC
    There's no brace on AC. Nothing was changed.
    $ remove AD AD
    AD is named twice. Nothing was changed.
    $ spans
    Within reach: AC=124
    No spare left reaches: BD=126 CE=126
    Across the paint: BE
    $ undo
    Spares: 125 125
    The frame flexes.
    It can shift in 2 ways. This is way 1: A↙ E←
    $ undo
    There's nothing to undo on this kite.
    """

  check_sitting("b414792b83253702", transcript)
}

test "a line of several spans is one step" {
  transcript = """
    $ kite 5
    Kite 5 of 12: The Tree Frog
    Only one spare is really long. Where is it needed most?
    Make it stiff.
    Spares: 95 100 105 130
    The frame flexes.
    It can shift in 4 ways. This is way 1: A↗ H↘
    $ BG AF
    AF needs 121 hands, and the longest spare left is 105. That's after lashing
    BG. Nothing was changed.
    $ FG EG BD
    Spares: [95 on FG] [100 on EG] [105 on BD] 130
    The frame flexes.
    It can shift in one way: A↗ H↘
    $ remove FG
    Spares: [95 on EG] [100 on BD] 105 130
    The frame flexes.
    It can shift in 2 ways. This is way 1: A↙ H↖
    $ undo
    Spares: [95 on FG] [100 on EG] [105 on BD] 130
    The frame flexes.
    It can shift in one way: A↗ H↘
    $ undo
    Spares: 95 100 105 130
    The frame flexes.
    It can shift in 4 ways. This is way 1: A↗ H↘
    $ undo
    There's nothing to undo on this kite.
    """

  check_sitting("7c455898e6594b4b", transcript)
}

test "snap and flex in a storm" {
  transcript = """
    $ kite 8
    Kite 8 of 12: The Rain Cloud
    The wind is rising. From now on, any one pole may snap.
    Storm kite: it must stay stiff after losing any one pole.
    Spares: 120 125 130
    The frame flexes.
    It can shift in 2 ways. This is way 1: B↗ C↖
    $ BF DF
    Spares: [120 on BF] [125 on DF] 130
    The frame is stiff, but it can't afford to lose any of its poles.
    Without AB (×) it can shift in one way: B↓ C↘
    $ snap BC
    Spares: [120 on BF] [125 on DF] 130
    The frame is stiff, but it can't afford to lose any of its poles.
    Without BC (×) it can shift in one way: C↘
    $ flex
    Spares: [120 on BF] [125 on DF] 130
    The frame is stiff, but it can't afford to lose any of its poles.
    Without CD (×) it can shift in one way: C←
    $ exact
    Without CD it can shift like this.
    Places are in hands, right and up from the middle. Speeds are relative.
      A at (0, 65)    stays still
      B at (56, 33)   stays still
      C at (56, -33)  moves (-1, 0)
      D at (0, -65)   stays still
      E at (-56, -33) stays still
      F at (-56, 33)  stays still
    $ reset
    Spares: 120 125 130
    The frame flexes.
    It can shift in 2 ways. This is way 1: B↗ C↖
    $ BF CE BE
    Spares: [120 on BF] [125 on CE] [130 on BE]
    The frame is stiff, but it can't afford to lose: BE.
    Without BE (×) it can shift in one way: C← D← E←
    The bundle is empty. Type remove and a brace's letters to try it elsewhere.
    $ snap AB
    Spares: [120 on BF] [125 on CE] [130 on BE]
    The frame is stiff, but it can't afford to lose: BE.
    Without AB (×) it would still be stiff.
    The bundle is empty. Type remove and a brace's letters to try it elsewhere.
    $ flex
    Spares: [120 on BF] [125 on CE] [130 on BE]
    The frame is stiff, but it can't afford to lose: BE.
    Without BE (×) it can shift in one way: C← D← E←
    The bundle is empty. Type remove and a brace's letters to try it elsewhere.
    $ remove BF
    Spares: [120 on CE] 125 [130 on BE]
    The frame is stiff, but it can't afford to lose any of its poles.
    Without AB (×) it can shift in one way: A→ F→
    $ DF
    Spares: [120 on CE] [125 on DF] [130 on BE]
    The frame holds. The ropes tighten, the crowd roars, and up it goes!
    Type next for the next kite.
    $ snap AC
    There's no pole on AC.
    $ exact
    There's no flex to measure.
    """

  check_sitting("571a294291e2354e", transcript)
}

test "a bare new" {
  transcript = """
    $ new calm 6 2
    Kite 13 of 13: Calm 6 2
    To play it another day, type new calm 6 2.
    Make it stiff.
    Spares: 45 75 120
    The frame flexes.
    It can shift in 3 ways. This is way 1: A↑
    $ kite 1
    Kite 1 of 13: The Diamond
    Four poles fold flat in the first breeze. Type AC to brace them.
    Make it stiff.
    Spares: 130
    The frame flexes.
    It can shift in one way: C↘ D↘
    $ new
    Kite 14 of 14: Calm 6 1
    To play it another day, type new calm 6 1.
    Make it stiff.
    Spares: 80 105 130
    The frame flexes.
    It can shift in 3 ways. This is way 1: C←
    $ new
    Kite 15 of 15: Calm 6 3
    To play it another day, type new calm 6 3.
    Make it stiff.
    Spares: 50 60 115
    The frame flexes.
    It can shift in 3 ways. This is way 1: B↖ C↑
    $ new storm 6 999999
    Kite 16 of 16: Storm 6 999999
    To play it another day, type new storm 6 999999.
    Storm kite: it must stay stiff after losing any one pole.
    Spares: 60 120 130
    The frame flexes.
    It can shift in 2 ways. This is way 1: E↘
    $ new
    Kite 17 of 17: Storm 6 1
    To play it another day, type new storm 6 1.
    Storm kite: it must stay stiff after losing any one pole.
    Spares: 50 130 130
    The frame flexes.
    It can shift in 2 ways. This is way 1: A↓ B↓
    $ kites
       1  The Diamond       calm
       2  The Morning Star  calm
       3  The Cartwheel     calm
       4  The Harvest Moon  calm
       5  The Tree Frog     calm
       6  The Orchard       calm
       7  The Noon Sun      calm
       8  The Rain Cloud    storm
       9  The Hummingbird   storm
      10  The Marigolds     storm
      11  The Volcano       storm
      12  The Jaguar        storm
      13  Calm 6 2          calm
      14  Calm 6 1          calm
      15  Calm 6 3          calm
      16  Storm 6 999999    storm
    > 17  Storm 6 1         storm
    $ quit
    You raised 0 of the 17 kites.
    """

  check_sitting("0c383a08a53c9e84", transcript)
}

test "help, and lines that aren't understood" {
  transcript = """
    $ ?
    Lash spare poles between the lettered points until none of them can shift.
    A pole is tied only at its two ends, where it can swivel. A spare fits any
    span up to its length in hands, and no pole may cross the paint (░).
    Fixed poles are drawn solid, and your braces dotted. Arrows show a flex.
      AC          lash the shortest spare that reaches from A to C
      AC BD       lash several at once
      remove AC   take a brace off, and put it back in the bundle
      paint heart 20 0 12
                  add a round painting: a name of 1 to 9 letters, its center's
                  place as in plan (-65 to 65), and a radius from 9 to 40
      undo        take back your last change to this kite
      reset       take off every brace, and every painting of yours
      spans       list where a pole could go, and how long it must be
      flex        show the next way to flex, or the next pole it can't lose
      snap AC     see what would happen if that pole broke (×)
      exact       give the numbers behind the flex that's shown
      plan        print the kite as it was handed out, for working on paper
      hint        get one step toward an answer, from where you are
      look        draw the kite again
      kites       list the kites
      kite 3      go to a kite
      next        go to the next kite
      new         make a fresh kite, with this one's weather and size
      new storm 9 417
                  make that kite, or go back to it: calm or storm, 6 to 12
                  points, and a pattern from 1 to 999999
      help        show this
      quit        leave
    $
    Kite 1 of 12: The Diamond
    Four poles fold flat in the first breeze. Type AC to brace them.
    Make it stiff.
    Spares: 130
    The frame flexes.
    It can shift in one way: C↘ D↘
    $ quit now
    I didn't follow that. Type two letters, such as AC, to lash a brace, or type help.
    $ kite x
    I didn't follow that. Type two letters, such as AC, to lash a brace, or type help.
    $ remove
    I didn't follow that. Type two letters, such as AC, to lash a brace, or type help.
    $ AA
    I didn't follow that. Type two letters, such as AC, to lash a brace, or type help.
    $ snap AB CD
    I didn't follow that. Type two letters, such as AC, to lash a brace, or type help.
    """

  check_sitting("a5575e8507ffa164", transcript)
}
