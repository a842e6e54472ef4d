# Brace the Giant Kite

A structure puzzle for the terminal: lash a few bamboo poles across a great round kite, so that no
part of its frame can flex. Each of its twelve kites has a ring of lashing points, some fixed poles
and a bundle of spares, and most have paint that no pole may cross. Arrows show how the joints can
still shift. The last five are storm kites, which must stay stiff after losing any one pole.

## Playing

    stet build
    tmp/main

It reads and prints whole lines, and wants a UTF-8 terminal of 80 columns and about 35 rows.
`--no-color` turns the color off. You can also pipe moves in:

    printf 'AC\nnext\nspans\nhint\n' | tmp/main

| Type | To |
|-|-|
| `AC`, or `AC BD` | lash the shortest spare that reaches from A to C |
| `remove AC`, `undo`, `reset` | take braces off |
| `spans` | see where a pole could go, and how long it must be |
| `flex` | see the next way to flex, or the next pole that the kite can't lose |
| `snap AC` | see what would happen if that pole broke |
| `exact` | get the joints' places, and their exact speeds in the flex that's shown |
| `hint` | get one step toward an answer, from where you are |
| `kites`, `kite 3`, `next` | choose a kite |
| `look`, `help`, `quit` | draw the kite again, list the commands, or leave |

Counting poles isn't enough. The points lie exactly on one circle, where some frames flex that would
be stiff almost anywhere else. The third kite has an example.

## How sure it is

**Proved**
- If a frame is judged stiff, every small motion that no pole resists leaves its shape unchanged.
- A calm kite is judged ready just when it's stiff, and a storm kite just when it's also stiff
  without each one of its poles. The half that says "not ready" rests on the check below.
- Each brace has a spare of its own that is long enough, and no brace doubles another pole.
- No brace touches the paint.
- A brace is refused only if its span doesn't exist, has a pole, fails the paint test or is too long
  for every spare that's left. That the paint test refuses no clear span is only tested.

**Checked on every call.** Before a flex is used or shown, exact arithmetic confirms that it changes
the frame's shape and that no pole resists it. If that ever failed, the program would stop.

**Only tested**
- Every kite can be braced from its bundle, and its fixed poles are clear of the paint.
- Hints lead to an answer, and ask for a brace to come off only at a dead end.
- Taking a brace off, and undoing.
- Reading commands, and putting verdicts and flexes into words and pictures. The picture is rounded
  to characters, so its arrows are approximate. The numbers from `exact` aren't.
