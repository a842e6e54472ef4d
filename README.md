# Brace the Giant Kite

A structure puzzle for the terminal: lash a few bamboo poles across a great round kite, so that no
part of its frame can flex. Each of its twelve kites has a ring of lashing points, some fixed poles
and a bundle of spares, and most have paint that no pole may cross. Arrows show how the joints can
still shift. The last five are storm kites, which must stay stiff after losing any one pole. It
also makes new kites on demand, and lets you paint any kite.

## Playing

    stet build
    tmp/main

It reads and prints whole lines, and wants a UTF-8 terminal of 80 columns and about 35 rows.
`--no-color` turns the color off. You can also pipe moves in:

    printf 'AC\nnext\nspans\nhint\n' | tmp/main

| Type | To |
|-|-|
| `AC`, or `AC BD` | lash the shortest spare that reaches from A to C |
| `remove AC` | take a brace off |
| `paint heart 20 0 12` | add a round painting with that name, center and radius |
| `undo`, `reset` | take back your last change, or take off all your braces and paintings |
| `spans` | see where a pole could go, and how long it must be |
| `flex` | see the next way to flex, or the next pole that the kite can't lose |
| `snap AC` | see what would happen if that pole broke |
| `exact` | get the joints' places, and their exact speeds in the flex that's shown |
| `plan` | print the kite as it was handed out, for working on paper |
| `hint` | get one step toward an answer, from where you are |
| `kites`, `kite 3`, `next` | choose a kite |
| `new` | make a fresh kite, with this one's weather and number of points (6 if it has fewer) |
| `new storm 9 417` | make a kite with that weather, number of points and pattern, or go back to it |
| `look`, `help`, `quit` | draw the kite again, list the commands, or leave |

Counting poles isn't enough. The points lie exactly on one circle, where some frames flex that would
be stiff almost anywhere else. The third kite has an example.

## New kites

`new storm 9 417` names a weather (`calm` or `storm`), 6 to 12 points and a pattern from 1 to 999999.
The same three always give the same kite, so you can come back to one or pass it to a friend. It
joins the end of the list until the game ends. A bare `new` takes the next pattern that isn't listed.
Each has exactly one answer, and where the picture is crowded, `plan` lists its points, poles, paint
and bundle.

A kite should come within five seconds. These times were measured in January 2027, from starting the
program to its end, on patterns spread evenly from 1 to 999999, with four runs at once on four cores.

| Kites | Patterns timed | Median | Slowest |
|-|-|-|-|
| Storm, 12 points | 50,000, which is 5% | 0.07 s | 1.1 s, for patterns 545 and 690145 |
| Storm, 6 to 11 points | 5,000 of each size | up to 0.04 s | 0.5 s |
| Calm, 6 to 12 points | 5,000 of each size | up to 0.04 s | 0.3 s |

A pattern is given up after 10,000 drafts, which take about 3 s for a storm kite of 12 points.

## Painting

`paint heart 20 0 12` adds a round painting named heart, with its center at (20, 0), measured as in
`plan`, and a radius of 12. A name has 1 to 9 letters from a to z, the center's numbers run from -65
to 65, and the radius from 9 to 40. It's then paint like any other, which no later brace may cross.
You can paint any kite, raised or not, as often as there's room. Each painting is one step to undo,
`reset` takes yours off, and `plan` leaves them out.

A painting must lie inside the ring, and touch neither the ring, another painting nor a pole. It must
also leave some way to brace the kite from its bundle, so The Diamond can't be painted in the middle.

A painting's name is drawn whole or not at all. If a pole, an arrow or another mark or name is in its
way, it's listed under the picture after "Not named in the picture:", and comes back when there's room.

## How sure it is

The proofs cover any kite and any position, and not just the twelve kites here. They're about what
the program works out and, but for where arrowheads go, stop before that's put into words and
pictures. They don't show that a reply always comes: that the game never crashes or hangs is only
tested.

Below, a kite is *ready* when it can be raised, and an *answer* is a set of braces from its bundle
that makes it ready.

**Proved of stiffness**
- A calm kite is judged ready just when it's stiff: every small motion that no pole resists leaves
  its shape unchanged. A storm kite is ready just when it's also stiff without each one of its poles.
- The poles that a storm kite "can't afford to lose" are exactly those that it would flex without.
- Each flex changes the frame's shape, and no pole resists it.
- When a frame "can shift in N ways", none of them is a repeat or a mix of the others, and every
  motion that the poles allow changes the shape just as some mix of them does.

**Proved of braces**
- Each brace has a spare of its own that is long enough, and no brace doubles another pole.
- No brace touches the paint.
- A brace is refused just when its span doesn't exist, has a pole, touches the paint or is too long
  for every spare that's left, and the reason that's given is true. In a line of several, the spans
  before it count as lashed.
- A brace takes the shortest unused spare that reaches. The same braces leave the same spares,
  whatever the order of play. If a brace is refused for want of a spare, no other way of sharing out
  the bundle would have fitted it.
- Taking a brace off removes just that one. The others stay on, though they may change spares.
- A line that lashes or removes braces either changes nothing, or does all that it names as one step.
- Unless it names a span twice, a line of new braces is accepted if they all fit beside those that
  are on, and a removal is accepted if its braces are all on.
- Undo goes back exactly one step. No line changes any kite but the one in play.

**Proved of hints**
- A hint says that nothing more is needed just when the kite is ready.
- A brace that it suggests is accepted, and the kite can then be finished with none coming off.
- It asks for a brace to come off just when the kite can't be finished with them all on. It names
  one that some answer does without.
- If taking off a single brace would let you finish, the one that it names will do.

**Proved of painting**
- A painting is accepted just when it's inside the ring, touches no painting or pole, and leaves the
  kite an answer.
- An accepted one is added as one step to undo, and changes no pole, brace, spare or other kite.
- A refused one changes nothing. Its reason is the first that applies: the ring, a painting, a pole,
  or leaving no answer.
- If it touches several paintings, the leftmost is named, or the higher on a tie. If it touches
  several poles, the first in the alphabet is.
- The game keeps a copy of each kite as it was handed out, and no line changes that copy.

**Proved of asking for a kite**
- A line that's read as `new` changes no listed kite, braces or undo steps, not even those in play.
- A choice that's listed goes back to its kite. Any other adds one, which depends on nothing but its
  weather, points and pattern.

**Proved of arrowheads**
- Each head is given a character of its own, at most two from its arrow's tip. None is given a letter's,
  and they never take every × of a snapped pole. Finding the tips, letters and crosses, and drawing them
  all, is only tested. So is that there's always room, without which the program would stop.

**Checked on every new kite.** Kites are drafted at random until one passes a check. It's proved that
one which passes:
- has the weather and number of points that were asked for;
- has half as many spares as points, rounded down, and a fixed pole at every point, none doubled;
- flexes at the start, and has exactly one answer, which uses every spare;
- has one to three named paintings, of radius 9 or more, which are inside the ring and touch neither
  each other nor a fixed pole;
- would have a second answer if all its paint were gone;
- has a wrong way to lash the whole bundle that gives every point two poles, or three in a storm.

**Checked as it runs.** If one of these failed, the program would stop.
- Dividing an equation by its common factor leaves no remainder.
- Each flex is confirmed before it's used. This check is also proved to pass.
- A kite's bundle is in order, its fixed poles end at its points, and its first three points aren't
  in line. The proofs rely on this, and it's checked whenever a kite is made.

**Only tested**
- Each of the twelve kites can be braced from its bundle, and its fixed poles are clear of the paint.
  No fixed pole is listed twice, which matters because the proofs would count the two as one.
- The formulas for whether a painting is inside the ring, and whether two paintings touch. The proofs
  of painting and of new kites take both on trust.
- That your paintings stay on until `undo` or `reset` takes them off, and that a kite keeps its
  braces when you look at it, or leave it by `kite` or `next`.
- That `plan` prints the kite as it was handed out, and that `reset` goes back to that.
- That every allowed choice gives a kite, and soon. A pattern whose first 10,000 drafts all fail gets
  the frame of pattern 1, which is made in the tests for each weather and size. Not every pattern has
  been timed, so test/speed.sh has 35 kites of each kind come within the five seconds that one is
  allowed. It needs the optimized build from `stet test --thorough --scripts`.
- That patterns differ, that their pictures are readable, and that a later version makes the same
  kites. These are tried on a sample.
- Which pattern a bare `new` takes.
- Reading a command, and carrying out the right one. Runs of play, with `paint` and `reset`, are
  compared with a simple model.
- That `flex` goes around every way, or every pole that the kite can't lose.
- That a hint comes at all. The search is run from every position of all twelve kites, and compared
  with trying every set of braces. The whole hint is, too, on eight of them. Kites that a player has
  painted are tried on a sample.
- That a picture shows every letter, a head for each arrow and a × on a snapped pole, and that each
  name is either whole or listed. These are tried on crowded pictures that are made at random, and
  the names are compared with a simple model.
- Putting verdicts, flexes, hints, plans and lists into words and pictures. The picture is rounded
  to characters, so its arrows are approximate. The numbers from `exact` aren't.
