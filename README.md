# Brace the Giant Kite

This is a structure puzzle for the terminal. Before a great round festival kite can be raised, its
frame has to hold its shape. You lash spare bamboo poles across it, and the program works out exactly
whether any part can still flex, and draws arrows to show how. It comes with twelve kites, makes new
ones on demand, and lets you paint any of them.

## Starting the game

Build the program, and then run it:

    stet build
    tmp/main

It reads and prints whole lines, and wants a UTF-8 terminal of 80 columns and about 35 rows.
`--no-color` turns the color off.

## How to brace a kite

A kite has a ring of lettered lashing points, some fixed poles between them, and a bundle of spares.
Type two letters, such as `AC`, to lash a spare between those points as a *brace*. The kite goes up as
soon as it's *stiff*, which means that none of its points can shift. The last five of the twelve are
storm kites, which must also stay stiff after losing any one pole.

Lengths are measured in *hands*, the game's only unit, and the ring is 130 hands across. A spare can
be used once, on any *span* between two points that's no longer than it is. No pole may cross the
paint. Poles swivel at their ends, and aren't tied where they cross each other.

You can type your moves or pipe them in. This goes to the second kite, braces it from A to C, and
shows the last reply:

    $ printf 'kite 2\nAC\n' | tmp/main | tail -n 27
                              . A  .
                         . . ⢀⠤⠊⠁⡋⠢⢄ .  .
                    . .   ⢀⠤⠊⠁   ⠐⡀ ⠉⠢⢄   . .
                  .    ⢀⠤⠊⠁       ⢂    ⠉⠢⢄    .
                 .  ⢀⠤⠊⠁           ⡂      ⠉⠢⢄   .
               . ⢀⠤⠊⠁              ⠐⡀        ⠉⠢⢄ .
              E⠤⠊⠁            ░░░░░ ⢂           ⠉⠢B
              ⠈••             ░star░ ⡂            ⡎
             . ⢱ ↘              ░░   ⠐⡀          ⢰⠁.
             .  ⡇                     ⢂          ⡇  .
             .  ⠸⡀                    ⠐⡀        ⡸   .
             .   ⢇                     ⢐       ⢀⠇   .
                 ⠘⡄                     ⢂      ⡸
             .    ⢣                     ⠐⡀    ⢠⠃   .
              .   ⠘⡄                     ⢐    ⡜   .
               .   ⢱                      ⢂  ⢰⠁  .
                 . ⠈⡆                     ⠐⡀ ⡎  .
                  . ⢸                      ⢐⢸ .
                    .D⠒⠒⠒⠒⠒⠒⠒⠒⠒⠒⠒⠒⠒⠒⠒⠒⠒⠒⠒⠒⠒⠒C
                     • . .              . .
                     •     .  . .  . .
                     ↓

    Spares: [125 on AC] 125
    The frame flexes.
    It can shift in one way: D↓ E↘

| Mark | What it means |
|-|-|
| `A` to `E` | These are the lashing points, which are also called joints. |
| `. . .` | This is the ring, at the edge of the kite's paper. It isn't a pole, and holds nothing. |
| A solid line, as from D to C | This is a fixed pole. |
| A dotted line, as from A to C | This is one of your braces. |
| `░star░` | This is a painting, with its name. |
| `••↘` | This arrow shows which way a point can shift. The faster it moves, the longer its arrow. |
| `× × ×` | This is a pole that's imagined broken, after `snap` or in a storm. There's none here. |
| `[125 on AC] 125` | One spare of 125 hands is on AC, and another is still in the bundle. |

The brace has made a stiff triangle of A, B and C, but D and E can still shift. A second brace, from A
to D, finishes the job:

    $ printf 'kite 2\nAC\nAD\n' | tmp/main | tail -n 4
    Spares: [125 on AC] [125 on AD]
    The frame holds. The ropes tighten, the crowd roars, and up it goes!
    Type next for the next kite.

Counting poles isn't enough. The points lie exactly on one circle, where some frames flex that would
be stiff almost anywhere else. The third kite has an example.

### Commands

| Type | To |
|-|-|
| `AC`, or `AC BD` | lash the shortest spare that reaches from A to C |
| `remove AC` | take a brace off |
| `paint heart 20 0 12` | add a round painting with that name, center and radius |
| `undo`, `reset` | take back your last change, or take off all your braces and paintings |
| `spans` | see where a pole could go, and how long it must be |
| `flex` | see the next way to flex, or the next pole that the kite can't lose |
| `snap AC` | see what would happen if that pole broke |
| `exact` | get the joints' places, and their exact speeds in the flex that's shown |
| `plan` | print the kite as it was handed out, for working on paper |
| `hint` | get one step toward an answer, from where you are |
| `kites`, `kite 3`, `next` | choose a kite |
| `new` | make a fresh kite, with this one's weather and number of points (6 if it has fewer) |
| `new storm 9 417` | make a kite with that weather, number of points and pattern, or go back to it |
| `look`, `help`, `quit` | draw the kite again, list the commands, or leave |

### New kites

`new storm 9 417` names a weather (`calm` or `storm`), 6 to 12 points and a pattern from 1 to 999999.
The same three always give the same kite, so you can come back to one or pass it to a friend. It
joins the end of the list until the game ends. A bare `new` takes the next pattern that isn't listed.
Each has exactly one answer, and where the picture is crowded, `plan` lists its points, poles, paint
and bundle.

A new kite should come within five seconds. These times were measured in January 2027, from starting
the program to its end, on patterns spread evenly from 1 to 999999, with four runs at once on four
cores.

| Kites | Patterns timed | Median | Slowest |
|-|-|-|-|
| Storm, 12 points | 50,000, which is 5% | 0.07 s | 1.1 s, for patterns 545 and 690145 |
| Storm, 6 to 11 points | 5,000 of each size | up to 0.04 s | 0.5 s |
| Calm, 6 to 12 points | 5,000 of each size | up to 0.04 s | 0.3 s |

A pattern is given up after 10,000 drafts, which take about 3 s for a storm kite of 12 points.

### Painting

`paint heart 20 0 12` adds a round painting named heart, with its center at (20, 0), measured as in
`plan`, and a radius of 12. A name has 1 to 9 letters from a to z, the center's numbers run from -65
to 65, and the radius from 9 to 40. It's then paint like any other, which no later brace may cross.
You can paint any kite, raised or not, as often as there's room. Each painting is one step to undo,
`reset` takes yours off, and `plan` leaves them out.

A painting must lie inside the ring, and touch neither the ring, another painting nor a pole. It must
also leave some way to brace the kite from its bundle, so The Diamond can't be painted in the middle.

A painting's name is drawn whole or not at all. If a pole, an arrow or another mark or name is in its
way, it's listed under the picture after "Not named in the picture:", and comes back when there's room.

## What's proved, and what's only tested

The proofs cover what the program works out, for any kite and any position. They don't cover reading
your commands, or putting the results into words and pictures, and they don't show that the game never
crashes or hangs. Those things are only tested.

Below, a kite is *ready* when it can be raised, and an *answer* is a set of braces from its bundle
that makes it ready.

### Proved

- **The verdict is right.** A kite is judged stiff just when every small motion that no pole resists
  leaves its shape unchanged. A calm kite is ready just when it's stiff, and a storm kite just when
  it's also stiff without each one of its poles. The poles that it "can't afford to lose" are exactly
  those that it would flex without.
- **Each flex is real.** It changes the frame's shape, and no pole resists it. When a frame "can shift
  in N ways", none is a mix of the others, and their mixes give every change of shape that it allows.
- **A brace is refused only for a true reason.** It's refused just when its span doesn't exist, has a
  pole, touches the paint or is too long for every spare that's left. Earlier spans in the same line
  count as lashed. No brace ever touches the paint or doubles another pole.
- **Each brace has a spare of its own.** It takes the shortest unused spare that reaches, and the
  same braces leave the same spares in any order of play. If no spare fits a brace, no other way of
  sharing out the bundle would have fitted it. Taking one brace off leaves the others on.
- **A line of braces is carried out as one step, or not at all.** Unless it names a span twice, it's
  accepted if its new braces all fit, or if those that it removes are all on. Undo goes back exactly
  one step. No line changes any kite but the one in play, or the copy of a kite as it was handed out.
- **Each hint is right.** A hint says that nothing more is needed just when the kite is ready. A
  brace that it suggests is accepted, and you can then finish with none coming off. It asks for one to
  come off just when you can't finish with them all. It names one that some answer does without, and
  if taking off a single brace would be enough, that one will do.
- **Painting never spoils a kite.** A painting is accepted just when it's inside the ring, touches no
  painting, touches no pole and leaves an answer. It's then one step to undo, and changes no pole,
  brace or spare. Otherwise nothing changes, and the first of those conditions to fail is the reason.
  That names the leftmost painting touched (the higher on a tie), or the first pole in the alphabet.
- **`new` disturbs nothing.** It changes no listed kite, braces or undo steps. It goes back to a kite
  that's listed, or else adds one that depends on nothing but its weather, points and pattern.
- **Each arrowhead is given a character of its own,** at most two from its arrow's tip. None is given
  a letter's, and they never take every × of a snapped pole.

### Checked as the game runs

New kites are drafted at random until one passes a check. It's proved that a kite which passes:

- has the weather and number of points that were asked for, half as many spares as points (rounded
  down), and a fixed pole at every point, none doubled;
- flexes at the start, and has exactly one answer, which uses every spare;
- has one to three named paintings, of radius 9 or more, which are inside the ring and touch neither
  each other nor a fixed pole, and would have a second answer if they were all gone;
- has a wrong way to lash the whole bundle that gives every point two poles, or three in a storm.

The proofs also rely on a few checks that would stop the program if they failed. A kite's bundle must
be in order, its fixed poles must end at its points, and its first three points mustn't be in line.
Dividing an equation by its common factor must leave no remainder. Each flex is confirmed before it's
used, though that check is proved to pass.

### Only tested

- **The twelve kites** can each be braced, and their fixed poles are clear of the paint. None is listed
  twice, which matters because the proofs would count the two as one.
- **Two formulas** say whether a painting is inside the ring, and whether two paintings touch. The
  proofs of painting and of new kites take both on trust.
- **Commands** are read and carried out as described, and runs of play are compared with a simple
  model. Braces and paintings stay on when you look at a kite or leave it, `plan` and `reset` use the
  kite as it was handed out, `flex` goes around every way or weak pole, and a bare `new` takes the
  right pattern.
- **A hint always comes.** Its search is compared with trying every set of braces, from every position
  of the twelve kites, and so is the whole hint on eight of them. Kites that a player has painted are
  tried on a sample.
- **Every allowed choice gives a new kite.** A pattern whose first 10,000 drafts fail gets the frame of
  pattern 1, which the tests make for each weather and size. It's tried on a sample that kites come in
  time, differ from each other, have readable pictures and stay the same from version to version.
- **The words and pictures** show what was worked out. Crowded random pictures are checked for every
  letter, a head near each arrow's tip, a × on a snapped pole, and names that are whole or listed. The
  program would stop if a head found no room. A picture is rounded to characters, so its arrows are
  approximate, but the numbers from `exact` aren't.

## Working on the program

These commands run the tests and the proofs. A change has to pass the last two, which take a few
minutes together.

    stet test                        # the tests, on fewer random inputs
    stet prove --thorough            # the proofs
    stet test --thorough --scripts   # the tests in full, and the scripts in test/

The script test/speed.sh gives 35 new kites of each kind the five seconds that one is allowed. It
needs the optimized build, so don't leave out `--thorough`.

The code is in src/, where each module's tests are beside it, and `stet prove --list-claims` lists its
claims. The tests in src/play/ type lines as a player would, with a file for each topic. SPEC.md is the
owner's brief, and NOTES.md has the rules that must always hold, along with the finer ones.
