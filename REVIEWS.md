# Reviews

## 2027-01-08, after `paint`

### Bugs
1. **A new kite can take more than five seconds.** This is minor, and rare.
   - Input: `new storm 12 545`, as the first line, in the program from `stet build`.
   - Right: the kite within five seconds. NOTES.md says "always within five", and the ticket for new
     kites said "even the largest within five".
   - Seen: 5.6 to 6.6 s in ten runs on an idle machine, nearly all of it CPU time. Three runs earlier
     took 4.2 to 5.3 s, so a faster machine may hide it. The kite does come.
   - It was the slowest of 15,920 storm kites of 12 points, which is under 2% of their patterns.
     Their median was about 0.35 s, one in eight took over a second, and patterns 202897, 402225 and
     402918 took about 4 s. No other weather or size took over 1.2 s.

I found no wrong answer, crash or lost work.

### For the owner to decide
- **The brush gives away answers.** On The Hummingbird, `paint o 20 0 9` touches nothing, and lies
  across just one of the eleven spans within reach, AD. It gets "the kite could no longer be braced
  from its bundle", which tells the player that AD is needed. The same rule keeps paint off the middle
  of The Diamond. The ticket doesn't list this refusal, but SPEC.md says that every kite can be
  braced. It's the open question in NOTES.md.
- **Long names can be unreadable.** On The Diamond, `paint butterfly 12 0 9` and then
  `paint sunflower 31 0 9` draw "buttersunflower". `AC` and then `paint butterfly 10 0 9` draw the
  brace through the name, though it misses the paint. NOTES.md allows both.

### What I tried
- About 147,000 lines of random play on 418 kites, handmade and new, against a separate model with its
  own geometry and rank test, which lists every answer. It checked each reply to `paint`, lashing,
  `remove`, `undo`, `reset`, `hint`, `spans`, `plan`, `snap`, `flex` and `exact`, visits to another
  kite, that each new kite has one answer, and that no line is over 80 columns. All agreed.
- 45,000 new kites, of every weather and size. None repeated another in its run of patterns, and
  every first picture showed all its letters, names and arrows.
- Tabs, CR LF, NUL, invalid UTF-8, an accented name, signs and leading zeros, the least 64-bit number,
  no final newline, `reset` twice, undoing past a `reset`, and piping the game into itself.

## 2027-01-08, a second look

### Bugs
I found no new bug. The code hasn't changed, so the one above still stands, though
`new storm 12 545` took 4.6 to 4.8 s in three runs this time.

### For the owner to decide
These are all in the picture, and none changes a verdict. README.md says that the picture is rounded
to characters, but not that it can lose these marks.
- **Arrows cover names that fit their paintings.** `kite 3` and then `paint owl 36 -30 9` draw "o←l",
  and `paint z 36 -30 9` in its place shows no name at all. A kite's own names are hit too, once play
  begins: `new storm 7 111` and then `CE` draw "↘ish". Part of a name was covered in about 2% of the
  pictures from play on the twelve, and 3% on new kites.
- **A player's long name can overwrite one of the kite's own.** `kite 9` and then
  `paint sunflower -18 0 9` draw "sunflowerird". NOTES.md lets a name that sticks out be covered, but
  here it's "bird", which fits its painting, that loses a letter.
- **A snapped pole can have no ×.** `new storm 10 4`, `snap BC`, `flex`, `flex` says "Without BC (×)",
  but B's arrow lies along BC, and the picture has no × in it.
- **One arrow can hide another's head.** `new storm 12 71`, `snap CE`, `flex`, `flex` lists five joints
  that move, but draws four arrowheads, and none for K. This and the missing × came up 20 times in
  170,000 pictures, and never on the twelve.

### What I tried
- Those 170,000 pictures, after braces, `snap` and `flex`, on the twelve and over 1,400 new kites. For
  half of them I also checked `exact`: no standing pole resisted its speeds, they matched the listed
  arrows, and no line was over 80 columns. The slowest hint took 0.23 s.
- A small painting at every third hand across all twelve kites, with names of 1, 3 and 9 letters.
  The slowest of about 23,000 took 0.12 s.
- Repeats in disguise, in 2,000 patterns each of calm and storm with 6 and 7 points. No two differed
  in their paint alone. All kept NOTES.md's rules on one piece, gaps in the rim and spans within reach.
- Raising 200 storm kites of 12 points by hints in one sitting, with a bare `new` passing from pattern
  999999 to 1. The counts were right. Raising a kite slows as the list grows, to 0.6 s for the last.
- A pseudo-terminal, with color and without, which gave the same text. Ctrl-C while a kite is being
  made, Ctrl-D within a line, an arrow key, and the signals to resize, stop, resume and hang up.
- Input that's closed, a folder or non-blocking, unknown options, a byte order mark, words that look
  like spans (`ok`, `if he`), text copied from `spans` and `plan`, and numbers such as `1_0` and `0x2`.
