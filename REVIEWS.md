# Reviews

## 2027-01-08, after `paint`

### Bugs
1. **A new kite can take more than five seconds.** This is minor, and rare.
   - Input: `new storm 12 545`, as the first line, in the program from `stet build`.
   - Right: the kite within five seconds. NOTES.md says "always within five", and the ticket for new
     kites said "even the largest within five".
   - Seen: 5.6 to 6.6 s in ten runs on an idle machine, nearly all of it CPU time. Three runs earlier
     took 4.2 to 5.3 s, so a faster machine may hide it. The kite does come.
   - It was the slowest of 15,920 storm kites of 12 points, which is under 2% of their patterns.
     Their median was about 0.35 s, one in eight took over a second, and patterns 202897, 402225 and
     402918 took about 4 s. No other weather or size took over 1.2 s.

I found no wrong answer, crash or lost work.

### For the owner to decide
- **The brush gives away answers.** On The Hummingbird, `paint o 20 0 9` touches nothing, and lies
  across just one of the eleven spans within reach, AD. It gets "the kite could no longer be braced
  from its bundle", which tells the player that AD is needed. The same rule keeps paint off the middle
  of The Diamond. The ticket doesn't list this refusal, but SPEC.md says that every kite can be
  braced. It's the open question in NOTES.md.
- **Long names can be unreadable.** On The Diamond, `paint butterfly 12 0 9` and then
  `paint sunflower 31 0 9` draw "buttersunflower". `AC` and then `paint butterfly 10 0 9` draw the
  brace through the name, though it misses the paint. NOTES.md allows both.

### What I tried
- About 147,000 lines of random play on 418 kites, handmade and new, against a separate model with its
  own geometry and rank test, which lists every answer. It checked each reply to `paint`, lashing,
  `remove`, `undo`, `reset`, `hint`, `spans`, `plan`, `snap`, `flex` and `exact`, visits to another
  kite, that each new kite has one answer, and that no line is over 80 columns. All agreed.
- 45,000 new kites, of every weather and size. None repeated another in its run of patterns, and
  every first picture showed all its letters, names and arrows.
- Tabs, CR LF, NUL, invalid UTF-8, an accented name, signs and leading zeros, the least 64-bit number,
  no final newline, `reset` twice, undoing past a `reset`, and piping the game into itself.
