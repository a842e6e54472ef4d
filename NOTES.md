# Notes

## Open questions about the spec
None.

## Rules that must always hold
1. A frame is called stiff only if none of its joints can shift, with no rounding in the verdict.
2. Any flex that's shown is real: it changes the kite's shape, and no pole resists it.
3. A storm kite is ready only if it stays stiff whichever one pole it loses, fixed pole or brace.
4. Each spare is used at most once, and only on a span that it's long enough for.
5. No pole crosses a painted area, and touching its edge counts as crossing.
6. Every kite can be braced from its bundle. So a player may not paint over a kite's last answer, even
   though the refusal can give a brace away. Any answer will do, even one that needs the present
   braces to come off.
7. Every allowed weather, number of points and pattern gives a new kite within five seconds. It's the
   same kite whatever was played before, and in every version. It keeps rules 1 to 6, and has exactly
   one answer, which uses every spare. Making it never changes another kite, its braces or its undo
   steps.
8. Painting never changes a pole, a brace, the bundle or another kite. A refused painting changes
   nothing, and one `undo` takes an accepted one back exactly.
9. Every picture shows each point's letter, a head of its own for each arrow that the words list,
   and a × along the pole if one is snapped.
10. Every painting's name is either whole in the picture or listed under it, and never both.

## Other rules that a player would notice
These are the ones that neither SPEC.md nor README.md gives.

### Bracing
- A spare can't be cut in two, or joined to another.
- Lengths are shown rounded up to whole hands, which is just the shortest spare that would reach.
- When a brace comes off, the others move to shorter spares where they can.
- A line is refused if it names a span twice. Its spans take spares in turn, and if one finds none
  that reaches, the refusal says which came before it.

### Flexes
- A frame that gives only to first order flexes, even if it would bind after moving a little. Motion
  out of the kite's plane is ignored.
- The ways that a frame can shift are shown with one part of it held still.
- After `snap`, `flex` goes around the ways to shift without that pole. But on a stiff storm kite that
  isn't ready, it goes on to the next pole that the kite can't lose, or to the first if the snapped
  pole isn't one of them.

### Getting around
- Any kite can be played at any time, and keeps its braces, paintings and undo steps while you visit
  another. It counts as raised for as long as it's ready, and every count includes the new kites.
- An empty line draws the kite again, and the end of the input ends the game. Nothing is saved
  between runs.
- `next` on the list's last kite mentions `new`, and so does raising that kite, or all of them.
- `plan` changes nothing, not even the flex that's shown. Its fixed poles are in alphabetical order,
  its spares shortest first, and its paintings' centers from left to right, the higher first on a tie.
- `new` and `paint` read capitals, commas and numbers as other commands do, so `NEW calm, 06, +1` is
  Calm 6 1. A line that starts with either word, but isn't in the form and ranges that README.md
  gives, changes nothing and is told what to type.
- `reset` is one step to undo, or no step if there's nothing to take off.

### New kites
- A new kite's paintings need only matter together: one of several may only rule out wrong braces.
- Its fixed poles are in one piece, with at most two gaps in the rim, and paint may close off a gap.
  It has at least as many spans within reach as points, less two.
- Patterns differ in their points, fixed poles, paint and bundle, though a rare repeat is allowed.
  Their pictures are as readable as the twelve's.
- A kite usually comes within a second, and `new storm 12 545`, one of the slowest, within two.
- A bare `new` takes the first pattern after the kite's own that isn't listed with that weather and
  number of points. The twelve count as pattern 0, and 1 follows 999999. If every pattern is listed,
  it goes to the next one.

### Paintings and the picture
- Names are shown in lower case, and may repeat.
- A kite's own paintings count as older than the player's. A brace that would cross several paintings
  is told of the oldest.
- A × or a head may cover an arrow's shaft, and a head may cover a ×. A head that would cover the last
  ×, a letter or an earlier joint's head moves to the nearest free character, at most two away.
- Names are placed last, oldest first, and afresh in each picture. Each goes across the middle of its
  painting, and may stick out over any shading and the ring's dots. It's left out if it would cover
  anything else, or join another name on its row, though its painting is still shaded.
- The names that were left out are listed just above "Spares:", in `plan`'s order, and wrapped like
  the lists of `spans`. There's one for each painting, even if two are alike. With none, there's no
  such line.
