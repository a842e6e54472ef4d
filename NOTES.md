# Notes

## Open questions about the spec
None.

## Rules that must always hold
1. A frame is called stiff only if none of its joints can shift, with no rounding in the verdict.
2. Any flex that I'm shown is real: it changes the kite's shape, and no pole resists it.
3. A storm kite is ready only if it stays stiff whichever one pole it loses.
4. Each spare is used at most once, and only on a span that it's long enough for.
5. No pole crosses a painted area.
6. Every kite can be braced from its bundle. So a player may not paint over a kite's last answer, even
   though the refusal can give a brace away.
7. Every new kite keeps rules 1 to 6, and has exactly one answer, which uses every spare.
8. The same weather, points and pattern always give the same kite, whatever was played before, and
   in every version. Every allowed choice gives one within five seconds.
9. Making a kite never changes another kite, its braces or its undo steps.
10. Painting never changes a pole, a brace, the bundle or another kite.
11. A refused painting changes nothing, and `undo` takes an accepted one back exactly.
12. Every picture shows each point's letter, a head of its own for each arrow that the words list,
    and a × along the pole if one is snapped.
13. Every painting's name is either whole in the picture or listed under it, and never both.

## Other rules that a player would notice
- The pole that a storm takes may be a fixed pole or a brace.
- A spare fits any span up to its own length. It can't be cut in two, or joined to another.
- A frame that gives only to first order flexes, even if it would bind after moving a little. Motion
  out of the kite's plane is ignored.
- Poles swivel at their ends, and aren't tied where they cross each other.
- Painted areas are round, and a pole that touches the edge of one crosses it.
- Lengths are shown rounded up to whole hands, which is just the shortest spare that would reach.
- When a brace comes off, the others move to shorter spares where they can, so the order of play
  never wastes a long one.
- A line that names several spans is carried out whole or not at all, and is one step to undo. It's
  refused if it names a span twice. Its spans take spares in turn, and if one finds none that reaches,
  the refusal says which came before it.
- The "ways" that a frame can shift are independent ones, and any mix of them is a flex too. They're
  shown with one part of the frame held still.
- A × or a head may cover an arrow's shaft, and a head may cover a ×. A head that would cover the last
  ×, a letter or an earlier joint's head moves to the nearest free character, at most two away.
- After `snap`, `flex` goes around the ways to shift without that pole. But on a stiff storm kite that
  isn't ready, it goes on to the next pole that the kite can't lose, or to the first if the snapped
  pole isn't one of them.
- Any kite can be played at any time, and keeps its braces and paintings while you visit another. It
  counts as raised for as long as it's ready. Nothing is saved between runs.
- An empty line draws the kite again, and the end of the input ends the game.
- A new kite has half as many spares as points, rounded down, and a fixed pole at every point, none
  doubled. It flexes at the start.
- It comes with one to three named paintings, of radius 9 or more, inside the ring, and touching
  neither each other nor a fixed pole. They need only matter together: with all of them gone it would
  have a second answer, but one of several may only rule out wrong braces.
- It can't be solved by counting: some wrong way of lashing its whole bundle also gives every point
  two poles, or three in a storm.
- Patterns differ in their points, fixed poles, paint and bundle, though a rare repeat is allowed.
  Their pictures are as readable as the twelve's. A kite usually comes within a second, and
  `new storm 12 545`, one of the slowest, within two.
- A new kite's fixed poles are in one piece, with at most two gaps in the rim, and paint may close
  off a gap. It has at least as many spans within reach as points, less two.
- A new kite joins the end of the list, and every count includes it. Asking for one that's listed
  goes back to it, with its braces, paintings and undo steps.
- A bare `new` keeps the kite's weather and number of points (6 if it has fewer), and takes the first
  pattern after its own that isn't listed with those. The twelve count as pattern 0, and 1 follows
  999999. If every pattern is listed, it goes to the next one.
- `new` reads capitals, commas and numbers as other commands do, so `NEW calm, 06, +1` is Calm 6 1.
  Any other line whose first word is `new` changes nothing, and is told how to ask.
- `next` on the list's last kite mentions `new`, and so does raising that kite, or all of them.
- `plan` changes nothing, not even the flex that's shown. Its fixed poles are in alphabetical order,
  its spares shortest first, and its paintings from left to right, the higher first on a tie. It
  leaves out the player's paintings.
- `paint` takes a name of 1 to 9 letters from a to z, two numbers from -65 to 65 and a radius from 9
  to 40, read as in `new`. Any other line whose first word is `paint` changes nothing, and is told how
  to paint. Names are shown in lower case, and may repeat.
- A painting is refused for the first of these that applies: it touches or leaves the ring; it touches
  a painting (the one whose center is leftmost is named, the higher on a tie); it touches a fixed pole
  or a brace (the first alphabetically is named); or it would leave the kite with no answer.
- Any answer will do for that, even one that needs the present braces to come off.
- Each painting is one step to undo. `reset` takes off the player's paintings and braces as one step,
  or as no step if there are none.
- A brace that would cross several paintings is told of the oldest, and the kite's own come first.
- A name is drawn across the middle of its painting, and may stick out over any shading and the ring's
  dots. Names are placed last, oldest first, and the kite's own before the player's.
- A name is left out if it would cover a pole, a ×, a shaft, a head or a point's letter, or overlap a
  name that's been drawn, or join one on its row. Its painting is still shaded, and each picture is
  worked out afresh.
- The names that were left out are listed just above "Spares:", in `plan`'s order, and wrapped like
  the lists of `spans`. There's one for each painting, even if two are alike. With none, there's no
  such line.
