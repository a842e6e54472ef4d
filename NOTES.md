# Notes

## Open questions about the spec
- **Does "any one pole" include the fixed poles?** It does here: a storm kite has to survive the
  loss of a fixed pole or of a brace.
- **Must a spare match its span exactly?** Not here. A spare fits any span up to its own length. It
  can't be cut in two, or joined to another.
- **Is a frame stiff if it gives only to first order?** Not here. The spec speaks of "a small motion
  that the present poles fail to resist", so such a frame flexes, even if it would bind after moving
  a little. Motion out of the kite's plane is ignored.

## Rules that must always hold
1. A frame is called stiff only if none of its joints can shift, with no rounding in the verdict.
2. Any flex that I'm shown is real: it changes the kite's shape, and no pole resists it.
3. A storm kite is ready only if it stays stiff whichever one pole it loses.
4. Each spare is used at most once, and only on a span that it's long enough for.
5. No pole crosses a painted area.
6. Every kite can be braced from its bundle.

## Other rules that a player would notice
- Poles swivel at their ends, and aren't tied where they cross each other.
- Painted areas are round, and a pole that touches the edge of one crosses it.
- Lengths are shown rounded up to whole hands, which is just the shortest spare that would reach.
- When a brace comes off, the others move to shorter spares where they can, so the order of play
  never wastes a long one.
- A line that names several spans is carried out whole or not at all, and is one step to undo. It's
  refused if it names a span twice. Its spans take spares in turn, and if one finds none that reaches,
  the refusal says which came before it.
- The "ways" that a frame can shift are independent ones, and any mix of them is a flex too. They're
  shown with one part of the frame held still.
- After `snap`, `flex` goes around the ways to shift without that pole. But on a stiff storm kite that
  isn't ready, it goes on to the next pole that the kite can't lose, or to the first if the snapped
  pole isn't one of them.
- Any kite can be played at any time, and keeps its braces while you visit another. It counts as
  raised for as long as it's ready. Nothing is saved between runs.
- An empty line draws the kite again, and the end of the input ends the game.
