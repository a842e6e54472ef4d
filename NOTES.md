# Notes

## Open questions about the spec
- **Does "any one pole" include the fixed poles?** It does here: a storm kite has to survive the
  loss of a fixed pole or of a brace.
- **Must a spare match its span exactly?** Not here. A spare fits any span up to its own length. It
  can't be cut in two, or joined to another.
- **Is a frame stiff if it gives only to first order?** Not here. The spec speaks of "a small motion
  that the present poles fail to resist", so such a frame flexes, even if it would bind after moving
  a little. Motion out of the kite's plane is ignored.

## Rules that must always hold
1. A frame is called stiff only if none of its joints can shift, with no rounding in the verdict.
2. Any flex that I'm shown is real: it changes the kite's shape, and no pole resists it.
3. A storm kite is ready only if it stays stiff whichever one pole it loses.
4. Each spare is used at most once, and only on a span that it's long enough for.
5. No pole crosses a painted area.
6. Every kite can be braced from its bundle.
