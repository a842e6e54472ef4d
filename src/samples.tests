// Kites and helpers that several modules' tests share.
import ./geometry { Disc, Point, Span }
import ./kite { Kite, Painting, ring_place }

pub fn span(name: Str) -> Span { Span.parse(name) else panic("not a span") }

pub fn spans(names: Str) -> List<Span> { names.words().map(name => span(name)) }

// A hexagon that lacks AB (65 hands) and has a sun across its long diagonals. Its short diagonals
// need 112 hands (BF, CE) or 113 (AC, AE, BD, DF).
pub fn hexagon() -> Kite {
  Kite {
    name: "Sample",
    story: "",
    points: List.filled_by(6, i => ring_place(6 * i)),
    fixed: spans("BC CD DE EF AF"),
    paintings: [Painting { name: "sun", disc: Disc { center: Point { x: 0, y: 0 }, radius: 9 } }],
    bundle: [70, 112, 112, 130],
  }
}
