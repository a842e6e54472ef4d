// Kites and helpers that several modules' tests share.
import ./frame { Frame }
import ./geometry { Coordinate, Disc, Length, Point, Span }
import ./kite { Kite, Painting, ring_place }

pub fn span(name: Str) -> Span { Span.parse(name) else panic("not a span") }

pub fn spans(names: Str) -> List<Span> { names.words().map(name => span(name)) }

pub fn spot(x: Coordinate, y: Coordinate, radius: Length, name: Str = "dot") -> Painting {
  Painting { name, disc: Disc { center: Point { x, y }, radius } }
}

// A hexagon that lacks AB (65 hands) and has a sun across its long diagonals. Its short diagonals
// need 112 hands (BF, CE) or 113 (AC, AE, BD, DF).
pub fn hexagon() -> Kite {
  Kite {
    name: "Sample",
    story: "",
    points: List.filled_by(6, i => ring_place(6 * i)),
    fixed: spans("BC CD DE EF AF"),
    paintings: [spot(0, 0, 9, "sun")],
    bundle: [70, 112, 112, 130],
  }
}

pub fn braced(kite: Kite, names: Str) -> Frame {
  var frame = Frame.new(kite)
  for brace in spans(names) {
    frame.lash(brace) catch _ { panic("a brace was refused") }
  }

  frame
}

// The frame with each set of these braces that its bundle allows.
pub fn every_frame(frame: Frame, open: [Span]) -> List<Frame> {
  var frames: List<Frame> = [frame]
  for i, brace in open {
    var next = copy frame
    next.lash(brace) catch _ { continue }
    frames.append(every_frame(next, open[i + 1..]))
  }

  frames
}

// A way to brace each kite in the catalog. None of them came from this program's own search.
pub const answers: List<Text> = [
  "AC",
  "AC AD",
  "AC",
  "CE AF CD",
  "CH BD EG FG",
  "AE GI FH GH",
  "DF EG GI HJ CD",
  "BE DF CE",
  "AD BH FH FG",
  "BE GI AC AH AB",
  "BI AD FH GI HJ",
  "AD CE IK DF GI HJ",
]
