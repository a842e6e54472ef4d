// Helpers that read the game's replies, from their text alone.
import big { Integer }
import ../geometry { Span, all_spans }

pub const raised = "up it goes!"

// The picture at the top of a reply.
pub fn picture_in(reply: Str) -> Str { reply.cut_text("\n\n").0 }

// The braces that a reply shows on its line of spares.
pub fn braces_shown(reply: Str) -> Set<Span> {
  Set.of(all_spans(12).filter(span => reply.contains(" on {span.name()}]")))
}

// The pole that a reply imagines lost.
pub fn pole_left_out(reply: Str) -> Span? { Span.parse((try reply.cut_text("Without ").1)[..2]) }

// Reads "(x, y)" from the start of the text.
fn read_pair(text: Str) -> List<Integer> {
  text.trim_prefix("(")
    .cut(')').0
    .split_text(", ")
    .map(n => Integer.parse_decimal(n) else panic("not a number"))
}

// Works out from the printed numbers alone whether the distance across a span would change.
pub fn is_strained(table_text: Str, span: Span) -> Bool {
  rows = table_text.lines().filter(row => row.contains(" at ("))
  var total = Integer.from_int(0)
  (from, to) = (rows[span.from], rows[span.to])
  places = [from, to].map(row => read_pair(row.cut_text(" at ").1 else panic("no place")))
  speeds = [from, to].map(row => read_pair(row.cut_text("moves ").1 else "(0, 0)"))
  for axis in 0..2 {
    total =
      total.add(places[1][axis].sub(places[0][axis]).mul(speeds[1][axis].sub(speeds[0][axis])))
  }

  not total.is_zero()
}
