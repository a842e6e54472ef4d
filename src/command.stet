// Reads a line that the player typed.
import ./brush
import ./design { Design }
import ./geometry { Span }
import ./kite { Painting }

pub type Command =
  | lash(List<Span>)
  | remove(List<Span>)
  | paint(Painting)
  | invalid_paint  // The words after paint are of the wrong form, or a number is out of range.
  | undo
  | reset
  | spans
  | flex
  | snap(Span)
  | exact
  | plan
  | hint
  | look
  | kites
  | kite(number: Int)
  | next
  | new(Design)
  | bare_new     // Just the word new, which leaves the design to the game.
  | invalid_new  // The words after new are of the wrong form, or a number is out of range.
  | help
  | quit

pub fn Command.parse(line: Str) -> Command? {
  lowered = line.lower_ascii().replace(",", " ")
  words = lowered.words().list()
  match words {
    [] | ["look"] => :look
    ["paint", ..] => if brush.parse(words[1..]) is some(painting) {
      :paint(painting)
    } else {
      :invalid_paint
    }
    ["undo"] => :undo
    ["reset"] => :reset
    ["spans"] => :spans
    ["flex"] => :flex
    ["snap", ..] => if parse_spans(words[1..]) is some([span]) { :snap(span) } else { none }
    ["exact"] => :exact
    ["plan"] => :plan
    ["hint"] => :hint
    ["kites"] => :kites
    ["kite", number] => :kite(try number.to_int())
    ["next"] => :next
    ["new"] => :bare_new
    ["new", ..] => if Design.parse(words[1..]) is some(design) {
      :new(design)
    } else {
      :invalid_new
    }
    ["help"] | ["?"] => :help
    ["quit"] | ["exit"] => :quit
    ["remove", ..] => :remove(try parse_spans(words[1..]))
    ["lash" | "brace" | "add", ..] => :lash(try parse_spans(words[1..]))
    else => :lash(try parse_spans(words))
  }
}

// Reads one or more spans, or the two ends of one span with a space between them.
fn parse_spans(words: [Str]) -> List<Span>? {
  if words.is_empty() { return none }
  if words is [from, to] and Span.parse("{from}{to}") is some(span) { return [span] }
  var spans = List<Span>()
  for word in words { spans.push(try Span.parse(word)) }
  spans
}
