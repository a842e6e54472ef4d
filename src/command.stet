// Reads a line that the player typed.
import ./brush
import ./design { Design }
import ./geometry { Span }
import ./kite { Painting }

pub type Command =
  | lash(List<Span>)
  | remove(List<Span>)
  | paint(Painting)
  | misspelled_paint
  | undo
  | reset
  | spans
  | flex
  | snap(Span)
  | exact
  | plan
  | hint
  | look
  | kites
  | kite(number: Int)
  | next
  | new(Design)
  | another
  | misspelled_new
  | help
  | quit

pub const help = """
  Lash spare poles between the lettered points until none of them can shift.
  A pole is tied only at its two ends, where it can swivel. A spare fits any
  span up to its length in hands, and no pole may cross the paint (░).
  Fixed poles are drawn solid, and your braces dotted. Arrows show a flex.

    AC          lash the shortest spare that reaches from A to C
    AC BD       lash several at once
    remove AC   take a brace off, and put it back in the bundle
    paint heart 20 0 12
                add a round painting: a name of 1 to 9 letters, its center's
                place as in plan (-65 to 65), and a radius from 9 to 40
    undo        take back your last change to this kite
    reset       take off every brace, and every painting of yours
    spans       list where a pole could go, and how long it must be
    flex        show the next way to flex, or the next pole it can't lose
    snap AC     see what would happen if that pole broke (×)
    exact       give the numbers behind the flex that's shown
    plan        print the kite as it was handed out, for working on paper
    hint        get one step toward an answer, from where you are
    look        draw the kite again
    kites       list the kites
    kite 3      go to a kite
    next        go to the next kite
    new         make a fresh kite, with this one's weather and size
    new storm 9 417
                make that kite, or go back to it: calm or storm, 6 to 12
                points, and a pattern from 1 to 999999
    help        show this
    quit        leave
  """

pub const how_to_ask = """
  Type new, or new with a weather, 6 to 12 points and a pattern from 1 to 999999,
  such as new storm 9 417.
  """

pub const how_to_paint = """
  Type paint, a name of 1 to 9 letters, two numbers from -65 to 65 for its place
  and a radius from 9 to 40, such as paint heart 20 0 12.
  """

pub fn Command.parse(line: Str) -> Command? {
  lowered = line.lower_ascii().replace(",", " ")
  words = lowered.words().list()
  match words {
    [] | ["look"] => :look
    ["paint", ..] => if brush.parse(words[1..]) is some(painting) {
      :paint(painting)
    } else {
      :misspelled_paint
    }
    ["undo"] => :undo
    ["reset"] => :reset
    ["spans"] => :spans
    ["flex"] => :flex
    ["snap", ..] => if parse_spans(words[1..]) is some([span]) { :snap(span) } else { none }
    ["exact"] => :exact
    ["plan"] => :plan
    ["hint"] => :hint
    ["kites"] => :kites
    ["kite", number] => :kite(try number.to_int())
    ["next"] => :next
    ["new"] => :another
    ["new", ..] => if Design.parse(words[1..]) is some(design) {
      :new(design)
    } else {
      :misspelled_new
    }
    ["help"] | ["?"] => :help
    ["quit"] | ["exit"] => :quit
    ["remove", ..] => :remove(try parse_spans(words[1..]))
    ["lash" | "brace" | "add", ..] => :lash(try parse_spans(words[1..]))
    else => :lash(try parse_spans(words))
  }
}

// Reads one or more spans, or the two ends of one span with a space between them.
fn parse_spans(words: [Str]) -> List<Span>? {
  if words.is_empty() { return none }
  if words is [from, to] and Span.parse("{from}{to}") is some(span) { return [span] }
  var spans = List<Span>()
  for word in words { spans.push(try Span.parse(word)) }
  spans
}
