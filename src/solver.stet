// Searches for a way to finish a frame, for hints. At each step it finds one thing that's wrong,
// and tries each brace that would help with that, since every answer must have one of them.
import ./frame { Frame }
import ./geometry { Joint, Point, Span }
import ./rigidity { Flex, flexes }
import ./verdict { without }

pub type Hint = nothing_to_do | add(Span) | remove(Span)

// Asks for a brace to come off only if there's no way to finish with all of them left on.
pub fn hint(frame: Frame) -> Hint {
  if finish(frame) is some(added) {
    return if added.first() is some(span) { :add(span) } else { :nothing_to_do }
  }

  braces = frame.braces()
  for brace in braces {
    var fewer = copy frame
    _ = fewer.unlash(brace)
    if finish(fewer) is not none { return :remove(brace) }
  }

  answer = finish(Frame.new(frame.kite)) else panic("every kite can be braced")
  :remove(braces.first_where(brace => not answer.has(brace)) else panic("a brace is in the way"))
}

// Braces from the spares that are left, which would make the frame ready to raise.
pub fn finish(frame: Frame) -> List<Span>? { search(frame, frame.options()) }

fn search(frame: Frame, allowed: [Span]) -> List<Span>? {
  var open = allowed.filter(span => frame.spare_for(span) is not none)
  for span in remedies(frame, open) else return [] {
    // Once a span has been tried, no later branch needs it.
    open.retain(other => other != span)
    var next = copy frame
    next.lash(span) catch _ { panic("an open span can be braced") }
    if search(next, open) is some(rest) { return [span] + rest }
  }

  none
}

// Open spans, one of which is in every answer. It's empty at a dead end, and none if the frame is
// ready. The cheap tests come first.
fn remedies(frame: Frame, open: [Span]) -> List<Span>? {
  (points, poles) = (frame.kite.points, frame.poles())
  spares = frame.spares_left().size
  to_lose = if frame.kite.weather is :storm { 1 } else { 0 }

  // Each joint needs two poles that last, and a spare has only two ends.
  lacks = List.filled_by(points.size, joint => max(2 + to_lose - touching(poles, joint).size, 0))
  if lacks.sum() > 2 * spares { return [] }
  var choices = List<List<Span>>()
  for joint, lack in lacks {
    if lack > 0 { choices.push(touching(open, joint)) }
  }

  if not choices.is_empty() { return shortest(choices) }

  // A spare stops at most one way of flexing.
  ways = flexes(points, poles)
  if not ways.is_empty() {
    return if ways.size + to_lose > spares { [] } else { resisting(points, ways, open) }
  }

  if to_lose == 0 { return none }
  for lost in poles {
    after_loss = flexes(points, without(poles, lost))
    if not after_loss.is_empty() { return resisting(points, after_loss, open) }
  }

  none
}

fn touching(spans: [Span], joint: Joint) -> List<Span> {
  spans.filter(span => span.from == joint or span.to == joint)
}

// The spans that resist whichever of these flexes is hardest to stop.
fn resisting(points: [Point], ways: [Flex], open: [Span]) -> List<Span> {
  shortest(ways.map(flex => open.filter(span => flex.strains(points, span))))
}

fn shortest(choices: [List<Span>]) -> List<Span> {
  choices.min_by(spans => spans.size) else panic("there's at least one choice")
}
