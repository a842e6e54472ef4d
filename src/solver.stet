// Searches for a way to finish a frame, for hints. At each step it finds one thing that's wrong,
// and tries each brace that would help with that, since every answer must have one of them.
import ./frame { Frame, can_lash }
import ./geometry { Joint, Point, Span }
import ./rigidity { Flex, flexes }
import ./verdict { is_ready, without }

pub type Hint = nothing_to_do | add(Span) | remove(Span)

// Whether `done` is the same kite, ready to raise, with all of this frame's braces still on.
spec fn is_answer(frame: Frame, done: Frame) -> Bool {
  identical(done.kite, frame.kite) and is_ready(done) and every span: Span {
    if frame.uses.has(span) { done.uses.has(span) }
  }
}

spec fn leads_to_answer(frame: Frame, added: [Span]) -> Bool {
  any done: Frame {
    is_answer(frame, done) and every span: Span {
      done.uses.has(span) == (frame.uses.has(span) or added.has(span))
    }
  }
}

// Asks for a brace to come off only if there's no way to finish with all of them left on.
pub fn hint(frame: Frame) -> Hint {
  claim if result is :nothing_to_do { is_ready(frame) }
  claim if result is :add(span) {
    can_lash(frame, span) and any done: Frame { is_answer(frame, done) and done.uses.has(span) }
  }

  claim if result is :remove(span) { frame.uses.has(span) }

  if finish(frame) is some(added) {
    return if added.first() is some(span) { :add(span) } else { :nothing_to_do }
  }

  braces = frame.braces()
  for brace in braces {
    var fewer = copy frame
    _ = fewer.unlash(brace)
    if finish(fewer) is not none { return :remove(brace) }
  }

  answer = finish(Frame.new(frame.kite)) else panic("every kite can be braced")
  :remove(braces.first_where(brace => not answer.has(brace)) else panic("a brace is in the way"))
}

// Braces from the spares that are left, which would make the frame ready to raise.
pub fn finish(frame: Frame) -> List<Span>? { search(frame, frame.options()) }

fn search(frame: Frame, allowed: [Span]) -> List<Span>? {
  claim if result is some(added) { leads_to_answer(frame, added) }
  claim if result is some(added) {
    if added.first() is some(span) { can_lash(frame, span) } else { is_ready(frame) }
  }

  var open = allowed.filter(span => frame.spare_for(span) is not none)
  for span in remedies(frame, open) else return [] {
    // Once a span has been tried, no later branch needs it.
    open.retain(other => other != span)
    var next = copy frame
    next.lash(span) catch _ { panic("an open span can be braced") }
    if search(next, open) is some(rest) { return [span] + rest }
  }

  none
}

// Open spans, one of which is in every answer. It's empty at a dead end, and none if the frame is
// ready. The cheap tests come first.
fn remedies(frame: Frame, open: [Span]) -> List<Span>? {
  claim if result is none { is_ready(frame) }

  (points, poles) = (frame.kite.points, frame.poles())
  spares = frame.spares_left().size
  to_lose = if frame.kite.weather is :storm { 1 } else { 0 }

  // Each joint needs two poles that last, and a spare has only two ends.
  lacks = List.filled_by(points.size, joint => max(2 + to_lose - touching(poles, joint).size, 0))
  if lacks.sum() > 2 * spares { return [] }
  var choices = List<List<Span>>()
  for joint, lack in lacks {
    if lack > 0 { choices.push(touching(open, joint)) }
  }

  if not choices.is_empty() { return shortest(choices) }

  // A spare stops at most one way of flexing.
  ways = flexes(points, poles)
  if not ways.is_empty() {
    return if ways.size + to_lose > spares { [] } else { resisting(points, ways, open) }
  }

  if to_lose == 0 { return none }
  for lost in poles {
    after_loss = flexes(points, without(poles, lost))
    if not after_loss.is_empty() { return resisting(points, after_loss, open) }
  }

  none
}

fn touching(spans: [Span], joint: Joint) -> List<Span> {
  spans.filter(span => span.from == joint or span.to == joint)
}

// The spans that resist whichever of these flexes is hardest to stop.
fn resisting(points: [Point], ways: [Flex], open: [Span]) -> List<Span> {
  shortest(ways.map(flex => open.filter(span => flex.strains(points, span))))
}

fn shortest(choices: [List<Span>]) -> List<Span> {
  choices.min_by(spans => spans.size) else panic("there's at least one choice")
}
