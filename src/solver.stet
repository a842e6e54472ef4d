// Searches for a way to finish a frame, for hints. At each step it finds one thing that's wrong,
// and tries each brace that would help with that, since every answer must have one of them.
import ./frame { Frame, can_lash, extra_braces, is_part_of, poles_of, room_for_the_rest }
import ./geometry { Point, Span, poles_at }
import ./rigidity {
  Flex, Poles, flexes, is_flex, is_stiff, is_unresisted, lacks_poles, stretch,
  two_poles_at_each_joint,
}
import ./verdict { is_ready, without }

part solver_proofs

pub type Hint = nothing_to_do | add(Span) | remove(Span)

// A way to finish: the frame with more braces, or none, and ready to raise.
spec fn is_answer(frame: Frame, done: Frame) -> Bool { is_part_of(frame, done) and is_ready(done) }

spec fn can_finish(frame: Frame) -> Bool {
  any done: Frame { is_answer(frame, done) }
}

// Whether the kite could be finished with all of these braces but one.
spec fn can_finish_without(frame: Frame, brace: Span) -> Bool {
  any done: Frame {
    identical(done.kite, frame.kite) and is_ready(done) and every span: Span {
      if frame.uses.has(span) and span != brace { done.uses.has(span) }
    }
  }
}

spec fn is_answer_from(frame: Frame, allowed: [Span], done: Frame) -> Bool {
  is_answer(frame, done) and every span: Span {
    if done.uses.has(span) { frame.uses.has(span) or allowed.has(span) }
  }
}

spec fn is_one_needed(frame: Frame, allowed: [Span], spans: [Span]) -> Bool {
  opaque
  every done: Frame {
    if is_answer_from(frame, allowed, done) {
      any span in spans { done.uses.has(span) }
    }
  }
}

spec fn leads_to_answer(frame: Frame, added: [Span]) -> Bool {
  any done: Frame {
    is_answer(frame, done) and every span: Span {
      done.uses.has(span) == (frame.uses.has(span) or added.has(span))
    }
  }
}

// Asks for a brace to come off only if there's no way to finish with all of them left on.
pub fn hint(frame: Frame) -> Hint {
  claim (result is :nothing_to_do) == is_ready(frame)
  claim (result is :remove(_)) == not can_finish(frame)
  claim if result is :add(span) {
    can_lash(frame, span) and any done: Frame { is_answer(frame, done) and done.uses.has(span) }
  }

  claim if result is :remove(span) {
    frame.uses.has(span) and any done: Frame {
      identical(done.kite, frame.kite) and is_ready(done) and not done.uses.has(span)
    }
  }

  // Where taking off one brace would be enough, it names such a brace.
  claim if result is :remove(span) {
    every brace: Span {
      if can_finish_without(frame, brace) { can_finish_without(frame, span) }
    }
  }

  if finish(frame) is some(added) {
    return if added.first() is some(span) { :add(span) } else { :nothing_to_do }
  }

  braces = frame.braces()
  for at, brace in braces {
    invariant every tried in braces[..at] { not can_finish_without(frame, tried) }

    var fewer = copy frame
    _ = fewer.unlash(brace)
    if finish(fewer) is not none { return :remove(brace) }
  }

  answer = finish(Frame.new(frame.kite)) else panic("every kite can be braced")
  :remove(braces.first_where(brace => not answer.has(brace)) else panic("a brace is in the way"))
}

// Braces from the spares that are left, which would make the frame ready to raise.
pub fn finish(frame: Frame) -> List<Span>? {
  claim if result is some(added) { leads_to_answer(frame, added) } else { not can_finish(frame) }
  claim (result is some([])) == is_ready(frame)

  options = frame.options()
  prove every done: Frame {
    if is_answer(frame, done) { is_answer_from(frame, options, done) }
  } by {
    room_for_the_rest(frame, done)
  }

  search(frame, options)
}

// Whether `done` is an answer to the same kite, and lacks one of this frame's braces.
pub spec fn is_other_answer(frame: Frame, done: Frame) -> Bool {
  identical(done.kite, frame.kite) and is_ready(done) and not is_part_of(frame, done)
}

// The braces come off one by one, so that the searches with few spares come first, and no two of
// them cover the same ground.
pub fn has_other_answer(frame: Frame) -> Bool {
  claim result == any done: Frame { is_other_answer(frame, done) }

  braces = frame.braces()
  var fewer = copy frame
  for at, brace in braces {
    invariant identical(fewer.kite, frame.kite)
    invariant every span: Span {
      if fewer.uses.has(span) { braces[at..].has(span) }
    }

    invariant every done: Frame {
      if is_answer(fewer, done) { is_part_of(frame, done) }
    }

    _ = fewer.unlash(brace)
    others = without(fewer.options(), brace)
    prove every done: Frame {
      if is_answer(fewer, done) and not done.uses.has(brace) { is_answer_from(fewer, others, done) }
    } by {
      room_for_the_rest(fewer, done)
    }

    if search(fewer, others) is some(added) {
      prove frame.uses.has(brace) and not fewer.uses.has(brace) and not added.has(brace)
      prove any done: Frame { is_answer(fewer, done) and not done.uses.has(brace) }
      return true
    }
  }

  false
}

fn search(frame: Frame, allowed: [Span]) -> List<Span>? {
  claim if result is some(added) { leads_to_answer(frame, added) }
  claim if result is some(added) {
    every span in added { allowed.has(span) }
  }

  claim if result is some(added) and added.first() is some(span) { can_lash(frame, span) }
  claim (result is some(added) and added.is_empty()) == is_ready(frame)
  claim if result is none {
    every done: Frame { not is_answer_from(frame, allowed, done) }
  }

  var open = allowed.filter(span => frame.spare_for(span) is not none)
  prove every done: Frame {
    if is_answer_from(frame, allowed, done) { is_answer_from(frame, open, done) }
  } by {
    room_for_the_rest(frame, done)
  }

  to_try = remedies(frame, open) else return []
  prove is_one_needed(frame, allowed, to_try)
  for at, span in to_try {
    invariant every done: Frame {
      if is_answer_from(frame, allowed, done) {
        is_answer_from(frame, open, done)
          and every tried in to_try[..at] { not done.uses.has(tried) }
      }
    }

    // Once a span has been tried, no later branch needs it.
    open.retain(other => other != span)
    var next = copy frame
    next.lash(span) catch _ { panic("an open span can be braced") }
    if search(next, open) is some(rest) { return [span] + rest }
  }

  none
}

// Open spans, one of which is in every answer. It's empty at a dead end, and none if the frame is
// ready. The cheap tests come first.
fn remedies(frame: Frame, open: [Span]) -> List<Span>? {
  claim (result is none) == is_ready(frame)
  claim if result is some(spans) { is_one_needed(frame, open, spans) }
  claim if result is some(spans) {
    every span in spans { open.has(span) }
  }

  (points, poles) = (frame.kite.points, frame.poles())
  spares = frame.spares_left().size
  weather = frame.kite.weather

  // Each joint needs enough poles, and a spare has only two ends.
  lacks =
    List.filled_by(points.size, joint => max(weather.poles_per_joint() - poles_at(poles, joint), 0))
  proof too_few_ends(frame, open, lacks)
  if lacks.sum() > 2 * spares { return [] }
  var choices = List<List<Span>>()
  for joint, lack in lacks {
    invariant every spans in choices { is_one_needed(frame, open, spans) }
    invariant every spans in choices {
      every span in spans { open.has(span) }
    }

    proof a_pole_must_end_here(frame, open, joint)
    if lack > 0 { choices.push(open.filter(span => span.has_end(joint))) }
  }

  if not choices.is_empty() { return shortest(choices) }

  // A spare stops at most one way of flexing.
  ways = flexes(points, poles)
  if not ways.is_empty() {
    proof a_pole_must_resist(frame, open, none, poles, ways)
    proof too_many_ways(frame, open, ways.size)
    return if ways.size + weather.poles_lost() > spares {
      []
    } else {
      resisting(points, ways, open)
    }
  }

  if weather is :calm { return none }
  for lost in poles {
    after_loss = flexes(points, without(poles, lost))
    proof a_pole_must_resist(frame, open, lost, poles.filter(pole => pole != lost), after_loss)
    if not after_loss.is_empty() { return resisting(points, after_loss, open) }
  }

  none
}

// The spans that resist whichever of these flexes is hardest to stop.
fn resisting(points: [Point], ways: [Flex], open: [Span]) -> List<Span> {
  claim any flex in ways { result == strained(points, flex, open) }

  shortest(ways.map(flex => open.filter(span => flex.strains(points, span))))
}

fn shortest(choices: [List<Span>]) -> List<Span> {
  choices.min_by(spans => spans.size) else panic("there's at least one choice")
}
