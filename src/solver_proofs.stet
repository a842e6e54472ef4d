// Why each shortcut in solver.stet's search passes over no answer.
part of solver

spec fn losses(frame: Frame) -> Int {
  if frame.kite.weather is :storm { 1 } else { 0 }
}

spec fn unused_spares(frame: Frame) -> Int { frame.uses.count(use => use is none) }

spec fn count_at(spans: [Span], joint: Int) -> Int { spans.count(span => span.ends_at(joint)) }

spec fn lack_at(frame: Frame, joint: Int) -> Int {
  max(2 + losses(frame) - count_at(poles_of(frame), joint), 0)
}

spec fn strained(points: [Point], flex: Flex, spans: [Span]) -> [Span] {
  spans.filter(span => stretch(points, span, flex.motion()) != 0)
}

proof fn more_poles_are_as_stiff(points: [Point], poles: [Span], more: [Span]) {
  require is_stiff(points, poles), every pole in poles { more.has(pole) }
  claim is_stiff(points, more)
}

// The frame's poles and an answer's extra braces are stiff together, and in a storm without `lost`.
proof fn answer_is_stiff(frame: Frame, done: Frame, lost: Span?, standing: [Span]) {
  require is_answer(frame, done), lost is none or frame.kite.weather is :storm
  require every pole in poles_of(frame) { pole == lost or standing.has(pole) }
  require every pole in extra_braces(frame, done) { pole == lost or standing.has(pole) }
  claim is_stiff(frame.kite.points, standing)

  all = poles_of(done)

  if lost is some(gone) and all.has(gone) {
    more_poles_are_as_stiff(frame.kite.points, all.filter(pole => pole != gone), standing)
  } else {
    more_poles_are_as_stiff(frame.kite.points, all, standing)
  }
}

proof fn answer_makes_up_the_lack(frame: Frame, done: Frame, joint: Int) {
  require is_answer(frame, done), 0 <= joint < frame.kite.points.size
  claim lack_at(frame, joint) <= count_at(extra_braces(frame, done), joint)

  all = poles_of(frame) + extra_braces(frame, done)
  answer_is_stiff(frame, done, none, all)
  two_poles_at_each_joint(frame.kite.points, all, joint)
  if frame.kite.weather is :storm and all.first_where(pole => pole.ends_at(joint)) is some(lost) {
    standing = all.filter(pole => pole != lost)
    answer_is_stiff(frame, done, lost, standing)
    two_poles_at_each_joint(frame.kite.points, standing, joint)
    losing_one(all, lost, joint)
  }
}

proof fn losing_one(poles: [Span], lost: Span, joint: Int) {
  require lost.ends_at(joint)
  claim count_at(poles.filter(pole => pole != lost), joint) + Int(poles.has(lost))
    <= count_at(poles, joint)
}

proof fn a_pole_must_end_here(frame: Frame, open: [Span], joint: Int) {
  require 0 <= joint < frame.kite.points.size

  here = open.filter(span => span.ends_at(joint))
  claim if lack_at(frame, joint) > 0 { is_one_needed(frame, open, here) and not is_ready(frame) }

  if lack_at(frame, joint) > 0 {
    prove every done: Frame {
      if is_answer_from(frame, open, done) {
        any span in here { done.uses.has(span) and not frame.uses.has(span) }
      }
    } by {
      answer_makes_up_the_lack(frame, done, joint)
      if extra_braces(frame, done).first_where(span => span.ends_at(joint)) is some(span) {
        prove extra_braces(frame, done).has(span) and here.has(span)
      }
    }
  }
}

proof fn each_span_has_two_ends(spans: [Span], joint_count: Int) {
  require joint_count >= 0
  claim range_list(0, joint_count).sum(joint => count_at(spans, joint))
    == spans.count(span => span.from < joint_count) + spans.count(span => span.to < joint_count)

  if joint_count > 0 { each_span_has_two_ends(spans, joint_count - 1) }
}

proof fn too_few_ends(frame: Frame, open: [Span], lacks: [Int]) {
  require lacks.size == frame.kite.points.size,
    every joint, lack in lacks { lack == lack_at(frame, joint) }
  claim if lacks.sum() > 2 * unused_spares(frame) {
    is_one_needed(frame, open, []) and not is_ready(frame)
  }

  joints = range_list(0, lacks.size)
  prove every done: Frame {
    if is_answer(frame, done) { lacks.sum() <= 2 * unused_spares(frame) }
  } by {
    extra = extra_braces(frame, done)
    room_for_the_rest(frame, done)
    prove every joint in joints { lack_at(frame, joint) <= count_at(extra, joint) } by {
      answer_makes_up_the_lack(frame, done, joint)
    }

    sum_le(joints, joint => lack_at(frame, joint), joint => count_at(extra, joint))
    each_span_has_two_ends(extra, lacks.size)
  }

  prove is_ready(frame) == is_answer(frame, frame)  // A frame that's ready is its own answer.
}

// In a storm, the extra braces have to stop every way even when one of them is lost.
proof fn too_many_ways(frame: Frame, open: [Span], way_count: Int) {
  require way_count > 0, lacks_poles(frame.kite.points, poles_of(frame), way_count)
  claim if way_count + losses(frame) > unused_spares(frame) { is_one_needed(frame, open, []) }

  prove every done: Frame {
    if is_answer(frame, done) { way_count + losses(frame) <= unused_spares(frame) }
  } by {
    extra = Poles { spans: extra_braces(frame, done) }
    room_for_the_rest(frame, done)
    answer_is_stiff(frame, done, none, poles_of(frame) + extra.spans)
    if frame.kite.weather is :storm {
      others = Poles { spans: extra.spans[1..] }
      answer_is_stiff(frame, done, extra.spans[0], poles_of(frame) + others.spans)
    }
  }
}

// `standing` is the frame's poles, less the one that a storm may have taken.
proof fn a_pole_must_resist(
  frame: Frame,
  open: [Span],
  lost: Span?,
  standing: [Span],
  ways: [Flex],
) {
  require lost is none or frame.kite.weather is :storm
  require every pole in poles_of(frame) { pole == lost or standing.has(pole) }
  require every flex in ways { is_flex(frame.kite.points, standing, flex) }

  points = frame.kite.points
  claim every flex in ways { is_one_needed(frame, open, strained(points, flex, open)) } by {
    prove every done: Frame {
      if is_answer_from(frame, open, done) {
        any span in strained(points, flex, open) { done.uses.has(span) }
      }
    } by {
      extra = extra_braces(frame, done)
      answer_is_stiff(frame, done, lost, standing + extra)
      prove not is_unresisted(points, standing + extra, flex.motion())
      if extra.first_where(span => stretch(points, span, flex.motion()) != 0) is some(span) {
        prove extra.has(span) and strained(points, flex, open).has(span)
      }
    }
  }
}
