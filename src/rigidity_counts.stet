// How many poles a stiff frame must have. The search for hints relies on these to give up early.
part of rigidity

// With one pole or none, a joint could swing by itself.
pub proof fn two_poles_at_each_joint(points: [Point], poles: [Span], joint: Int) {
  require are_spread_out(points), is_stiff(points, poles), 0 <= joint < points.size
  claim poles.count(pole => pole.ends_at(joint)) >= 2

  here = poles.filter(pole => pole.ends_at(joint))
  if here.size < 2 {
    (x, y) = if here.first() is some(pole) and can_hold(points, pole) {
      (points[pole.from].y - points[pole.to].y, points[pole.to].x - points[pole.from].x)
    } else {
      (1, 0)
    }

    motion = moving_one(points, joint, x, y)
    prove every pole in poles { stretch(points, pole, motion) == 0 }

    prove keeps_shape(points, motion)  // The frame is stiff, so the joint can't have moved.
    pinned_by_three(points, motion, 0, 1, 2, joint)
  }
}

spec fn moving_one(points: [Point], joint: Int, x: Int, y: Int) -> Unknowns {
  opaque

  claim every i in 0..2 * points.size {
    result.at(i) == if i == 2 * joint { x } else if i == 2 * joint + 1 { y } else { 0 }
  }

  Unknowns {
    values: range_list(0, 2 * points.size)
      .map(i => if i == 2 * joint { x } else if i == 2 * joint + 1 { y } else { 0 }),
  }
}

proof fn a_pole_for_each_way(points: [Point], poles: [Span], motions: [Unknowns]) {
  require are_spread_out(points), is_basis_for_some_hold(points, poles, motions)
  claim lacks_poles(points, poles, motions.size)

  prove every held: Span, added: Poles {
    if is_held_basis(points, poles, held, motions) and is_stiff(points, poles + added.spans) {
      added.spans.size >= motions.size
    }
  } by {
    stopping_in_turn(points, poles, held, motions, motions.map(motion => lead(motion)), added.spans)
  }
}

// Each motion is allowed, and is the only one with a speed at its mark.
spec fn are_marked(
  points: [Point],
  poles: [Span],
  held: Span,
  motions: [Unknowns],
  marks: [Int],
) -> Bool {
  marks.size == motions.size
    and every motion in motions { is_allowed(points, poles, held, motion) }
    and every i, mark in marks {
      0 <= mark < 2 * points.size
        and every j, motion in motions { (motion.at(mark) != 0) == (i == j) }
    }
}

// If a new pole resists some of the motions, one of those can be mixed into each of the others so
// that it doesn't. So each pole costs just one motion, and a stiff frame has none left.
proof fn stopping_in_turn(
  points: [Point],
  poles: [Span],
  held: Span,
  motions: [Unknowns],
  marks: [Int],
  added: [Span],
) {
  require are_spread_out(points), can_hold(points, held), is_stiff(points, poles + added)
  require are_marked(points, poles, held, motions, marks)
  decreases added.size
  claim added.size >= motions.size

  if added.first() is some(pole) {
    more = poles + [pole]
    if motions.find_where(motion => stretch(points, pole, motion) != 0) is some(at) {
      rest = motions.without(at).map(motion => relieved(points, pole, motion, motions[at]))
      relieving_all(points, poles, held, motions, marks, pole, at)
      stopping_in_turn(points, more, held, rest, marks.without(at), added[1..])
    } else {
      stopping_in_turn(points, more, held, motions, marks, added[1..])
    }
  } else if motions.first() is some(motion) {
    held_shape_is_still(points, held, motion)
  }
}

// A mix of the two motions that the pole doesn't resist.
spec fn relieved(points: [Point], pole: Span, motion: Unknowns, other: Unknowns) -> Unknowns {
  combined(points, stretch(points, pole, other), motion, -stretch(points, pole, motion), other)
}

proof fn relieving_all(
  points: [Point],
  poles: [Span],
  held: Span,
  motions: [Unknowns],
  marks: [Int],
  pole: Span,
  at: Int,
) {
  require are_marked(points, poles, held, motions, marks)
  require 0 <= at < motions.size, stretch(points, pole, motions[at]) != 0

  other = motions[at]
  rest = motions.without(at).map(motion => relieved(points, pole, motion, other))
  claim are_marked(points, poles + [pole], held, rest, marks.without(at))

  prove every motion in motions {
    is_allowed(points, poles + [pole], held, relieved(points, pole, motion, other))
  } by {
    combining(
      points,
      held,
      stretch(points, pole, other),
      motion,
      -stretch(points, pole, motion),
      other,
    )
  }

  prove every i, mark in marks {
    every j, motion in motions {
      i == at or (relieved(points, pole, motion, other).at(mark) != 0) == (i == j)
    }
  }
}
