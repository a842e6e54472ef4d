// Why a basis of the equations' solutions has each way to flex once.
part of rigidity

spec fn can_hold(points: [Point], held: Span) -> Bool {
  held.to < points.size and points[held.from] != points[held.to]
}

spec fn is_allowed(points: [Point], poles: [Span], held: Span, motion: Unknowns) -> Bool {
  is_held(points, held, motion) and is_unresisted(points, poles, motion)
}

// This is `linear.is_basis`, in the frame's own terms.
spec fn is_held_basis(points: [Point], poles: [Span], held: Span, motions: [Unknowns]) -> Bool {
  can_hold(points, held)
    and have_own_leads(motions)
    and every motion in motions {
      motion.values.size == 2 * points.size and is_allowed(points, poles, held, motion)
    }
    and every motion: Unknowns {
      if is_allowed(points, poles, held, motion) and is_zero_at_leads(motions, motion) {
        is_all_zero(motion, 2 * points.size)
      }
    }
}

spec fn is_basis_for_some_hold(points: [Point], poles: [Span], motions: [Unknowns]) -> Bool {
  opaque
  any held: Span { is_held_basis(points, poles, held, motions) }
}

proof fn basis_gives_the_ways(points: [Point], poles: [Span], ways: [Flex]) {
  require are_spread_out(points), is_basis_for_some_hold(points, poles, motions_of(ways))
  claim are_the_ways(points, poles, ways)

  motions = motions_of(ways)
  prove every held: Span {
    if is_held_basis(points, poles, held, motions) { are_the_ways(points, poles, ways) }
  } by {
    none_is_repeated(points, poles, held, motions)
    prove every motion: Unknowns {
      if is_unresisted(points, poles, motion) { is_mix_of(points, motions, motion) }
    } by {
      none_is_left_out(points, poles, held, motions, motion)
    }
  }
}

proof fn each_changes_the_shape(points: [Point], poles: [Span], held: Span, motions: [Unknowns]) {
  require is_held_basis(points, poles, held, motions)
  claim every motion in motions {
    not (are_spread_out(points) and keeps_shape(points, motion))
  } by {
    if are_spread_out(points) and keeps_shape(points, motion) {
      held_shape_is_still(points, held, motion)
    }
  }
}

// A mix that keeps the shape moves nothing, and each of its weights shows at one of the leads.
proof fn none_is_repeated(points: [Point], poles: [Span], held: Span, motions: [Unknowns]) {
  require are_spread_out(points), is_held_basis(points, poles, held, motions)
  claim are_independent(points, motions)

  prove every weights: Unknowns {
    if every span: Span { mixed_stretch(points, span, motions, weights) == 0 } {
      is_all_zero(weights, motions.size)
    }
  } by {
    mixing_motions(points, held, motions, weights)
    held_shape_is_still(points, held, mix(points, motions, weights))
    prove every i in 0..motions.size { weights.at(i) == 0 } by {
      mix_at_lead(points, motions, weights, i, lead(motions[i]))
    }
  }
}

// Some mix matches the motion at every lead, and then their difference has to be zero.
proof fn none_is_left_out(
  points: [Point],
  poles: [Span],
  held: Span,
  motions: [Unknowns],
  motion: Unknowns,
) {
  require is_held_basis(points, poles, held, motions), is_unresisted(points, poles, motion)
  claim is_mix_of(points, motions, motion)

  steady = steadied(points, held, motion)
  weights = matching_weights(motions, steady, motions.size)
  mixed = mix(points, motions, weights.tops)
  difference = combined(points, weights.bottom, steady, -1, mixed)
  steadying(points, poles, held, motion)
  weights_match(motions, steady, motions.size)
  mixing_motions(points, held, motions, weights.tops)
  combining(points, held, weights.bottom, steady, -1, mixed)
  prove every pole in poles { stretch(points, pole, difference) == 0 } by {
    mix_is_unresisted(points, pole, motions, weights.tops)
  }

  prove every i in 0..motions.size { difference.at(lead(motions[i])) == 0 } by {
    mix_at_lead(points, motions, weights.tops, i, lead(motions[i]))
  }

  prove is_all_zero(difference, 2 * points.size)
  answer = Fractions { ..weights, bottom: weights.bottom * scale(points, held) }
  prove every span: Span {
    answer.bottom * stretch(points, span, motion)
      == mixed_stretch(points, span, motions, answer.tops)
  } by {
    steadied_stretch(points, held, motion, span)
  }
}

spec fn matching_weights(motions: [Unknowns], target: Unknowns, count: Int) -> Fractions {
  if not (0 < count <= motions.size) {
    return Fractions { tops: Unknowns { values: [] }, bottom: 1 }
  }

  earlier = matching_weights(motions, target, count - 1)
  at = lead(motions[count - 1])
  speed = motions[count - 1].at(at)
  tops = earlier.tops.values.map(top => top * speed) + [earlier.bottom * target.at(at)]
  Fractions { tops: Unknowns { values: tops }, bottom: earlier.bottom * speed }
}

proof fn weights_match(motions: [Unknowns], target: Unknowns, count: Int) {
  require 0 <= count <= motions.size, every motion in motions { motion.at(lead(motion)) != 0 }

  weights = matching_weights(motions, target, count)
  claim weights.bottom != 0 and weights.tops.values.size == count
  claim every i in 0..count {
    weights.tops.at(i) * motions[i].at(lead(motions[i]))
      == weights.bottom * target.at(lead(motions[i]))
  }

  if count > 0 { weights_match(motions, target, count - 1) }
}

// The motion a * x + b * y.
spec fn combined(points: [Point], a: Int, x: Unknowns, b: Int, y: Unknowns) -> Unknowns {
  opaque

  claim every i in 0..2 * points.size { result.at(i) == a * x.at(i) + b * y.at(i) }

  Unknowns { values: range_list(0, 2 * points.size).map(i => a * x.at(i) + b * y.at(i)) }
}

proof fn combining(points: [Point], held: Span, a: Int, x: Unknowns, b: Int, y: Unknowns) {
  both = combined(points, a, x, b, y)
  claim if is_held(points, held, x) and is_held(points, held, y) { is_held(points, held, both) }
  claim every span: Span {
    stretch(points, span, both) == a * stretch(points, span, x) + b * stretch(points, span, y)
  }
}

spec fn mix(points: [Point], motions: [Unknowns], weights: Unknowns) -> Unknowns {
  last = motions.size - 1
  if last < 0 { return Unknowns { values: [] } }
  combined(points, 1, mix(points, motions[..last], weights), weights.at(last), motions[last])
}

proof fn mixing_motions(points: [Point], held: Span, motions: [Unknowns], weights: Unknowns) {
  require held.to < points.size, every motion in motions { is_held(points, held, motion) }
  claim is_held(points, held, mix(points, motions, weights))
  claim every span: Span {
    stretch(points, span, mix(points, motions, weights))
      == mixed_stretch(points, span, motions, weights)
  }

  last = motions.size - 1
  if last >= 0 {
    mixing_motions(points, held, motions[..last], weights)
    combining(
      points,
      held,
      1,
      mix(points, motions[..last], weights),
      weights.at(last),
      motions[last],
    )
  }
}

proof fn mix_is_unresisted(points: [Point], pole: Span, motions: [Unknowns], weights: Unknowns) {
  require every motion in motions { stretch(points, pole, motion) == 0 }
  claim mixed_stretch(points, pole, motions, weights) == 0

  if motions.size > 0 {
    mix_is_unresisted(points, pole, motions[..motions.size - 1], weights)
  }
}

// Where only one of the motions has a speed, that one alone decides the mix's.
proof fn mix_at_lead(points: [Point], motions: [Unknowns], weights: Unknowns, owner: Int, at: Int) {
  require owner >= 0, 0 <= at < 2 * points.size
  require every i, motion in motions { i == owner or motion.at(at) == 0 }
  claim mix(points, motions, weights).at(at)
    == if owner < motions.size { weights.at(owner) * motions[owner].at(at) } else { 0 }

  if motions.size > 0 {
    mix_at_lead(points, motions[..motions.size - 1], weights, owner, at)
  }
}

// With one span held, a motion that keeps the shape moves nothing.
proof fn held_shape_is_still(points: [Point], held: Span, motion: Unknowns) {
  require are_spread_out(points), can_hold(points, held)
  require is_held(points, held, motion), keeps_shape(points, motion)
  claim is_all_zero(motion, 2 * points.size)

  (a, b) = (points[held.from], points[held.to])
  (dx, dy) = (b.x - a.x, b.y - a.y)
  square_to_both(dx, dy, -dy, dx, motion.at(2 * held.to), motion.at(2 * held.to + 1))
  one_is_off_line(a, b, points[0], points[1], points[2])
  third = if not are_in_line(a, b, points[0]) {
    0
  } else if not are_in_line(a, b, points[1]) {
    1
  } else {
    2
  }

  pinned_by_three(points, motion, held.from, held.to, third, third)
  prove every i in 0..2 * points.size { motion.at(i) == 0 } by {
    pinned_by_three(points, motion, held.from, held.to, third, i / 2)
  }
}

spec fn is_still(motion: Unknowns, joint: Int) -> Bool {
  motion.at(2 * joint) == 0 and motion.at(2 * joint + 1) == 0
}

// A joint can't move and keep its distances from the still corners of a triangle, even if it's one
// of those corners itself.
proof fn pinned_by_three(points: [Point], motion: Unknowns, i: Int, j: Int, k: Int, joint: Int) {
  require points.size <= 26, keeps_shape(points, motion), 0 <= joint < points.size
  require 0 <= i < points.size, i == joint or is_still(motion, i)
  require 0 <= j < points.size, j == joint or is_still(motion, j)
  require 0 <= k < points.size, k == joint or is_still(motion, k)
  require not are_in_line(points[i], points[j], points[k])
  claim is_still(motion, joint)

  circling(points, motion, i, joint)
  circling(points, motion, j, joint)
  circling(points, motion, k, joint)

  // Its velocity is then at right angles to two of the triangle's sides.
  (a, b, c) = (points[i], points[j], points[k])
  (x, y) = (motion.at(2 * joint), motion.at(2 * joint + 1))
  square_to_both(b.x - a.x, b.y - a.y, c.x - a.x, c.y - a.y, x, y)
}

proof fn circling(points: [Point], motion: Unknowns, center: Joint, joint: Joint) {
  require center < points.size, joint < points.size, keeps_shape(points, motion)
  require center == joint or is_still(motion, center)
  claim (points[joint].x - points[center].x) * motion.at(2 * joint)
      + (points[joint].y - points[center].y) * motion.at(2 * joint + 1)
    == 0

  if center < joint {
    prove stretch(points, Span { from: center, to: joint }, motion) == 0
  }

  if joint < center {
    prove stretch(points, Span { from: joint, to: center }, motion) == 0
  }
}

// Only zero is at right angles to two different directions.
proof fn square_to_both(px: Int, py: Int, qx: Int, qy: Int, x: Int, y: Int) {
  require px * qy != py * qx, px * x + py * y == 0, qx * x + qy * y == 0
  claim x == 0 and y == 0
}

proof fn one_is_off_line(a: Point, b: Point, p: Point, q: Point, r: Point) {
  require a != b, not are_in_line(p, q, r)
  claim not (are_in_line(a, b, p) and are_in_line(a, b, q) and are_in_line(a, b, r))

  if are_in_line(a, b, p) and are_in_line(a, b, q) and are_in_line(a, b, r) {
    square_to_both(q.x - p.x, q.y - p.y, r.x - p.x, r.y - p.y, a.y - b.y, b.x - a.x)
  }
}

proof fn reordering(points: [Point], poles: [Span], ways: [Flex], reordered: [Flex]) {
  require is_basis_for_some_hold(points, poles, motions_of(ways)), is_permutation(reordered, ways)
  claim is_basis_for_some_hold(points, poles, motions_of(reordered))

  (before, after) = (motions_of(ways), motions_of(reordered))
  permutation_map(reordered, ways, flex => flex.motion())
  prove have_own_leads(after)
  prove every motion: Unknowns {
    is_zero_at_leads(after, motion) == is_zero_at_leads(before, motion)
  }
}
