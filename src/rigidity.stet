// Decides whether a frame can flex. A motion gives each joint a velocity: unknown 2j is joint j's
// speed to the right, and unknown 2j + 1 its speed upward. A pole resists any motion that would
// change the distance between its ends.
import big { Integer }
import ./geometry { Joint, Point, Span, all_spans, are_in_line }
import ./linear {
  Unknowns, entry, have_own_leads, is_all_zero, is_zero_at_leads, lead, left_side, solves,
}

part rigidity_counts, rigidity_proofs, rigidity_ways

// How fast the span's length changes in this motion, times that length.
pub spec fn stretch(points: [Point], span: Span, motion: Unknowns) -> Int {
  if span.to >= points.size { return 0 }
  (a, b) = (points[span.from], points[span.to])
  (b.x - a.x) * (motion.at(2 * span.to) - motion.at(2 * span.from))
    + (b.y - a.y) * (motion.at(2 * span.to + 1) - motion.at(2 * span.from + 1))
}

pub spec fn is_unresisted(points: [Point], poles: [Span], motion: Unknowns) -> Bool {
  every pole in poles { stretch(points, pole, motion) == 0 }
}

// Sliding or turning the whole kite keeps its shape.
pub spec fn keeps_shape(points: [Point], motion: Unknowns) -> Bool {
  every span: Span { stretch(points, span, motion) == 0 }
}

pub spec fn is_stiff(points: [Point], poles: [Span]) -> Bool {
  every motion: Unknowns {
    if is_unresisted(points, poles, motion) { keeps_shape(points, motion) }
  }
}

pub spec fn is_flex(points: [Point], poles: [Span], flex: Flex) -> Bool {
  is_unresisted(points, poles, flex.motion()) and not keeps_shape(points, flex.motion())
}

// Each point has a letter, and the first three make a triangle. That's true of every Kite.
pub spec fn are_spread_out(points: [Point]) -> Bool {
  3 <= points.size <= 26 and not are_in_line(points[0], points[1], points[2])
}

// The span's stretch when all of these motions happen at once, each multiplied by its weight.
spec fn mixed_stretch(points: [Point], span: Span, motions: [Unknowns], weights: Unknowns) -> Int {
  last = motions.size - 1
  if last < 0 { return 0 }
  mixed_stretch(points, span, motions[..last], weights)
    + weights.at(last) * stretch(points, span, motions[last])
}

// No way is repeated, even as a mix of the others: every mix of them changes the shape.
spec fn are_independent(points: [Point], motions: [Unknowns]) -> Bool {
  every weights: Unknowns {
    if every span: Span { mixed_stretch(points, span, motions, weights) == 0 } {
      is_all_zero(weights, motions.size)
    }
  }
}

// Weights that are fractions, with one denominator.
spec data Fractions { tops: Unknowns, bottom: Int }

// Whether the motion changes the shape just as some mix of the others does.
spec fn is_mix_of(points: [Point], motions: [Unknowns], motion: Unknowns) -> Bool {
  any weights: Fractions {
    weights.bottom != 0 and every span: Span {
      weights.bottom * stretch(points, span, motion)
        == mixed_stretch(points, span, motions, weights.tops)
    }
  }
}

// What "it can shift in N ways" means: no way is repeated, and none is left out.
pub spec fn are_the_ways(points: [Point], poles: [Span], ways: [Flex]) -> Bool {
  opaque
  are_independent(points, motions_of(ways)) and every motion: Unknowns {
    if is_unresisted(points, poles, motion) { is_mix_of(points, motions_of(ways), motion) }
  }
}

// Whether it would take at least `count` more poles to make the frame stiff, wherever they went.
pub spec fn lacks_poles(points: [Point], poles: [Span], count: Int) -> Bool {
  every added: Poles {
    if is_stiff(points, poles + added.spans) { added.spans.size >= count }
  }
}

// Unlike a List in code, this can be of any size.
pub spec data Poles { spans: List<Span> }

pub type Flex { speeds: List<Integer> }

pub spec fn Flex.motion(self) -> Unknowns { linear.values_of(@speeds) }

spec fn motions_of(ways: [Flex]) -> [Unknowns] { ways.map(flex => flex.motion()) }

pub fn Flex.velocity(self, joint: Joint) -> (Integer, Integer) {
  (@speeds[2 * joint], @speeds[2 * joint + 1])
}

pub fn Flex.moving_joints(self) -> List<Joint> {
  var joints = List<Joint>()
  for joint in 0..@speeds.size / 2 {
    if not @speeds[2 * joint].is_zero() or not @speeds[2 * joint + 1].is_zero() {
      joints.push(joint)
    }
  }

  joints
}

// Whether a pole on this span would resist the flex.
pub fn Flex.strains(self, points: [Point], span: Span) -> Bool {
  claim result == (stretch(points, span, @motion()) != 0)

  (a, b) = (points[span.from], points[span.to])
  rightward = @speeds[2 * span.to].sub(@speeds[2 * span.from])
  upward = @speeds[2 * span.to + 1].sub(@speeds[2 * span.from + 1])
  not rightward.mul_int(b.x - a.x).add(upward.mul_int(b.y - a.y)).is_zero()
}

// Returns the independent ways in which the frame can flex. To leave out sliding and turning, they
// keep the first joint of `held` still, and don't turn that span. The joints mustn't all be in
// line.
pub fn flexes(points: [Point], poles: [Span], held: Span = Span { from: 0, to: 1 }) -> List<Flex> {
  require held.to < points.size, points[held.from] != points[held.to]
  claim if result.is_empty() { is_stiff(points, poles) }
  claim every flex in result { is_flex(points, poles, flex) }
  claim is_basis_for_some_hold(points, poles, motions_of(result))
  claim if are_spread_out(points) { lacks_poles(points, poles, result.size) } by {
    a_pole_for_each_way(points, poles, motions_of(result))
  }

  claim if are_spread_out(points) { are_the_ways(points, poles, result) } by {
    basis_gives_the_ways(points, poles, result)
  }

  found = linear.solutions(equations(points, poles, held), 2 * points.size)
  prove every motion: Unknowns {
    if found.is_empty() and is_unresisted(points, poles, motion) { keeps_shape(points, motion) }
  } by {
    steadying(points, poles, held, motion)
  }

  spec motions = linear.values_of_each(found)
  proof each_changes_the_shape(points, poles, held, motions)
  prove every i, speeds in found {
    if are_spread_out(points) { is_flex(points, poles, Flex { speeds }) }
  } by {
    prove motions[i] == linear.values_of(speeds)
  }

  ways = found.map(speeds => checked(points, poles, Flex { speeds }))
  prove motions_of(ways) == motions
  ways
}

// The flexes to show a player: with whichever pole held still moves the fewest joints.
pub fn clearest_flexes(points: [Point], poles: [Span]) -> List<Flex> {
  claim if result.is_empty() { is_stiff(points, poles) }
  claim every flex in result { is_flex(points, poles, flex) }
  claim if are_spread_out(points) { are_the_ways(points, poles, result) } by {
    basis_gives_the_ways(points, poles, result)
  }

  var best = flexes(points, poles)
  for held in poles {
    found = flexes(points, poles, held)
    if clutter(found) < clutter(best) { best = found }
  }

  spec unsorted = best
  ways = best.sorted_by(flex => flex.moving_joints().size)
  proof reordering(points, poles, unsorted, ways)
  ways
}

fn clutter(found: [Flex]) -> Int { found.sum(flex => flex.moving_joints().size) }

// Neither test can fail on a kite. The second could on joints that are all in line.
fn checked(points: [Point], poles: [Span], take flex: Flex) -> Flex {
  proved require if are_spread_out(points) { is_flex(points, poles, flex) }
  claim is_flex(points, poles, result) and identical(result, old flex)

  if poles.any(pole => flex.strains(points, pole)) {
    panic("a pole resists the flex that was found")
  }

  if not all_spans(points.size).any(span => flex.strains(points, span)) {
    panic("the flex that was found doesn't change the shape")
  }

  flex
}

spec fn is_held(points: [Point], held: Span, motion: Unknowns) -> Bool {
  held.to < points.size
    and motion.at(2 * held.from) == 0
    and motion.at(2 * held.from + 1) == 0
    and (points[held.to].x - points[held.from].x) * motion.at(2 * held.to + 1)
      == (points[held.to].y - points[held.from].y) * motion.at(2 * held.to)
}

// Three equations that hold the kite in place, and then one for each pole.
fn equations(points: [Point], poles: [Span], held: Span) -> List<List<Integer>> {
  claim every motion: Unknowns {
    solves(result, motion, 2 * points.size)
      == (is_held(points, held, motion) and is_unresisted(points, poles, motion))
  }

  (a, b) = (points[held.from], points[held.to])
  holds: List<List<Integer>> = [
    equation(points.size, held, 1, 0, 0, 0),
    equation(points.size, held, 0, 1, 0, 0),
    equation(points.size, held, 0, 0, a.y - b.y, b.x - a.x),
  ]

  holds + poles.map(pole => pole_equation(points, pole))
}

fn pole_equation(points: [Point], pole: Span) -> List<Integer> {
  claim every motion: Unknowns {
    left_side(result, motion, 2 * points.size) == stretch(points, pole, motion)
  }

  (a, b) = (points[pole.from], points[pole.to])
  equation(points.size, pole, a.x - b.x, a.y - b.y, b.x - a.x, b.y - a.y)
}

// An equation with these coefficients for the speeds at the span's two ends, and zero for the rest.
fn equation(
  joint_count: Size,
  span: Span,
  from_x: Int,
  from_y: Int,
  to_x: Int,
  to_y: Int,
) -> List<Integer> {
  require span.to < joint_count
  claim every motion: Unknowns {
    left_side(result, motion, 2 * joint_count)
      == from_x * motion.at(2 * span.from)
        + from_y * motion.at(2 * span.from + 1)
        + to_x * motion.at(2 * span.to)
        + to_y * motion.at(2 * span.to + 1)
  } by {
    four_terms(result, span, motion, 2 * joint_count)
  }

  var row = List.filled(2 * joint_count, Integer.from_int(0))
  row[2 * span.from] = Integer.from_int(from_x)
  row[2 * span.from + 1] = Integer.from_int(from_y)
  row[2 * span.to] = Integer.from_int(to_x)
  row[2 * span.to + 1] = Integer.from_int(to_y)
  row
}
