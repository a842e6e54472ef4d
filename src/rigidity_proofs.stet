// The lemmas behind the claims in rigidity.stet.
part of rigidity

spec fn term(row: [Integer], motion: Unknowns, index: Int, width: Int) -> Int {
  if index < width { entry(row, index) * motion.at(index) } else { 0 }
}

// A row that is zero away from a span's ends has only four terms.
proof fn four_terms(row: [Integer], span: Span, motion: Unknowns, width: Int) {
  require every i in 0..width { i / 2 == span.from or i / 2 == span.to or entry(row, i) == 0 }
  claim left_side(row, motion, width)
    == term(row, motion, 2 * span.from, width)
      + term(row, motion, 2 * span.from + 1, width)
      + term(row, motion, 2 * span.to, width)
      + term(row, motion, 2 * span.to + 1, width)

  if width > 0 { four_terms(row, span, motion, width - 1) }
}

spec fn scale(points: [Point], held: Span) -> Int {
  if held.to >= points.size { return 0 }
  (a, b) = (points[held.from], points[held.to])
  (b.x - a.x) * (b.x - a.x) + (b.y - a.y) * (b.y - a.y)
}

// How fast the held span turns, times `scale`.
spec fn spin(points: [Point], held: Span, motion: Unknowns) -> Int {
  if held.to >= points.size { return 0 }
  (a, b) = (points[held.from], points[held.to])
  (b.x - a.x) * (motion.at(2 * held.to + 1) - motion.at(2 * held.from + 1))
    - (b.y - a.y) * (motion.at(2 * held.to) - motion.at(2 * held.from))
}

spec fn steadied_speed(points: [Point], held: Span, motion: Unknowns, index: Int) -> Int {
  if held.to >= points.size or not (0 <= index < 2 * points.size) { return 0 }
  (pivot, point) = (points[held.from], points[index / 2])
  lever = if index % 2 == 0 { point.y - pivot.y } else { pivot.x - point.x }
  scale(points, held) * (motion.at(index) - motion.at(2 * held.from + index % 2))
    + spin(points, held, motion) * lever
}

// The motion as it looks to someone who rides on the held span, scaled to keep it whole.
spec fn steadied(points: [Point], held: Span, motion: Unknowns) -> Unknowns {
  Unknowns {
    values: range_list(0, 2 * points.size).map(i => steadied_speed(points, held, motion, i)),
  }
}

proof fn steadied_joint(points: [Point], held: Span, motion: Unknowns, joint: Int) {
  require held.to < points.size, 0 <= joint < points.size
  claim steadied(points, held, motion).at(2 * joint)
    == scale(points, held) * (motion.at(2 * joint) - motion.at(2 * held.from))
      + spin(points, held, motion) * (points[joint].y - points[held.from].y)
  claim steadied(points, held, motion).at(2 * joint + 1)
    == scale(points, held) * (motion.at(2 * joint + 1) - motion.at(2 * held.from + 1))
      + spin(points, held, motion) * (points[held.from].x - points[joint].x)
}

proof fn steadied_stretch(points: [Point], held: Span, motion: Unknowns, span: Span) {
  require held.to < points.size
  claim stretch(points, span, steadied(points, held, motion))
    == scale(points, held) * stretch(points, span, motion)

  if span.to < points.size {
    steadied_joint(points, held, motion, span.from)
    steadied_joint(points, held, motion, span.to)
  }
}

// Holding a span hides no flex, since any motion can be steadied without changing what it strains.
proof fn steadying(points: [Point], poles: [Span], held: Span, motion: Unknowns) {
  require held.to < points.size, points[held.from] != points[held.to]

  steady = steadied(points, held, motion)
  claim is_held(points, held, steady)
  claim if is_unresisted(points, poles, motion) { is_unresisted(points, poles, steady) }
  claim if is_all_zero(steady, 2 * points.size) { keeps_shape(points, motion) }

  steadied_joint(points, held, motion, held.from)
  steadied_joint(points, held, motion, held.to)
  prove scale(points, held) > 0
  prove every span: Span {
    stretch(points, span, steady) == scale(points, held) * stretch(points, span, motion)
  } by {
    steadied_stretch(points, held, motion, span)
  }
}
