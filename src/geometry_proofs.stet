// The lemmas behind the claims in geometry.stet.
part of geometry

// The three cases of `is_crossed`, for any one place along the pole.
proof fn nearest_is_covered(disc: Disc, a: Point, b: Point, part: Int, whole: Int) {
  require 0 <= part <= whole, whole > 0, covers(disc, a, b, part, whole)

  (dx, dy) = (b.x - a.x, b.y - a.y)
  (cx, cy) = (disc.center.x - a.x, disc.center.y - a.y)
  along = cx * dx + cy * dy
  across = cx * dy - cy * dx
  claim if along <= 0 {
    squared_distance(a, disc.center) <= disc.radius * disc.radius
  }

  claim if along >= squared_distance(a, b) {
    squared_distance(b, disc.center) <= disc.radius * disc.radius
  }

  claim across * across <= disc.radius * disc.radius * squared_distance(a, b)

  end_is_nearest(cx, cy, dx, dy, disc.radius, part, whole)
  end_is_nearest(cx - dx, cy - dy, -dx, -dy, disc.radius, whole - part, whole)
  foot_is_nearest(cx, cy, dx, dy, disc.radius, part, whole)
}

// Each case of `is_crossed` measures to a place that's really on the pole.
proof fn nearest_is_on_pole(disc: Disc, a: Point, b: Point) {
  (dx, dy) = (b.x - a.x, b.y - a.y)
  (cx, cy) = (disc.center.x - a.x, disc.center.y - a.y)
  along = cx * dx + cy * dy
  across = cx * dy - cy * dx
  length = squared_distance(a, b)
  is_foot_covered = 0 < along < length and across * across <= disc.radius * disc.radius * length
  claim if squared_distance(a, disc.center) <= disc.radius * disc.radius { touches(disc, a, b) }
  claim if squared_distance(b, disc.center) <= disc.radius * disc.radius { touches(disc, a, b) }
  claim if is_foot_covered { touches(disc, a, b) }

  touches_at(disc, a, b, 0, 1)
  touches_at(disc, a, b, 1, 1)
  if is_foot_covered {
    foot_is_covered(cx, cy, dx, dy, disc.radius)
    touches_at(disc, a, b, along, length)
  }
}

proof fn touches_at(disc: Disc, a: Point, b: Point, part: Size, whole: Size) {
  require 0 < whole, part <= whole

  gap = squared_gap(disc.center.x - a.x, disc.center.y - a.y, b.x - a.x, b.y - a.y, part, whole)
  is_covered = gap <= whole * whole * disc.radius * disc.radius
  claim if is_covered { touches(disc, a, b) }
}

// In these lemmas the pole runs from (0, 0) to (dx, dy), and the disc's center is (cx, cy).
spec fn squared_gap(cx: Int, cy: Int, dx: Int, dy: Int, part: Int, whole: Int) -> Int {
  (part * dx - whole * cx) * (part * dx - whole * cx)
    + (part * dy - whole * cy) * (part * dy - whole * cy)
}

proof fn end_is_nearest(cx: Int, cy: Int, dx: Int, dy: Int, radius: Int, part: Int, whole: Int) {
  require part >= 0, whole > 0
  require squared_gap(cx, cy, dx, dy, part, whole) <= whole * whole * radius * radius
  claim if cx * dx + cy * dy <= 0 { cx * cx + cy * cy <= radius * radius }
}

proof fn foot_is_nearest(cx: Int, cy: Int, dx: Int, dy: Int, radius: Int, part: Int, whole: Int) {
  require whole > 0
  require squared_gap(cx, cy, dx, dy, part, whole) <= whole * whole * radius * radius

  across = cx * dy - cy * dx
  length = dx * dx + dy * dy
  claim across * across <= radius * radius * length

  gap = squared_gap(cx, cy, dx, dy, part, whole)
  slide = part * length - whole * (cx * dx + cy * dy)
  prove gap * length == slide * slide + whole * whole * across * across
  mul_monotonic(gap, whole * whole * radius * radius, length)
  prove whole * whole * across * across <= whole * whole * radius * radius * length
}

proof fn foot_is_covered(cx: Int, cy: Int, dx: Int, dy: Int, radius: Int) {
  across = cx * dy - cy * dx
  length = dx * dx + dy * dy
  gap = squared_gap(cx, cy, dx, dy, cx * dx + cy * dy, length)
  claim if across * across <= radius * radius * length { gap <= length * length * radius * radius }

  prove gap == across * across * length  // At the foot, all of the gap is across the pole.
}
