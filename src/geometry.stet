// Points, spans and painted discs on the kite. All measures are whole numbers of hands, and
// distances are compared by their squares, so nothing here is rounded.
part geometry_proofs

pub const ring_radius = 65

// Measured from the middle of the kite, with x to the right and y upward.
pub type Coordinate = Int where -ring_radius <= it <= ring_radius
pub data Point { x: Coordinate, y: Coordinate }

pub type Length = Int where 1 <= it <= 2 * ring_radius
pub data Disc { center: Point, radius: Length }

// A joint is a lashing point. Players call joint 0 A, joint 1 B, and so on.
pub type Joint = Int where 0 <= it < 26

// Two different joints, which a pole could join.
pub data Span { from: Joint, to: Joint } where from < to

pub fn letter(joint: Joint) -> Char { Char(u8(Int('A') + joint)) }

pub fn Span.name(self) -> Text { "{letter(@from)}{letter(@to)}" }

// A key that sorts spans by their names.
pub fn Span.alphabetical(self) -> (Int, Int) { (@from, @to) }

// The claims use this, and the code uses `has_end`, so that one slip can't change both.
pub spec fn Span.ends_at(self, joint: Int) -> Bool { @from == joint or @to == joint }

pub fn Span.has_end(self, joint: Int) -> Bool {
  claim result == @ends_at(joint)

  @from == joint or @to == joint
}

// How many of the poles end at the joint.
pub fn poles_at(poles: [Span], joint: Int) -> Int { poles.count(pole => pole.has_end(joint)) }

// Reads two different letters, in either order and either case.
pub fn Span.parse(word: Str) -> Span? {
  [first, second] = word.bytes else return none
  a = try Joint.of(Int(first.lower_ascii()) - Int('a'))
  b = try Joint.of(Int(second.lower_ascii()) - Int('a'))
  if a == b { none } else { Span { from: min(a, b), to: max(a, b) } }
}

pub fn all_spans(joint_count: Size) -> List<Span> {
  claim every span: Span { result.has(span) == (span.to < joint_count) }

  var spans = List<Span>()
  for from in 0..joint_count {
    for to in from + 1..joint_count {
      invariant every span: Span {
        spans.has(span)
          == (span.to < joint_count and (span.from < from or (span.from == from and span.to < to)))
      }

      spans.push(Span { from, to })
    }
  }

  spans
}

pub fn squared_distance(a: Point, b: Point) -> Int {
  (a.x - b.x) * (a.x - b.x) + (a.y - b.y) * (a.y - b.y)
}

pub fn are_in_line(a: Point, b: Point, c: Point) -> Bool {
  (b.x - a.x) * (c.y - a.y) == (b.y - a.y) * (c.x - a.x)
}

// The shortest whole length that reaches from a to b.
pub fn length_needed(a: Point, b: Point) -> Int {
  claim result >= 0 and result * result >= squared_distance(a, b)
  claim result == 0 or (result - 1) * (result - 1) < squared_distance(a, b)

  squared = squared_distance(a, b)
  root = squared.isqrt()
  if root * root == squared { root } else { root + 1 }
}

// A disc that touches the ring isn't inside it.
pub fn Disc.is_inside_ring(self) -> Bool {
  room = ring_radius - @radius
  room > 0 and squared_distance(@center, Point { x: 0, y: 0 }) < room * room
}

pub fn Disc.meets(self, other: Disc) -> Bool {
  reach = @radius + other.radius
  squared_distance(@center, other.center) <= reach * reach
}

// Whether the disc holds the place that is part/whole of the way from a to b. Its edge counts.
pub spec fn covers(disc: Disc, a: Point, b: Point, part: Int, whole: Int) -> Bool {
  x = whole * (a.x - disc.center.x) + part * (b.x - a.x)
  y = whole * (a.y - disc.center.y) + part * (b.y - a.y)
  x * x + y * y <= whole * whole * disc.radius * disc.radius
}

// Whether some place on a straight pole from a to b is in the disc.
pub spec fn touches(disc: Disc, a: Point, b: Point) -> Bool {
  opaque
  any part: Size, whole: Size {
    0 < whole and part <= whole and covers(disc, a, b, part, whole)
  }
}

pub fn Disc.is_crossed(self, a: Point, b: Point) -> Bool {
  claim if touches(self, a, b) { result } by {
    prove every part: Size, whole: Size {
      if 0 < whole and part <= whole and covers(self, a, b, part, whole) { result }
    } by {
      nearest_is_covered(self, a, b, part, whole)
    }
  }

  claim if result { touches(self, a, b) } by { nearest_is_on_pole(self, a, b) }

  (dx, dy) = (b.x - a.x, b.y - a.y)
  (cx, cy) = (@center.x - a.x, @center.y - a.y)
  along = cx * dx + cy * dy
  across = cx * dy - cy * dx

  // The nearest place to the center is one of the ends, or the foot of the perpendicular.
  if along <= 0 { return squared_distance(a, @center) <= @radius * @radius }
  if along >= squared_distance(a, b) { return squared_distance(b, @center) <= @radius * @radius }
  across * across <= @radius * @radius * squared_distance(a, b)
}
