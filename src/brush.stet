// What a player may paint, and where.
import ./frame { Frame, poles_of }
import ./geometry { Coordinate, Disc, Point, Span, touches }
import ./kite { Kite, Painting }
import ./solver { finish }
import ./verdict { is_ready }

type Radius = Int where 9 <= it <= 40

pub type Obstacle =
  | ring
  | painting(name: Text)
  | pole(Span)
  | last_answer  // The kite couldn't be braced from its bundle any more.

// Whether `after` is `before` with this painting, and no other change.
pub spec fn adds_only(painting: Painting, before: Kite, after: Kite) -> Bool {
  identical(after.paintings, before.paintings + [painting])
    and identical(after, Kite { ..before, paintings: after.paintings })
}

pub spec fn can_paint(frame: Frame, painting: Painting) -> Bool {
  painting.disc.is_inside_ring()
    and misses_the_paint(frame.kite, painting.disc)
    and misses_the_poles(frame, painting.disc)
    and leaves_an_answer(frame.kite, painting)
}

spec fn misses_the_paint(kite: Kite, disc: Disc) -> Bool {
  every other in kite.paintings { not disc.meets(other.disc) }
}

spec fn misses_the_poles(frame: Frame, disc: Disc) -> Bool {
  every pole in poles_of(frame) { not is_across(frame.kite, disc, pole) }
}

spec fn is_across(kite: Kite, disc: Disc, span: Span) -> Bool {
  span.to < kite.points.size and touches(disc, kite.points[span.from], kite.points[span.to])
}

spec fn leaves_an_answer(kite: Kite, painting: Painting) -> Bool {
  any done: Frame { adds_only(painting, kite, done.kite) and is_ready(done) }
}

// Whether the obstacle is real, and no other should have been named before it.
spec fn comes_first(frame: Frame, painting: Painting, obstacle: Obstacle) -> Bool {
  (kite, disc) = (frame.kite, painting.disc)
  match obstacle {
    :ring => not disc.is_inside_ring()
    :painting(name) => disc.is_inside_ring()
      and any met in kite.paintings { met.name == name and is_leftmost_met(kite, disc, met.disc) }
    :pole(pole) =>
      disc.is_inside_ring() and misses_the_paint(kite, disc) and is_first_met(frame, disc, pole)
    :last_answer => disc.is_inside_ring()
      and misses_the_paint(kite, disc)
      and misses_the_poles(frame, disc)
      and not leaves_an_answer(kite, painting)
  }
}

spec fn is_leftmost_met(kite: Kite, disc: Disc, met: Disc) -> Bool {
  disc.meets(met) and every other in kite.paintings {
    if disc.meets(other.disc) {
      met.center.x < other.disc.center.x
        or (met.center.x == other.disc.center.x and met.center.y >= other.disc.center.y)
    }
  }
}

spec fn is_first_met(frame: Frame, disc: Disc, met: Span) -> Bool {
  poles_of(frame).has(met) and is_across(frame.kite, disc, met) and every other in poles_of(frame) {
    if is_across(frame.kite, disc, other) {
      met.from < other.from or (met.from == other.from and met.to <= other.to)
    }
  }
}

// Reads lowercase words such as heart 20 0 12.
pub fn parse(words: [Str]) -> Painting? {
  [name, x, y, radius] = words else return none
  if not (1 <= name.size <= 9 and name.bytes.all(byte => byte is 'a'..='z')) { return none }
  center = Point { x: try Coordinate.of(try x.to_int()), y: try Coordinate.of(try y.to_int()) }
  Painting { name, disc: Disc { center, radius: try Radius.of(try radius.to_int()) } }
}

pub fn paint(frame: Frame, painting: Painting) -> Frame {
  claim succeeds == can_paint(frame, painting)
  claim if succeeds {
    result.uses == frame.uses and adds_only(painting, frame.kite, result.kite)
  }

  claim if fails obstacle { comes_first(frame, painting, obstacle) }

  // The player is never left with a kite that can't be raised.
  claim if succeeds {
    any done: Frame { identical(done.kite, result.kite) and is_ready(done) }
  }

  disc = painting.disc
  if not disc.is_inside_ring() { fail Obstacle.ring }
  if leftmost_painting_met(frame.kite, disc) is some(other) { fail Obstacle.painting(other.name) }
  if first_pole_met(frame, disc) is some(pole) { fail Obstacle.pole(pole) }
  painted = frame.with_painting(painting)

  // The search starts from the bare kite, since the braces that are on may be wrong ones.
  if finish(Frame.new(painted.kite)) is none { fail Obstacle.last_answer }
  painted
}

fn leftmost_painting_met(kite: Kite, disc: Disc) -> Painting? {
  kite.paintings.filter(other => disc.meets(other.disc)).min_by(other => other.left_to_right())
}

fn first_pole_met(frame: Frame, disc: Disc) -> Span? {
  frame.poles().filter(pole => frame.kite.crosses(pole, disc)).min_by(pole => pole.alphabetical())
}
