// What a player may paint, and where.
import ./frame { Frame }
import ./geometry { Coordinate, Disc, Point, Span }
import ./kite { Kite, Painting }
import ./solver { finish }

type Radius = Int where 9 <= it <= 40

pub type Obstacle =
  | ring
  | painting(name: Text)
  | pole(Span)
  | last_answer  // The kite couldn't be braced from its bundle any more.

// Reads lowercase words such as heart 20 0 12.
pub fn parse(words: [Str]) -> Painting? {
  [name, x, y, radius] = words else return none
  if not (1 <= name.size <= 9 and name.bytes.all(byte => byte is 'a'..='z')) { return none }
  center = Point { x: try Coordinate.of(try x.to_int()), y: try Coordinate.of(try y.to_int()) }
  Painting { name, disc: Disc { center, radius: try Radius.of(try radius.to_int()) } }
}

pub fn paint(frame: Frame, painting: Painting) -> Frame {
  disc = painting.disc
  if not disc.is_inside_ring() { fail Obstacle.ring }
  if leftmost_painting_met(frame.kite, disc) is some(other) { fail Obstacle.painting(other.name) }
  if first_pole_met(frame, disc) is some(pole) { fail Obstacle.pole(pole) }
  painted = frame.with_painting(painting)

  // The search starts from the bare kite, since the braces that are on may be wrong ones.
  if finish(Frame.new(painted.kite)) is none { fail Obstacle.last_answer }
  painted
}

fn leftmost_painting_met(kite: Kite, disc: Disc) -> Painting? {
  kite.paintings.filter(other => disc.meets(other.disc)).min_by(other => other.left_to_right())
}

fn first_pole_met(frame: Frame, disc: Disc) -> Span? {
  points = frame.kite.points
  frame.poles()
    .filter(pole => disc.is_crossed(points[pole.from], points[pole.to]))
    .min_by(pole => (pole.from, pole.to))
}
