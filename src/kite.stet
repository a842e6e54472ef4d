// A puzzle: its points, fixed poles, paint and bundle, without any braces.
import ./geometry {
  Disc, Length, Point, Span, all_spans, are_in_line, length_needed, ring_radius, touches,
}

pub type Weather = calm | storm

// A storm kite has to stay stiff after losing any one pole.
pub fn Weather.poles_lost(self) -> Int {
  match self {
    :calm => 0
    :storm => 1
  }
}

// A joint needs two poles that last, or it can swing.
pub fn Weather.poles_per_joint(self) -> Int { 2 + @poles_lost() }

pub data Painting { name: Text, disc: Disc }

// A key that sorts paintings by their centers, the higher first on a tie.
pub fn Painting.left_to_right(self) -> (Int, Int) { (@disc.center.x, -@disc.center.y) }

pub data Kite {
  name: Text,
  story: Text,
  weather: Weather = :calm,
  points: List<Point>,
  fixed: List<Span>,
  paintings: List<Painting> = [],
  bundle: List<Length>,
}
  where 3 <= points.size <= 26,
    not are_in_line(points[0], points[1], points[2]),
    bundle.is_sorted(),
    fixed.all(pole => pole.to < points.size)

pub spec fn is_open(kite: Kite, span: Span) -> Bool {
  span.to < kite.points.size and not kite.fixed.has(span) and every painting in kite.paintings {
    not touches(painting.disc, kite.points[span.from], kite.points[span.to])
  }
}

// The 36 places on the ring whose coordinates are whole, clockwise from the top.
pub fn ring_place(number: Int) -> Point {
  require 0 <= number < 36

  x = [0, 16, 25, 33, 39, 52, 56, 60, 63][number % 9]
  y = (ring_radius * ring_radius - x * x).isqrt()
  match number / 9 {
    0 => Point { x, y }
    1 => Point { x: y, y: -x }
    2 => Point { x: -x, y: -y }
    else => Point { x: -y, y: x }
  }
}

pub fn Kite.length(self, span: Span) -> Int { length_needed(@points[span.from], @points[span.to]) }

pub fn Kite.crosses(self, span: Span, disc: Disc) -> Bool {
  disc.is_crossed(@points[span.from], @points[span.to])
}

pub fn Kite.painting_across(self, span: Span) -> read Painting? {
  @paintings.first_where(painting => @crosses(span, painting.disc))
}

// The spans that have no fixed pole and are clear of the paint, shortest first.
pub fn Kite.clear_spans(self) -> List<Span> {
  claim every span: Span { result.has(span) == is_open(self, span) }

  all_spans(@points.size)
    .filter(span => not @fixed.has(span) and @painting_across(span) is none)
    .sorted_by(span => @length(span))
}
