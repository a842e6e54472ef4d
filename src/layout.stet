// Places a new kite's points, poles and paint at random, far enough apart to read in the picture.
//
// A design has to give the same kite in every version (NOTES.md, rule 7). Changing a number or a
// condition here, the list of subjects or the order of the random draws would change players'
// kites.
import big { Integer }
import random { Rng }
import ./fairness { least_radius }
import ./geometry { Disc, Point, Span, all_spans, length_needed }
import ./kite { Kite, Painting, ring_place }
import ./rigidity { clearest_flexes }

// The hands to leave bare around a painting, which are about one column of the picture.
const margin = 3

const subjects: List<Text> = [
  "bee", "fox", "owl", "sun", "crab", "dove", "fern", "fish", "leaf", "moon", "moth", "rose",
  "star", "cacao", "gecko", "heron", "maize", "mango", "iguana", "orchid", "parrot", "toucan",
  "turtle", "quetzal", "butterfly", "sunflower",
]

// Starts with the points evenly spaced, and nudges them around the ring.
pub fn scatter_points(edit rng: Rng, count: Size) -> List<Point> {
  turn = rng.below(36)
  var places = List.filled_by(count, i => (turn + 36 * i / count) % 36)
  for _ in 0..20 * count {
    at = rng.below(count)
    place = (places[at] + rng.below(3) - 1).floor_mod(36)
    neighbors = [places[(at + count - 1) % count], places[(at + 1) % count]]
    if neighbors.all(other => is_good_gap(place, other, count)) { places[at] = place }
  }

  places.sorted().map(place => ring_place(place))
}

// The ring is about 400 hands around, so this is from two thirds to four thirds of an even gap.
fn is_good_gap(place: Int, other: Int, count: Size) -> Bool {
  260 <= count * length_needed(ring_place(place), ring_place(other)) <= 540
}

// The rim, with up to two gaps, and other poles to make up the count. Those tend to be short, which
// leaves room to paint.
pub fn scatter_poles(edit rng: Rng, points: [Point], count: Size) -> List<Span> {
  spans = all_spans(points.size)
  rim = spans.filter(span => [1, points.size - 1].has(span.to - span.from))
  fewest_gaps = if count == rim.size { 1 } else { 0 }  // Or many kites would be just a rim.
  gap_count = fewest_gaps + rng.below(3 - fewest_gaps)
  outer = rng.sample(rim, rim.size - gap_count)
  inner = spans
    .filter(span => not rim.has(span))
    .map(span => (span, length_needed(points[span.from], points[span.to]) + rng.below(100)))
    .sorted_by(((_, rank)) => rank)
    .map(((span, _)) => span)

  outer + inner[..count - outer.size]
}

// One more painting for the kite, across any of these spans. It's none if no room turns up.
pub fn paint_across(edit rng: Rng, kite: Kite, spans: [Span]) -> Painting? {
  for _ in 0..500 {
    center = Point { x: rng.below(105) - 52, y: rng.below(105) - 52 }
    disc = Disc { center, radius: least_radius + rng.below(20) }
    if spans.any(span => kite.crosses(span, disc)) and has_room(kite, disc) {
      return Painting { name: subject(edit rng, disc, kite.paintings), disc }
    }
  }

  none
}

fn has_room(kite: Kite, disc: Disc) -> Bool {
  wider = widened(disc, margin)
  wider.is_inside_ring()
    and not kite.paintings.any(other => wider.meets(widened(other.disc, margin)))
    and not kite.fixed.any(pole => kite.crosses(pole, wider))
    and not all_spans(kite.points.size).any(span => grazes(kite, span, disc))
}

// Whether the span is within a hand of the disc's edge, where either verdict would look wrong.
fn grazes(kite: Kite, span: Span, disc: Disc) -> Bool {
  kite.crosses(span, widened(disc, 1)) and not kite.crosses(span, widened(disc, -1))
}

fn widened(disc: Disc, hands: Int) -> Disc { Disc { ..disc, radius: disc.radius + hands } }

// A name that fits inside the disc, and that no other painting has.
fn subject(edit rng: Rng, disc: Disc, others: [Painting]) -> Text {
  names =
    subjects.filter(name => 2 * name.size < disc.radius and others.all(other => other.name != name))
  names[rng.below(names.size)]
}

// Whether the arrows in a loose kite's first picture all miss its paintings' names. The picture
// doesn't rely on this, since it lists any name that it can't draw. But this and `aims_at` have to
// stay exactly as they are: a draft that they refuse would otherwise become its design's kite.
pub fn shows_its_names(kite: Kite) -> Bool {
  flex = clearest_flexes(kite.points, kite.fixed)[0]
  flex.moving_joints().all(
    joint => not kite.paintings.any(
      painting => aims_at(kite.points[joint], flex.velocity(joint), painting)
    )
  )
}

// An arrow is up to 20 hands long. `half_width` covers the name, and the picture's rounding.
fn aims_at(point: Point, velocity: (Integer, Integer), painting: Painting) -> Bool {
  (x, y) = velocity
  (center, half_width) = (painting.disc.center, 2 * painting.name.size + 5)
  (dx, dy) = (center.x - point.x, center.y - point.y)
  squared_speed = x.mul(x).add(y.mul(y))
  along = x.mul_int(dx).add(y.mul_int(dy))
  across = x.mul_int(dy).sub(y.mul_int(dx))
  length_needed(point, center) <= 20 + half_width
    and along.sign() > 0
    and across.mul(across).compare(squared_speed.mul_int(half_width * half_width)) <= 0
}
