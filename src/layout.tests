import ./catalog { kites }
import ./design { PointCount }
import ./samples { hexagon, span, spans, spot }

test "points go clockwise around the ring, 26 hands or more apart" (seed: u32, count: PointCount) {
  var rng = random.new(seed)
  points = scatter_points(edit rng, count)
  expect points.size == count
  for at, a in points {
    b = points[(at + 1) % count]
    expect a.x * a.x + a.y * a.y == 65 * 65 and a.x * b.y < a.y * b.x
    expect length_needed(a, b) >= 26
  }
}

test "a painting blocks its span, and no span is within a hand of its edge" (seed: u32) {
  var rng = random.new(seed)
  kite = Kite { ..hexagon(), paintings: [] }
  painting = paint_across(edit rng, kite, spans("AC")) else panic("there's plenty of room")
  resized = [-1, 1].map(change => Kite {
    ..kite,
    paintings: [Painting { ..painting, disc: widened(painting.disc, change) }],
  })

  expect not resized[0].clear_spans().has(span("AC"))
  expect resized[0].clear_spans() == resized[1].clear_spans()
}

// The Diamond's D is at (-65, 0), and moves down and to the right.
test "a name is in the way only if it's close, and ahead of the arrow" {
  (x, y, is_shown) = each((-50, -15, false), (-50, 15, true), (-35, -30, true))
  expect shows_its_names(Kite { ..kites[0], paintings: [spot(x, y, 9, "owl")] }) == is_shown
}
