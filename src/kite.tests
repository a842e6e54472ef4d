import ./samples { hexagon }

test "the ring's places are on its circle, in clockwise order" {
  number = each(0..36)
  (a, b) = (ring_place(number), ring_place((number + 1) % 36))
  expect a.x * a.x + a.y * a.y == 65 * 65
  expect a.x * b.y < a.y * b.x
}

expect hexagon().clear_spans().map(span => span.name()).join(" ") == "AB BF CE AC AE BD DF"
