fn at(x: Coordinate, y: Coordinate) -> Point { Point { x, y } }

test "a span is named by two different letters" {
  expect Span.parse(each("AC", "ca", "aC")) == Span { from: 0, to: 2 }
  expect Span.parse(each("", "A", "AA", "aA", "ABC", "A1", "A[", "@B", "é")) is none
}

test "a span's name reads back" (span: Span) { expect Span.parse(span.name()) == span }

expect all_spans(3).map(span => span.name()).join(" ") == "AB AC BC"

test "a length is rounded up, unless it's whole" {
  expect length_needed(at(0, 0), at(3, 4)) == 5
  expect length_needed(at(0, 0), at(5, 1)) == 6
}

test "a pole that only grazes the paint still crosses it" {
  disc = Disc { center: at(0, 0), radius: 10 }
  expect disc.is_crossed(at(-30, 10), at(30, 10))
  expect not disc.is_crossed(at(-30, 11), at(30, 10))
}

test "paint beyond the end of a pole isn't crossed" {
  disc = Disc { center: at(0, 0), radius: 10 }
  expect not disc.is_crossed(at(11, 0), at(30, 0))
  expect not disc.is_crossed(at(30, 0), at(11, 0))
  expect disc.is_crossed(at(30, 0), at(10, 0))
}

// The nearest place to the center is always a whole number of these steps along the pole.
test "matches a walk along the pole" (disc: Disc, a: Point, b: Point) {
  steps = max(squared_distance(a, b), 1)
  var is_touched = false
  for step in 0..=steps {
    x = steps * (a.x - disc.center.x) + step * (b.x - a.x)
    y = steps * (a.y - disc.center.y) + step * (b.y - a.y)
    if x * x + y * y <= (steps * disc.radius).pow(2) { is_touched = true }
  }

  expect disc.is_crossed(a, b) == is_touched
}
