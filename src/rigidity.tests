fn points_at(places: [(Int, Int)]) -> List<Point> { places.map(((x, y)) => Point { x, y }) }

fn count_flexes(places: [(Int, Int)], names: Str) -> Int {
  poles = names.words().map(word => Span.parse(word) else panic("not a span"))
  flexes(points_at(places), poles).size
}

const square = [(0, 0), (9, 0), (9, 9), (0, 9)]

expect count_flexes(square, "") == 5
expect count_flexes(square, "AB BC CD AD") == 1
expect count_flexes(square, "AB BC CD AD AC") == 0
expect count_flexes(square, "BC CD AD AC BD") == 0

test "a square shears" {
  poles = ["AB", "BC", "CD", "AD"].filter_map(name => Span.parse(name))
  [flex] = flexes(points_at(square), poles) else panic("not one flex")
  expect flex.moving_joints() == [2, 3]
  expect flex.velocity(2) == flex.velocity(3) and flex.velocity(2).1.is_zero()
}

test "the clearest flex keeps the stiff part still" {
  poles = ["AB", "BC", "CD", "BD"].filter_map(name => Span.parse(name))
  expect clearest_flexes(points_at(square), poles).map(flex => flex.moving_joints()) == [[0]]
}

test "a pole that's wasted in one part doesn't help another" {
  expect count_flexes(square + [(20, 5)], "AB BC CD AD AC BD BE") == 1
}

test "a joint between two poles in line can shift" {
  expect count_flexes([(0, 0), (8, 0), (4, 9), (4, 0)], "AB BC AC AD BD") == 1
  expect count_flexes([(0, 0), (8, 0), (4, 9), (4, 1)], "AB BC AC AD BD") == 0
}

// This is a classical result: these nine poles are stiff unless their six joints lie on a conic.
test "a hexagon with its long diagonals flexes just when its joints are on one circle" {
  poles = "AB BC CD DE EF AF AD BE CF"
  five = [(0, 65), (52, 39), (63, -16), (16, -63), (-56, -33)]
  expect count_flexes(five + [(-60, 25)], poles) == 1
  expect count_flexes(five + [(-60, 26)], poles) == 0
}

// Laman's rule gives the rank for joints in general position, where no part of a frame can make
// use of more than 2n - 3 poles among its n joints.
fn useful_pole_count(poles: [Span]) -> Int {
  var useful = List<Span>()
  for pole in poles {
    useful.push(pole)
    for part in 0..32 {
      inside = useful.count(span => ((part >> span.from) & (part >> span.to) & 1) == 1)
      if inside > 0 and inside > 2 * u8(part).count_ones() - 3 { _ = useful.pop() }
    }
  }

  useful.size
}

test "every frame of five joints agrees with Laman's count, whichever span is held" {
  points = points_at([(0, 65), (60, 25), (39, -52), (-39, -52), (-60, 25)])
  spans = all_spans(5)
  for choice in 0..1024 {
    var poles = List<Span>()
    for i, span in spans {
      if ((choice >> i) & 1) == 1 { poles.push(span) }
    }

    expect flexes(points, poles, spans[choice % 10]).size == 7 - useful_pole_count(poles)
  }
}
