import ./samples { answers, braced }
import ./verdict { judge }

expect answers.size == kites.size

test "every kite flexes at first, and can be braced from its bundle" {
  number = each(0..kites.size)
  expect judge(braced(kites[number], "")) == :loose

  frame = braced(kites[number], answers[number])
  expect judge(frame) == :ready
  expect frame.spares_left().is_empty()
}

test "every kite's points and fixed poles are all different, and clear of the paint" {
  kite = kites[each(0..kites.size)]
  expect Set.of(kite.points).size == kite.points.size
  expect Set.of(kite.fixed).size == kite.fixed.size
  expect kite.fixed.all(pole => kite.painting_across(pole) is none)
}

// The picture is coarse, so a near miss would look like a mistake.
test "no span that a spare could reach is within a hand of the paint's edge" {
  kite = kites[each(0..kites.size)]
  resized = [-1, 1].map(change => Kite {
    ..kite,
    paintings: kite.paintings.map(
      p => painting(p.name, p.disc.center.x, p.disc.center.y, p.disc.radius + change)
    ),
  })

  for span in resized[0].clear_spans() {
    expect resized[1].clear_spans().has(span) or kite.bundle.all(spare => spare < kite.length(span))
  }
}

expect judge(braced(kites[2], "CF")) == :loose  // This is the Cartwheel's third spoke.
