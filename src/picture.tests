import ./catalog { kites }
import ./rigidity { clearest_flexes, flexes }
import ./samples { braced, hexagon, span }

fn text_of(sheet: Canvas) -> Text { sheet.lines(false).join("\n") }

test "arrows point the way that the joints move" {
  diamond = kites[0]
  shifts = arrows(clearest_flexes(diamond.points, diamond.fixed)[0])
  expect shifts.map(arrow => "{letter(arrow.joint)}{arrow.mark()}") == ["C↘", "D↘"]
  expect text_of(draw(Frame.new(diamond), shifts, none)).count("↘") == 2
}

test "a brace, a snapped pole and the paint all show" {
  bare = text_of(draw(braced(hexagon(), ""), [], none))
  expect bare.contains("░sun░") and not bare.contains("×")
  expect text_of(draw(braced(hexagon(), "AC"), [], none)) != bare
  expect text_of(draw(braced(hexagon(), "AC"), [], span("AC"))).contains("×")
}

test "the longest arrows fit on the sheet, and hide no joint's letter" {
  kite = kites[each(0..kites.size)]
  for step in 0..32 {
    shifts = List.filled_by(kite.points.size, joint => Arrow {
      joint,
      angle: tau * F64(step) / 32.0,
      length: 3.0,
    })

    text = text_of(draw(Frame.new(kite), shifts, none))
    for arrow in shifts { expect text.contains("{letter(arrow.joint)}") }
  }
}

test "every joint that moves gets an arrow" {
  kite = kites[each(0..kites.size)]
  for flex in flexes(kite.points, kite.fixed) + clearest_flexes(kite.points, kite.fixed) {
    text = text_of(draw(Frame.new(kite), arrows(flex), none))
    expect text.char_list().count(mark => arrow_marks.has(mark)) == flex.moving_joints().size
  }
}
