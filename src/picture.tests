import random { Rng }
import ./catalog { kites }
import ./geometry { all_spans, length_needed }
import ./kite { Kite, ring_place }
import ./layout { scatter_points }
import ./rigidity { clearest_flexes, flexes }
import ./samples { braced, hexagon, span }

pub fn text_of(drawn: Picture) -> Text { drawn.sheet.lines(false).join("\n") }

// The arrowheads in a picture or a sentence, sorted so that two lists of them can be compared.
pub fn heads_in(text: Str) -> List<Char> {
  heads = "→↗↑↖←↙↓↘".char_list()
  text.char_list().filter(mark => heads.has(mark)).sorted()
}

pub fn heads_of(arrows: [Arrow]) -> List<Char> { arrows.map(arrow => arrow.mark()).sorted() }

test "arrows point the way that the joints move" {
  diamond = kites[0]
  arrows = arrows_for(clearest_flexes(diamond.points, diamond.fixed)[0])
  expect arrows.map(arrow => "{letter(arrow.joint)}{arrow.mark()}") == ["C↘", "D↘"]
  expect text_of(draw(Frame.new(diamond), arrows, none)).count("↘") == 2
}

test "a brace, a snapped pole and the paint all show" {
  bare = text_of(draw(braced(hexagon(), ""), [], none))
  expect bare.contains("░sun░") and not bare.contains("×")
  expect text_of(draw(braced(hexagon(), "AC"), [], none)) != bare
  expect text_of(draw(braced(hexagon(), "AC"), [], span("AC"))).contains("×")
}

test "the longest arrows fit on the sheet, and hide no joint's letter" {
  kite = kites[each(0..kites.size)]
  for step in 0..32 {
    arrows = List.filled_by(kite.points.size, joint => Arrow {
      joint,
      angle: tau * F64(step) / 32.0,
      length: 3.0,
    })

    text = text_of(draw(Frame.new(kite), arrows, none))
    for arrow in arrows { expect text.contains("{letter(arrow.joint)}") }
  }
}

test "every joint that moves gets an arrow" {
  kite = kites[each(0..kites.size)]
  for flex in flexes(kite.points, kite.fixed) + clearest_flexes(kite.points, kite.fixed) {
    text = text_of(draw(Frame.new(kite), arrows_for(flex), none))
    expect heads_in(text).size == flex.moving_joints().size
  }
}

// A kite with no paint, whose points are those of one of the twelve or of a new kite.
fn any_frame(edit rng: Rng) -> Frame {
  points = match rng.below(3) {
    0 => kites[rng.below(kites.size)].points
    1 => scatter_points(edit rng, 6 + rng.below(7))
    else => scatter_points(edit rng, 12)
  }

  fixed = rng.sample(all_spans(points.size), points.size)
  Frame.new(Kite { name: "", story: "", points, fixed, bundle: [] })
}

// Most of these aim at the middle of the span, so they crowd it far more than a real flex's would.
fn any_arrows(edit rng: Rng, frame: Frame, span: Span) -> List<Arrow> {
  (a, b) = (frame.kite.points[span.from], frame.kite.points[span.to])
  var arrows = List<Arrow>()
  for joint, point in frame.kite.points {
    angle = match rng.below(6) {
      0 => continue
      1 => tau * rng.float()
      else => F64(a.y + b.y - 2 * point.y).atan2(F64(a.x + b.x - 2 * point.x))
    }

    arrows.push(Arrow { joint, angle, length: 1.0 + 2.0 * rng.float() })
  }

  arrows
}

fn places_of(mark: Char, text: Str) -> List<Place> {
  var places = List<Place>()
  for row, line in text.lines() {
    for column, shown in line.char_list() {
      if shown == mark { places.push(Place { column, row }) }
    }
  }

  places
}

fn letter_place(joint: Joint, text: Str) -> Place {
  [place] = places_of(letter(joint), text) else panic("each letter shows once")
  place
}

fn characters_apart(a: Place, b: Place) -> Int {
  max((a.column - b.column).abs(), (a.row - b.row).abs())
}

test "whatever the arrows, every letter shows, and a snapped pole has a × along it" (seed: u32) {
  var rng = random.new(seed)
  frame = any_frame(edit rng)
  for lost in all_spans(frame.kite.points.size) {
    text = text_of(draw(frame, any_arrows(edit rng, frame, lost), lost))
    for joint in 0..frame.kite.points.size { expect text.count("{letter(joint)}") == 1 }

    pole = letter_place(lost.from, text).line_to(letter_place(lost.to, text))
    crosses = places_of('×', text)
    expect not crosses.is_empty()
    expect crosses.all(cross => pole.any(place => characters_apart(cross, place) <= 1))
  }
}

// A kite's points are at least 26 hands apart.
test "every pole that a kite could have gets a × where no letter could be" {
  ring = List.filled_by(36, i => ring_place(i))
  for a in ring {
    for b in ring.filter(point => length_needed(a, point) >= 26) {
      others = ring.filter(point => min(length_needed(a, point), length_needed(b, point)) >= 26)
      letters = [place_of(a), place_of(b)] + others.map(place_of)
      expect cross_places([a, b], span("AB")).any(cross => not letters.has(cross))
    }
  }
}

test "whatever the arrows, each has a head of its own, near where it ends" (seed: u32) {
  var rng = random.new(seed)
  frame = any_frame(edit rng)
  for span in all_spans(frame.kite.points.size) {
    arrows = any_arrows(edit rng, frame, span)
    text = text_of(draw(frame, arrows, if rng.below(2) == 0 { span } else { none }))
    expect heads_in(text) == heads_of(arrows)
    for arrow in arrows {
      tip = shaft_from(letter_place(arrow.joint, text), arrow).tip
      expect places_of(arrow.mark(), text).any(head => characters_apart(head, tip) <= 2)
    }
  }
}
