import random
import ./catalog { kites }
import ./samples { braced, every_frame, span, spans, spot }
import ./verdict { judge }

fn diamond(braces: Str = "") -> Frame { braced(kites[0], braces) }

test "a painting is in the way of later braces, and leaves earlier ones on" {
  expect paint(diamond(), spot(20, 0, 12)).options() == spans("AC")
  expect paint(diamond("AC"), spot(20, 0, 12)).braces() == spans("AC")
}

// The Diamond's rim is 46 hands from the middle, which leaves just enough room outside it.
test "a painting must lie inside the ring, without touching it" {
  expect paint(diamond(), spot(39, 40, 9)).kite.paintings.size == 1
  expect paint(diamond(), each(spot(40, 40, 9), spot(0, -56, 9), spot(65, 65, 40))) fails :ring
  expect paint(diamond(), spot(0, -55, 9)) fails :pole(_)
}

test "a painting may come close to a pole or a painting, but not touch it" {
  frame = paint(diamond("AC"), spot(20, 0, 12, "heart"))
  expect paint(frame, spot(9, 30, 9)) fails Obstacle.pole(span("AC"))
  expect paint(frame, spot(41, 0, 9)) fails :painting("heart")
  expect paint(frame, each(spot(10, 30, 9), spot(42, 0, 9))).kite.paintings.size == 2
}

test "the ring comes before a painting, and a painting before a pole" {
  star = Frame.new(kites[1])
  expect paint(star, spot(0, 45, 20)) fails :ring
  expect paint(star, spot(0, 45, 19)) fails :painting("star")
  expect paint(star.without_paint(), spot(0, 45, 19)) fails Obstacle.pole(span("AB"))
}

test "the first pole in the alphabet is named, whether it's fixed or a brace" {
  expect paint(diamond("AC"), spot(0, -45, 19)) fails Obstacle.pole(span("AC"))
  expect paint(diamond("AC"), spot(0, 45, 19)) fails Obstacle.pole(span("AB"))
  expect paint(diamond(), spot(-45, 0, 19)) fails Obstacle.pole(span("AD"))
}

test "the painting with the leftmost center is named, the higher on a tie" {
  var frame = diamond()
  for painting in [spot(36, 1, 9, "right"), spot(20, -16, 12, "low"), spot(20, 14, 9, "high")] {
    frame = paint(frame, painting)
  }

  expect paint(frame, spot(24, 0, 9)) fails :painting("high")
  expect paint(frame, spot(34, -12, 9)) fails :painting("low")
}

test "paint may cover any answer but the last" {
  expect paint(diamond(), spot(0, 0, 9)) fails :last_answer
  expect paint(diamond(), spot(0, 30, 9)).options() == spans("BD")
  expect paint(paint(diamond(), spot(20, 0, 12)), spot(0, 30, 9)) fails :last_answer
}

// The Cartwheel's only spare is wasted on CF.
test "wrong braces don't keep a kite from being painted" {
  dead_end = braced(kites[2], "CF")
  expect finish(dead_end) is none
  expect paint(dead_end, spot(30, 0, 9)).braces() == spans("CF")
}

test "a painting that touches nothing is refused just when no set of braces would be left" {
  set_time_limit(120s)
  start = Frame.new(kites[each(0, 1, 2, 3, 4, 7, 8)])
  points = start.kite.points
  var answers = every_frame(start, start.options()).filter(frame => judge(frame) == :ready)
  var frame = copy start, rng = random.new(1), refusals = 0
  for _ in 0..300 {
    painting = spot(rng.below(111) - 55, rng.below(111) - 55, 9 + rng.below(4))
    left = answers.filter(
      answer => not answer.braces().any(b => painting.disc.is_crossed(points[b.from], points[b.to]))
    )

    frame = paint(frame, painting) catch obstacle {
      if obstacle is :last_answer {
        expect left.is_empty()
        refusals += 1
      }

      continue
    }

    expect not left.is_empty()
    answers = left
  }

  expect refusals > 0
}
