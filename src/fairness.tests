import ./catalog { kites }
import ./geometry { Length }
import ./samples { answers, braced, span, spans, spot }
import ./verdict { without }

fn is_fair_with(kite: Kite, braces: Str) -> Bool { is_fair(braced(kite, braces)) }

test "the Orchard, the Rain Cloud and the Hummingbird would do as new kites" {
  at = each(5, 7, 8)
  expect is_fair_with(kites[at], answers[at])
}

expect not is_fair_with(kites[7], "BF CE BE")  // These braces aren't an answer.
expect not is_fair_with(kites[3], answers[3])  // The Harvest Moon has a second answer.
expect not is_fair_with(kites[1], answers[1])  // The Morning Star can't be lashed wrongly.

test "the paint has to rule out an answer" {
  sun = kites[6]
  kite = Kite { ..sun, fixed: without(sun.fixed, span("GH")), bundle: [35, 35, 65, 65, 65, 65] }
  answer = braced(kite, "{answers[6]} GH")
  expect is_well_built(kite) and is_well_painted(kite) and has_near_miss(answer)
  expect judge(answer) == :ready and not has_other_answer(answer)
  expect not is_fair(answer)
}

test "it needs the right number of spares, and a fixed pole at each point, none doubled" {
  kite = kites[7]
  expect not is_well_built(Kite { ..kite, bundle: List.filled(each(2, 4), Length(130)) })
  expect is_well_built(Kite { ..kite, fixed: spans("AB CD EF") })
  expect not is_well_built(Kite { ..kite, fixed: spans(each("AB CD DE", "AB CD EF CD")) })
}

// The only fixed pole runs straight down the middle.
fn is_well_painted_with(paintings: List<Painting>) -> Bool {
  is_well_painted(Kite { ..kites[7], fixed: spans("AD"), paintings })
}

test "it needs one to three named paintings, of radius 9 or more" {
  spots: List<Painting> = [spot(20, 20, 9), spot(20, -20, 9), spot(-20, 20, 9), spot(-20, -20, 9)]
  for count in 0..=4 {
    expect is_well_painted_with(spots[..count]) == (1 <= count <= 3)
  }

  expect not is_well_painted_with([spot(20, 0, 8)])
  expect not is_well_painted_with([Painting { ..spots[0], name: "" }])
}

test "paint may come near the ring, a pole or other paint, but not touch it" {
  gap = each(0, 1)
  expect is_well_painted_with([spot(56 - gap, 0, 9)]) == (gap == 1)
  expect is_well_painted_with([spot(9 + gap, 0, 9)]) == (gap == 1)
  expect is_well_painted_with([spot(20, 0, 9), spot(20, 19 + gap, 10)]) == (gap == 1)
}
