import ./catalog { kites }
import ./geometry { all_spans }
import ./samples { braced, hexagon, span, spans }

test "a brace takes the shortest spare that reaches" {
  expect braced(hexagon(), "AB").spares_left() == [112, 112, 130]
  expect braced(hexagon(), "BF").spares_left() == [70, 112, 130]
  expect braced(hexagon(), "AC").spares_left() == [70, 112, 112]
}

test "each refusal says why" {
  var frame = braced(hexagon(), "AC")
  expect frame.lash(span("AG")) fails :no_such_joint
  expect frame.lash(span("BC")) fails :already_there
  expect frame.lash(span("AC")) fails :already_there
  expect frame.lash(span("AD")) fails :crosses("sun")
  expect frame.lash(span("BD")) fails :too_far(112)

  var full = braced(hexagon(), "AB BF CE BD")
  expect full.lash(span("DF")) fails :bundle_empty
}

test "only a brace can be taken off" {
  var frame = braced(hexagon(), "AC")
  expect not frame.unlash(span(each("BC", "BD", "YZ")))
  expect frame.braces() == spans("AC")
}

test "taking off a brace frees the longest spare that it can" {
  var frame = braced(hexagon(), "BF CE AC")
  expect frame.unlash(span("BF"))
  expect frame.spares_left() == [70, 112]

  var smaller = Frame.new(Kite { ..hexagon(), bundle: [112, 130] })
  for brace in spans("AB BF") { smaller.lash(brace) }
  expect smaller.unlash(span("AB"))
  expect smaller.spares_left() == [130]
}

// The braces fit if the longest spare reaches the longest span, the second the second, and so on.
fn can_share(kite: Kite, braces: [Span]) -> Bool {
  squares =
    braces.map(b => squared_distance(kite.points[b.from], kite.points[b.to])).sorted().reversed()
  spares = kite.bundle.reversed()
  for i, squared in squares {
    if i >= spares.size or spares[i] * spares[i] < squared { return false }
  }

  true
}

type Choice = Int where 0 <= it < 15

test "a brace is refused only if no sharing of the bundle would fit it" (choices: List<Choice>) {
  kite = hexagon()
  var frame = Frame.new(kite), model = List<Span>()
  for choice in choices {
    chosen = all_spans(6)[choice]
    if model.has(chosen) {
      expect frame.unlash(chosen)
      model.retain(brace => brace != chosen)
    } else if spans("AB AC AE BD DF BF CE").has(chosen) and can_share(kite, model + [chosen]) {
      frame.lash(chosen)
      model.push(chosen)
    } else {
      expect frame.lash(chosen) fails _
    }

    expect Set.of(frame.braces()) == Set.of(model)
    expect frame.spares_left().size == 4 - model.size
  }
}

test "on every kite, the spares that are left depend only on the braces" (choices: List<u8>) {
  kite = kites[each(0..kites.size)]
  clear = kite.clear_spans()
  var frame = Frame.new(kite), model = List<Span>()
  for choice in choices {
    chosen = clear[Int(choice) % clear.size]
    if not model.has(chosen) and can_share(kite, model + [chosen]) {
      frame.lash(chosen)
      model.push(chosen)
    } else {
      expect frame.lash(chosen) fails _
      if not model.is_empty() { expect frame.unlash(model.remove(Int(choice) % model.size)) }
    }

    var afresh = Frame.new(kite)
    for brace in clear.filter(brace => model.has(brace)) { afresh.lash(brace) }
    expect frame.spares_left() == afresh.spares_left()
    expect Set.of(frame.braces()) == Set.of(model)
  }
}
