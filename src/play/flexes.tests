// What the game says of a frame that flexes or has a weak pole: flex, snap and exact.
import ../catalog { kites }
import ../geometry { all_spans }
import ../samples { answers, braced, spans }
import ./player { game_after, reply_to }
import ./replies { is_strained, pole_left_out, raised }

test "a stiff storm kite isn't raised while it has a weak pole" {
  reply = reply_to("kite 8;BF DF")
  expect reply.contains("The frame is stiff, but it can't afford to lose any of its poles.")
  expect reply_to("kite 8;BF CE BE").contains("it can't afford to lose: BE.\n")
  expect reply.contains("Without AB (×) it can shift") and not reply.contains(raised)
}

test "the poles that a storm kite is said to need are those that it flexes without" {
  var game = game_after("kite 11")
  braces = "BI AD FH GI AB"
  verdict = game.respond(braces).replace("\n", " ")
  listed = verdict.cut_text("can't afford to lose: ").1 else panic("no list of poles")
  weak = spans(listed.cut('.').0)
  poles = braced(kites[10], braces).poles()
  expect weak == poles.filter(pole => game.respond("snap {pole.name()}").contains("can shift"))
}

test "flex goes around the ways to flex" {
  expect reply_to("kite 2;flex").contains("2 ways. This is way 2:")
  expect reply_to("kite 2;flex;flex") == reply_to("kite 2;reset")
}

// A calm kite has no spare to waste, so each brace of an answer stops exactly one way.
test "a calm kite can shift in as many ways as it lacks braces, and flex shows each once" {
  at = each(0..7)
  var game = game_after("kite {at + 1}")
  for done, brace in spans(answers[at]) {
    count = kites[at].bundle.size - done
    wording = if count == 1 { "can shift in one way:" } else { "can shift in {count} ways." }
    var shown = Set<Text>()
    for _ in 0..count {
      expect game.respond("flex").contains(wording)
      _ = shown.add(game.respond("exact"))
    }

    expect shown.size == count
    _ = game.respond(brace.name())
  }
}

expect reply_to("kite 8;BF DF;flex").contains("Without AD (×) it can shift in one way:")

test "after a snap, flex goes on to the next pole that the kite can't lose" {
  expect reply_to("kite 8;BF DF;snap BC;flex").contains("Without CD (×) it can shift")
  expect reply_to("kite 8;BF CE BE;snap AB;flex").contains("Without BE (×) it can shift")
}

test "snap only imagines the loss" {
  expect reply_to("AC;snap AC").contains("Without AC (×) it can shift in one way:")
  expect reply_to("kite 8;BE DF CE;snap AD").contains("Without AD (×) it would still be stiff.")
  expect reply_to("AC;snap AC;look") == reply_to("AC;look")
  expect not reply_to("AC;snap AC;undo").contains("×")
  expect reply_to("snap AC") == "There's no pole on AC."
}

expect reply_to("AC;exact") == "There's no flex to measure."

test "exact says which pole its flex leaves out" {
  expect reply_to("AC;snap AC;hint;exact").starts_with("Without AC it can shift like this.\n")
  expect reply_to("kite 8;BF DF;exact").starts_with("Without AB it can shift like this.\n")
}

test "each printed flex changes the shape, and strains no pole" {
  at = each(0..kites.size)
  kite = kites[at]
  var game = game_after("kite {at + 1}"), poles = copy kite.fixed
  for brace in spans(answers[at]) {
    for _ in 0..2 {
      reply = game.respond("flex")
      printed = game.respond("exact")
      standing = poles.filter(pole => not reply.contains("Without {pole.name()}"))
      expect not standing.any(pole => is_strained(printed, pole))
      expect all_spans(kite.points.size).any(span => is_strained(printed, span))
    }

    _ = game.respond(brace.name())
    poles.push(brace)
  }
}

test "a loose frame's flex may have nothing to do with the snapped pole" {
  printed = reply_to("kite 4;CD;snap DF;exact")
  expect pole_left_out(printed) == spans("DF")[0] and not is_strained(printed, spans("DF")[0])
}
