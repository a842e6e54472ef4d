// Asking for new kites, and how they join the list.
import ../samples { answers }
import ../session { Session }
import ./player { game_after, reply_to, take_hint }
import ./replies { braces_shown, raised }

expect reply_to(each("kite 12;next", "new calm 6 1;next"))
  == "This is the last kite. Type kites to see them all, or new for another."

test "a wrong way to ask for a new kite is told the right one, and changes nothing" {
  words = each(
    "calm 5 1",
    "storm 13 1",
    "calm 6 0",
    "calm 6 1000000",
    "calm 6 -1",
    "calm 6 99999999999999999999999",
    "windy 8 1",
    "storm",
    "storm 9",
    "storm 9 417 2",
    "AC",
  )

  expect reply_to("AC;new {words}").lines() == [
    "Type new, or new with a weather, 6 to 12 points and a pattern from 1 to 999999,",
    "such as new storm 9 417.",
  ]

  after = each("kites", "kite 13", "quit", "exact")
  expect reply_to("AC;snap AC;new {words};{after}") == reply_to("AC;snap AC;{after}")
}

test "the largest new kite is raised by six hints, and is counted" {
  set_time_limit(120s)
  var game = Session.new(false)
  expect game.respond("new storm 12 999999").lines()[..2]
    == ["Kite 13 of 13: Storm 12 999999", "To play it another day, type new storm 12 999999."]

  expect game.respond("AZ") == "This kite's lashing points are A to L."
  expect game.respond("look").contains("\nSpares: 60 60 65 65 80 130\n")
  for _ in 0..5 { expect not take_hint(edit game).contains(raised) }
  expect take_hint(edit game)
    .ends_with("{raised}\nType kites to see which are left, or new for another.")
  expect game.respond("kites").ends_with("\n> 13  Storm 12 999999   storm  raised")
  expect game.respond("new").starts_with("Kite 14 of 14: Storm 12 1\n")
  expect game.respond("kite 15") == "The kites are numbered from 1 to 14."
  expect game.respond("quit") == "You raised 1 of the 14 kites."
}

test "a bare new takes the next pattern that isn't listed" {
  start = "AC;new calm 6 2;kite 1"
  expect reply_to("{start};new").starts_with("Kite 14 of 14: Calm 6 1\n")
  expect reply_to("{start};new;new").starts_with("Kite 15 of 15: Calm 6 3\n")

  rows = reply_to("{start};new;new;kites").lines()
  expect rows.size == 15 and rows[0] == "   1  The Diamond       calm   raised"
}

test "a bare new keeps the weather and size, and skips only patterns with both" {
  expect reply_to("kite 8;new").starts_with("Kite 13 of 13: Storm 6 1\n")
  expect reply_to("new storm 8 1;new calm 7 1;kite 5;new").starts_with("Kite 15 of 15: Calm 8 1\n")
  expect reply_to("new calm 7 40;new").starts_with("Kite 14 of 14: Calm 7 41\n")
}

test "asking for a listed kite goes back to it, with its braces and undo steps" {
  var game = Session.new(false)
  bare = game.respond("NEW Storm 9 417")
  braces = braces_shown(take_hint(edit game))
  _ = game.respond("kite 2")
  again = game.respond(each("new storm 9 417", "new storm, 09, +417"))
  expect again.starts_with("Kite 13 of 13: Storm 9 417\n")
  expect braces.size == 1 and braces_shown(again) == braces

  _ = game.respond(each("undo", "reset"))
  expect game.respond("look") == bare
}

test "a new kite doesn't depend on those that were made before it" {
  others = List.filled_by(10, i => "new calm 7 {i + 1}").join(";")
  expect reply_to("{others};new storm 9 417;plan") == reply_to("new storm 9 417;plan")
}

test "the festival isn't over until the new kites are raised too" {
  var game = game_after("new calm 6 1")
  for at, answer in answers {
    _ = game.respond("kite {at + 1}")
    expect game.respond(answer).ends_with("Type next for the next kite.")
  }

  expect game.respond("next").starts_with("Kite 13 of 13: Calm 6 1\n")
  for _ in 0..2 { _ = take_hint(edit game) }
  expect take_hint(edit game).ends_with("The festival is yours. Type new for another.")
}

test "the list stays in columns past 99 kites" {
  set_time_limit(120s)
  requests = List.filled_by(88, i => "new calm 6 {i + 1}").join(";")
  expect reply_to("{requests};kites").lines().last_items(2)
    == ["   99  Calm 6 87         calm", "> 100  Calm 6 88         calm"]
}
