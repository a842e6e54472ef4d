// The player's own paintings.
import ./player { reply_to }
import ./replies { raised }

const heart = "paint heart 20 0 12"

// The line gets this reply, and leaves even the flex that's shown as it was.
fn check_refusal(before: Str, line: Str, reply: Str) {
  expect reply_to("{before};{line}") == reply
  for after in ["exact", "look", "undo"] {
    expect reply_to("{before};snap AB;{line};{after}") == reply_to("{before};snap AB;{after}")
  }
}

test "a painting is drawn, and is in the way like any other" {
  rows = reply_to(heart).lines()
  expect rows[9..12] == [
    "         .⢀⠔⠁                   ░░░░░░       ⠑⢄ .",
    "         D⠁                    ░heart░         ⢑B",
    "         .⠑•                    ░░░░░░       ⢀⠔⠁.",
  ]

  bare = reply_to("reset").lines()
  expect rows[..9] == bare[..9] and rows[12..] == bare[12..]
  expect reply_to("{heart};spans")
    == "Within reach: AC=130\nNo spare left reaches: none\nAcross the paint: BD"
  expect reply_to("{heart};BD") == "BD would cross the painted heart."
  expect reply_to("{heart};AC;quit") == "You raised 1 of the 12 kites."
  expect reply_to("paint sun 0 30 9;hint") == "You can finish from here. Try BD."
}

test "a raised kite can be painted again, and each painting is one step to undo" {
  both = "{heart};AC;PAINT Bee, -22, +14, 09"
  reply = reply_to(both)
  expect reply.contains("░bee░") and reply.contains("░heart░")
  expect reply.ends_with("{raised}\nType next for the next kite.")
  expect reply_to("{both};undo") == reply_to("{heart};AC")
  expect reply_to("{both};undo;undo") == reply_to(heart)
  expect reply_to("{both};undo;undo;undo;BD") == reply_to("BD")
  expect reply_to("{both};undo;undo;undo;undo") == "There's nothing to undo on this kite."
}

test "a kite keeps its paintings during a visit to another, which doesn't get them" {
  expect reply_to("{heart};kite 2") == reply_to("kite 2")
  expect reply_to("{heart};kite 2;kite 1").ends_with(reply_to(heart))

  back = "new calm 6 1;paint moth 6 18 9;kite 1;new calm 6 1"
  expect reply_to(back).contains("░moth")
  expect reply_to("{back};spans").lines() == [
    "Within reach: CD=78 AE=103 AD=129",
    "No spare left reaches: none",
    "Across the paint: AC BD BE CE CF DF",
  ]
}

test "plan and reset leave out the player's paintings, and keep the kite's own" {
  (start, changes) = each(
    ("kite 1", "paint heart 20 0 12"),
    ("kite 1", "paint heart 20 0 12;AC"),
    ("kite 2", "AC;paint star 0 -20 9;paint star 0 0 9"),
    ("new calm 6 1", "paint moth 6 18 9"),
  )

  painted = "{start};{changes}"
  expect reply_to(painted).contains("Spares:")
  expect reply_to("{painted};plan") == reply_to("{start};plan")
  expect reply_to("{painted};reset;look") == reply_to(start)
  expect reply_to("{painted};{each("reset", "reset;reset")};undo") == reply_to(painted)
}

test "a painting that can't go there is told why, and changes nothing" {
  (before, words, reason) = each(
    ("kite 2", "moon 0 -56 9", "it must lie inside the ring"),
    ("kite 2", "moon 65 65 9", "it must lie inside the ring"),
    ("kite 2", "butterfly -65 -65 40", "it must lie inside the ring"),
    ("kite 2", "moon 0 5 9", "it would touch the painted star"),
    ("kite 2", "moon 0 -50 9", "it would touch CD"),
    ("kite 2", "moon 51 20 9", "it would touch BC"),
    ("AC", "bee 9 30 9", "it would touch AC"),
    ("AC;paint heart 20 0 12", "bee 41 0 9", "it would touch the painted heart"),
    ("look", "o 0 0 9", "the kite could no longer be braced from its bundle"),
  )

  check_refusal(before, "paint {words}", "You can't paint there: {reason}.")
}

test "a wrong way to paint is told the right one, and changes nothing" {
  words = each(
    "",
    "heart",
    "20 0 12",
    "heart 20 0",
    "heart 20 0 12 3",
    "heart 20 0 8",
    "heart 20 0 41",
    "heart 66 0 9",
    "heart 20 -66 9",
    "heart 20.5 0 12",
    "heart 99999999999999999999999 0 12",
    "sunflowers 20 0 12",
    "h3art 20 0 12",
    "café 20 0 12",
    "red heart 20 0 12",
  )

  how = """
    Type paint, a name of 1 to 9 letters, two numbers from -65 to 65 for its place
    and a radius from 9 to 40, such as paint heart 20 0 12.
    """

  check_refusal("look", "paint {words}", how)
}
