import ./geometry { Point, all_spans }
import ./picture { heads_in }
import ./play/player { game_after, reply_to, take_hint }
import ./play/replies { braces_shown, is_strained, picture_in, pole_left_out, raised }
import ./samples { answers, spans }

// The rows of the picture that lie between the two letters.
fn rows_between(reply: Str, upper: Str, lower: Str) -> Text {
  rows = picture_in(reply).lines()
  first = rows.find_where(row => row.contains(upper)) else panic("no such letter")
  last = rows.find_where(row => row.contains(lower)) else panic("no such letter")
  rows[first + 1..last].join("\n")
}

// The picture has a head for each of the arrows that are listed, and each of the letters once.
fn check_marks(reply: Str, listed: Str, letters: Str) {
  expect heads_in(picture_in(reply)) == heads_in(listed)
  for mark in letters.chars { expect picture_in(reply).count("{mark}") == 1 }
}

test "a snapped pole has a × even when an arrow lies along it" {
  set_time_limit(120s)
  (lines, upper, lower, moves, letters) = each(
    ("new storm 10 4;snap BC", "B", "C", "A↘ B↓ I→ J↘", "ABCDEFGHIJ"),
    ("new storm 9 943;snap HI", "I", "H", "G↗ H↗ I↑", "ABCDEFGHI"),
  )

  reply = reply_to("{lines};flex;flex")
  expect reply.ends_with("This is way 3: {moves}")
  check_marks(reply, moves, letters)
  expect rows_between(reply, upper, lower).contains("×")
}

test "an arrow keeps its head when another mark is in its place" {
  set_time_limit(120s)
  (lines, way, moves, letters) = each(
    ("new storm 12 71;snap CE;flex;flex", 3, "A→ I↗ J↗ K→ L→", "ABCDEFGHIJKL"),
    ("new calm 11 780;AE;flex;flex;flex", 4, "A↓ B↓ C↓ D↙ E↙ K↘", "ABCDEFGHIJK"),
  )

  reply = reply_to(lines)
  expect reply.ends_with("This is way {way}: {moves}")
  check_marks(reply, moves, letters)
}

const heart = "paint heart 20 0 12"

test "a painting is drawn, and is in the way like any other" {
  rows = reply_to(heart).lines()
  expect rows[9..12] == [
    "         .⢀⠔⠁                   ░░░░░░       ⠑⢄ .",
    "         D⠁                    ░heart░         ⢑B",
    "         .⠑•                    ░░░░░░       ⢀⠔⠁.",
  ]

  bare = reply_to("reset").lines()
  expect rows[..9] == bare[..9] and rows[12..] == bare[12..]
  expect reply_to("{heart};spans")
    == "Within reach: AC=130\nNo spare left reaches: none\nAcross the paint: BD"
  expect reply_to("{heart};BD") == "BD would cross the painted heart."
  expect reply_to("{heart};AC;quit") == "You raised 1 of the 12 kites."
  expect reply_to("paint sun 0 30 9;hint") == "You can finish from here. Try BD."
}

// The line that's just above the spares, which is blank if every name is in the picture.
fn line_above_spares(reply: Str) -> Text {
  rows = reply.lines()
  rows[(rows.find_where(row => row.starts_with("Spares:")) else panic("no spares")) - 1]
}

test "a name that an arrow would cut is listed, until there's room for it" {
  owl = "kite 3;paint owl 36 -30 9"
  (lines, row, left_out) = each(
    (owl, "░░←░• •⢀C", "owl"),
    ("kite 3;paint z 36 -30 9", "░░←░• •⢀C", "z"),
    ("{owl};AE", "░owl░", ""),
    ("{owl};AE;undo", "░░←░• •⢀C", "owl"),
    ("new storm 7 111;CE", ".⡰⠁      ░↘░░░             ⠈⢢  .", "fish"),
    ("new storm 7 111;CE;undo", "░fish", ""),
    ("kite 5;BG;flex", ".⢀⠔⠁  ░░↓░░░        ░eye░░  ⠑⢄ .", "eye"),
  )

  check_names(reply_to(lines), row, left_out)
}

test "a name that would run into a pole or an older name is listed" {
  two = "paint butterfly 12 0 9;paint sunflower 31 0 9"
  four = "paint butterfly 10 24 9;paint heart 31 0 9;paint crane 12 0 9;paint sunflower -12 0 9"
  (lines, row, left_out) = each(
    ("kite 9;paint sunflower -18 0 9", ".       ⠑⢄  ░░░░░░bird░      ⢑⢔⠁", "sunflower"),
    ("AC;paint butterfly 10 0 9", "D⠁                 ⢐░░░░░             ⢑B", "butterfly"),
    (two, "D⠁                 butterfly░░░░      ⢑B", "sunflower"),
    ("{two};AC", "D⠁                 ⢐ ░░░░sunflower    ⢑B", "butterfly"),
    (four, "D⠁            ░░░░░  crane heart      ⢑B", "sunflower"),
    ("{four};AC", "D⠁            ░░░░░⢐ crane heart      ⢑B", "sunflower butterfly"),
    ("{four};AC;reset", "D⠁                                    ⢑B", ""),
  )

  check_names(reply_to(lines), row, left_out)
}

fn check_names(reply: Str, row: Str, left_out: Str) {
  expect picture_in(reply).contains(row)
  expect line_above_spares(reply)
    == if left_out.is_empty() { "" } else { "Not named in the picture: {left_out}" }
}

test "a raised kite can be painted again, and each painting is one step to undo" {
  both = "{heart};AC;PAINT Bee, -22, +14, 09"
  reply = reply_to(both)
  expect reply.contains("░bee░") and reply.contains("░heart░")
  expect reply.ends_with("{raised}\nType next for the next kite.")
  expect reply_to("{both};undo") == reply_to("{heart};AC")
  expect reply_to("{both};undo;undo") == reply_to(heart)
  expect reply_to("{both};undo;undo;undo;BD") == reply_to("BD")
  expect reply_to("{both};undo;undo;undo;undo") == "There's nothing to undo on this kite."
}

test "a kite keeps its paintings during a visit to another, which doesn't get them" {
  expect reply_to("{heart};kite 2") == reply_to("kite 2")
  expect reply_to("{heart};kite 2;kite 1").ends_with(reply_to(heart))

  back = "new calm 6 1;paint moth 6 18 9;kite 1;new calm 6 1"
  expect reply_to(back).contains("░moth")
  expect reply_to("{back};spans").lines() == [
    "Within reach: CD=78 AE=103 AD=129",
    "No spare left reaches: none",
    "Across the paint: AC BD BE CE CF DF",
  ]
}

test "plan and reset leave out the player's paintings, and keep the kite's own" {
  (start, changes) = each(
    ("kite 1", "paint heart 20 0 12"),
    ("kite 1", "paint heart 20 0 12;AC"),
    ("kite 2", "AC;paint star 0 -20 9;paint star 0 0 9"),
    ("new calm 6 1", "paint moth 6 18 9"),
  )

  painted = "{start};{changes}"
  expect reply_to(painted).contains("Spares:")
  expect reply_to("{painted};plan") == reply_to("{start};plan")
  expect reply_to("{painted};reset;look") == reply_to(start)
  expect reply_to("{painted};{each("reset", "reset;reset")};undo") == reply_to(painted)
}

// The line gets this reply, and leaves even the flex that's shown as it was.
fn check_refusal(before: Str, line: Str, reply: Str) {
  expect reply_to("{before};{line}") == reply
  for after in ["exact", "look", "undo"] {
    expect reply_to("{before};snap AB;{line};{after}") == reply_to("{before};snap AB;{after}")
  }
}

test "a painting that can't go there is told why, and changes nothing" {
  (before, words, reason) = each(
    ("kite 2", "moon 0 -56 9", "it must lie inside the ring"),
    ("kite 2", "moon 65 65 9", "it must lie inside the ring"),
    ("kite 2", "butterfly -65 -65 40", "it must lie inside the ring"),
    ("kite 2", "moon 0 5 9", "it would touch the painted star"),
    ("kite 2", "moon 0 -50 9", "it would touch CD"),
    ("kite 2", "moon 51 20 9", "it would touch BC"),
    ("AC", "bee 9 30 9", "it would touch AC"),
    ("AC;paint heart 20 0 12", "bee 41 0 9", "it would touch the painted heart"),
    ("look", "o 0 0 9", "the kite could no longer be braced from its bundle"),
  )

  check_refusal(before, "paint {words}", "You can't paint there: {reason}.")
}

test "a wrong way to paint is told the right one, and changes nothing" {
  words = each(
    "",
    "heart",
    "20 0 12",
    "heart 20 0",
    "heart 20 0 12 3",
    "heart 20 0 8",
    "heart 20 0 41",
    "heart 66 0 9",
    "heart 20 -66 9",
    "heart 20.5 0 12",
    "heart 99999999999999999999999 0 12",
    "sunflowers 20 0 12",
    "h3art 20 0 12",
    "café 20 0 12",
    "red heart 20 0 12",
  )

  how = """
    Type paint, a name of 1 to 9 letters, two numbers from -65 to 65 for its place
    and a radius from 9 to 40, such as paint heart 20 0 12.
    """

  check_refusal("look", "paint {words}", how)
}

table Word | text: Str {
  undo     | "undo"
  reset    | "reset"
  spans    | "spans"
  flex     | "flex"
  exact    | "exact"
  plan     | "plan"
  hint     | "hint"
  look     | "look"
  kites    | "kites"
  next     | "next"
  help     | "help"
}

type Place = Int where 0 <= it < 12
type Choice = Int where 0 <= it < 66
type Move = say(Word) | lash(Choice) | remove(Choice) | snap(Choice) | paint(Point)
type FewMoves = List<Move> where it.size <= 16

fn Session.play(edit self, move: Move) -> Text {
  choices = all_spans(@frame().kite.points.size)
  line = match move {
    :say(word) => "{word.text}"
    :lash(n) => choices[n % choices.size].name()
    :remove(n) => "remove {choices[n % choices.size].name()}"
    :snap(n) => "snap {choices[n % choices.size].name()}"
    :paint(center) => "paint butterfly {center.x} {center.y} 9"
  }

  @respond(line)
}

test "every reply fits a terminal of 80 columns" (start: Place, moves: List<Move>) {
  var game = game_after("kite {start + 1}")
  for move in moves {
    reply = game.play(move)
    expect not reply.is_blank() and reply.lines().all(row => row.char_count() <= 80)
  }
}

test "every command works on a new kite, and fits 80 columns" (design: Design, moves: FewMoves) {
  set_time_limit(120s)
  var game = game_after("new {design.name()}")
  for move in moves {
    reply = game.play(move)
    expect not reply.is_blank() and reply.lines().all(row => row.char_count() <= 80)
  }
}

test "hints raise a kite that has been painted all over" (start: Place, moves: FewMoves) {
  set_time_limit(120s)
  var game = game_after("kite {start + 1}")
  for move in moves { _ = game.play(move) }
  for x in -45..=45 by 15 {
    for y in -45..=45 by 15 { _ = game.play(:paint(Point { x, y })) }
  }

  for _ in 0..2 * game.frame().uses.size { _ = take_hint(edit game) }
  expect game.respond("look").contains(raised)
}

// Random moves seldom make a frame stiff, so these give them a start.
table Opening | kite: Int | braces: Str {
  loose_calm  | 4         | "CD"
  ready_calm  | 2         | "AC AD"
  loose_storm | 8         | "BF"
  all_weak    | 8         | "BF DF"
  one_weak    | 8         | "BF CE BE"
  ready_storm | 8         | "BE DF CE"
}

fn game_from(opening: Opening, moves: [Move]) -> Session {
  var game = game_after("kite {opening.kite};{opening.braces}")
  for move in moves { _ = game.play(move) }
  game
}

test "whatever came before, flex goes around every weak pole or every way" (moves: FewMoves) {
  var game = game_from(each(Opening.all), moves)
  if judge(game.frame()) is :fragile(weak) {
    var shown = List<Span?>()
    for _ in weak { shown.push(pole_left_out(game.respond("flex"))) }
    expect weak.all(pole => shown.has(pole))
  } else {
    count = Scene.of(game.frame(), game.focus).ways.size
    var shown = Set<Text>()
    for _ in 0..count {
      expect game.respond("flex").contains("can shift")
      _ = shown.add(game.respond("exact"))
    }

    expect shown.size == count
  }
}

test "the only pole that resists a printed flex is one that it leaves out" (moves: FewMoves) {
  var game = game_from(each(Opening.all), moves)
  printed = game.respond("exact")
  if printed == "There's no flex to measure." { return }
  resisting = game.frame().poles().filter(pole => is_strained(printed, pole))
  expect resisting.all(pole => pole == pole_left_out(printed))
  if judge(game.frame()) is :loose {
    expect pole_left_out(printed) == game.focus.snapped
  } else {
    expect pole_left_out(printed) == resisting.first()
  }
}

type Several = List<Choice> where 2 <= it.size <= 5

fn Session.would_say(self, line: Str) -> Text {
  var game = copy self
  game.respond(line)
}

// A span on its own is judged against the kite as the player sees it.
test "the reason for refusing a line is true of the kite" (is_removal: Bool, numbers: Several) {
  var game = game_from(each(Opening.all), [])
  verb = if is_removal { "remove" } else { "lash" }
  choices = game.frame().braces() + game.frame().options() + spans("AB CF AZ")
  named = numbers.map(n => choices[n % choices.size].name())
  rows = game.respond("{verb} {named.join(" ")}").lines()
  expect rows.all(row => row.char_count() <= 80)

  reply = rows.join(" ")
  reason = reply.strip_suffix(" Nothing was changed.") else return
  if reason.strip_suffix(" is named twice.") is some(repeated) {
    expect named.count(name => name == repeated) > 1
  } else {
    (stated, supposed) = reason.cut_text(" That's after lashing ")
    if supposed is some(braces) { _ = game.respond(braces.trim_suffix(".")) }
    expect named.any(name => game.would_say("{verb} {name}") == stated)
  }
}

type Step =
  | lash(List<Choice>)
  | remove(List<Choice>)
  | undo
  | reset
  | visit(Bool)
  | snap(Choice)
  | paint(Bool)

// What the player has added to a kite.
data Work { braces: Set<Span> = Set(), paintings: Set<Text> = Set() }

fn work_shown(reply: Str) -> Work {
  names: List<Text> = ["ox", "yak"]
  Work {
    braces: braces_shown(reply),
    paintings: Set.of(names.filter(name => reply.contains(name))),
  }
}

// Any of an answer's braces fit together, and miss the ox and the yak, so the model needs no rules
// about spares or paint.
test "play on two kites agrees with a history of each one's braces and paintings" (
  steps: List<Step>,
) {
  var game = Session.new(false), at = 3
  var histories = List<List<Work>>.filled(kites.size, [Work {}])
  _ = game.respond("kite {at + 1}")
  for step in steps {
    choices = spans(answers[at])
    before = copy histories[at].last() else panic("a history starts with the bare kite")
    var after = copy before
    match step {
      :lash(numbers) => {
        named = numbers.first_items(2).map(n => choices[n % choices.size])
        _ = game.respond("lash {screen.names(named)}")
        more = before.braces.union(Set.of(named))
        if more.size == before.braces.size + named.size { after.braces = more }
      }
      :remove(numbers) => {
        named = numbers.first_items(2).map(n => choices[n % choices.size])
        _ = game.respond("remove {screen.names(named)}")
        fewer = before.braces.difference(Set.of(named))
        if fewer.size == before.braces.size - named.size { after.braces = fewer }
      }
      :paint(is_ox) => {
        (name, place) = if is_ox { ("ox", "-20 22") } else { ("yak", "-13 -20") }
        _ = game.respond("paint {name} {place} 9")
        _ = after.paintings.add(name)
      }
      :undo => {
        _ = game.respond("undo")
        if histories[at].size > 1 { _ = histories[at].pop() }
      }
      :reset => {
        _ = game.respond("reset")
        after = Work {}
      }
      :visit(is_storm) => {
        at = if is_storm { 7 } else { 3 }
        _ = game.respond("kite {at + 1}")
      }
      :snap(n) => _ = game.respond("snap {choices[n % choices.size].name()}")
    }

    if after != before { histories[at].push(after) }
    expect work_shown(game.respond("look")) == histories[at].last()
  }
}
