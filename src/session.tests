import ./geometry { Point, all_spans }
import ./play/player { game_after, take_hint }
import ./play/replies { braces_shown, is_strained, pole_left_out, raised }
import ./samples { answers, spans }

table Word | text: Str {
  undo     | "undo"
  reset    | "reset"
  spans    | "spans"
  flex     | "flex"
  exact    | "exact"
  plan     | "plan"
  hint     | "hint"
  look     | "look"
  kites    | "kites"
  next     | "next"
  help     | "help"
}

type Place = Int where 0 <= it < 12
type Choice = Int where 0 <= it < 66
type Move = say(Word) | lash(Choice) | remove(Choice) | snap(Choice) | paint(Point)
type FewMoves = List<Move> where it.size <= 16

fn Session.play(edit self, move: Move) -> Text {
  choices = all_spans(@frame().kite.points.size)
  line = match move {
    :say(word) => "{word.text}"
    :lash(n) => choices[n % choices.size].name()
    :remove(n) => "remove {choices[n % choices.size].name()}"
    :snap(n) => "snap {choices[n % choices.size].name()}"
    :paint(center) => "paint butterfly {center.x} {center.y} 9"
  }

  @respond(line)
}

test "every reply fits a terminal of 80 columns" (start: Place, moves: List<Move>) {
  var game = game_after("kite {start + 1}")
  for move in moves {
    reply = game.play(move)
    expect not reply.is_blank() and reply.lines().all(row => row.char_count() <= 80)
  }
}

test "every command works on a new kite, and fits 80 columns" (design: Design, moves: FewMoves) {
  set_time_limit(120s)
  var game = game_after("new {design.name()}")
  for move in moves {
    reply = game.play(move)
    expect not reply.is_blank() and reply.lines().all(row => row.char_count() <= 80)
  }
}

test "hints raise a kite that has been painted all over" (start: Place, moves: FewMoves) {
  set_time_limit(120s)
  var game = game_after("kite {start + 1}")
  for move in moves { _ = game.play(move) }
  for x in -45..=45 by 15 {
    for y in -45..=45 by 15 { _ = game.play(:paint(Point { x, y })) }
  }

  for _ in 0..2 * game.frame().uses.size { _ = take_hint(edit game) }
  expect game.respond("look").contains(raised)
}

// Random moves seldom make a frame stiff, so these give them a start.
table Opening | kite: Int | braces: Str {
  loose_calm  | 4         | "CD"
  ready_calm  | 2         | "AC AD"
  loose_storm | 8         | "BF"
  all_weak    | 8         | "BF DF"
  one_weak    | 8         | "BF CE BE"
  ready_storm | 8         | "BE DF CE"
}

fn game_from(opening: Opening, moves: [Move]) -> Session {
  var game = game_after("kite {opening.kite};{opening.braces}")
  for move in moves { _ = game.play(move) }
  game
}

test "whatever came before, flex goes around every weak pole or every way" (moves: FewMoves) {
  var game = game_from(each(Opening.all), moves)
  if judge(game.frame()) is :fragile(weak) {
    var shown = List<Span?>()
    for _ in weak { shown.push(pole_left_out(game.respond("flex"))) }
    expect weak.all(pole => shown.has(pole))
  } else {
    count = Scene.of(game.frame(), game.focus).ways.size
    var shown = Set<Text>()
    for _ in 0..count {
      expect game.respond("flex").contains("can shift")
      _ = shown.add(game.respond("exact"))
    }

    expect shown.size == count
  }
}

test "the only pole that resists a printed flex is one that it leaves out" (moves: FewMoves) {
  var game = game_from(each(Opening.all), moves)
  printed = game.respond("exact")
  if printed == "There's no flex to measure." { return }
  resisting = game.frame().poles().filter(pole => is_strained(printed, pole))
  expect resisting.all(pole => pole == pole_left_out(printed))
  if judge(game.frame()) is :loose {
    expect pole_left_out(printed) == game.focus.snapped
  } else {
    expect pole_left_out(printed) == resisting.first()
  }
}

type Several = List<Choice> where 2 <= it.size <= 5

fn Session.would_say(self, line: Str) -> Text {
  var game = copy self
  game.respond(line)
}

// A span on its own is judged against the kite as the player sees it.
test "the reason for refusing a line is true of the kite" (is_removal: Bool, numbers: Several) {
  var game = game_from(each(Opening.all), [])
  verb = if is_removal { "remove" } else { "lash" }
  choices = game.frame().braces() + game.frame().options() + spans("AB CF AZ")
  named = numbers.map(n => choices[n % choices.size].name())
  rows = game.respond("{verb} {named.join(" ")}").lines()
  expect rows.all(row => row.char_count() <= 80)

  reply = rows.join(" ")
  reason = reply.strip_suffix(" Nothing was changed.") else return
  if reason.strip_suffix(" is named twice.") is some(repeated) {
    expect named.count(name => name == repeated) > 1
  } else {
    (stated, supposed) = reason.cut_text(" That's after lashing ")
    if supposed is some(braces) { _ = game.respond(braces.trim_suffix(".")) }
    expect named.any(name => game.would_say("{verb} {name}") == stated)
  }
}

type Step =
  | lash(List<Choice>)
  | remove(List<Choice>)
  | undo
  | reset
  | visit(Bool)
  | snap(Choice)
  | paint(Bool)

// What the player has added to a kite.
data Work { braces: Set<Span> = Set(), paintings: Set<Text> = Set() }

fn work_shown(reply: Str) -> Work {
  names: List<Text> = ["ox", "yak"]
  Work {
    braces: braces_shown(reply),
    paintings: Set.of(names.filter(name => reply.contains(name))),
  }
}

// Any of an answer's braces fit together, and miss the ox and the yak, so the model needs no rules
// about spares or paint.
test "play on two kites agrees with a history of each one's braces and paintings" (
  steps: List<Step>,
) {
  var game = Session.new(false), at = 3
  var histories = List<List<Work>>.filled(kites.size, [Work {}])
  _ = game.respond("kite {at + 1}")
  for step in steps {
    choices = spans(answers[at])
    before = copy histories[at].last() else panic("a history starts with the bare kite")
    var after = copy before
    match step {
      :lash(numbers) => {
        named = numbers.first_items(2).map(n => choices[n % choices.size])
        _ = game.respond("lash {screen.names(named)}")
        more = before.braces.union(Set.of(named))
        if more.size == before.braces.size + named.size { after.braces = more }
      }
      :remove(numbers) => {
        named = numbers.first_items(2).map(n => choices[n % choices.size])
        _ = game.respond("remove {screen.names(named)}")
        fewer = before.braces.difference(Set.of(named))
        if fewer.size == before.braces.size - named.size { after.braces = fewer }
      }
      :paint(is_ox) => {
        (name, place) = if is_ox { ("ox", "-20 22") } else { ("yak", "-13 -20") }
        _ = game.respond("paint {name} {place} 9")
        _ = after.paintings.add(name)
      }
      :undo => {
        _ = game.respond("undo")
        if histories[at].size > 1 { _ = histories[at].pop() }
      }
      :reset => {
        _ = game.respond("reset")
        after = Work {}
      }
      :visit(is_storm) => {
        at = if is_storm { 7 } else { 3 }
        _ = game.respond("kite {at + 1}")
      }
      :snap(n) => _ = game.respond("snap {choices[n % choices.size].name()}")
    }

    if after != before { histories[at].push(after) }
    expect work_shown(game.respond("look")) == histories[at].last()
  }
}
