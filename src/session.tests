// Random play that looks inside a Session. The tests that need only its replies are in play/.
import ./geometry { Point, all_spans }
import ./play/player { game_after, take_hint }
import ./play/random_moves { Choice, FewMoves, Move, pick }
import ./play/replies { is_strained, pole_left_out, raised }
import ./samples { spans }

type KiteNumber = Int where 1 <= it <= 12
type Several = List<Choice> where 2 <= it.size <= 5

// Random moves seldom make a frame stiff, so these give them a start.
table Opening | kite: Int | braces: Str {
  loose_calm  | 4         | "CD"
  ready_calm  | 2         | "AC AD"
  loose_storm | 8         | "BF"
  all_weak    | 8         | "BF DF"
  one_weak    | 8         | "BF CE BE"
  ready_storm | 8         | "BE DF CE"
}

fn Opening.game(self) -> Session { game_after("kite {@kite};{@braces}") }

// The game after these moves, and also before each reset, which would throw the opening away.
fn positions(opening: Opening, moves: [Move]) -> List<Session> {
  var game = opening.game(), games = List<Session>()
  for move in moves {
    if move is :reset { games.push(game) }
    _ = game.play(move)
  }

  games + [game]
}

fn Session.play(edit self, move: Move) -> Text {
  @respond(move.line(all_spans(@frame().kite.points.size)))
}

fn Session.would_say(self, line: Str) -> Text {
  var game = copy self
  game.respond(line)
}

fn check_fits_80_columns(reply: Str) {
  expect not reply.is_blank() and reply.lines().all(row => row.char_count() <= 80)
}

fn check_replies_fit(first_line: Str, moves: [Move]) {
  var game = game_after(first_line)
  for move in moves { check_fits_80_columns(game.play(move)) }
}

test "every reply fits a terminal of 80 columns" (start: KiteNumber, moves: List<Move>) {
  check_replies_fit("kite {start}", moves)
}

test "every command works on a new kite, and fits 80 columns" (design: Design, moves: List<Move>) {
  set_time_limit(120s)
  check_replies_fit("new {design.name()}", moves)
}

test "hints raise a kite that has been painted all over" (start: KiteNumber, moves: FewMoves) {
  set_time_limit(120s)
  var game = game_after("kite {start}")
  for move in moves { _ = game.play(move) }
  for x in -45..=45 by 15 {
    for y in -45..=45 by 15 { _ = game.play(:paint(Point { x, y })) }
  }

  for _ in 0..2 * game.frame().uses.size { _ = take_hint(edit game) }
  expect game.respond("look").contains(raised)
}

test "whatever came before, flex goes around every weak pole or every way" (moves: FewMoves) {
  set_time_limit(120s)
  var games = positions(each(Opening.all), moves)
  for edit game in games {
    if judge(game.frame()) is :fragile(weak) {
      var shown = List<Span?>()
      for _ in weak { shown.push(pole_left_out(game.respond("flex"))) }
      expect weak.all(pole => shown.has(pole))
    } else {
      count = Scene.of(game.frame(), game.focus).ways.size
      var shown = Set<Text>()
      for _ in 0..count {
        expect game.respond("flex").contains("can shift")
        _ = shown.add(game.respond("exact"))
      }

      expect shown.size == count
    }
  }
}

test "the only pole that resists a printed flex is one that it leaves out" (moves: FewMoves) {
  set_time_limit(120s)
  var games = positions(each(Opening.all), moves)
  for edit game in games {
    printed = game.respond("exact")
    if printed == "There's no flex to measure." { continue }
    resisting = game.frame().poles().filter(pole => is_strained(printed, pole))
    expect resisting.all(pole => pole == pole_left_out(printed))
    if judge(game.frame()) is :loose {
      expect pole_left_out(printed) == game.focus.snapped
    } else {
      expect pole_left_out(printed) == resisting.first()
    }
  }
}

// A span on its own is judged against the kite as the player sees it.
test "the reason for refusing a line is true of the kite" (is_removal: Bool, numbers: Several) {
  var game = each(Opening.all).game()
  verb = if is_removal { "remove" } else { "lash" }
  choices = game.frame().braces() + game.frame().options() + spans("AB CF AZ")
  named = numbers.map(n => pick(choices, n).name())
  reply = game.respond("{verb} {named.join(" ")}")
  check_fits_80_columns(reply)

  reason = reply.replace("\n", " ").strip_suffix(" Nothing was changed.") else return
  if reason.strip_suffix(" is named twice.") is some(repeated) {
    expect named.count(name => name == repeated) > 1
  } else {
    (stated, supposed) = reason.cut_text(" That's after lashing ")
    if supposed is some(braces) { _ = game.respond(braces.trim_suffix(".")) }
    expect named.any(name => game.would_say("{verb} {name}") == stated)
  }
}
