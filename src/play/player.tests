// Helpers that play the game. The tests in this folder type lines as a player would, and each file
// has one topic. Those that have to look inside a Session are in session.tests.
import ../session { Session }

// The reply to the last of these lines, which have semicolons between them.
pub fn reply_to(lines: Str) -> Text {
  var game = Session.new(false), reply = ""
  for line in lines.split(';') { reply = game.respond(line) }
  reply
}

pub fn game_after(lines: Str) -> Session {
  var game = Session.new(false)
  for line in lines.split(';') { _ = game.respond(line) }
  game
}

// Asks for a hint, types what it suggests, if anything, and returns the last reply.
pub fn take_hint(edit game: Session) -> Text {
  hint = game.respond("hint")
  advice = hint.cut_text("Try ").1 else return hint
  game.respond(advice.trim_suffix("."))
}
