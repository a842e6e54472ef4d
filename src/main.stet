// Reads the player's lines from standard input, and prints the reply to each.
import cli
import io
import unix { Terminal }
import ./session { Session }

// Brace the Giant Kite: lash poles across a round kite until its frame can't flex.
// Type help in the game for the rules and commands.
data Options {
  no_color: Bool,  // don't use color, even on a terminal
}

Options is cli.Cli

fn play(has_color: Bool) {
  var game = Session.new(has_color), input = io.stdin()
  Console.print("{game.welcome()}\n")
  while not game.is_over {
    line = input.read_line() else return
    Console.print("{game.respond(line.utf8_lossy())}\n")
  }
}

fn main() -> u8 {
  options = cli.read<Options>("kite") catch e { return cli.report(e) }
  play(Terminal.is_terminal(:output) and not options.no_color) catch e {
    return io.report(1, "kite: {e}")
  }

  0
}
