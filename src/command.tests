import ./samples { spans }

test "a brace can be typed in several ways" {
  expect Command.parse(each("AC", " ca ", "a c", "lash AC", "Brace C, A")) == :lash(spans("AC"))
}

expect Command.parse("AC, bd") == :lash(spans("AC BD"))
expect Command.parse("remove AC BD") == :remove(spans("AC BD"))
expect Command.parse("KITE 3") == :kite(3)
expect Command.parse("") == :look

test "anything else isn't a command" {
  expect Command.parse(each("A", "AA", "AC B", "remove", "lash", "kite", "kite x", "quit now"))
    is none
}
