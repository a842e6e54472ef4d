// Lashing braces, taking them off, and getting help with where they go.
import ../samples { answers }
import ../session { Session }
import ./player { reply_to }
import ./replies { raised }

test "the whole festival can be played through" {
  var game = Session.new(false), reply = ""
  for answer in answers {
    expect not reply.contains(raised)
    expect game.respond(answer).contains(raised)
    reply = game.respond("next")
  }

  expect reply.starts_with("This is the last kite.")
  expect game.respond("look").ends_with("The festival is yours. Type new for another.")
  expect game.respond("quit") == "You raised 12 of the 12 kites." and game.is_over
}

test "a refusal says why" {
  expect reply_to("AZ") == "This kite's lashing points are A to D."
  expect reply_to("AB") == "AB already has a pole."
  expect reply_to("AC;BD") == "There's no spare left for BD."
  expect reply_to("kite 2;BE") == "BE would cross the painted star."
  expect reply_to("kite 2;BD") == "BD needs 126 hands, and the longest spare left is 125."
  expect reply_to("remove AB") == "AB is a fixed pole."
  expect reply_to("remove AC") == "There's no brace on AC."
  expect reply_to(each("kite 0", "kite 13", "kite -9223372036854775808"))
    == "The kites are numbered from 1 to 12."
}

test "a line is carried out whole, or not at all" {
  expect reply_to("kite 2;AC BE").ends_with("Nothing was changed.")
  expect reply_to("kite 2;AC BE;look") == reply_to("kite 2")
  expect reply_to("kite 2;AC;remove AC AD;look") == reply_to("kite 2;AC;look")
}

test "lash or remove with no span changes nothing" {
  after = each("look", "undo")
  expect reply_to("kite 4;CD;{each("lash", "remove")} ;{after}") == reply_to("kite 4;CD;{after}")
}

test "a line that gets in its own way says so" {
  expect reply_to(each("AC CA", "AC;remove AC AC")) == "AC is named twice. Nothing was changed."
  expect reply_to("AC BD")
    == "There's no spare left for BD. That's after lashing AC. Nothing was changed."
  expect reply_to("kite 5;BG AF").lines() == [
    "AF needs 121 hands, and the longest spare left is 105. That's after lashing",
    "BG. Nothing was changed.",
  ]
}

expect reply_to("AC;remove AC;look") == reply_to("look")
expect reply_to("kite 2;AC;next;kite 2").contains("Spares: [125 on AC] 125\n")

expect reply_to("AC;next;kites")
  .starts_with("   1  The Diamond       calm   raised\n>  2  The Morning Star  calm\n")

test "undo takes back one line at a time, on this kite alone" {
  expect reply_to("kite 4;CD;CE AF;undo;look") == reply_to("kite 4;CD;look")
  expect reply_to("kite 4;CD;remove CD;undo;look") == reply_to("kite 4;CD;look")
  expect reply_to(each("undo", "AB;undo", "reset;undo", "AC;next;undo", "AC;undo;undo"))
    == "There's nothing to undo on this kite."
}

test "reset takes off every brace, and can be undone" {
  expect reply_to("kite 4;CD;CE;reset;look") == reply_to("kite 4")
  expect reply_to("kite 4;CD;CE;reset;undo;look") == reply_to("kite 4;CD;CE;look")
}

expect reply_to("kite 2;AC;spans")
  == "Within reach: AD=124\nNo spare left reaches: BD=126 CE=126\nAcross the paint: BE"

expect reply_to("kite 2;AD;hint") == "You can finish from here. Try AC."
expect reply_to("kite 3;CF;hint") == "These braces can't all stay. Try remove CF."
expect reply_to("AC;hint") == "This kite needs nothing more."
