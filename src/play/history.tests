// Compares random play with a model, which keeps a history of each kite's braces and paintings.
import ../catalog { kites }
import ../geometry { Point, Span }
import ../samples { answers, spans }
import ../session { Session }
import ./random_moves { FewMoves, Move }
import ./replies { braces_shown }

// What the player has added to a kite.
data Work { braces: Set<Span> = Set(), paintings: Set<Animal> = Set() }

// Any of an answer's braces fit together, and miss these on both kites, so the model needs no rules
// about spares or paint.
table Animal | center: Str {
  ox         | "-20 22"
  yak        | "-13 -20"
}

// Some play on The Rain Cloud, or else on The Harvest Moon.
data Visit { is_storm: Bool, moves: FewMoves }

fn animal_for(center: Point) -> Animal {
  if center.y > 0 { :ox } else { :yak }
}

fn line_for(move: Move, choices: [Span]) -> Text {
  :paint(center) = move else return move.line(choices)
  animal = animal_for(center)
  "paint {animal.name} {animal.center} 9"
}

fn record(edit history: List<Work>, move: Move, choices: [Span]) {
  before = copy history.last() else panic("a history starts with the bare kite")
  named = move.spans(choices)
  var after = copy before
  match move {
    :lash(_, _) => {
      more = before.braces.union(Set.of(named))
      if more.size == before.braces.size + named.size { after.braces = more }
    }
    :remove(_, _) => {
      fewer = before.braces.difference(Set.of(named))
      if fewer.size == before.braces.size - named.size { after.braces = fewer }
    }
    :paint(center) => _ = after.paintings.add(animal_for(center))
    :undo => if history.size > 1 { _ = history.pop() }
    :reset => after = Work {}
    :snap(_) | :say(_) => {}
  }

  if after != before { history.push(after) }
}

fn work_shown(reply: Str) -> Work {
  Work {
    braces: braces_shown(reply),
    paintings: Set.of(Animal.all.filter(animal => reply.contains(animal.name))),
  }
}

test "play on two kites agrees with a history of each one's braces and paintings" (
  visits: List<Visit>,
) {
  set_time_limit(120s)
  var game = Session.new(false)
  var histories = List<List<Work>>.filled(kites.size, [Work {}])
  for visit in visits {
    at = if visit.is_storm { 7 } else { 3 }
    choices = spans(answers[at])
    expect work_shown(game.respond("kite {at + 1}")) == histories[at].last()
    for move in visit.moves {
      _ = game.respond(line_for(move, choices))
      if move == :say(:next) { break }  // The player has left this kite.
      record(edit histories[at], move, choices)
      expect work_shown(game.respond("look")) == histories[at].last()
    }
  }
}
