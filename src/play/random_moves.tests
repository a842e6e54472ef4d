// Moves for tests to generate.
import ../geometry { Point, Span }
import ../screen { names }

// It stands for one of the spans that a test offers. The largest kite has 66.
pub type Choice = Int where 0 <= it < 66

// The commands that change no kite.
pub type Word = spans | flex | exact | plan | hint | look | kites | next | help

pub type Move =
  | lash(first: Choice, second: Choice?)
  | remove(first: Choice, second: Choice?)
  | snap(Choice)
  | paint(center: Point)
  | undo
  | reset
  | say(Word)

pub type FewMoves = List<Move> where it.size <= 16

pub fn pick(choices: [Span], choice: Choice) -> Span { choices[choice % choices.size] }

pub fn Move.spans(self, choices: [Span]) -> List<Span> {
  match self {
    :lash(n, some(m)) | :remove(n, some(m)) => [pick(choices, n), pick(choices, m)]
    :lash(n, none) | :remove(n, none) | :snap(n) => [pick(choices, n)]
    :paint(_) | :undo | :reset | :say(_) => []
  }
}

// What the player types.
pub fn Move.line(self, choices: [Span]) -> Text {
  named = names(@spans(choices))
  match self {
    :lash(_, _) => named
    :remove(_, _) => "remove {named}"
    :snap(_) => "snap {named}"
    :paint(center) => "paint butterfly {center.x} {center.y} 9"
    :undo => "undo"
    :reset => "reset"
    :say(word) => "{word.name}"
  }
}
