import random { Rng }
import ./catalog { kites }
import ./geometry { Disc }
import ./kite { ring_place }
import ./samples { hexagon, spot }
import ./scene { Focus }

test "a plan's paintings go from left to right, the higher first on a tie" {
  paintings: List<Painting> = [spot(0, -20, 9), spot(0, 20, 9), spot(-20, -30, 9)]
  expect plan(Kite { ..hexagon(), paintings }).lines().filter(row => row.starts_with("Paint")) == [
    "Paint: dot at (-20, -30), radius 9",
    "Paint: dot at (0, 20), radius 9",
    "Paint: dot at (0, -20), radius 9",
  ]
}

test "a plan's fixed poles are sorted and wrapped" {
  points = List.filled_by(8, i => ring_place(4 * i))
  expect plan(Kite { ..hexagon(), points, fixed: all_spans(8).reversed() }).lines()[10..12] == [
    "Fixed poles: AB AC AD AE AF AG AH BC BD BE BF BG BH CD CE CF CG CH DE DF DG DH",
    "EF EG EH FG FH GH",
  ]
}

test "a long list of names that were left out is wrapped" {
  paintings = List.filled_by(9, i => spot(i, 0, 9, "butterfly"))
  frame = Frame.new(Kite { ..kites[0], paintings })
  expect view(frame, Scene.of(frame, Focus {}), false).lines().last_items(6)[..4] == [
    "",
    "Not named in the picture: butterfly butterfly butterfly butterfly butterfly",
    "butterfly butterfly butterfly",
    "Spares: 130",
  ]
}

// One of the twelve, with a few braces, and as many small paintings as 60 tries find room for.
fn any_painted_frame(edit rng: Rng) -> Frame {
  var kite = copy kites[rng.below(kites.size)]
  for _ in 0..60 {
    disc = Disc { center: Point { x: rng.below(111) - 55, y: rng.below(111) - 55 }, radius: 9 }
    has_room = disc.is_inside_ring()
      and not kite.paintings.any(other => disc.meets(other.disc))
      and not kite.fixed.any(pole => disc.is_crossed(kite.points[pole.from], kite.points[pole.to]))
    name = "sunflower".last_bytes(1 + rng.below(9))
    if has_room { kite.paintings.push(Painting { name, disc }) }
  }

  var frame = Frame.new(kite)
  for _ in 0..rng.below(3) {
    if rng.choice(frame.options()) is some(brace) { frame.lash(brace) }
  }

  frame
}

fn any_scene(edit rng: Rng, frame: Frame) -> Scene {
  snapped: Span? = if rng.below(2) == 0 { rng.choice(frame.poles()) } else { none }
  Scene.of(frame, Focus { snapped, choice: rng.below(6) })
}

fn is_lowercase(mark: Char) -> Bool { mark is 'a'..='z' }

test "each name is whole in the picture or listed under it, and never both" (seed: u32) {
  var rng = random.new(seed)
  frame = any_painted_frame(edit rng)
  (drawn, words) = view(frame, any_scene(edit rng, frame), false).cut_text("\n\n")
  list =
    (words else panic("no words")).cut_text("Spares:").0.trim_prefix("Not named in the picture:")

  var letters = ""
  for mark in drawn.chars {
    letters.push_char(if is_lowercase(mark) { mark } else { ' ' })
  }

  shown: List<Text> = "{letters} {list}".words().map(name => "{name}")
  expect shown.sorted() == frame.kite.paintings.map(painting => "{painting.name}").sorted()
}

fn dots(hands: Int) -> Int { (6 * hands + 5).floor_div(10) }

// The model writes each name on the text of a picture that has none.
test "a name is drawn on its painting just when there's room, oldest first" (seed: u32) {
  var rng = random.new(seed)
  frame = any_painted_frame(edit rng)
  scene = any_scene(edit rng, frame)
  paintings = frame.kite.paintings.map(painting => Painting { ..painting, name: "" })
  var nameless = Frame.new(Kite { ..frame.kite, paintings })
  for brace in frame.braces() { nameless.lash(brace) }
  (bare, words) = view(nameless, scene, false).cut_text("\n\n")

  var rows = bare.lines().map(row => row.pad_end(80).char_list()), left_out = List<Painting>()
  row_of_a = rows.find_where(row => row.has('A')) else panic("no letter A")
  top = (54 - dots(frame.kite.points[0].y)) / 4 - row_of_a
  for painting in frame.kite.paintings {
    edit row = rows[(54 - dots(painting.disc.center.y)) / 4 - top]
    start = (58 + dots(painting.disc.center.x) - painting.name.size) / 2
    end = start + painting.name.size
    if row[start..end].all(mark => mark is ' ' | '.' | '░')
        and not row[start - 1..end + 1].any(is_lowercase) {
      row[start..end].copy_from(painting.name.char_list())
    } else {
      left_out.push(painting)
    }
  }

  var expected = ""
  for row in rows {
    expected.add("{row.map(mark => "{mark}").join("").trim_end()}\n")
  }

  listed = left_out.sorted_by(p => (p.disc.center.x, -p.disc.center.y)).map(p => "{p.name}")
  if not listed.is_empty() {
    expected.add("\n{paragraph("Not named in the picture: {listed.join(" ")}")}")
  }

  expect view(frame, scene, false) == "{expected}\n{words else panic("no words")}"
}
