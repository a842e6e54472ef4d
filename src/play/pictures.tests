// Crowded pictures, where marks and names compete for room.
import ../picture { heads_in }
import ./player { reply_to }
import ./replies { picture_in }

// The rows of the picture that lie between the two letters.
fn rows_between(reply: Str, upper: Str, lower: Str) -> Text {
  rows = picture_in(reply).lines()
  first = rows.find_where(row => row.contains(upper)) else panic("no such letter")
  last = rows.find_where(row => row.contains(lower)) else panic("no such letter")
  rows[first + 1..last].join("\n")
}

// The picture has a head for each of the arrows that are listed, and each of the letters once.
fn check_marks(reply: Str, listed: Str, letters: Str) {
  expect heads_in(picture_in(reply)) == heads_in(listed)
  for mark in letters.chars { expect picture_in(reply).count("{mark}") == 1 }
}

// The line that's just above the spares, which is blank if every name is in the picture.
fn line_above_spares(reply: Str) -> Text {
  rows = reply.lines()
  rows[(rows.find_where(row => row.starts_with("Spares:")) else panic("no spares")) - 1]
}

fn check_names(reply: Str, row: Str, left_out: Str) {
  expect picture_in(reply).contains(row)
  expect line_above_spares(reply)
    == if left_out.is_empty() { "" } else { "Not named in the picture: {left_out}" }
}

test "a snapped pole has a × even when an arrow lies along it" {
  set_time_limit(120s)
  (lines, upper, lower, moves, letters) = each(
    ("new storm 10 4;snap BC", "B", "C", "A↘ B↓ I→ J↘", "ABCDEFGHIJ"),
    ("new storm 9 943;snap HI", "I", "H", "G↗ H↗ I↑", "ABCDEFGHI"),
  )

  reply = reply_to("{lines};flex;flex")
  expect reply.ends_with("This is way 3: {moves}")
  check_marks(reply, moves, letters)
  expect rows_between(reply, upper, lower).contains("×")
}

test "an arrow keeps its head when another mark is in its place" {
  set_time_limit(120s)
  (lines, way, moves, letters) = each(
    ("new storm 12 71;snap CE;flex;flex", 3, "A→ I↗ J↗ K→ L→", "ABCDEFGHIJKL"),
    ("new calm 11 780;AE;flex;flex;flex", 4, "A↓ B↓ C↓ D↙ E↙ K↘", "ABCDEFGHIJK"),
  )

  reply = reply_to(lines)
  expect reply.ends_with("This is way {way}: {moves}")
  check_marks(reply, moves, letters)
}

test "a name that an arrow would cut is listed, until there's room for it" {
  owl = "kite 3;paint owl 36 -30 9"
  (lines, row, left_out) = each(
    (owl, "░░←░• •⢀C", "owl"),
    ("kite 3;paint z 36 -30 9", "░░←░• •⢀C", "z"),
    ("{owl};AE", "░owl░", ""),
    ("{owl};AE;undo", "░░←░• •⢀C", "owl"),
    ("new storm 7 111;CE", ".⡰⠁      ░↘░░░             ⠈⢢  .", "fish"),
    ("new storm 7 111;CE;undo", "░fish", ""),
    ("kite 5;BG;flex", ".⢀⠔⠁  ░░↓░░░        ░eye░░  ⠑⢄ .", "eye"),
  )

  check_names(reply_to(lines), row, left_out)
}

test "a name that would run into a pole or an older name is listed" {
  two = "paint butterfly 12 0 9;paint sunflower 31 0 9"
  four = "paint butterfly 10 24 9;paint heart 31 0 9;paint crane 12 0 9;paint sunflower -12 0 9"
  (lines, row, left_out) = each(
    ("kite 9;paint sunflower -18 0 9", ".       ⠑⢄  ░░░░░░bird░      ⢑⢔⠁", "sunflower"),
    ("AC;paint butterfly 10 0 9", "D⠁                 ⢐░░░░░             ⢑B", "butterfly"),
    (two, "D⠁                 butterfly░░░░      ⢑B", "sunflower"),
    ("{two};AC", "D⠁                 ⢐ ░░░░sunflower    ⢑B", "butterfly"),
    (four, "D⠁            ░░░░░  crane heart      ⢑B", "sunflower"),
    ("{four};AC", "D⠁            ░░░░░⢐ crane heart      ⢑B", "sunflower butterfly"),
    ("{four};AC;reset", "D⠁                                    ⢑B", ""),
  )

  check_names(reply_to(lines), row, left_out)
}
