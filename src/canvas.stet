// A grid of characters to draw on. Lines are made of braille dots, two across and four down in each
// character, which are about as far apart one way as the other.

pub table Ink | style: Str {
  blank       | "0"
  paper       | "0;2"
  bamboo      | "0;33"
  brace       | "0;1;32"
  paint       | "0;35"
  joint       | "0;1"
  warning     | "0;1;31"
}

// A character's column and row.
pub type Place = (Int, Int)

data Cell { mark: Char = ' ', ink: Ink = :blank }

pub type Canvas { columns: Size, cells: List<Cell> }

const no_dots = 0x2800
const dot_bits = [[0x01, 0x02, 0x04, 0x40], [0x08, 0x10, 0x20, 0x80]]

pub fn Canvas.new(columns: Size, rows: Size) -> Canvas {
  Canvas { columns, cells: List.filled(columns * rows, Cell {}) }
}

pub fn Canvas.put(edit self, column: Int, row: Int, mark: Char, ink: Ink) {
  require 0 <= column < @columns

  @cells[row * @columns + column] = Cell { mark, ink }
}

pub fn Canvas.ink_at(self, column: Int, row: Int) -> Ink {
  require 0 <= column < @columns

  @cells[row * @columns + column].ink
}

// Adds a dot to those that its character already has. It replaces any other kind of mark.
pub fn Canvas.dot(edit self, x: Int, y: Int, ink: Ink) {
  code = Int(@cells[y / 4 * @columns + x / 2].mark)
  dots = if no_dots <= code <= no_dots + 0xff { code } else { no_dots }
  mark = Char.of(u32(dots | dot_bits[x % 2][y % 4])) else panic("braille is a block of characters")
  @put(x / 2, y / 4, mark, ink)
}

// The places of the dots on a straight line, with both its ends.
pub fn line_between(from: (Int, Int), to: (Int, Int)) -> List<(Int, Int)> {
  (dx, dy) = (to.0 - from.0, to.1 - from.1)
  steps = max(max(dx.abs(), dy.abs()), 1)
  List.filled_by(
    steps + 1,
    step => (
      from.0 + (2 * step * dx + steps).floor_div(2 * steps),
      from.1 + (2 * step * dy + steps).floor_div(2 * steps),
    ),
  )
}

// The rows as text, without the blank space above, below and to the right of the drawing.
pub fn Canvas.lines(self, has_color: Bool) -> List<Text> {
  rows = @cells.chunks(@columns).map(row => row_text(row, has_color))
  first = rows.find_where(row => not row.is_empty()) else return []
  last = rows.find_last_where(row => not row.is_empty()) else return []
  copy rows[first..last + 1]
}

fn row_text(row: [Cell], has_color: Bool) -> Text {
  last = row.find_last_where(cell => cell.mark != ' ') else return ""
  var text = "", ink = Ink.blank
  for cell in row[..last + 1] {
    if has_color and cell.mark != ' ' and cell.ink != ink {
      ink = cell.ink
      text.add(escape(ink))
    }

    text.push_char(cell.mark)
  }

  if has_color { text.add(escape(:blank)) }
  text
}

fn escape(ink: Ink) -> Text { "\u{1b}[{ink.style}m" }

test "dots share a character, and blank space is trimmed" {
  var canvas = Canvas.new(4, 3)
  for (x, y) in line_between((0, 4), (3, 7)) { canvas.dot(x, y, :bamboo) }
  canvas.put(2, 1, 'A', :joint)
  expect canvas.lines(false) == ["⠑⢄A"]
  expect canvas.lines(true) == ["\u{1b}[0;33m⠑⢄\u{1b}[0;1mA\u{1b}[0m"]
}
