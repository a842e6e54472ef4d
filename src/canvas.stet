// A grid of characters to draw on. Lines are made of braille dots, two across and four down in each
// character, which are about as far apart one way as the other.

pub table Ink | style: Str {
  blank       | "0"
  paper       | "0;2"
  bamboo      | "0;33"
  brace       | "0;1;32"
  paint       | "0;35"
  joint       | "0;1"
  warning     | "0;1;31"
}

// Where a character is, counted from the top left.
pub data Place { column: Int, row: Int }

// Where a braille dot is, counted from the top left.
pub data Dot { x: Int, y: Int }

const dots_across = 2
const dots_down = 4

// The character that holds this dot.
pub fn Dot.place(self) -> Place { Place { column: @x / dots_across, row: @y / dots_down } }

// The first of `width` characters in a row, which have this dot at their middle.
pub fn Dot.start_of_centered(self, width: Size) -> Place {
  Dot { x: @x + 1 - width * dots_across / 2, y: @y }.place()
}

// How many dots it is to the middle of the character.
pub fn Dot.distance_to(self, place: Place) -> F64 {
  across = F64(dots_across * place.column - @x) + F64(dots_across - 1) / 2.0
  down = F64(dots_down * place.row - @y) + F64(dots_down - 1) / 2.0
  across.hypot(down)
}

pub fn middle_dot(columns: Size, rows: Size) -> Dot {
  Dot { x: columns * dots_across / 2, y: rows * dots_down / 2 }
}

// The dots on a straight line, with both its ends.
pub fn Dot.line_to(self, end: Dot) -> List<Dot> {
  along_line(end.x - @x, end.y - @y, (across, down) => Dot { x: @x + across, y: @y + down })
}

// The characters on a straight line, with both its ends.
pub fn Place.line_to(self, end: Place) -> List<Place> {
  along_line(end.column - @column, end.row - @row, (across, down) => @moved(across, down))
}

pub fn Place.moved(self, across: Int, down: Int) -> Place {
  Place { column: @column + across, row: @row + down }
}

// Calls `at` with how far across and down each step of a straight line is from its start.
fn along_line<T>(across: Int, down: Int, at: fn(Int, Int) -> T) -> List<T> {
  steps = max(max(across.abs(), down.abs()), 1)
  List.filled_by(
    steps + 1,
    step => at(
      (2 * step * across + steps).floor_div(2 * steps),
      (2 * step * down + steps).floor_div(2 * steps),
    ),
  )
}

data Cell { mark: Char = ' ', ink: Ink = :blank }

pub type Canvas { columns: Size, cells: List<Cell> }

const no_dots = 0x2800
const dot_bits = [[0x01, 0x02, 0x04, 0x40], [0x08, 0x10, 0x20, 0x80]]

pub fn Canvas.new(columns: Size, rows: Size) -> Canvas {
  Canvas { columns, cells: List.filled(columns * rows, Cell {}) }
}

pub fn Canvas.put(edit self, place: Place, mark: Char, ink: Ink) {
  @cells[@index_of(place)] = Cell { mark, ink }
}

pub fn Canvas.mark_at(self, place: Place) -> Char { @cells[@index_of(place)].mark }

fn Canvas.index_of(self, place: Place) -> Int {
  require 0 <= place.column < @columns

  place.row * @columns + place.column
}

// Adds a dot to those that its character already has. It replaces any other kind of mark.
pub fn Canvas.add_dot(edit self, dot: Dot, ink: Ink) {
  place = dot.place()
  code = Int(@mark_at(place))
  dots = if no_dots <= code <= no_dots + 0xff { code } else { no_dots }
  bit = dot_bits[dot.x % dots_across][dot.y % dots_down]
  mark = Char.of(u32(dots | bit)) else panic("braille is a block of characters")
  @put(place, mark, ink)
}

// The rows as text, without the blank space above, below and to the right of the drawing.
pub fn Canvas.lines(self, has_color: Bool) -> List<Text> {
  rows = @cells.chunks(@columns).map(row => row_text(row, has_color))
  first = rows.find_where(row => not row.is_empty()) else return []
  last = rows.find_last_where(row => not row.is_empty()) else return []
  copy rows[first..last + 1]
}

fn row_text(row: [Cell], has_color: Bool) -> Text {
  last = row.find_last_where(cell => cell.mark != ' ') else return ""
  var text = "", ink = Ink.blank
  for cell in row[..last + 1] {
    if has_color and cell.mark != ' ' and cell.ink != ink {
      ink = cell.ink
      text.add(escape(ink))
    }

    text.push_char(cell.mark)
  }

  if has_color { text.add(escape(:blank)) }
  text
}

fn escape(ink: Ink) -> Text { "\u{1b}[{ink.style}m" }

test "dots share a character, and blank space is trimmed" {
  var canvas = Canvas.new(4, 3)
  for dot in (Dot { x: 0, y: 4 }).line_to(Dot { x: 3, y: 7 }) { canvas.add_dot(dot, :bamboo) }
  canvas.put(Place { column: 2, row: 1 }, 'A', :joint)
  expect canvas.lines(false) == ["⠑⢄A"]
  expect canvas.lines(true) == ["\u{1b}[0;33m⠑⢄\u{1b}[0;1mA\u{1b}[0m"]
}
