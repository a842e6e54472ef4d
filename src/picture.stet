// Draws a frame, and arrows for a flex. Drawing uses floats, but it decides nothing.
import big { Integer }
import math { tau }
import ./arrowheads { Shaft, head_places }
import ./canvas { Canvas, Dot, Ink, Place }
import ./frame { Frame }
import ./geometry { Disc, Joint, Point, Span, letter, ring_radius }
import ./kite { Painting }
import ./rigidity { Flex }

// There's room around the ring for the longest arrows.
const columns = 57
const rows = 27
const middle = canvas.middle_dot(columns, rows)
const dots_per_hand = 0.6
const paper_edge = List.filled_by(48, step => place_on_ring(tau * F64(step) / 48.0))

const edge_mark = '.'
const shading_mark = '░'
const arrow_marks = ['→', '↗', '↑', '↖', '←', '↙', '↓', '↘']

// A snapped pole is a row of crosses, spread out so that it looks broken. The first is a whole
// character's height along, which clears the letter at that end whichever way the pole runs.
const dots_between_crosses = 6
const dots_to_first_cross = 4

// How one joint shifts. The length is in rows, and is greatest for the joint that moves fastest.
pub data Arrow { joint: Joint, angle: F64, length: F64 }

pub fn Arrow.mark(self) -> Char { arrow_marks[nearest(8.0 * @angle / tau).floor_mod(8)] }

// An arrow for each joint that moves at all.
pub fn arrows_for(flex: Flex) -> List<Arrow> {
  velocities = flex.moving_joints().map(joint => (joint, approximate(flex.velocity(joint))))
  top_speed = velocities.map(((_, (x, y))) => x.hypot(y)).max() else panic("a flex moves a joint")
  velocities.map(((joint, (x, y))) => Arrow {
    joint,
    angle: y.atan2(x),
    length: 1.0 + 2.0 * x.hypot(y) / top_speed,
  })
}

// `unnamed` are the paintings whose names there was no room for.
pub data Picture { sheet: Canvas, unnamed: List<Painting> }

// `lost` is a pole to draw as snapped.
pub fn draw(frame: Frame, arrows: [Arrow], lost: Span?) -> Picture {
  var sheet = Canvas.new(columns, rows)
  points = frame.kite.points
  for place in paper_edge { sheet.put(place, edge_mark, :paper) }
  for painting in frame.kite.paintings { draw_shading(edit sheet, painting.disc) }
  for pole in frame.poles() {
    if pole != lost {
      draw_pole(edit sheet, points, pole, frame.kite.fixed.has(pole))
    }
  }

  draw_marks(edit sheet, points, arrows, lost)
  unnamed = draw_names(edit sheet, frame.kite.paintings)
  Picture { sheet, unnamed }
}

// Each kind of mark covers those before it: shafts, crosses, heads and then letters.
fn draw_marks(edit sheet: Canvas, points: [Point], arrows: [Arrow], lost: Span?) {
  letters = points.map(place_of)
  shafts = arrows.map(arrow => shaft_from(letters[arrow.joint], arrow))
  for at, shaft in shafts { draw_shaft(edit sheet, shaft, arrows[at].angle) }

  crosses = cross_places(points, lost).filter(place => not letters.has(place))
  for place in crosses { sheet.put(place, '×', :warning) }
  for at, place in head_places(shafts, letters, crosses, columns, rows) {
    sheet.put(place, arrows[at].mark(), :warning)
  }

  for joint, place in letters { sheet.put(place, letter(joint), :joint) }
}

fn place_on_ring(angle: F64) -> Place {
  radius = F64(ring_radius) * dots_per_hand
  dot_from_middle(radius * angle.cos(), radius * angle.sin()).place()
}

fn draw_shading(edit sheet: Canvas, disc: Disc) {
  center = dot_at(disc.center)
  radius = F64(disc.radius) * dots_per_hand
  for row in 0..rows {
    for column in 0..columns {
      place = Place { column, row }
      if center.distance_to(place) <= radius { sheet.put(place, shading_mark, :paint) }
    }
  }
}

// Draws each name whole or not at all, and returns the paintings that go without. This has to come
// last, so that nothing covers a name.
fn draw_names(edit sheet: Canvas, paintings: [Painting]) -> List<Painting> {
  var unnamed = List<Painting>(), reserved = Set<Place>()
  for painting in paintings {
    name = painting.name.char_list()
    start = dot_at(painting.disc.center).start_of_centered(name.size)
    places = List.filled_by(name.size, i => start.moved(i, 0))
    if not places.all(place => is_background(sheet, place) and not reserved.has(place)) {
      unnamed.push(painting)
      continue
    }

    for i, mark in name { sheet.put(places[i], mark, :paint) }

    // A character on each side keeps the next name from joining this one.
    for i in -1..=name.size { reserved.add(start.moved(i, 0)) }
  }

  unnamed
}

fn is_background(sheet: Canvas, place: Place) -> Bool {
  [' ', edge_mark, shading_mark].has(sheet.mark_at(place))
}

// A fixed pole is solid, and a brace is dashed.
fn draw_pole(edit sheet: Canvas, points: [Point], pole: Span, is_fixed: Bool) {
  ink: Ink = if is_fixed { :bamboo } else { :brace }
  for step, dot in dots_along(points, pole) {
    if is_fixed or step % 2 == 0 { sheet.add_dot(dot, ink) }
  }
}

fn cross_places(points: [Point], lost: Span?) -> List<Place> {
  pole = lost else return []
  var places = List<Place>()
  for step, dot in dots_along(points, pole) {
    if step % dots_between_crosses == dots_to_first_cross { places.push(dot.place()) }
  }

  places
}

// A character is about twice as tall as it's wide.
fn shaft_from(tail: Place, arrow: Arrow) -> Shaft {
  tip = tail.moved(
    nearest(2.0 * arrow.length * arrow.angle.cos()),
    -nearest(arrow.length * arrow.angle.sin()),
  )

  Shaft { tail, tip }
}

// A steep shaft gets one mark in each row, and a flat one in every other column.
fn draw_shaft(edit sheet: Canvas, shaft: Shaft, angle: F64) {
  for step, place in shaft.tip.line_to(shaft.tail) {
    if step % 2 == 0 or angle.sin().abs() > 0.75 { sheet.put(place, '•', :warning) }
  }
}

fn dots_along(points: [Point], pole: Span) -> List<Dot> {
  dot_at(points[pole.from]).line_to(dot_at(points[pole.to]))
}

fn place_of(point: Point) -> Place { dot_at(point).place() }

fn dot_at(point: Point) -> Dot {
  dot_from_middle(F64(point.x) * dots_per_hand, -F64(point.y) * dots_per_hand)
}

fn dot_from_middle(across: F64, down: F64) -> Dot {
  Dot { x: middle.x + nearest(across), y: middle.y + nearest(down) }
}

fn approximate(velocity: (Integer, Integer)) -> (F64, F64) {
  x = velocity.0.to_float() else panic("a speed fits in a float")
  y = velocity.1.to_float() else panic("a speed fits in a float")
  (x, y)
}

fn nearest(x: F64) -> Int {
  x.round().to_int() else panic("a place in the picture is finite")
}
