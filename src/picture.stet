// Draws a frame, and arrows for a flex. Only this module uses floats, and it decides nothing.
import big { Integer }
import math { tau }
import ./canvas { Canvas, Ink, line_between }
import ./frame { Frame }
import ./geometry { Joint, Point, Span, letter, ring_radius }
import ./kite { Painting }
import ./rigidity { Flex }

// There's room around the ring for the longest arrows.
const columns = 57
const rows = 27
const dots_per_hand = 0.6

const arrow_marks = ['→', '↗', '↑', '↖', '←', '↙', '↓', '↘']

// How one joint shifts. The length is in rows, and is greatest for the joint that moves fastest.
pub data Arrow { joint: Joint, angle: F64, length: F64 }

pub fn Arrow.mark(self) -> Char { arrow_marks[nearest(8.0 * @angle / tau).floor_mod(8)] }

// An arrow for each joint that moves at all.
pub fn arrows(flex: Flex) -> List<Arrow> {
  velocities = flex.moving_joints().map(joint => (joint, approximate(flex.velocity(joint))))
  top_speed = velocities.map(((_, (x, y))) => x.hypot(y)).max() else panic("a flex moves a joint")
  velocities.map(((joint, (x, y))) => Arrow {
    joint,
    angle: y.atan2(x),
    length: 1.0 + 2.0 * x.hypot(y) / top_speed,
  })
}

// `lost` is a pole to draw as snapped.
pub fn draw(frame: Frame, shifts: [Arrow], lost: Span?) -> Canvas {
  var sheet = Canvas.new(columns, rows)
  points = frame.kite.points
  draw_paper_edge(edit sheet)
  for painting in frame.kite.paintings { draw_painting(edit sheet, painting) }
  for pole in frame.poles() {
    if pole != lost {
      draw_pole(edit sheet, points, pole, frame.kite.fixed.has(pole))
    }
  }

  if lost is some(pole) { draw_snapped(edit sheet, points, pole) }
  for arrow in shifts { draw_arrow(edit sheet, points[arrow.joint], arrow) }
  for joint, point in points {
    (x, y) = dot_at(point)
    sheet.put(x / 2, y / 4, letter(joint), :joint)
  }

  sheet
}

fn draw_paper_edge(edit sheet: Canvas) {
  radius = F64(ring_radius) * dots_per_hand
  for step in 0..48 {
    angle = tau * F64(step) / 48.0
    (x, y) = (columns + nearest(radius * angle.cos()), 2 * rows + nearest(radius * angle.sin()))
    sheet.put(x / 2, y / 4, '.', :paper)
  }
}

fn draw_painting(edit sheet: Canvas, painting: Painting) {
  (x, y) = dot_at(painting.disc.center)
  radius = F64(painting.disc.radius) * dots_per_hand
  for row in 0..rows {
    for column in 0..columns {
      distance = (F64(2 * column - x) + 0.5).hypot(F64(4 * row - y) + 1.5)
      if distance <= radius { sheet.put(column, row, '░', :paint) }
    }
  }

  name = painting.name.char_list()
  for i, mark in name { sheet.put((x + 1 - name.size) / 2 + i, y / 4, mark, :paint) }
}

// A fixed pole is solid, and a brace is dashed.
fn draw_pole(edit sheet: Canvas, points: [Point], pole: Span, is_fixed: Bool) {
  ink: Ink = if is_fixed { :bamboo } else { :brace }
  for step, (x, y) in dots_along(points, pole) {
    if is_fixed or step % 2 == 0 { sheet.dot(x, y, ink) }
  }
}

fn draw_snapped(edit sheet: Canvas, points: [Point], pole: Span) {
  for step, (x, y) in dots_along(points, pole) {
    if step % 6 == 4 { sheet.put(x / 2, y / 4, '×', :warning) }
  }
}

// A character is about twice as tall as it's wide.
fn draw_arrow(edit sheet: Canvas, point: Point, arrow: Arrow) {
  (x, y) = dot_at(point)
  tip = (
    x / 2 + nearest(2.0 * arrow.length * arrow.angle.cos()),
    y / 4 - nearest(arrow.length * arrow.angle.sin()),
  )

  // A steep shaft gets one mark in each row, and a flat one in every other column.
  for step, (column, row) in line_between(tip, (x / 2, y / 4)) {
    if step % 2 == 0 or arrow.angle.sin().abs() > 0.75 { sheet.put(column, row, '•', :warning) }
  }

  sheet.put(tip.0, tip.1, arrow.mark(), :warning)
}

fn dots_along(points: [Point], pole: Span) -> List<(Int, Int)> {
  line_between(dot_at(points[pole.from]), dot_at(points[pole.to]))
}

fn dot_at(point: Point) -> (Int, Int) {
  (
    columns + nearest(F64(point.x) * dots_per_hand),
    2 * rows - nearest(F64(point.y) * dots_per_hand),
  )
}

fn approximate(velocity: (Integer, Integer)) -> (F64, F64) {
  x = velocity.0.to_float() else panic("a speed fits in a float")
  y = velocity.1.to_float() else panic("a speed fits in a float")
  (x, y)
}

fn nearest(x: F64) -> Int {
  x.round().to_int() else panic("a place in the picture is finite")
}
