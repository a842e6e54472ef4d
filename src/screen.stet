// The words and pictures that the player sees.
import unicode/wrapping
import ./brush { Obstacle }
import ./frame { Frame, Refusal }
import ./geometry { Point, Span, all_spans, letter }
import ./kite { Kite, Painting }
import ./picture { Arrow }
import ./rigidity { Flex }
import ./scene { Scene }
import ./solver { Hint }

const width = 78.0

pub fn paragraph(text: Str) -> Text {
  wrapping.at_spaces(text, width, word => F64(word.char_count())).join("\n")
}

pub fn names(spans: [Span]) -> Text { spans.map(span => span.name()).join(" ") }

pub fn introduction(kite: Kite, number: Int, count: Int) -> Text {
  goal = match kite.weather {
    :calm => "Make it stiff."
    :storm => "Storm kite: it must stay stiff after losing any one pole."
  }

  "Kite {number} of {count}: {kite.name}\n{paragraph(kite.story)}\n{goal}"
}

pub fn view(frame: Frame, scene: Scene, has_color: Bool) -> Text {
  arrows: List<Arrow> = if scene.flex() is some(flex) { picture.arrows_for(flex) } else { [] }
  drawn = picture.draw(frame, arrows, scene.lost)
  var lines = drawn.sheet.lines(has_color)
  lines.push("")
  if not drawn.unnamed.is_empty() { lines.push(paragraph(unnamed_line(drawn.unnamed))) }
  lines.push(bundle_line(frame))
  lines.push(paragraph(verdict_line(frame, scene)))
  if not arrows.is_empty() or scene.lost is not none {
    lines.push(paragraph(flex_line(scene, arrows)))
  }

  if scene.verdict is not :ready and frame.spares_left().is_empty() {
    lines.push("The bundle is empty. Type remove and a brace's letters to try it elsewhere.")
  }

  lines.join("\n")
}

fn unnamed_line(paintings: [Painting]) -> Text {
  in_order = paintings.sorted_by(painting => painting.left_to_right())
  "Not named in the picture: {in_order.map(painting => painting.name).join(" ")}"
}

fn bundle_line(frame: Frame) -> Text {
  var entries = List<Text>()
  for spare, use in frame.uses {
    length = frame.kite.bundle[spare]
    entries.push(if use is some(span) { "[{length} on {span.name()}]" } else { "{length}" })
  }

  "Spares: {entries.join(" ")}"
}

fn verdict_line(frame: Frame, scene: Scene) -> Text {
  match scene.verdict {
    :ready => "The frame holds. The ropes tighten, the crowd roars, and up it goes!"
    :loose => "The frame flexes."
    :fragile(weak) if weak.size == frame.poles().size =>
      "The frame is stiff, but it can't afford to lose any of its poles."
    :fragile(weak) => "The frame is stiff, but it can't afford to lose: {names(weak)}."
  }
}

fn flex_line(scene: Scene, arrows: [Arrow]) -> Text {
  subject = if scene.lost is some(pole) { "Without {pole.name()} (×) it" } else { "It" }
  moves = arrows.map(arrow => "{letter(arrow.joint)}{arrow.mark()}").join(" ")
  match scene.ways.size {
    0 => "{subject} would still be stiff."
    1 => "{subject} can shift in one way: {moves}"
    count => "{subject} can shift in {count} ways. This is way {scene.turn % count + 1}: {moves}"
  }
}

pub fn exact_table(kite: Kite, scene: Scene) -> Text {
  flex = scene.flex() else return "There's no flex to measure."
  var lines = List<Text>()
  if scene.lost is some(pole) { lines.push("Without {pole.name()} it can shift like this.") }
  lines.push("Places are in hands, right and up from the middle. Speeds are relative.")
  for joint, point in kite.points {
    (x, y) = flex.velocity(joint)
    motion = if x.is_zero() and y.is_zero() { "stays still" } else { "moves ({x}, {y})" }
    lines.push("  {letter(joint)} at {place(point).pad_end(11)}{motion}")
  }

  lines.join("\n")
}

// The kite as it was handed out.
pub fn plan(kite: Kite) -> Text {
  weather = match kite.weather {
    :calm => "calm weather"
    :storm => "a storm"
  }

  var lines: List<Text> = ["{kite.name}, for {weather}."]
  lines.push("Places are in hands, right and up from the middle.")
  for joint, point in kite.points { lines.push("  {letter(joint)} at {place(point)}") }
  lines.push(paragraph("Fixed poles: {names(kite.fixed.sorted_by(pole => (pole.from, pole.to)))}"))
  if kite.paintings.is_empty() { lines.push("Paint: none") }
  for painting in kite.paintings.sorted_by(each => each.left_to_right()) {
    disc = painting.disc
    lines.push("Paint: {painting.name} at {place(disc.center)}, radius {disc.radius}")
  }

  lines.push("Bundle: {kite.bundle.map(length => "{length}").join(" ")}")
  lines.join("\n")
}

fn place(point: Point) -> Text { "({point.x}, {point.y})" }

// Every span without a pole, with the hands that it needs, and whether it could have one.
pub fn span_list(frame: Frame) -> Text {
  kite = frame.kite
  (options, poles) = (frame.options(), frame.poles())
  beyond = kite.clear_spans().filter(span => not options.has(span) and not poles.has(span))
  painted = all_spans(kite.points.size).filter(span => kite.painting_across(span) is not none)
  groups = [
    ("Within reach", measured(kite, options)),
    ("No spare left reaches", measured(kite, beyond)),
    ("Across the paint", names(painted)),
  ]

  groups
    .map(((title, list)) => paragraph("{title}: {if list.is_empty() { "none" } else { list }}"))
    .join("\n")
}

fn measured(kite: Kite, spans: [Span]) -> Text {
  spans.map(span => "{span.name()}={kite.length(span)}").join(" ")
}

pub fn hint_line(hint: Hint) -> Text {
  match hint {
    :nothing_to_do => "This kite needs nothing more."
    :add(span) => "You can finish from here. Try {span.name()}."
    :remove(span) => "These braces can't all stay. Try remove {span.name()}."
  }
}

pub fn repeat_line(span: Span) -> Text { "{span.name()} is named twice." }

// `earlier` are the spans before this one in the same line, which had first pick of the spares.
pub fn refusal_line(kite: Kite, earlier: [Span], span: Span, refusal: Refusal) -> Text {
  after = if earlier.is_empty() { "" } else { " That's after lashing {names(earlier)}." }
  match refusal {
    :no_such_joint => "This kite's lashing points are A to {letter(kite.points.size - 1)}."
    :already_there => "{span.name()} already has a pole."
    :crosses(painting) => "{span.name()} would cross the painted {painting}."
    :bundle_empty => "There's no spare left for {span.name()}.{after}"
    :too_far(longest) => "{span.name()} needs {kite.length(span)} hands, and the longest spare left is {longest}.{after}"
  }
}

pub fn obstacle_line(obstacle: Obstacle) -> Text {
  reason: Text = match obstacle {
    :ring => "it must lie inside the ring"
    :painting(name) => "it would touch the painted {name}"
    :pole(span) => "it would touch {span.name()}"
    :last_answer => "the kite could no longer be braced from its bundle"
  }

  "You can't paint there: {reason}."
}
