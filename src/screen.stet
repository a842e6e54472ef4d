// Words and lays out every reply. Only names and stories come from elsewhere, as part of a kite.
import unicode/wrapping
import ./brush { Obstacle }
import ./frame { Frame, Refusal }
import ./geometry { Point, Span, all_spans, letter }
import ./kite { Kite, Painting }
import ./picture { Arrow }
import ./rigidity { Flex }
import ./scene { Scene }
import ./solver { Hint }

const width = 78.0

pub const banner = """
  BRACE THE GIANT KITE
  Type help for the rules and commands, or spans to measure the kite.
  """

pub const help = """
  Lash spare poles between the lettered points until none of them can shift.
  A pole is tied only at its two ends, where it can swivel. A spare fits any
  span up to its length in hands, and no pole may cross the paint (░).
  Fixed poles are drawn solid, and your braces dotted. Arrows show a flex.

    AC          lash the shortest spare that reaches from A to C
    AC BD       lash several at once
    remove AC   take a brace off, and put it back in the bundle
    paint heart 20 0 12
                add a round painting: a name of 1 to 9 letters, its center's
                place as in plan (-65 to 65), and a radius from 9 to 40
    undo        take back your last change to this kite
    reset       take off every brace, and every painting of yours
    spans       list where a pole could go, and how long it must be
    flex        show the next way to flex, or the next pole it can't lose
    snap AC     see what would happen if that pole broke (×)
    exact       give the numbers behind the flex that's shown
    plan        print the kite as it was handed out, for working on paper
    hint        get one step toward an answer, from where you are
    look        draw the kite again
    kites       list the kites
    kite 3      go to a kite
    next        go to the next kite
    new         make a fresh kite, with this one's weather and size
    new storm 9 417
                make that kite, or go back to it: calm or storm, 6 to 12
                points, and a pattern from 1 to 999999
    help        show this
    quit        leave
  """

pub const how_to_ask = """
  Type new, or new with a weather, 6 to 12 points and a pattern from 1 to 999999,
  such as new storm 9 417.
  """

pub const how_to_paint = """
  Type paint, a name of 1 to 9 letters, two numbers from -65 to 65 for its place
  and a radius from 9 to 40, such as paint heart 20 0 12.
  """

pub const not_understood =
  "I didn't follow that. Type two letters, such as AC, to lash a brace, or type help."

pub const nothing_to_undo = "There's nothing to undo on this kite."
pub const no_next_kite = "This is the last kite. Type kites to see them all, or new for another."

pub fn paragraph(text: Str) -> Text {
  wrapping.at_spaces(text, width, word => F64(word.char_count())).join("\n")
}

pub fn names(spans: [Span]) -> Text { spans.map(span => span.name()).join(" ") }

pub fn introduction(kite: Kite, number: Int, count: Int) -> Text {
  goal = match kite.weather {
    :calm => "Make it stiff."
    :storm => "Storm kite: it must stay stiff after losing any one pole."
  }

  "Kite {number} of {count}: {kite.name}\n{paragraph(kite.story)}\n{goal}"
}

// What to suggest once the kite with this number is raised.
pub fn what_next(number: Int, raised: Int, count: Int) -> Str {
  if raised == count {
    "Every kite is in the sky. The festival is yours. Type new for another."
  } else if number < count {
    "Type next for the next kite."
  } else {
    "Type kites to see which are left, or new for another."
  }
}

pub fn farewell(raised: Int, count: Int) -> Text { "You raised {raised} of the {count} kites." }

pub data Listing { kite: Frozen<Kite>, is_raised: Bool }

pub fn kite_list(listings: [Listing], in_play: Size) -> Text {
  var lines = List<Text>()
  digits = "{listings.size}".size
  for at, listing in listings {
    kite = listing.kite
    marker = if at == in_play { ">" } else { " " }
    state = if listing.is_raised { "raised" } else { "" }
    number = "{at + 1}".pad_start(digits)
    line = "{marker} {number}  {kite.name.pad_end(18)}{kite.weather.name.pad_end(7)}{state}"
    lines.push(line.trim_end())
  }

  lines.join("\n")
}

pub fn no_such_kite_line(count: Int) -> Text { "The kites are numbered from 1 to {count}." }

pub fn view(frame: Frame, scene: Scene, has_color: Bool) -> Text {
  arrows: List<Arrow> = if scene.flex() is some(flex) { picture.arrows_for(flex) } else { [] }
  drawn = picture.draw(frame, arrows, scene.lost)
  var lines = drawn.sheet.lines(has_color)
  lines.push("")
  if not drawn.unnamed.is_empty() { lines.push(paragraph(unnamed_line(drawn.unnamed))) }
  lines.push(bundle_line(frame))
  lines.push(paragraph(verdict_line(frame, scene)))
  if not arrows.is_empty() or scene.lost is not none {
    lines.push(paragraph(flex_line(scene, arrows)))
  }

  if scene.verdict is not :ready and frame.spares_left().is_empty() {
    lines.push("The bundle is empty. Type remove and a brace's letters to try it elsewhere.")
  }

  lines.join("\n")
}

fn unnamed_line(paintings: [Painting]) -> Text {
  in_order = paintings.sorted_by(painting => painting.left_to_right())
  "Not named in the picture: {in_order.map(painting => painting.name).join(" ")}"
}

fn bundle_line(frame: Frame) -> Text {
  var entries = List<Text>()
  for spare, use in frame.uses {
    length = frame.kite.bundle[spare]
    entries.push(if use is some(span) { "[{length} on {span.name()}]" } else { "{length}" })
  }

  "Spares: {entries.join(" ")}"
}

fn verdict_line(frame: Frame, scene: Scene) -> Text {
  match scene.verdict {
    :ready => "The frame holds. The ropes tighten, the crowd roars, and up it goes!"
    :loose => "The frame flexes."
    :fragile(weak) if weak.size == frame.poles().size =>
      "The frame is stiff, but it can't afford to lose any of its poles."
    :fragile(weak) => "The frame is stiff, but it can't afford to lose: {names(weak)}."
  }
}

fn flex_line(scene: Scene, arrows: [Arrow]) -> Text {
  subject = if scene.lost is some(pole) { "Without {pole.name()} (×) it" } else { "It" }
  moves = arrows.map(arrow => "{letter(arrow.joint)}{arrow.mark()}").join(" ")
  match scene.ways.size {
    0 => "{subject} would still be stiff."
    1 => "{subject} can shift in one way: {moves}"
    count => "{subject} can shift in {count} ways. This is way {scene.choice % count + 1}: {moves}"
  }
}

pub fn exact_table(kite: Kite, scene: Scene) -> Text {
  flex = scene.flex() else return "There's no flex to measure."
  var lines = List<Text>()
  if scene.lost is some(pole) { lines.push("Without {pole.name()} it can shift like this.") }
  lines.push("Places are in hands, right and up from the middle. Speeds are relative.")
  for joint, point in kite.points {
    (x, y) = flex.velocity(joint)
    motion = if x.is_zero() and y.is_zero() { "stays still" } else { "moves ({x}, {y})" }
    lines.push("  {letter(joint)} at {place(point).pad_end(11)}{motion}")
  }

  lines.join("\n")
}

// The kite as it was handed out.
pub fn plan(kite: Kite) -> Text {
  weather = match kite.weather {
    :calm => "calm weather"
    :storm => "a storm"
  }

  var lines: List<Text> = ["{kite.name}, for {weather}."]
  lines.push("Places are in hands, right and up from the middle.")
  for joint, point in kite.points { lines.push("  {letter(joint)} at {place(point)}") }
  lines.push(paragraph("Fixed poles: {names(kite.fixed.sorted_by(pole => pole.alphabetical()))}"))
  if kite.paintings.is_empty() { lines.push("Paint: none") }
  for painting in kite.paintings.sorted_by(each => each.left_to_right()) {
    disc = painting.disc
    lines.push("Paint: {painting.name} at {place(disc.center)}, radius {disc.radius}")
  }

  lines.push("Bundle: {kite.bundle.map(length => "{length}").join(" ")}")
  lines.join("\n")
}

fn place(point: Point) -> Text { "({point.x}, {point.y})" }

// Every span without a pole, with the hands that it needs, and whether it could have one.
pub fn span_list(frame: Frame) -> Text {
  kite = frame.kite
  (options, poles) = (frame.options(), frame.poles())
  beyond = kite.clear_spans().filter(span => not options.has(span) and not poles.has(span))
  painted = all_spans(kite.points.size).filter(span => kite.painting_across(span) is not none)
  groups = [
    ("Within reach", measured(kite, options)),
    ("No spare left reaches", measured(kite, beyond)),
    ("Across the paint", names(painted)),
  ]

  groups
    .map(((title, list)) => paragraph("{title}: {if list.is_empty() { "none" } else { list }}"))
    .join("\n")
}

fn measured(kite: Kite, spans: [Span]) -> Text {
  spans.map(span => "{span.name()}={kite.length(span)}").join(" ")
}

pub fn hint_line(hint: Hint) -> Text {
  match hint {
    :nothing_to_do => "This kite needs nothing more."
    :add(span) => "You can finish from here. Try {span.name()}."
    :remove(span) => "These braces can't all stay. Try remove {span.name()}."
  }
}

// The reply to a line that would have lashed or removed these spans.
pub fn refused(reason: Str, spans: [Span]) -> Text {
  if spans.size > 1 { paragraph("{reason} Nothing was changed.") } else { reason }
}

pub fn no_pole_line(span: Span) -> Text { "There's no pole on {span.name()}." }

pub fn no_brace_line(span: Span) -> Text { "There's no brace on {span.name()}." }

pub fn fixed_pole_line(span: Span) -> Text { "{span.name()} is a fixed pole." }

pub fn repeat_line(span: Span) -> Text { "{span.name()} is named twice." }

// `earlier` are the spans before this one in the same line, which had first pick of the spares.
pub fn refusal_line(kite: Kite, earlier: [Span], span: Span, refusal: Refusal) -> Text {
  after = if earlier.is_empty() { "" } else { " That's after lashing {names(earlier)}." }
  match refusal {
    :no_such_joint => "This kite's lashing points are A to {letter(kite.points.size - 1)}."
    :already_there => "{span.name()} already has a pole."
    :crosses(painting) => "{span.name()} would cross the painted {painting}."
    :bundle_empty => "There's no spare left for {span.name()}.{after}"
    :too_far(longest) => "{span.name()} needs {kite.length(span)} hands, and the longest spare left is {longest}.{after}"
  }
}

pub fn obstacle_line(obstacle: Obstacle) -> Text {
  reason: Text = match obstacle {
    :ring => "it must lie inside the ring"
    :painting(name) => "it would touch the painted {name}"
    :pole(span) => "it would touch {span.name()}"
    :last_answer => "the kite could no longer be braced from its bundle"
  }

  "You can't paint there: {reason}."
}
