import codec
import sha256
import ./design { Pattern }
import ./geometry { letter }
import ./kite { Weather }
import ./picture { heads_in, heads_of, text_of }
import ./samples { every_frame }
import ./scene { Focus, Scene }
import ./screen
import ./verdict { judge }

fn designs_with(pattern: Pattern) -> List<Design> {
  Weather.all.flat_map(weather => List.filled_by(7, i => Design {
    weather,
    point_count: 6 + i,
    pattern,
  }))
}

// If this fails, a kite that a player wrote down is no longer the one that they'd get.
test "a design's kite never changes" {
  set_time_limit(120s)
  plans = (designs_with(1) + designs_with(999_999)).map(design => screen.plan(make(design)))
  expect codec.hex(sha256.sha256(plans.join("\n")))[..16] == "2437042f9501faa2"
}

test "a pattern with no luck gets pattern 1's frame, under its own name" {
  set_time_limit(120s)
  design = designs_with(417)[each(0..14)]
  first = make(Design { ..design, pattern: 1 })
  expect make_within(design, 0) == Kite { ..first, name: design.name(), story: design.story() }
}

test "patterns differ in their points, poles, paint and bundle" {
  set_time_limit(120s)
  (weather, point_count) = each((Weather.calm, 6), (Weather.storm, 6), (Weather.calm, 12))
  made = List.filled_by(16, i => make(Design { weather, point_count, pattern: i + 1 }))
  expect Set.of(made.map(kite => kite.points)).size == 16
  expect Set.of(made.map(kite => kite.paintings[0].disc)).size == 16
  expect Set.of(made.map(kite => kite.fixed.sorted_by(pole => (pole.from, pole.to)))).size >= 12
  expect Set.of(made.map(kite => kite.bundle)).size >= 12
}

test "a new kite's first picture shows every letter, name and arrow" {
  set_time_limit(120s)
  frame = Frame.new(make(designs_with(each(2, 3))[each(0..14)]))
  arrows = picture.arrows_for(Scene.of(frame, Focus {}).ways[0])
  text = text_of(picture.draw(frame, arrows, none))
  for joint in 0..frame.kite.points.size { expect text.count("{letter(joint)}") == 1 }
  for painting in frame.kite.paintings { expect text.contains(painting.name) }
  expect heads_in(text) == heads_of(arrows)
}

// These once came out in two pieces, with a blank row between them.
test "a new kite's picture is in one piece" {
  (point_count, pattern) = each((6, 9365), (6, 892_384), (8, 158_222))
  frame = Frame.new(make(Design { weather: :calm, point_count, pattern }))
  expect not picture.draw(frame, [], none).sheet.lines(false).has("")
}

fn all_frames(kite: Kite) -> List<Frame> { every_frame(Frame.new(kite), kite.clear_spans()) }

fn fewest_at_a_joint(frame: Frame) -> Int {
  ends = screen.names(frame.poles())
  counts = List.filled_by(frame.kite.points.size, joint => ends.count("{letter(joint)}"))
  counts.min() else panic("a kite has points")
}

// This uses neither the solver nor fairness.stet.
test "trying every set of braces finds one answer, a false one, and more without the paint" {
  set_time_limit(120s)
  design = Design { weather: each(Weather.all), point_count: each(6..10), pattern: each(4, 5) }
  kite = make(design)
  frames = all_frames(kite)
  expect judge(frames[0]) == :loose and fewest_at_a_joint(frames[0]) >= 1

  answers = frames.filter(frame => judge(frame) == :ready)
  expect answers.size == 1
  expect answers[0].braces().size == kite.bundle.size and kite.bundle.size == design.point_count / 2

  answer = Set.of(answers[0].braces())
  enough = if design.weather is :storm { 3 } else { 2 }
  expect frames.count(
    frame => frame.spares_left().is_empty() and fewest_at_a_joint(frame) >= enough
  ) >= 2
  expect all_frames(Kite { ..kite, paintings: [] })
    .any(frame => Set.of(frame.braces()) != answer and judge(frame) == :ready)
}
