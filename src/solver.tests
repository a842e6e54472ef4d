import random
import ./catalog { kites }
import ./samples { braced, every_frame, span }
import ./verdict { judge }

// Follows the hints to the end, and returns how many there were.
fn follow_hints(edit frame: Frame) -> Int {
  var count = 0
  loop {
    match hint(frame) {
      :nothing_to_do => return count
      :add(brace) => frame.lash(brace) catch _ { panic("a hint was refused") }
      :remove(brace) => if not frame.unlash(brace) { panic("a hint named no brace") }
    }

    count += 1
    if count > 2 * frame.uses.size { panic("the hints go in circles") }
  }
}

test "hints brace every kite from the start" {
  var frame = Frame.new(kites[each(0..kites.size)])
  expect follow_hints(edit frame) == frame.uses.size
  expect judge(frame) == :ready
}

test "hints lead out of a bundle that was used at random" {
  var frame = Frame.new(kites[each(0..kites.size)]), rng = random.new(each(1, 2))
  while rng.choice(frame.options()) is some(brace) { frame.lash(brace) }
  _ = follow_hints(edit frame)
  expect judge(frame) == :ready
}

expect hint(braced(kites[2], "CF")) == :remove(span("CF"))
expect hint(braced(kites[2], each("AC", "BD", "DF"))) == :nothing_to_do

fn answers_among(frames: [Frame]) -> List<Set<Span>> {
  frames.filter(frame => judge(frame) == :ready).map(frame => Set.of(frame.braces()))
}

fn check_search(frames: [Frame], answers: [Set<Span>]) {
  expect not answers.is_empty()
  for frame in frames {
    braces = Set.of(frame.braces())
    expect (finish(frame) is not none) == answers.any(answer => answer.has_all(braces))
  }
}

test "the search gives up only where trying every set of braces would" {
  set_time_limit(120s)
  start = Frame.new(kites[each(0..kites.size - 1)])
  frames = every_frame(start, start.options())
  check_search(frames, answers_among(frames))
}

fn has_three_poles_at_each_joint(frame: Frame) -> Bool {
  var counts = List.filled(frame.kite.points.size, 0)
  for pole in frame.poles() {
    counts[pole.from] += 1
    counts[pole.to] += 1
  }

  counts.all(count => count >= 3)
}

// It has over 40,000 frames. All are searched from, but judging them all would take minutes, so
// those that a storm could leave with a joint on one pole are taken not to be answers.
test "the search gives up only at the last kite's dead ends" {
  set_time_limit(300s)
  start = Frame.new(kites[kites.size - 1])
  frames = every_frame(start, start.options())
  check_search(frames, answers_among(frames.filter(has_three_poles_at_each_joint)))
}

test "every hint on the smaller kites is a step toward an answer" {
  set_time_limit(120s)
  start = Frame.new(kites[each(0, 1, 2, 3, 4, 5, 7, 8)])
  frames = every_frame(start, start.options())
  answers = answers_among(frames)
  for frame in frames {
    braces = Set.of(frame.braces())
    in_reach = answers.filter(answer => answer.has_all(braces))
    match hint(frame) {
      :nothing_to_do => expect answers.has(braces)
      :add(brace) => expect not braces.has(brace) and in_reach.any(answer => answer.has(brace))
      :remove(brace) => {
        expect in_reach.is_empty()
        expect braces.has(brace) and answers.any(answer => not answer.has(brace))
      }
    }
  }
}

test "another answer is found just when trying every set of braces finds one" {
  set_time_limit(120s)
  start = Frame.new(kites[each(0, 1, 2, 3, 4, 7, 8)])
  frames = every_frame(start, start.options())
  answers = answers_among(frames)
  for frame in frames {
    braces = Set.of(frame.braces())
    expect has_other_answer(frame) == answers.any(answer => not answer.has_all(braces))
  }
}
