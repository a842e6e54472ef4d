import random
import ./catalog { kites }
import ./samples { braced, span }
import ./verdict { judge }

// Follows the hints to the end, and returns how many there were.
fn follow_hints(edit frame: Frame) -> Int {
  var count = 0
  loop {
    match hint(frame) {
      :nothing_to_do => return count
      :add(brace) => frame.lash(brace) catch _ { panic("a hint was refused") }
      :remove(brace) => if not frame.unlash(brace) { panic("a hint named no brace") }
    }

    count += 1
    if count > 2 * frame.uses.size { panic("the hints go in circles") }
  }
}

test "hints brace every kite from the start" {
  var frame = Frame.new(kites[each(0..kites.size)])
  expect follow_hints(edit frame) == frame.uses.size
  expect judge(frame) == :ready
}

test "hints lead out of a bundle that was used at random" {
  var frame = Frame.new(kites[each(0..kites.size)]), rng = random.new(each(1, 2))
  while rng.choice(frame.options()) is some(brace) { frame.lash(brace) }
  _ = follow_hints(edit frame)
  expect judge(frame) == :ready
}

expect hint(braced(kites[2], "CF")) == :remove(span("CF"))
expect hint(braced(kites[2], each("AC", "BD", "DF"))) == :nothing_to_do

// The frame with each set of these braces that its bundle allows.
fn every_frame(frame: Frame, open: [Span]) -> List<Frame> {
  var frames: List<Frame> = [frame]
  for i, brace in open {
    var next = copy frame
    next.lash(brace) catch _ { continue }
    frames.append(every_frame(next, open[i + 1..]))
  }

  frames
}

test "the search gives up only where trying every set of braces would" {
  start = Frame.new(kites[each(0, 1, 2, 3, 4, 7, 8)])
  frames = every_frame(start, start.options())
  answers = frames.filter(frame => judge(frame) == :ready).map(frame => Set.of(frame.braces()))
  for frame in frames {
    expect (finish(frame) is not none)
      == answers.any(answer => answer.has_all(Set.of(frame.braces())))
  }
}
