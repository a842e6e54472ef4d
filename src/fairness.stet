// Whether a new kite is fit to hand out. Nothing here depends on how it was made.
import ./frame { Frame }
import ./geometry { Disc, Span }
import ./kite { Kite, Painting }
import ./solver { finish, has_other_answer }
import ./verdict { judge }

pub const least_radius = 9

// `answer` is the kite with the braces that are meant to be its only answer. The cheap tests come
// first.
pub fn is_fair(answer: Frame) -> Bool {
  is_well_built(answer.kite)
    and is_well_painted(answer.kite)
    and answer.spares_left().is_empty()
    and has_near_miss(answer)
    and finish(answer) is some([])  // It's ready. Unlike `judge`, this stops at one weak pole.
    and judge(Frame.new(answer.kite)) is :loose
    and not has_other_answer(answer)
    and has_other_answer(answer.without_paint())
}

fn is_well_built(kite: Kite) -> Bool {
  kite.bundle.size == kite.points.size / 2
    and has_at_each_joint(kite, kite.fixed, 1)
    and kite.fixed.all(pole => kite.fixed.count(other => other == pole) == 1)
}

fn is_well_painted(kite: Kite) -> Bool {
  for at, painting in kite.paintings {
    disc = painting.disc
    is_good = not painting.name.is_empty()
      and disc.radius >= least_radius
      and disc.is_inside_ring()
      and not kite.paintings[..at].any(other => disc.meets(other.disc))
      and not kite.fixed.any(pole => disc.is_crossed(kite.points[pole.from], kite.points[pole.to]))
    if not is_good { return false }
  }

  1 <= kite.paintings.size <= 3
}

// Whether one brace could go elsewhere, and leave every joint with enough poles.
fn has_near_miss(answer: Frame) -> Bool {
  enough = if answer.kite.weather is :storm { 3 } else { 2 }
  for brace in answer.braces() {
    var fewer = copy answer
    _ = fewer.unlash(brace)
    for span in fewer.options() {
      if span == brace { continue }
      var moved = copy fewer
      moved.lash(span) catch _ { panic("an option can be braced") }
      if has_at_each_joint(answer.kite, moved.poles(), enough) { return true }
    }
  }

  false
}

fn has_at_each_joint(kite: Kite, poles: [Span], least: Int) -> Bool {
  for joint in 0..kite.points.size {
    if poles_at(poles, joint) < least { return false }
  }

  true
}

pub fn poles_at(poles: [Span], joint: Int) -> Int {
  poles.count(pole => pole.from == joint or pole.to == joint)
}
