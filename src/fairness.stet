// Whether a new kite is fit to hand out. Nothing here depends on how it was made.
//
// A design has to give the same kite in every version (NOTES.md, rule 7), and gets the first draft
// that passes. So accepting more kites here, or fewer, would change players' kites.
import ./frame { Frame, poles_of, room_for_the_rest }
import ./geometry { Disc, Span, poles_at, touches }
import ./kite { Kite, Painting }
import ./rigidity { is_stiff }
import ./solver { finish, has_other_answer, is_other_answer }
import ./verdict { is_ready, judge }

pub const least_radius = 9

pub spec fn keeps_the_rules(kite: Kite) -> Bool {
  opaque
  has_sound_poles(kite)
    and has_sound_paint(kite)
    and not is_stiff(kite.points, kite.fixed)
    and any wrong: Frame {
      identical(wrong.kite, kite) and looks_right(wrong) and not is_ready(wrong)
    }
    and any answer: Frame {
      identical(answer.kite, kite) and is_only_answer(answer) and is_one_of_two_unpainted(answer)
    }
}

spec fn has_sound_poles(kite: Kite) -> Bool {
  kite.bundle.size == kite.points.size / 2
    and every_joint_has(kite, kite.fixed, 1)
    and every pole in kite.fixed { kite.fixed.count(other => other == pole) == 1 }
}

spec fn has_sound_paint(kite: Kite) -> Bool {
  1 <= kite.paintings.size <= 3 and every at, painting in kite.paintings {
    painting.name.size > 0
      and painting.disc.radius >= 9
      and painting.disc.is_inside_ring()
      and every other in kite.paintings[..at] { not painting.disc.meets(other.disc) }
      and every pole in kite.fixed {
        not touches(painting.disc, kite.points[pole.from], kite.points[pole.to])
      }
  }
}

spec fn every_joint_has(kite: Kite, poles: [Span], least: Int) -> Bool {
  every joint in 0..kite.points.size { poles.count(pole => pole.ends_at(joint)) >= least }
}

spec fn uses_every_spare(frame: Frame) -> Bool { frame.uses.count(use => use is none) == 0 }

// Whether a player who only counted poles would take this for an answer.
spec fn looks_right(frame: Frame) -> Bool {
  uses_every_spare(frame)
    and every_joint_has(
      frame.kite,
      poles_of(frame),
      if frame.kite.weather is :calm { 2 } else { 3 },
    )
}

spec fn is_only_answer(answer: Frame) -> Bool {
  is_ready(answer) and uses_every_spare(answer) and every done: Frame {
    if identical(done.kite, answer.kite) and is_ready(done) { have_same_braces(done, answer) }
  }
}

spec fn is_one_of_two_unpainted(answer: Frame) -> Bool {
  any done: Frame {
    identical(done.kite, Kite { ..answer.kite, paintings: [] })
      and is_ready(done)
      and not have_same_braces(done, answer)
  }
}

spec fn have_same_braces(a: Frame, b: Frame) -> Bool {
  every span: Span { a.uses.has(span) == b.uses.has(span) }
}

proof fn no_room_for_another(answer: Frame) {
  require is_ready(answer), uses_every_spare(answer)
  require every done: Frame { not is_other_answer(answer, done) }
  claim is_only_answer(answer)

  prove every done: Frame {
    if identical(done.kite, answer.kite) and is_ready(done) { have_same_braces(done, answer) }
  } by {
    room_for_the_rest(answer, done)
  }
}

// `answer` is the kite with the braces that are meant to be its only answer. The cheap tests come
// first.
pub fn is_fair(answer: Frame) -> Bool {
  claim if result { keeps_the_rules(answer.kite) } by {
    no_room_for_another(answer)
    prove not is_stiff(answer.kite.points, answer.kite.fixed)
    prove is_one_of_two_unpainted(answer)
  }

  is_well_built(answer.kite)
    and is_well_painted(answer.kite)
    and answer.spares_left().is_empty()
    and has_near_miss(answer)
    and finish(answer) is some([])  // It's ready. Unlike `judge`, this stops at one weak pole.
    and judge(Frame.new(answer.kite)) is :loose
    and not has_other_answer(answer)
    and has_other_answer(answer.without_paint())
}

fn is_well_built(kite: Kite) -> Bool {
  claim result == has_sound_poles(kite)

  kite.bundle.size == kite.points.size / 2
    and has_at_each_joint(kite, kite.fixed, 1)
    and kite.fixed.all(pole => kite.fixed.count(other => other == pole) == 1)
}

fn is_well_painted(kite: Kite) -> Bool {
  claim result == has_sound_paint(kite)

  for at, painting in kite.paintings {
    disc = painting.disc
    is_good = not painting.name.is_empty()
      and disc.radius >= least_radius
      and disc.is_inside_ring()
      and not kite.paintings[..at].any(other => disc.meets(other.disc))
      and not kite.fixed.any(pole => kite.crosses(pole, disc))
    if not is_good { return false }
  }

  1 <= kite.paintings.size <= 3
}

// Whether one brace could go elsewhere, and leave every joint with enough poles.
fn has_near_miss(answer: Frame) -> Bool {
  proved require uses_every_spare(answer)
  claim if result {
    any moved: Frame {
      identical(moved.kite, answer.kite)
        and looks_right(moved)
        and not have_same_braces(moved, answer)
    }
  }

  enough = answer.kite.weather.poles_per_joint()
  for brace in answer.braces() {
    var fewer = copy answer
    _ = fewer.unlash(brace)
    for span in fewer.options() {
      if span == brace { continue }
      var moved = copy fewer
      moved.lash(span) catch _ { panic("an option can be braced") }
      prove uses_every_spare(moved) and not moved.uses.has(brace) and answer.uses.has(brace)
      if has_at_each_joint(answer.kite, moved.poles(), enough) { return true }
    }
  }

  false
}

fn has_at_each_joint(kite: Kite, poles: [Span], least: Int) -> Bool {
  claim result == every_joint_has(kite, poles, least)

  for joint in 0..kite.points.size {
    if poles_at(poles, joint) < least { return false }
  }

  true
}
