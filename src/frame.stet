// A kite with the braces that the player has lashed on so far.
import ./geometry { Length, Span, squared_distance, touches }
import ./kite { Kite, Painting, is_open }

part frame_proofs

// `uses` has one place for each spare in the bundle, so no spare can be in two places.
pub type Frame { pub readonly kite: Frozen<Kite>, pub readonly uses: List<Span?> }
  claim @uses.size == @kite.bundle.size
  claim every spare, use in @uses {
    if use is some(span) {
      is_open(@kite, span) and reaches(@kite, @kite.bundle[spare], span)
    }
  }
  claim every i in 0..@uses.size {
    every j in 0..@uses.size { i == j or @uses[i] is none or @uses[i] != @uses[j] }
  }
  // No brace could move down to a spare that's unused.
  claim every spare, use in @uses { use is not none or is_outgrown(@kite, @uses, spare) }

pub spec fn reaches(kite: Kite, length: Length, span: Span) -> Bool {
  span.to < kite.points.size
    and squared_distance(kite.points[span.from], kite.points[span.to]) <= length * length
}

pub spec fn can_lash(frame: Frame, span: Span) -> Bool {
  is_open(frame.kite, span) and not frame.uses.has(span) and any spare, use in frame.uses {
    use is none and reaches(frame.kite, frame.kite.bundle[spare], span)
  }
}

// Whether this spare is too short for every brace that's on a later one.
spec fn is_outgrown(kite: Kite, uses: [Span?], spare: Int) -> Bool {
  0 <= spare < kite.bundle.size and every later in spare + 1..uses.size {
    if uses[later] is some(span) { not reaches(kite, kite.bundle[spare], span) }
  }
}

// Any way to share out the bundle, however wasteful, that has all of these braces and maybe more.
pub spec fn is_sharing(kite: Kite, uses: [Span?], sharing: [Span?]) -> Bool {
  sharing.size == kite.bundle.size
    and every spare, use in sharing {
      if use is some(span) { reaches(kite, kite.bundle[spare], span) }
    }
    and every use in uses { use is none or sharing.has(use) }
}

pub type Refusal =
  | no_such_joint
  | already_there
  | crosses(painting: Text)
  | bundle_empty
  | too_far(longest_left: Length)

// What each refusal tells the player.
spec fn is_true_of(frame: Frame, span: Span, refusal: Refusal) -> Bool {
  kite = frame.kite
  match refusal {
    :no_such_joint => span.to >= kite.points.size
    :already_there => kite.fixed.has(span) or frame.uses.has(span)
    :crosses(name) => span.to < kite.points.size and any painting in kite.paintings {
      painting.name == name and touches(painting.disc, kite.points[span.from], kite.points[span.to])
    }
    :bundle_empty => every use in frame.uses { use is not none }
    :too_far(longest) => not reaches(kite, longest, span)
      and any spare, use in frame.uses { use is none and kite.bundle[spare] == longest }
      and every spare, use in frame.uses { use is not none or kite.bundle[spare] <= longest }
  }
}

pub fn Frame.new(take kite: Kite) -> Frame {
  uses = List<Span?>.filled(kite.bundle.size, none)
  Frame { kite: Frozen.of(kite), uses }
}

// The same braces, on the same kite but for its paint.
pub fn Frame.without_paint(self) -> Frame {
  Frame { kite: Frozen.of(Kite { ..@kite, paintings: [] }), uses: @uses }
}

// The same braces, on the same kite with one more painting.
pub fn Frame.with_painting(self, painting: Painting) -> Frame {
  proved require every use in @uses {
    if use is some(span) {
      not touches(painting.disc, @kite.points[span.from], @kite.points[span.to])
    }
  }

  Frame { kite: Frozen.of(Kite { ..@kite, paintings: @kite.paintings + [painting] }), uses: @uses }
}

pub fn Frame.braces(self) -> List<Span> { @uses.filter_map(use => use) }

pub spec fn poles_of(frame: Frame) -> [Span] {
  claim every span: Span {
    result.has(span) == (frame.kite.fixed.has(span) or frame.uses.has(span))
  }

  frame.kite.fixed + frame.uses.filter_map(use => use)
}

pub fn Frame.poles(self) -> List<Span> {
  claim result == poles_of(self)

  @kite.fixed + @braces()
}

// The lengths of the unused spares, shortest first.
pub fn Frame.spares_left(self) -> List<Length> {
  claim result.size == @uses.count(use => use is none)
  claim if result.last() is some(longest) {
    any spare, use in @uses { use is none and @kite.bundle[spare] == longest }
      and every spare, use in @uses { use is not none or @kite.bundle[spare] <= longest }
  }

  var left = List<Length>()
  for spare, use in @uses {
    if use is none { left.push(@kite.bundle[spare]) }
  }

  left
}

// The spans that could be braced now, shortest first.
pub fn Frame.options(self) -> List<Span> {
  claim every span: Span { result.has(span) == can_lash(self, span) }

  @kite.clear_spans().filter(span => not @uses.has(span) and @spare_for(span) is not none)
}

// The shortest unused spare that reaches across the span.
pub fn Frame.spare_for(self, span: Span) -> Size? {
  require span.to < @kite.points.size
  claim if result is some(spare) {
    spare < @uses.size and @uses[spare] is none and reaches(@kite, @kite.bundle[spare], span)
  }

  claim if result is some(spare) {
    every other, use in @uses {
      if use is none and reaches(@kite, @kite.bundle[other], span) {
        spare <= other and @kite.bundle[spare] <= @kite.bundle[other]
      }
    }
  }

  claim if result is none {
    every spare, use in @uses {
      use is not none or not reaches(@kite, @kite.bundle[spare], span)
    }
  }

  for spare, use in @uses {
    if use is none and is_long_enough(@kite, spare, span) { return spare }
  }

  none
}

pub fn Frame.lash(edit self, span: Span) {
  claim succeeds == can_lash(old self, span)
  claim if succeeds {
    any spare, use in old @uses {
      use is none and @uses == (old @uses).with_item_at(spare, span)
    }
  }

  // A brace isn't refused where moving the others to different spares would have made room for it.
  claim every sharing: List<Span?> {
    if is_sharing(@kite, old @uses, sharing) and sharing.has(span) {
      succeeds == (is_open(@kite, span) and not (old @uses).has(span))
    }
  } by {
    a_spare_is_left(old self, sharing, span)
  }

  claim if fails refusal { is_true_of(old self, span, refusal) }
  claim if fails { @uses == old @uses }
  claim identical(@kite, old @kite)

  if span.to >= @kite.points.size { fail Refusal.no_such_joint }
  if @kite.fixed.has(span) or @uses.has(span) { fail Refusal.already_there }
  if @kite.painting_across(span) is some(painting) { fail Refusal.crosses(painting.name) }
  spare = @spare_for(span) else {
    longest = @spares_left().last() else fail Refusal.bundle_empty
    fail Refusal.too_far(longest)
  }

  @uses[spare] = span
}

// Takes off a brace, and returns false if there's none there. Braces on longer spares then move
// down to the freed one where it reaches, so that the order of play never wastes a long spare.
pub fn Frame.unlash(edit self, span: Span) -> Bool {
  claim result == (old @uses).has(span)
  claim every other: Span {
    @uses.has(other) == (other != span and (old @uses).has(other))
  }

  claim @uses.count(use => use is none) == (old @uses).count(use => use is none) + Int(result)
  claim result or @uses == old @uses
  claim identical(@kite, old @kite)

  var freed = @uses.find(span) else return false
  @uses[freed] = none
  spec others = @uses
  for spare in freed + 1..@uses.size {
    invariant freed < spare and freed < @uses.size and @uses[freed] is none
    invariant is_permutation(@uses, others)
    invariant every i, use in @uses {
      use is not none or i == freed or is_outgrown(@kite, @uses, i)
    }

    invariant every i in freed + 1..spare {
      if @uses[i] is some(other) { not reaches(@kite, @kite.bundle[freed], other) }
    }

    if @uses[spare] is some(other) and is_long_enough(@kite, freed, other) {
      @uses.swap(freed, spare)
      freed = spare
    }
  }

  true
}

// The same braces leave the same spares, in whatever order they were put on and taken off.
pub proof fn order_of_play_is_ignored(a: Frame, b: Frame) {
  require identical(a.kite, b.kite), every span: Span { a.uses.has(span) == b.uses.has(span) }
  claim every spare, use in a.uses { (use is none) == (b.uses[spare] is none) } by {
    // Neither uses more spares than the other from this one on, or from the next one on.
    uses_fewest_from(a, b.uses, spare)
    uses_fewest_from(b, a.uses, spare)
    uses_fewest_from(a, b.uses, spare + 1)
    uses_fewest_from(b, a.uses, spare + 1)  // So both use this one, or neither does.
  }
}

// Whether `fuller` is the same kite, with all of this frame's braces and maybe more.
pub spec fn is_part_of(frame: Frame, fuller: Frame) -> Bool {
  identical(fuller.kite, frame.kite) and every span: Span {
    if frame.uses.has(span) { fuller.uses.has(span) }
  }
}

pub spec fn extra_braces(frame: Frame, fuller: Frame) -> [Span] {
  claim every span: Span {
    result.has(span) == (fuller.uses.has(span) and not frame.uses.has(span))
  }

  fuller.uses.filter(use => not frame.uses.has(use)).filter_map(use => use)
}

pub proof fn room_for_the_rest(frame: Frame, fuller: Frame) {
  require is_part_of(frame, fuller)
  claim every span in extra_braces(frame, fuller) { can_lash(frame, span) } by {
    a_spare_is_left(frame, fuller.uses, span)
  }

  claim extra_braces(frame, fuller).size <= frame.uses.count(use => use is none) by {
    enough_spares_are_left(frame, fuller)
  }
}

fn is_long_enough(kite: Kite, spare: Size, span: Span) -> Bool {
  claim result == reaches(kite, kite.bundle[spare], span)

  kite.length(span) <= kite.bundle[spare]
}
