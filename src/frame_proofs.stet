// The lemmas behind the claims in frame.stet.
part of frame

// How many of the spares from `first` onward are in use.
spec fn used_from(uses: [Span?], first: Int) -> Int {
  decreases uses.size - first
  claim if 0 <= first <= uses.size { result == uses[first..].filter(use => use is not none).size }

  if not (0 <= first < uses.size) { return 0 }
  Int(uses[first] is not none) + used_from(uses, first + 1)
}

proof fn longer_spares_reach(kite: Kite, shorter: Int, longer: Int, span: Span) {
  require 0 <= shorter <= longer < kite.bundle.size
  claim if reaches(kite, kite.bundle[shorter], span) { reaches(kite, kite.bundle[longer], span) }
}

// Wherever "long" is taken to begin, no sharing uses fewer long spares than a frame does.
proof fn uses_fewest_from(frame: Frame, sharing: [Span?], first: Int) {
  require is_sharing(frame.kite, frame.uses, sharing), 0 <= first <= sharing.size
  claim used_from(frame.uses, first) <= used_from(sharing, first)

  if first > 0 and frame.uses[first - 1] is not none {
    uses_fewest_from(frame, sharing, first - 1)
  } else {
    // These braces are too long for any earlier spare, so the sharing has them here too.
    ours = frame.uses[first..].filter(use => use is not none)
    theirs = sharing[first..].filter(use => use is not none)
    prove every use in ours { theirs.has(use) } by {
      if use is some(span) and sharing.find(use) is some(spare) and spare < first {
        longer_spares_reach(frame.kite, spare, first - 1, span)
      }
    }

    pigeonhole(ours, use => use, theirs)
  }
}

proof fn a_spare_is_left(frame: Frame, sharing: [Span?], span: Span) {
  require is_sharing(frame.kite, frame.uses, sharing), sharing.has(span)
  claim frame.uses.has(span) or any spare, use in frame.uses {
    use is none and reaches(frame.kite, frame.kite.bundle[spare], span)
  }

  if not frame.uses.has(span) and sharing.find(span) is some(first) {
    uses_fewest_from(frame, sharing.with_item_at(first, none), first)
    prove used_from(frame.uses, first) < sharing.size - first
    prove any spare in first..sharing.size { frame.uses[spare] is none }
    prove every spare in first..sharing.size {
      reaches(frame.kite, frame.kite.bundle[spare], span)
    } by {
      longer_spares_reach(frame.kite, first, spare, span)
    }
  }
}

proof fn enough_spares_are_left(frame: Frame, fuller: Frame) {
  require is_part_of(frame, fuller)
  claim extra_braces(frame, fuller).size <= frame.uses.count(use => use is none)

  ours = frame.uses.filter(use => use is not none)
  in_both = fuller.uses.filter(use => use is not none and frame.uses.has(use))
  prove every use in ours { in_both.has(use) }

  pigeonhole(ours, use => use, in_both)
}
