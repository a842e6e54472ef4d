// The lemmas behind the claims in linear.stet.
part of linear

// Mixing two rows mixes their left sides in the same way.
proof fn mixing(
  mixed: [Integer],
  p: [Integer],
  q: [Integer],
  a: Int,
  b: Int,
  x: Unknowns,
  width: Int,
) {
  require every i in 0..width { entry(mixed, i) == entry(p, i) * a - entry(q, i) * b }
  claim left_side(mixed, x, width) == left_side(p, x, width) * a - left_side(q, x, width) * b

  if width > 0 { mixing(mixed, p, q, a, b, x, width - 1) }
}

spec data Ratio { top: Int, bottom: Int }

spec fn has_ratio(x: Unknowns, y: Unknowns, ratio: Ratio, width: Int) -> Bool {
  ratio.top != 0
    and ratio.bottom != 0
    and every i in 0..width { x.at(i) * ratio.bottom == y.at(i) * ratio.top }
}

spec fn is_proportional(x: Unknowns, y: Unknowns, width: Int) -> Bool {
  opaque
  any ratio: Ratio { has_ratio(x, y, ratio, width) }
}

proof fn in_ratio(x: Unknowns, y: Unknowns, ratio: Ratio, width: Int) {
  require has_ratio(x, y, ratio, width)
  claim is_proportional(x, y, width)
}

proof fn scaling(row: [Integer], x: Unknowns, y: Unknowns, ratio: Ratio, width: Int) {
  require has_ratio(x, y, ratio, width)
  claim left_side(row, x, width) * ratio.bottom == left_side(row, y, width) * ratio.top

  if width > 0 { scaling(row, x, y, ratio, width - 1) }
}

proof fn fit_alike(row: [Integer], x: Unknowns, y: Unknowns, width: Int) {
  require is_proportional(x, y, width)
  claim (left_side(row, x, width) == 0) == (left_side(row, y, width) == 0)

  prove every ratio: Ratio {
    if has_ratio(x, y, ratio, width) {
      (left_side(row, x, width) == 0) == (left_side(row, y, width) == 0)
    }
  } by {
    scaling(row, x, y, ratio, width)
  }
}

// Scaling a solution, and giving it one more unknown, doesn't move its zeros or its lead.
proof fn lead_alike(longer: Unknowns, x: Unknowns, last: Int) {
  require is_proportional(longer, x, last), x.values.size == last, x.at(lead(x)) != 0
  claim every i in 0..last { (longer.at(i) == 0) == (x.at(i) == 0) }
  claim lead(longer) == lead(x) and 0 <= lead(x) < last
}

spec fn is_extension(longer: Unknowns, x: Unknowns, pivot: [Integer], last: Int) -> Bool {
  is_proportional(longer, x, last) and left_side(pivot, longer, last + 1) == 0
}

proof fn extending(x: Unknowns, pivot: [Integer], whole: Unknowns, reduced: Unknowns, last: Int) {
  require last >= 0, is_proportional(reduced, whole, last + 1)
  require every i in 0..last { whole.at(i) == x.at(i) * entry(pivot, last) }
  require whole.at(last) == -left_side(pivot, x, last)
  claim if entry(pivot, last) != 0 { is_extension(reduced, x, pivot, last) }

  if entry(pivot, last) != 0 {
    scaling(pivot, whole, x, Ratio { top: entry(pivot, last), bottom: 1 }, last)
    fit_alike(pivot, reduced, whole, last + 1)
    prove every ratio: Ratio {
      if has_ratio(reduced, whole, ratio, last + 1) { is_proportional(reduced, x, last) }
    } by {
      in_ratio(reduced, x, Ratio { ..ratio, top: ratio.top * entry(pivot, last) }, last)
    }
  }
}

// What `lead_alike` says, of a whole basis.
proof fn leads_alike(rows: [List<Integer>], shorter: [Unknowns], found: [Unknowns], last: Int) {
  require is_basis(rows, shorter, last), shorter.size <= found.size
  require every i, x in shorter { is_proportional(found[i], x, last) }
  claim every i, x in shorter { lead(found[i]) == lead(x) and 0 <= lead(x) < last } by {
    lead_alike(found[i], x, last)
  }

  claim every j, x in shorter {
    every i in 0..last { (found[j].at(i) == 0) == (x.at(i) == 0) }
  }

  claim every i, x in shorter { solves(rows, found[i], last) } by {
    prove every row in rows { left_side(row, found[i], last) == 0 } by {
      fit_alike(row, found[i], x, last)
    }
  }
}

proof fn basis_with_pivot(
  rows: [List<Integer>],
  pivot: [Integer],
  rest: [List<Integer>],
  shorter: [Unknowns],
  found: [Unknowns],
  last: Int,
) {
  require last >= 0,
    entry(pivot, last) != 0,
    is_basis(rest, shorter, last),
    found.size == shorter.size
  require every x: Unknowns {
    solves(rows, x, last + 1) == (solves(rest, x, last) and left_side(pivot, x, last + 1) == 0)
  }

  require every i, x in shorter {
    found[i].values.size == last + 1 and is_extension(found[i], x, pivot, last)
  }

  claim is_basis(rows, found, last + 1)

  leads_alike(rest, shorter, found, last)
  prove every x: Unknowns {
    if solves(rows, x, last + 1) and is_zero_at_leads(found, x) { is_all_zero(x, last + 1) }
  } by {
    zero_fits(pivot, x, last)
  }
}

proof fn basis_with_free_unknown(
  rows: [List<Integer>],
  shorter: [Unknowns],
  found: [Unknowns],
  last: Int,
) {
  require last >= 0, is_basis(rows, shorter, last), every row in rows { entry(row, last) == 0 }
  require found.size == shorter.size + 1, every x in found { x.values.size == last + 1 }
  require every j, x in shorter {
    every i in 0..last + 1 { found[j].at(i) == x.at(i) }
  }

  require is_all_zero(found[shorter.size], last), found[shorter.size].at(last) == 1
  claim is_basis(rows, found, last + 1)

  unit = found[shorter.size]
  prove every i, x in shorter { is_proportional(found[i], x, last) } by {
    in_ratio(found[i], x, Ratio { top: 1, bottom: 1 }, last)
  }

  leads_alike(rows, shorter, found, last)
  prove unit.at(lead(unit)) != 0
  prove lead(unit) == last
  prove have_own_leads(found)
  prove every row in rows { left_side(row, unit, last) == 0 } by { zero_fits(row, unit, last) }
  prove every x: Unknowns { solves(rows, x, last + 1) == solves(rows, x, last) }
  prove every x: Unknowns {
    if solves(rows, x, last + 1) and is_zero_at_leads(found, x) { is_all_zero(x, last + 1) }
  } by {
    prove is_zero_at_leads(shorter, x)
  }
}

proof fn zero_fits(row: [Integer], x: Unknowns, width: Int) {
  require is_all_zero(x, width)
  claim left_side(row, x, width) == 0

  if width > 0 { zero_fits(row, x, width - 1) }
}
