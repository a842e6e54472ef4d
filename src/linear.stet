// Solves linear equations exactly, in whole numbers of any size. A row of coefficients stands for
// the equation "row[0] * x[0] + row[1] * x[1] + ... = 0".
import big { Integer }

part linear_proofs

// A value for each unknown. Unlike an Int in code, these can be of any size.
pub spec data Unknowns { values: List<Int> }

pub spec fn Unknowns.at(self, index: Int) -> Int { @values.get(index) else 0 }

pub spec fn entry(row: [Integer], index: Int) -> Int {
  if 0 <= index < row.size { row[index].value() } else { 0 }
}

pub spec fn values_of(solution: [Integer]) -> Unknowns {
  Unknowns { values: solution.map(value => value.value()) }
}

// The left side of the equation, as far as its first `width` unknowns.
pub spec fn left_side(row: [Integer], x: Unknowns, width: Int) -> Int {
  if width <= 0 {
    0
  } else {
    left_side(row, x, width - 1) + entry(row, width - 1) * x.at(width - 1)
  }
}

pub spec fn solves(rows: [List<Integer>], x: Unknowns, width: Int) -> Bool {
  every row in rows { left_side(row, x, width) == 0 }
}

pub spec fn is_all_zero(x: Unknowns, width: Int) -> Bool {
  every i in 0..width { x.at(i) == 0 }
}

// The first unknown that isn't zero.
pub spec fn lead(x: Unknowns) -> Int { x.values.find_where(value => value != 0) else -1 }

// Each of these is alone in having a value at its lead, so none is a mix of the others.
pub spec fn have_own_leads(xs: [Unknowns]) -> Bool {
  every i in 0..xs.size {
    every j in 0..xs.size { (xs[j].at(lead(xs[i])) != 0) == (i == j) }
  }
}

pub spec fn is_zero_at_leads(xs: [Unknowns], other: Unknowns) -> Bool {
  every x in xs { other.at(lead(x)) == 0 }
}

// Independent solutions whose leads are all the unknowns that the equations leave free.
pub spec fn is_basis(rows: [List<Integer>], xs: [Unknowns], width: Int) -> Bool {
  opaque
  have_own_leads(xs)
    and every x in xs { x.values.size == width and solves(rows, x, width) }
    and every x: Unknowns {
      if solves(rows, x, width) and is_zero_at_leads(xs, x) { is_all_zero(x, width) }
    }
}

pub spec fn values_of_each(found: [List<Integer>]) -> [Unknowns] {
  found.map(solution => values_of(solution))
}

// Returns independent solutions for the first `width` unknowns, of which every other solution is a
// mix. It eliminates the last unknown, solves for the rest, and then works that one out.
pub fn solutions(take rows: List<List<Integer>>, width: Size) -> List<List<Integer>> {
  claim is_basis(old rows, values_of_each(result), width)

  if width == 0 { return [] }
  last = width - 1
  at = rows.find_where(row => not row[last].is_zero()) else {
    // No equation limits the last unknown.
    shorter = solutions(rows, last)
    var found = shorter.map(solution => solution + [Integer.from_int(0)])
    found.push(List.filled_by(width, i => Integer.from_int(if i == last { 1 } else { 0 })))
    proof basis_with_free_unknown(old rows, values_of_each(shorter), values_of_each(found), last)
    return found
  }

  pivot = rows.remove(at)
  eliminate_from_all(edit rows, pivot, last)
  spec rest = rows
  shorter = solutions(rows, last)
  found = shorter.map(solution => extended(solution, pivot))
  proof basis_with_pivot(
    old rows,
    pivot,
    rest,
    values_of_each(shorter),
    values_of_each(found),
    last,
  )
  found
}

// Uses `pivot` to take the unknown `last` out of each equation. Most of a kite's don't involve it,
// and making a new kite would be much slower if those were copied.
fn eliminate_from_all(edit rows: List<List<Integer>>, pivot: [Integer], last: Size) {
  claim every x: Unknowns {
    if solves(old rows, x, last + 1) and left_side(pivot, x, last + 1) == 0 {
      solves(rows, x, last)
    }
  }

  claim every x: Unknowns {
    if entry(pivot, last) != 0 and left_side(pivot, x, last + 1) == 0 and solves(rows, x, last) {
      solves(old rows, x, last + 1)
    }
  }

  for at, edit row in rows {
    invariant every x: Unknowns {
      if entry(pivot, last) != 0 and left_side(pivot, x, last + 1) == 0 {
        every i in 0..at {
          (left_side(rows[i], x, last) == 0) == (left_side((old rows)[i], x, last + 1) == 0)
        }
      }
    }

    if not row[last].is_zero() { row = eliminate(row, pivot, last) }
  }
}

fn eliminate(row: [Integer], pivot: [Integer], last: Size) -> List<Integer> {
  claim every x: Unknowns {
    if left_side(row, x, last + 1) == 0 and left_side(pivot, x, last + 1) == 0 {
      left_side(result, x, last) == 0
    }
  }

  claim every x: Unknowns {
    if entry(pivot, last) != 0
        and left_side(pivot, x, last + 1) == 0
        and left_side(result, x, last) == 0 {
      left_side(row, x, last + 1) == 0
    }
  }

  mixed = List.filled_by(last, i => determinant(row[i], row[last], pivot[i], pivot[last]))
  prove every x: Unknowns {
    left_side(mixed, x, last)
      == left_side(row, x, last + 1) * entry(pivot, last)
        - left_side(pivot, x, last + 1) * entry(row, last)
  } by {
    mixing(mixed, row, pivot, entry(pivot, last), entry(row, last), x, last)
  }

  // Looking for a common factor doesn't pay while the numbers are short.
  if mixed.all(value => value.magnitude.bit_length() < 32) { mixed } else { in_lowest_terms(mixed) }
}

// An Integer's arithmetic allocates at each step, so this does without it where it can.
fn determinant(a: Integer, b: Integer, c: Integer, d: Integer) -> Integer {
  claim result.value() == a.value() * d.value() - c.value() * b.value()

  if a.is_zero() and c.is_zero() { return Integer.from_int(0) }
  if (a.to_int(), b.to_int(), c.to_int(), d.to_int()) is (some(p), some(q), some(r), some(s)) {
    return Integer.from_i128(i128(p) * i128(s) - i128(r) * i128(q))
  }

  a.mul(d).sub(c.mul(b))
}

// Adds the value that the pivot gives the next unknown, and scales the rest to keep it whole.
fn extended(solution: [Integer], pivot: [Integer]) -> List<Integer> {
  claim result.size == solution.size + 1
  claim if entry(pivot, solution.size) != 0 {
    is_extension(values_of(result), values_of(solution), pivot, solution.size)
  }

  var next = Integer.from_int(0)
  for i, value in solution {
    invariant next.value() == -left_side(pivot, values_of(solution), i)

    next = next.sub(pivot[i].mul(value))
  }

  whole = solution.map(value => value.mul(pivot[solution.size])) + [next]
  reduced = in_lowest_terms(whole)
  proof extending(values_of(solution), pivot, values_of(whole), values_of(reduced), solution.size)
  reduced
}

// Divides out the common factor. Without this, the digits would double at each elimination.
fn in_lowest_terms(row: [Integer]) -> List<Integer> {
  claim result.size == row.size and is_proportional(values_of(result), values_of(row), row.size)
  claim every x: Unknowns {
    (left_side(row, x, row.size) == 0) == (left_side(result, x, row.size) == 0)
  }

  proof in_ratio(values_of(row), values_of(row), Ratio { top: 1, bottom: 1 }, row.size)
  var common = big.Nat.zero()
  for value in row {
    common = common.gcd(value.magnitude)
    if common.to_u64() == 1 { return copy row }
  }

  if common.is_zero() { return copy row }
  divisor = common.to_integer()
  reduced = row.map(value => exact_quotient(value, divisor))
  prove every x: Unknowns {
    left_side(row, x, row.size) == left_side(reduced, x, row.size) * divisor.value()
  } by {
    mixing(row, reduced, reduced, divisor.value(), 0, x, row.size)
  }

  proof in_ratio(
    values_of(reduced),
    values_of(row),
    Ratio { top: 1, bottom: divisor.value() },
    row.size,
  )
  reduced
}

fn exact_quotient(value: Integer, divisor: Integer) -> Integer {
  claim divisor.value() != 0 and result.value() * divisor.value() == value.value()

  division = value.div_rem_truncated(divisor) else panic("the divisor isn't zero")
  if not division.remainder.is_zero() { panic("a common factor leaves no remainder") }
  division.quotient
}
