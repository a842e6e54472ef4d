// Solves linear equations exactly, in whole numbers of any size. A row of coefficients stands for
// the equation "row[0] * x[0] + row[1] * x[1] + ... = 0".
import big { Integer }

// A value for each unknown. Unlike an Int in code, these can be of any size.
pub spec data Unknowns { values: List<Int> }

pub spec fn Unknowns.at(self, index: Int) -> Int { @values.get(index) else 0 }

pub spec fn entry(row: [Integer], index: Int) -> Int {
  if 0 <= index < row.size { row[index].value() } else { 0 }
}

// The left side of the equation, as far as its first `width` unknowns.
pub spec fn left_side(row: [Integer], x: Unknowns, width: Int) -> Int {
  if width <= 0 {
    0
  } else {
    left_side(row, x, width - 1) + entry(row, width - 1) * x.at(width - 1)
  }
}

pub spec fn solves(rows: [List<Integer>], x: Unknowns, width: Int) -> Bool {
  every row in rows { left_side(row, x, width) == 0 }
}

pub spec fn is_all_zero(x: Unknowns, width: Int) -> Bool {
  every i in 0..width { x.at(i) == 0 }
}

// Returns independent solutions for the first `width` unknowns, of which every other solution is a
// mix. It eliminates the last unknown, solves for the rest, and then works that one out.
pub fn solutions(rows: [List<Integer>], width: Size) -> List<List<Integer>> {
  claim every x: Unknowns {
    if result.is_empty() and solves(rows, x, width) { is_all_zero(x, width) }
  }

  if width == 0 { return [] }
  last = width - 1
  pivot = rows.first_where(row => not row[last].is_zero()) else {
    // No equation limits the last unknown.
    var found = solutions(rows, last).map(solution => solution + [Integer.from_int(0)])
    found.push(List.filled_by(width, i => Integer.from_int(if i == last { 1 } else { 0 })))
    return found
  }

  solutions(eliminate_from_all(rows, pivot, last), last).map(solution => extended(solution, pivot))
}

// The equations that follow from `rows` and `pivot`, and don't involve the unknown `last`.
fn eliminate_from_all(rows: [List<Integer>], pivot: [Integer], last: Size) -> List<List<Integer>> {
  claim every x: Unknowns {
    if solves(rows, x, last + 1) and left_side(pivot, x, last + 1) == 0 { solves(result, x, last) }
  }

  var rest = List<List<Integer>>()
  for row in rows { rest.push(eliminate(row, pivot, last)) }
  rest
}

fn eliminate(row: [Integer], pivot: [Integer], last: Size) -> List<Integer> {
  claim every x: Unknowns {
    if left_side(row, x, last + 1) == 0 and left_side(pivot, x, last + 1) == 0 {
      left_side(result, x, last) == 0
    }
  }

  if row[last].is_zero() { return copy row }
  mixed = List.filled_by(last, i => row[i].mul(pivot[last]).sub(pivot[i].mul(row[last])))
  prove every x: Unknowns {
    left_side(mixed, x, last)
      == left_side(row, x, last + 1) * entry(pivot, last)
        - left_side(pivot, x, last + 1) * entry(row, last)
  } by {
    mixing(mixed, row, pivot, entry(pivot, last), entry(row, last), x, last)
  }

  in_lowest_terms(mixed)
}

// Adds the value that the pivot gives the next unknown, and scales the rest to keep it whole.
fn extended(solution: [Integer], pivot: [Integer]) -> List<Integer> {
  var next = Integer.from_int(0)
  for i, value in solution { next = next.sub(pivot[i].mul(value)) }
  in_lowest_terms(solution.map(value => value.mul(pivot[solution.size])) + [next])
}

// Divides out the common factor. Without this, the digits would double at each elimination.
fn in_lowest_terms(row: [Integer]) -> List<Integer> {
  claim every x: Unknowns {
    if left_side(row, x, row.size) == 0 { left_side(result, x, row.size) == 0 }
  }

  var common = big.Nat.zero()
  for value in row {
    common = common.gcd(value.magnitude)
    if common.to_u64() == 1 { return copy row }
  }

  if common.is_zero() { return copy row }
  divisor = common.to_integer()
  reduced = row.map(value => exact_quotient(value, divisor))
  prove every x: Unknowns {
    left_side(row, x, row.size) == left_side(reduced, x, row.size) * divisor.value()
  } by {
    mixing(row, reduced, reduced, divisor.value(), 0, x, row.size)
  }

  reduced
}

fn exact_quotient(value: Integer, divisor: Integer) -> Integer {
  claim divisor.value() != 0 and result.value() * divisor.value() == value.value()

  division = value.div_rem_truncated(divisor) else panic("the divisor isn't zero")
  if not division.remainder.is_zero() { panic("a common factor leaves no remainder") }
  division.quotient
}

// Mixing two rows mixes their left sides in the same way.
proof fn mixing(
  mixed: [Integer],
  p: [Integer],
  q: [Integer],
  a: Int,
  b: Int,
  x: Unknowns,
  width: Int,
) {
  require every i in 0..width { entry(mixed, i) == entry(p, i) * a - entry(q, i) * b }
  claim left_side(mixed, x, width) == left_side(p, x, width) * a - left_side(q, x, width) * b

  if width > 0 { mixing(mixed, p, q, a, b, x, width - 1) }
}
